// Why counting by shafts and by bands counts every loose thread once.
part of floats

pub spec fn Tally.is_of(self, cloth: Cloth) -> Bool {
  @total == cloth.loose_floats(@limit).size
    and cloth.has_shaft_counts(@on_shaft, @limit)
    and @in_band.size == words_for(cloth.repeat.rows)
    and every band, counted in @in_band { counted.is_of(cloth, band, @limit) }
}

spec fn Cloth.has_shaft_counts(self, on_shaft: [Int], limit: Int) -> Bool {
  on_shaft.size == @draft.models.size
    and every shaft, model in @draft.models { on_shaft[shaft] == @count_on_column(model, limit) }
}

spec fn BandTally.is_of(self, cloth: Cloth, band: Int, limit: Int) -> Bool {
  @count == cloth.floats_in_band(band, limit).size
    and (@first.size != @count or @first == cloth.floats_in_band(band, limit))
}

spec fn Cloth.floats_in_band(self, band: Int, limit: Int) -> [Float] {
  if not (0 <= 64 * band < @repeat.rows) { return [] }
  @floats_on(:weft, 64 * band, min(64 * band + 64, @repeat.rows), limit)
}

// The repeat's rows of one of the pattern's ends.
spec fn Cloth.column(self, end: Int) -> [Bool] {
  range_list(0, @repeat.rows).map(row => @drawn.is_up(end, row))
}

spec fn Cloth.count_on_column(self, end: Int, limit: Int) -> Int {
  long_runs(@column(end), limit).size
}

spec fn Cloth.has_sources(self, sources: [Size]) -> Bool {
  sources.size == @row_size() and every end, source in sources { source == @draft.source(end) }
}

proof fn threads_join(cloth: Cloth, direction: Direction, middle: Size, to: Size, limit: Int) {
  require middle <= to
  decreases to
  claim cloth.floats_on(direction, 0, to, limit)
    == cloth.floats_on(direction, 0, middle, limit) + cloth.floats_on(direction, middle, to, limit)

  if middle < to { threads_join(cloth, direction, middle, to - 1, limit) }
}

proof fn warp_adds_up(cloth: Cloth, on_shaft: [Int], from: Size, to: Size, limit: Int) {
  require cloth.is_valid(), cloth.has_shaft_counts(on_shaft, limit), from <= to <= cloth.drawn.width
  decreases to
  claim cloth.draft.threading[from..to].sum(shaft => on_shaft[shaft])
    == cloth.floats_on(:warp, from, to, limit).size

  if from < to { warp_adds_up(cloth, on_shaft, from, to - 1, limit) }
}

proof fn weft_adds_up(cloth: Cloth, in_band: [BandTally], bands: Size, limit: Int) {
  require in_band.size == words_for(cloth.repeat.rows), bands <= in_band.size
  require every band, counted in in_band { counted.is_of(cloth, band, limit) }
  decreases bands
  claim in_band[..bands].sum(band => band.count)
    == cloth.floats_on(:weft, 0, min(64 * bands, cloth.repeat.rows), limit).size

  if bands > 0 {
    weft_adds_up(cloth, in_band, bands - 1, limit)
    threads_join(cloth, :weft, 64 * bands - 64, min(64 * bands, cloth.repeat.rows), limit)
  }
}

// So `across.no_loose_thread_is_lost` applies to every row of a plan's cloth.
pub proof fn body_repeats_along(cloth: Cloth, sides: Selvedges, row: Size) {
  require cloth.is_valid(), cloth.selvedges == sides, row < cloth.repeat.rows
  require cloth.repeat.rebuilds_cloth(cloth.drawn, sides, cloth.draft)
  claim cloth.layout(sides).repeats_along(cloth.thread(:weft, row))
}
