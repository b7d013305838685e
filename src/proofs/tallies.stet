// Why counting by shafts and by bands counts every loose thread once.
part of tallies

pub spec fn Tally.is_of(self, cloth: Cloth) -> Bool {
  @total == cloth.loose_floats(@limit).size
    and has_shaft_counts(cloth, @on_shaft, @limit)
    and @in_band.size == words_for(cloth.repeat.rows)
    and every band, counted in @in_band { counted.is_of(cloth, band, @limit) }
}

spec fn has_shaft_counts(cloth: Cloth, on_shaft: [Int], limit: Int) -> Bool {
  on_shaft.size == cloth.draft.models.size and every shaft, model in cloth.draft.models {
    on_shaft[shaft] == count_on_column(cloth, model, limit)
  }
}

spec fn BandTally.is_of(self, cloth: Cloth, band: Int, limit: Int) -> Bool {
  @count == floats_in_band(cloth, band, limit).size
    and (@first.size != @count or @first == floats_in_band(cloth, band, limit))
}

pub spec fn floats_in_band(cloth: Cloth, band: Int, limit: Int) -> [Float] {
  if not (0 <= 64 * band < cloth.repeat.rows) { return [] }
  cloth.floats_on(:weft, 64 * band, min(64 * band + 64, cloth.repeat.rows), limit)
}

// The repeat's rows of one of the pattern's ends.
pub spec fn column(cloth: Cloth, end: Int) -> [Bool] {
  range_list(0, cloth.repeat.rows).map(row => cloth.drawn.is_up(end, row))
}

pub spec fn whole_column(cloth: Cloth, end: Int) -> [Bool] {
  range_list(0, cloth.drawn.height).map(row => cloth.drawn.is_up(end, row))
}

spec fn count_on_column(cloth: Cloth, end: Int, limit: Int) -> Int {
  long_runs(column(cloth, end), limit).size
    + cloth.runs_at_join(:warp, whole_column(cloth, end), limit).size
}

proof fn warp_adds_up(cloth: Cloth, on_shaft: [Int], from: Size, to: Size, limit: Int) {
  require cloth.is_valid(),
    has_shaft_counts(cloth, on_shaft, limit),
    from <= to <= cloth.drawn.width
  decreases to
  claim cloth.draft.threading[from..to].sum(shaft => on_shaft[shaft])
    == cloth.floats_on(:warp, from, to, limit).size

  if from < to { warp_adds_up(cloth, on_shaft, from, to - 1, limit) }
}

proof fn weft_adds_up(cloth: Cloth, in_band: [BandTally], bands: Size, limit: Int) {
  require in_band.size == words_for(cloth.repeat.rows), bands <= in_band.size
  require every band, counted in in_band { counted.is_of(cloth, band, limit) }
  decreases bands
  claim in_band[..bands].sum(band => band.count)
    == cloth.floats_on(:weft, 0, min(64 * bands, cloth.repeat.rows), limit).size

  if bands > 0 {
    weft_adds_up(cloth, in_band, bands - 1, limit)
    floats.floats_on_splits(
      cloth,
      :weft,
      64 * bands - 64,
      min(64 * bands, cloth.repeat.rows),
      limit,
    )
  }
}
