// Why counting by shafts and by bands counts every loose thread once.
part of floats

pub spec fn Tally.is_of(self, cloth: Cloth) -> Bool {
  @total == cloth.loose_floats(@limit).size
    and cloth.has_shaft_counts(@on_shaft, @limit)
    and @in_band.size == words_for(cloth.repeat.rows)
    and every band, counted in @in_band { counted.is_of(cloth, band, @limit) }
}

spec fn Cloth.has_shaft_counts(self, on_shaft: [Int], limit: Int) -> Bool {
  on_shaft.size == @draft.models.size
    and every shaft, model in @draft.models { on_shaft[shaft] == @count_on_column(model, limit) }
}

spec fn BandTally.is_of(self, cloth: Cloth, band: Int, limit: Int) -> Bool {
  @count == cloth.floats_in_band(band, limit).size
    and (@first.size != @count or @first == cloth.floats_in_band(band, limit))
}

spec fn Cloth.floats_in_band(self, band: Int, limit: Int) -> [Float] {
  if not (0 <= 64 * band < @repeat.rows) { return [] }
  @floats_on(:weft, 64 * band, min(64 * band + 64, @repeat.rows), limit)
}

// The repeat's rows of one of the pattern's ends.
spec fn Cloth.column(self, end: Int) -> [Bool] {
  range_list(0, @repeat.rows).map(row => @drawn.is_up(end, row))
}

spec fn Cloth.whole_column(self, end: Int) -> [Bool] {
  range_list(0, @drawn.height).map(row => @drawn.is_up(end, row))
}

spec fn Cloth.count_on_column(self, end: Int, limit: Int) -> Int {
  long_runs(@column(end), limit).size + @runs_at_join(:warp, @whole_column(end), limit).size
}

spec fn Cloth.has_join(self, direction: Direction) -> Bool {
  match direction {
    :warp => @drawn.height % @repeat.rows != 0
    :weft => @drawn.width % @repeat.ends != 0 and @selvedges is none
  }
}

proof fn floats_on_splits(cloth: Cloth, direction: Direction, middle: Size, to: Size, limit: Int) {
  require middle <= to
  decreases to
  claim cloth.floats_on(direction, 0, to, limit)
    == cloth.floats_on(direction, 0, middle, limit) + cloth.floats_on(direction, middle, to, limit)

  if middle < to { floats_on_splits(cloth, direction, middle, to - 1, limit) }
}

proof fn warp_adds_up(cloth: Cloth, on_shaft: [Int], from: Size, to: Size, limit: Int) {
  require cloth.is_valid(), cloth.has_shaft_counts(on_shaft, limit), from <= to <= cloth.drawn.width
  decreases to
  claim cloth.draft.threading[from..to].sum(shaft => on_shaft[shaft])
    == cloth.floats_on(:warp, from, to, limit).size

  if from < to { warp_adds_up(cloth, on_shaft, from, to - 1, limit) }
}

proof fn weft_adds_up(cloth: Cloth, in_band: [BandTally], bands: Size, limit: Int) {
  require in_band.size == words_for(cloth.repeat.rows), bands <= in_band.size
  require every band, counted in in_band { counted.is_of(cloth, band, limit) }
  decreases bands
  claim in_band[..bands].sum(band => band.count)
    == cloth.floats_on(:weft, 0, min(64 * bands, cloth.repeat.rows), limit).size

  if bands > 0 {
    weft_adds_up(cloth, in_band, bands - 1, limit)
    floats_on_splits(cloth, :weft, 64 * bands - 64, min(64 * bands, cloth.repeat.rows), limit)
  }
}

// So `across.no_loose_thread_is_lost` applies to every row of a plan's cloth.
pub proof fn body_repeats_along(cloth: Cloth, selvedges: Selvedges, row: Size) {
  require cloth.is_valid(), cloth.selvedges == selvedges, row < cloth.repeat.rows
  require cloth.repeat.rebuilds_cloth(cloth.drawn, selvedges, cloth.draft)
  claim Towel { width: cloth.drawn.width, selvedges, repeat_ends: cloth.repeat.ends }.repeats_along(
    cloth.thread(:weft, row)
  )
}

proof fn thread_is_among(
  cloth: Cloth,
  direction: Direction,
  from: Size,
  number: Size,
  to: Size,
  limit: Int,
) {
  require from <= number < to
  decreases to
  claim every float in cloth.floats_on(direction, number, number + 1, limit) {
    cloth.floats_on(direction, from, to, limit).has(float)
  }

  if number + 1 < to {
    thread_is_among(cloth, direction, from, number, to - 1, limit)
  }
}

proof fn end_is_searched(cloth: Cloth, selvedges: Selvedges, end: Size, limit: Int) {
  require cloth.is_valid(),
    selvedges == (cloth.selvedges else no_selvedges),
    end < cloth.drawn.width
  require selvedges.hold(end, cloth.drawn.width) or end < selvedges.left + cloth.repeat.ends
  claim cloth.lists_all_of(:warp, end, limit)

  if end < selvedges.left + cloth.repeat.ends {
    thread_is_among(cloth, :warp, 0, end, selvedges.left + cloth.repeat.ends, limit)
  } else {
    thread_is_among(
      cloth,
      :warp,
      cloth.drawn.width - selvedges.right,
      end,
      cloth.drawn.width,
      limit,
    )
  }
}

proof fn row_is_searched(cloth: Cloth, row: Size, limit: Int) {
  require cloth.is_valid(), row < cloth.repeat.rows
  claim cloth.lists_all_of(:weft, row, limit)

  thread_is_among(cloth, :weft, 0, row, cloth.repeat.rows, limit)
}

// Every end and row is like the one of the first repeat that it's a copy of, which is searched.
pub proof fn no_thread_is_missed(cloth: Cloth, selvedges: Selvedges, limit: Int) {
  (drawn, draft, repeat) = (cloth.drawn, cloth.draft, cloth.repeat)

  require cloth.is_valid(), selvedges == (cloth.selvedges else no_selvedges)
  require repeat.rebuilds_cloth(drawn, selvedges, draft)

  claim cloth.misses_no_thread(limit)

  prove every end in 0..drawn.width {
    any searched in 0..drawn.width {
      cloth.lists_all_of(:warp, searched, limit)
        and drawn.are_alike(draft.source(end), draft.source(searched))
    }
  } by {
    original = repeat.original(end, selvedges, drawn.width)
    end_is_searched(cloth, selvedges, original, limit)
    prove drawn.are_alike(draft.source(end), draft.source(original))
  }

  prove every row in 0..drawn.height {
    any searched in 0..drawn.height {
      cloth.lists_all_of(:weft, searched, limit) and every end in 0..drawn.width {
        drawn.is_up(draft.source(end), row) == drawn.is_up(draft.source(end), searched)
      }
    }
  } by {
    row_is_searched(cloth, row % repeat.rows, limit)
  }
}

proof fn join_is_listed(cloth: Cloth, direction: Direction, number: Size, limit: Limit) {
  whole = cloth.whole_thread(direction, number)

  require number < max(cloth.drawn.width, cloth.drawn.height)
  require cloth.has_join(direction), cloth.lists_all_of(direction, number, limit)

  claim cloth.lists_join_of(direction, whole, limit)

  rings.long_runs_are_right(whole, limit)
  at_join = cloth.floats_at_join(direction, number, limit)
  prove at_join == floats_of(direction, number, whole, join_runs(whole, limit))

  prove every run: Run {
    if rings.is_long_run(whole, limit, run) and run.reach is :across_edge(length) {
      any float in at_join {
        float.is_at_join(direction, whole, run.start, length) and float.thread == number
      }
    }
  } by {
    if rings.is_long_run(whole, limit, run) and run.reach is :across_edge(length) {
      prove join_runs(whole, limit).has(Run { ..run, reach: :across_join(length) })
    }
  }
}

// Every whole end and row is woven like one of the first repeat's, whose join is measured.
pub proof fn no_join_is_missed(cloth: Cloth, selvedges: Selvedges, limit: Limit) {
  (drawn, repeat) = (cloth.drawn, cloth.repeat)

  require cloth.is_valid(), selvedges == (cloth.selvedges else no_selvedges)
  require repeat.rebuilds_cloth(drawn, selvedges, cloth.draft)

  claim cloth.misses_no_join(limit)

  if cloth.has_join(:warp) {
    prove every end in 0..drawn.width {
      cloth.lists_join_of(:warp, cloth.whole_thread(:warp, end), limit)
    } by {
      original = repeat.original(end, selvedges, drawn.width)
      prove cloth.whole_thread(:warp, end) == cloth.whole_thread(:warp, original)
      end_is_searched(cloth, selvedges, original, limit)
      join_is_listed(cloth, :warp, original, limit)
    }
  }

  if cloth.has_join(:weft) {
    prove every row in 0..drawn.height {
      cloth.lists_join_of(:weft, cloth.whole_thread(:weft, row), limit)
    } by {
      prove cloth.whole_thread(:weft, row) == cloth.whole_thread(:weft, row % repeat.rows)
      row_is_searched(cloth, row % repeat.rows, limit)
      join_is_listed(cloth, :weft, row % repeat.rows, limit)
    }
  }
}
