// Why searching the first repeat and the selvedges misses no loose thread of the whole cloth.
part of floats

spec fn Cloth.has_join(self, direction: Direction) -> Bool {
  match direction {
    :warp => @drawn.height % @repeat.rows != 0
    :weft => @drawn.width % @repeat.ends != 0 and @selvedges is none
  }
}

pub proof fn floats_on_splits(
  cloth: Cloth,
  direction: Direction,
  middle: Size,
  to: Size,
  limit: Int,
) {
  require middle <= to
  decreases to
  claim cloth.floats_on(direction, 0, to, limit)
    == cloth.floats_on(direction, 0, middle, limit) + cloth.floats_on(direction, middle, to, limit)

  if middle < to { floats_on_splits(cloth, direction, middle, to - 1, limit) }
}

// So `across.no_loose_thread_is_lost` applies to every row of a plan's cloth.
pub proof fn body_repeats_along(cloth: Cloth, selvedges: Selvedges, row: Size) {
  require cloth.is_valid(), cloth.selvedges == selvedges, row < cloth.repeat.rows
  require cloth.repeat.rebuilds_cloth(cloth.drawn, selvedges, cloth.draft)
  claim Towel { width: cloth.drawn.width, selvedges, repeat_ends: cloth.repeat.ends }.repeats_along(
    cloth.thread(:weft, row)
  )
}

proof fn thread_is_among(
  cloth: Cloth,
  direction: Direction,
  from: Size,
  number: Size,
  to: Size,
  limit: Int,
) {
  require from <= number < to
  decreases to
  claim every float in cloth.floats_on(direction, number, number + 1, limit) {
    cloth.floats_on(direction, from, to, limit).has(float)
  }

  if number + 1 < to {
    thread_is_among(cloth, direction, from, number, to - 1, limit)
  }
}

proof fn end_is_searched(cloth: Cloth, selvedges: Selvedges, end: Size, limit: Int) {
  require cloth.is_valid(),
    selvedges == (cloth.selvedges else no_selvedges),
    end < cloth.drawn.width
  require selvedges.hold(end, cloth.drawn.width) or end < selvedges.left + cloth.repeat.ends
  claim cloth.lists_all_of(:warp, end, limit)

  if end < selvedges.left + cloth.repeat.ends {
    thread_is_among(cloth, :warp, 0, end, selvedges.left + cloth.repeat.ends, limit)
  } else {
    thread_is_among(
      cloth,
      :warp,
      cloth.drawn.width - selvedges.right,
      end,
      cloth.drawn.width,
      limit,
    )
  }
}

proof fn row_is_searched(cloth: Cloth, row: Size, limit: Int) {
  require cloth.is_valid(), row < cloth.repeat.rows
  claim cloth.lists_all_of(:weft, row, limit)

  thread_is_among(cloth, :weft, 0, row, cloth.repeat.rows, limit)
}

// Every end and row is like the one of the first repeat that it's a copy of, which is searched.
pub proof fn no_thread_is_missed(cloth: Cloth, selvedges: Selvedges, limit: Int) {
  (drawn, draft, repeat) = (cloth.drawn, cloth.draft, cloth.repeat)

  require cloth.is_valid(), selvedges == (cloth.selvedges else no_selvedges)
  require repeat.rebuilds_cloth(drawn, selvedges, draft)

  claim cloth.misses_no_thread(limit)

  prove every end in 0..drawn.width {
    any searched in 0..drawn.width {
      cloth.lists_all_of(:warp, searched, limit)
        and drawn.are_alike(draft.source(end), draft.source(searched))
    }
  } by {
    original = repeat.original(end, selvedges, drawn.width)
    end_is_searched(cloth, selvedges, original, limit)
    prove drawn.are_alike(draft.source(end), draft.source(original))
  }

  prove every row in 0..drawn.height {
    any searched in 0..drawn.height {
      cloth.lists_all_of(:weft, searched, limit) and every end in 0..drawn.width {
        drawn.is_up(draft.source(end), row) == drawn.is_up(draft.source(end), searched)
      }
    }
  } by {
    row_is_searched(cloth, row % repeat.rows, limit)
  }
}

proof fn join_is_listed(cloth: Cloth, direction: Direction, number: Size, limit: Limit) {
  whole = cloth.whole_thread(direction, number)

  require number < max(cloth.drawn.width, cloth.drawn.height)
  require cloth.has_join(direction), cloth.lists_all_of(direction, number, limit)

  claim cloth.lists_join_of(direction, whole, limit)

  rings.long_runs_are_right(whole, limit)
  at_join = cloth.floats_at_join(direction, number, limit)
  prove at_join == floats_of(direction, number, whole, join_runs(whole, limit))

  prove every run: Run {
    if rings.is_long_run(whole, limit, run) and run.reach is :across_edge(length) {
      any float in at_join {
        float.is_at_join(direction, whole, run.start, length) and float.thread == number
      }
    }
  } by {
    if rings.is_long_run(whole, limit, run) and run.reach is :across_edge(length) {
      prove join_runs(whole, limit).has(Run { ..run, reach: :across_join(length) })
    }
  }
}

// Every whole end and row is woven like one of the first repeat's, whose join is measured.
pub proof fn no_join_is_missed(cloth: Cloth, selvedges: Selvedges, limit: Limit) {
  (drawn, repeat) = (cloth.drawn, cloth.repeat)

  require cloth.is_valid(), selvedges == (cloth.selvedges else no_selvedges)
  require repeat.rebuilds_cloth(drawn, selvedges, cloth.draft)

  claim cloth.misses_no_join(limit)

  if cloth.has_join(:warp) {
    prove every end in 0..drawn.width {
      cloth.lists_join_of(:warp, cloth.whole_thread(:warp, end), limit)
    } by {
      original = repeat.original(end, selvedges, drawn.width)
      prove cloth.whole_thread(:warp, end) == cloth.whole_thread(:warp, original)
      end_is_searched(cloth, selvedges, original, limit)
      join_is_listed(cloth, :warp, original, limit)
    }
  }

  if cloth.has_join(:weft) {
    prove every row in 0..drawn.height {
      cloth.lists_join_of(:weft, cloth.whole_thread(:weft, row), limit)
    } by {
      prove cloth.whole_thread(:weft, row) == cloth.whole_thread(:weft, row % repeat.rows)
      row_is_searched(cloth, row % repeat.rows, limit)
      join_is_listed(cloth, :weft, row % repeat.rows, limit)
    }
  }
}
