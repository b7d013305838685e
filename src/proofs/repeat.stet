// Why the shortest periods of the ends and of the rows make the smallest repeat.
part of repeat

// Whether the items before `end` finish with the `size` items that they start with.
spec fn is_border(items: [Size], end: Int, size: Int) -> Bool {
  0 <= size < end <= items.size and items[..size] == items[end - size..end]
}

spec fn is_longest_border(items: [Size], end: Int, size: Int) -> Bool {
  is_border(items, end, size)
    and every longer in size + 1..end { not is_border(items, end, longer) }
}

// A border without its last item is a border of what came before.
proof fn shortens(items: [Size], end: Int, size: Int) {
  claim if size >= 1 and is_border(items, end + 1, size) {
    is_border(items, end, size - 1) and items[end] == items[size - 1]
  }
}

// Of two borders, the shorter is a border of the longer.
proof fn nests(items: [Size], end: Int, short: Int, long: Int) {
  claim if short < long and is_border(items, end, short) and is_border(items, end, long) {
    is_border(items, long, short)
  }
}

spec fn is_period(items: [Size], step: Int) -> Bool {
  step >= 1 and every i in step..items.size { items[i] == items[i - step] }
}

spec fn is_shortest_period(items: [Size], edges: Edges, step: Int) -> Bool {
  fits(step, items.size, edges) and is_period(items, step) and every shorter in 1..step {
    not (fits(shorter, items.size, edges) and is_period(items, shorter))
  }
}

// Going forward by one period and back by the other, or the other way round, stays in the sequence.
proof fn periods_subtract(items: [Size], short: Int, long: Int) {
  require short < long, short + long <= items.size, is_period(items, short), is_period(items, long)
  claim is_period(items, long - short)
}

// This is the half of Fine and Wilf's theorem that we need.
proof fn shortest_divides(items: [Size], shortest: Int, other: Int) {
  require is_period(items, shortest), every shorter in 1..shortest { not is_period(items, shorter) }
  require is_period(items, other), shortest + other <= items.size
  decreases other
  claim other % shortest == 0

  if other > shortest {
    // As in Euclid's algorithm, taking the shortest away leaves another period.
    periods_subtract(items, shortest, other)
    shortest_divides(items, shortest, other - shortest)
  }
}

proof fn shortest_divides_too(items: [Size], shortest: Int, other: Int) {
  require is_period(items, shortest), every shorter in 1..shortest { not is_period(items, shorter) }
  require is_period(items, other), other < items.size, items.size % other == 0
  claim items.size % shortest == 0

  shortest_divides(items, shortest, other)
}

spec fn rows_repeat(drawn: Pattern, ends: [Size], step: Int) -> Bool {
  every end in ends {
    every row in step..drawn.height { drawn.is_up(end, row) == drawn.is_up(end, row - step) }
  }
}

spec fn is_shortest_row_period(drawn: Pattern, ends: [Size], edges: Edges, step: Int) -> Bool {
  fits(step, drawn.height, edges) and rows_repeat(drawn, ends, step) and every shorter in 1..step {
    not (fits(shorter, drawn.height, edges) and rows_repeat(drawn, ends, shorter))
  }
}

proof fn groups_repeat_as_rows_do(
  drawn: Pattern,
  ends: [Size],
  cells: grid.Grid,
  grouped: [Size],
  step: Int,
) {
  require step >= 1,
    cells.width == ends.size,
    cells.height == drawn.height,
    grouped.size == drawn.height
  require every y in 0..drawn.height {
    every x in 0..ends.size { cells.cell(x, y) == drawn.is_up(ends[x], y) }
  }

  require every a in 0..drawn.height {
    every b in 0..drawn.height { (grouped[a] == grouped[b]) == cells.are_alike(a, b) }
  }

  claim is_period(grouped, step) == rows_repeat(drawn, ends, step)
}

proof fn item_of_first_period(items: [Size], step: Int, i: Int) {
  require is_period(items, step), 0 <= i < items.size
  decreases i
  claim items[i] == items[i % step]

  if i >= step { item_of_first_period(items, step, i - step) }
}

proof fn row_of_first_period(drawn: Pattern, ends: [Size], step: Int, x: Int, row: Int) {
  require step >= 1, rows_repeat(drawn, ends, step), 0 <= x < ends.size, 0 <= row < drawn.height
  decreases row
  claim drawn.is_up(ends[x], row) == drawn.is_up(ends[x], row % step)

  if row >= step { row_of_first_period(drawn, ends, step, x, row - step) }
}

// The shafts of the body's ends.
spec fn body_of(draft: Draft, selvedges: Selvedges) -> [Size] {
  require selvedges.left + selvedges.right <= draft.threading.size

  draft.threading[selvedges.left..draft.threading.size - selvedges.right]
}

proof fn repeat_has_periods(
  drawn: Pattern,
  draft: Draft,
  selvedges: Selvedges,
  edges: Edges,
  repeat: Repeat,
) {
  require draft.wastes_no_shaft(drawn), repeat.rebuilds(drawn, selvedges, edges)
  claim is_period(body_of(draft, selvedges), repeat.ends)
    and rows_repeat(drawn, draft.models, repeat.rows)

  prove every end in selvedges.left + repeat.ends..drawn.width - selvedges.right {
    draft.threading[end] == draft.threading[end - repeat.ends]
  } by {
    prove drawn.are_alike(end, end - repeat.ends)
  }
}

proof fn periods_make_the_repeat(
  drawn: Pattern,
  draft: Draft,
  selvedges: Selvedges,
  edges: Edges,
  repeat: Repeat,
) {
  require draft.weaves(drawn), draft.wastes_no_shaft(drawn), selvedges.leave_a_body(drawn.width)
  require is_shortest_period(body_of(draft, selvedges), edges, repeat.ends),
    is_shortest_row_period(drawn, draft.models, edges, repeat.rows)
  claim repeat.is_smallest(drawn, selvedges, edges)

  prove every end in 0..drawn.width {
    every row in 0..drawn.height {
      drawn.is_up(end, row)
        == drawn.is_up(repeat.original(end, selvedges, drawn.width), row % repeat.rows)
    }
  } by {
    if not selvedges.hold(end, drawn.width) {
      item_of_first_period(body_of(draft, selvedges), repeat.ends, end - selvedges.left)
    }

    row_of_first_period(drawn, draft.models, repeat.rows, draft.threading[end], row)
  }

  prove every other: Repeat {
    if other.rebuilds(drawn, selvedges, edges) {
      repeat.ends <= other.ends and repeat.rows <= other.rows
    }
  } by {
    repeat_has_periods(drawn, draft, selvedges, edges, other)
  }
}

// A merge treats every repeat alike, so the merged cloth still has the pattern's repeat.
pub proof fn cloth_repeats_too(
  drawn: Pattern,
  draft: Draft,
  selvedges: Selvedges,
  edges: Edges,
  repeat: Repeat,
) {
  require draft.groups_alike_ends(drawn), repeat.rebuilds(drawn, selvedges, edges)
  claim repeat.rebuilds_cloth(drawn, selvedges, draft)

  prove every end in 0..drawn.width {
    every row in 0..drawn.height {
      drawn.is_up(draft.source(end), row) == drawn.is_up(
        draft.source(repeat.original(end, selvedges, drawn.width)),
        row % repeat.rows,
      )
    }
  } by {
    end_of_first_repeat(drawn, selvedges, edges, repeat, end)
  }
}

pub proof fn end_of_first_repeat(
  drawn: Pattern,
  selvedges: Selvedges,
  edges: Edges,
  repeat: Repeat,
  end: Int,
) {
  original = repeat.original(end, selvedges, drawn.width)

  require repeat.rebuilds(drawn, selvedges, edges), 0 <= end < drawn.width

  claim 0 <= original <= end and drawn.are_alike(end, original)
}
