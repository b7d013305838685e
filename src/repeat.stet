// Finds the smallest part of a pattern that rebuilds it when it's laid side by side.
import ./draft { Draft }
import ./grid
import ./groups
import ./pattern { Dimension, Pattern }
import ./selvedges { Selvedges }

part proofs/repeat

// The repeat starts at the body's first end, in the first row. Its rows also rebuild the selvedges.
pub data Repeat { ends: Dimension, rows: Dimension }

// Whether the body holds a whole number of repeats, or may stop partway through its last ones.
pub type Edges = whole | cropped

// The end of the first repeat that a body end is a copy of. A selvedge end stands for itself.
pub spec fn Repeat.original(self, end: Int, selvedges: Selvedges, width: Int) -> Int {
  if selvedges.hold(end, width) { end } else { selvedges.left + (end - selvedges.left) % @ends }
}

// Whether laying this repeat side by side, between the selvedges, gives the pattern.
pub spec fn Repeat.rebuilds(self, drawn: Pattern, selvedges: Selvedges, edges: Edges) -> Bool {
  fits(@ends, drawn.width - selvedges.left - selvedges.right, edges)
    and fits(@rows, drawn.height, edges)
    and every end in 0..drawn.width {
      every row in 0..drawn.height {
        drawn.is_up(end, row) == drawn.is_up(@original(end, selvedges, drawn.width), row % @rows)
      }
    }
}

// Whether it does, and no repeat with fewer ends or fewer rows does.
pub spec fn Repeat.is_smallest(self, drawn: Pattern, selvedges: Selvedges, edges: Edges) -> Bool {
  @rebuilds(drawn, selvedges, edges) and every other: Repeat {
    if other.rebuilds(drawn, selvedges, edges) { @ends <= other.ends and @rows <= other.rows }
  }
}

// Whether laying its part of what a draft weaves side by side gives all that the draft weaves.
pub spec fn Repeat.rebuilds_cloth(
  self,
  drawn: Pattern,
  selvedges: Selvedges,
  draft: Draft,
) -> Bool {
  every end in 0..drawn.width {
    every row in 0..drawn.height {
      drawn.is_up(draft.source(end), row)
        == drawn.is_up(draft.source(@original(end, selvedges, drawn.width)), row % @rows)
    }
  }
}

spec fn fits(part: Int, whole: Int, edges: Edges) -> Bool {
  1 <= part <= whole and (edges is :cropped or whole % part == 0)
}

pub fn smallest(drawn: Pattern, draft: Draft, selvedges: Selvedges, edges: Edges) -> Repeat {
  require selvedges.leave_a_body(drawn.width)
  proved require draft.weaves(drawn) and draft.wastes_no_shaft(drawn)
  claim result.is_smallest(drawn, selvedges, edges) by {
    periods_make_the_repeat(drawn, draft, selvedges, edges, result)
  }

  body = draft.threading[selvedges.left..drawn.width - selvedges.right]
  Repeat { ends: period(body, edges), rows: row_period(drawn, draft.models, edges) }
}

const sample_size = 64

// Returns the number of rows after which all of these ends repeat.
fn row_period(drawn: Pattern, ends: [Size], edges: Edges) -> Size {
  claim is_shortest_row_period(drawn, ends, edges, result)

  // If a few of many ends don't repeat, the rest needn't be looked at.
  if ends.size > sample_size {
    sample = List.filled_by(sample_size, i => ends[i * (ends.size / sample_size)])
    if row_period(drawn, sample, edges) == drawn.height { return drawn.height }
  }

  cells = drawn.rows(0, drawn.band_count(), ends)
  grouped = groups.of_rows(cells).group_of_row
  prove every rows in 1..=drawn.height {
    is_period(grouped, rows) == rows_repeat(drawn, ends, rows)
  } by {
    groups_repeat_as_rows_do(drawn, ends, cells, grouped, rows)
  }

  period(grouped, edges)
}

fn period(items: [Size], edges: Edges) -> Size {
  require not items.is_empty()
  claim is_shortest_period(items, edges, result)

  shortest = items.size - longest_border(items)
  prove every shorter in 1..shortest { not is_period(items, shorter) } by {
    prove not is_border(items, items.size, items.size - shorter)
  }

  // Any period of at most half the size is a multiple of the shortest (Fine and Wilf's theorem), so
  // if the shortest doesn't divide the size, only the size itself does.
  prove every other in 1..items.size {
    if is_period(items, other) and items.size % other == 0 { items.size % shortest == 0 }
  } by {
    shortest_divides_too(items, shortest, other)
  }

  if edges is :cropped or items.size % shortest == 0 { shortest } else { items.size }
}

// Returns the size of the longest proper prefix that's also a suffix, as Knuth, Morris and Pratt
// do.
fn longest_border(items: [Size]) -> Size {
  require not items.is_empty()
  claim is_longest_border(items, items.size, result)

  var borders = List.filled(items.size, Size(0)), border: Size = 0
  for i in 1..items.size {
    invariant is_longest_border(items, i, border)
    invariant every j in 0..i { is_longest_border(items, j + 1, borders[j]) }

    prove every size in border + 2..=i { not is_border(items, i + 1, size) } by {
      shortens(items, i, size)
    }

    while border > 0 and items[i] != items[border] {
      invariant is_border(items, i, border)

      // Every longer border has been tried, and the next item didn't extend it.
      invariant every size in border + 2..=i { not is_border(items, i + 1, size) }
      decreases border

      prove every size in borders[border - 1] + 2..=border + 1 {
        not is_border(items, i + 1, size)
      } by {
        nests(items, i, size - 1, border)
      }

      border = borders[border - 1]
    }

    if items[i] == items[border] { border += 1 }
    borders[i] = border
  }

  border
}
