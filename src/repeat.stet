// Finds the smallest part of a pattern that rebuilds it when it's laid side by side.
import ./draft { Draft }
import ./groups
import ./pattern { Dimension, Pattern }

// The repeat starts at the pattern's first end and first row.
pub data Repeat { ends: Dimension, rows: Dimension }

// Whether the pattern holds a whole number of repeats, or may stop partway through its last ones.
pub type Edges = whole | cropped

// The draft has to have a different column on each shaft, so that equal columns share a number.
pub fn smallest(drawn: Pattern, draft: Draft, edges: Edges) -> Repeat {
  Repeat { ends: period(draft.threading, edges), rows: row_period(drawn, draft.models, edges) }
}

const sample_size = 64

// Returns the number of rows after which all of these ends repeat.
fn row_period(drawn: Pattern, ends: [Size], edges: Edges) -> Size {
  // If a few of many ends don't repeat, the rest needn't be looked at.
  if ends.size > sample_size {
    sample = List.filled_by(sample_size, i => ends[i * (ends.size / sample_size)])
    if row_period(drawn, sample, edges) == drawn.height { return drawn.height }
  }

  period(groups.of_rows(drawn.rows(0, drawn.band_count(), ends)).group_of_row, edges)
}

fn period(items: [Size], edges: Edges) -> Size {
  require not items.is_empty()
  claim 1 <= result <= items.size
  claim every i in result..items.size { items[i] == items[i - result] }
  claim edges is :cropped or items.size % result == 0

  // With whole repeats, that no shorter one would do rests on the theorem below, and is only
  // tested.
  claim if edges is :cropped {
    every shorter in 1..result { items[..items.size - shorter] != items[shorter..] }
  }

  shortest = items.size - longest_border(items)
  prove every shorter in 1..shortest { items[..items.size - shorter] != items[shorter..] } by {
    prove not is_border(items, items.size, items.size - shorter)
  }

  // Any period of at most half the size is a multiple of the shortest (Fine and Wilf's theorem), so
  // if the shortest doesn't divide the size, only the size itself does.
  if edges is :cropped or items.size % shortest == 0 { shortest } else { items.size }
}

// Returns the size of the longest proper prefix that's also a suffix, as Knuth, Morris and Pratt
// do.
fn longest_border(items: [Size]) -> Size {
  require not items.is_empty()
  claim is_longest_border(items, items.size, result)

  var borders = List.filled(items.size, Size(0)), border: Size = 0
  for i in 1..items.size {
    invariant is_longest_border(items, i, border)
    invariant every j in 0..i { is_longest_border(items, j + 1, borders[j]) }

    prove every size in border + 2..=i { not is_border(items, i + 1, size) } by {
      shortens(items, i, size)
    }

    while border > 0 and items[i] != items[border] {
      invariant is_border(items, i, border)

      // Every longer border has been tried, and the next item didn't extend it.
      invariant every size in border + 2..=i { not is_border(items, i + 1, size) }
      decreases border

      prove every size in borders[border - 1] + 2..=border + 1 {
        not is_border(items, i + 1, size)
      } by {
        nests(items, i, size - 1, border)
      }

      border = borders[border - 1]
    }

    if items[i] == items[border] { border += 1 }
    borders[i] = border
  }

  border
}

// Whether the items before `end` finish with the `size` items that they start with.
spec fn is_border(items: [Size], end: Int, size: Int) -> Bool {
  0 <= size < end <= items.size and items[..size] == items[end - size..end]
}

spec fn is_longest_border(items: [Size], end: Int, size: Int) -> Bool {
  is_border(items, end, size)
    and every longer in size + 1..end { not is_border(items, end, longer) }
}

// A border without its last item is a border of what came before.
proof fn shortens(items: [Size], end: Int, size: Int) {
  claim if size >= 1 and is_border(items, end + 1, size) {
    is_border(items, end, size - 1) and items[end] == items[size - 1]
  }
}

// Of two borders, the shorter is a border of the longer.
proof fn nests(items: [Size], end: Int, short: Int, long: Int) {
  claim if short < long and is_border(items, end, short) and is_border(items, end, long) {
    is_border(items, long, short)
  }
}
