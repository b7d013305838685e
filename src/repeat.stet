// Finds the smallest part of a pattern that rebuilds it when it's laid side by side.
import ./draft { Draft }
import ./groups

// The repeat starts at the pattern's first end and first row.
pub data Repeat { ends: Size, rows: Size }

// Whether the pattern holds a whole number of repeats, or may stop partway through its last ones.
pub type Edges = whole | cropped

// The draft has to have a different column on each shaft, so that equal columns share a number.
pub fn smallest(draft: Draft, edges: Edges) -> Repeat {
  Repeat {
    ends: period(draft.threading, edges),
    rows: period(groups.of_rows(draft.lifts).group_of_row, edges),
  }
}

fn period(items: [Size], edges: Edges) -> Size {
  require not items.is_empty()

  shortest = items.size - longest_border(items)

  // Any period of at most half the size is a multiple of the shortest (Fine and Wilf's theorem), so
  // if the shortest doesn't divide the size, only the size itself does.
  if edges is :cropped or items.size % shortest == 0 { shortest } else { items.size }
}

// Returns the size of the longest proper prefix that's also a suffix, as Knuth, Morris and Pratt
// do.
fn longest_border(items: [Size]) -> Size {
  var borders = List.filled(items.size, Size(0)), border: Size = 0
  for i in 1..items.size {
    while border > 0 and items[i] != items[border] { border = borders[border - 1] }
    if items[i] == items[border] { border += 1 }
    borders[i] = border
  }

  border
}
