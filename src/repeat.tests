import ./plain { plain_repeat, rebuilt }
import ./samples { Cells, SelvedgeEnds, cells_of, pattern_of, random_cells }
import ./selvedges { no_selvedges }

fn repeat_of(cells: Cells, edges: Edges, selvedges: Selvedges = no_selvedges) -> Repeat {
  drawn = pattern_of(cells)
  smallest(drawn, Draft.of(drawn), selvedges, edges)
}

expect repeat_of(cells_of("#.#. .#.# #.#. .#.#"), :whole) == Repeat { ends: 2, rows: 2 }
expect repeat_of(cells_of("### ###"), :whole) == Repeat { ends: 1, rows: 1 }
expect repeat_of(cells_of("##....##"), :whole) == Repeat { ends: 8, rows: 1 }
expect repeat_of(cells_of("##....##"), :cropped) == Repeat { ends: 6, rows: 1 }

type Extent = Int where 1 <= it <= 12
type RepeatExtent = Int where 1 <= it <= 4

test "the repeat is the smallest that rebuilds the pattern" (
  ends: RepeatExtent,
  rows: RepeatExtent,
  width: Extent,
  height: Extent,
  seed: u16,
  edges: Edges,
) {
  cells = rebuilt(random_cells(width, height, seed), no_selvedges, ends, rows)
  expect repeat_of(cells, edges) == plain_repeat(cells, edges)
}

test "every row of up to ten ends" {
  edges = each(Edges.all)
  for width in 1..=10 {
    for bits in 0..1 << width {
      cells: Cells = [List.filled_by(width, x => (bits >> x) & 1 == 1)]
      expect repeat_of(cells, edges) == plain_repeat(cells, edges)
    }
  }
}

test "one slip in any of many different ends lengthens the repeat" {
  edges = each(Edges.all)
  var cells = rebuilt(random_cells(140, 70, 1), no_selvedges, 140, 35)
  expect repeat_of(cells, edges) == Repeat { ends: 140, rows: 35 }
  end = each(0, 1, 126, 127, 139)
  cells[69][end] = not cells[69][end]
  expect repeat_of(cells, edges) == Repeat { ends: 140, rows: 70 }
}

test "the selvedges add to the repeat's rows, but not to its ends" {
  cells = cells_of("##.#.#.. #.#.#.## .#.#.#.. ..#.#.##")
  expect repeat_of(cells, :whole, Selvedges { left: 1, right: 1 }) == Repeat { ends: 2, rows: 4 }
  expect repeat_of(cells, :whole, Selvedges { left: 1, right: 2 }) == Repeat { ends: 5, rows: 4 }
  expect repeat_of(cells, :cropped, Selvedges { left: 1, right: 2 }) == Repeat { ends: 2, rows: 4 }
}

test "the repeat is the smallest that rebuilds the pattern between its selvedges" (
  period: (RepeatExtent, RepeatExtent),
  body: Extent,
  height: Extent,
  left: SelvedgeEnds,
  right: SelvedgeEnds,
  seed: u16,
  edges: Edges,
) {
  selvedges = Selvedges { left, right }
  cells = rebuilt(random_cells(left + body + right, height, seed), selvedges, period.0, period.1)
  expect repeat_of(cells, edges, selvedges) == plain_repeat(cells, edges, selvedges)
}
