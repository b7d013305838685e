import ./plain { plain_across }
import ./samples { cells_of, packed }

fn found_in(
  row: List<Bool>,
  left: Size,
  right: Size,
  repeat_ends: Dimension,
  limit: Limit,
) -> List<Run> {
  var finder = Finder(row.size, limit), found = List<Run>()
  towel = Towel { width: row.size, selvedges: Selvedges { left, right }, repeat_ends }
  towel.search(packed([row]).row(0), edit finder, edit found)
  found
}

fn row_of(drawing: Str) -> List<Bool> { cells_of(drawing)[0] }

test "a thread doesn't wrap round the towel" {
  expect found_in(row_of("##.#.##"), 0, 0, 7, 2) == []
  expect found_in(row_of("####.###"), 0, 1, 7, 2)
    == [Run { start: 0, reach: :inside(4) }, Run { start: 5, reach: :at_selvedge(3) }]
}

test "a thread never leaves its side only if that's so in the selvedges too" {
  expect found_in(row_of("######"), 1, 1, 1, 7) == [Run { start: 0, reach: :endless }]
  expect found_in(row_of(".####."), 1, 1, 1, 3) == [Run { start: 1, reach: :across_edge(4) }]
}

test "a thread isn't a copy of one that runs into a selvedge" {
  expect found_in(row_of(".###.###.###.#"), 1, 1, 4, 2) == [Run { start: 1, reach: :inside(3) }]
  expect found_in(row_of("####.###.###.#"), 1, 1, 4, 2)
    == [Run { start: 0, reach: :at_selvedge(4) }, Run { start: 5, reach: :inside(3) }]
}

test "a thread that the body's end cuts short isn't a copy" {
  expect found_in(row_of(".####.####.###."), 1, 1, 5, 2)
    == [Run { start: 1, reach: :inside(4) }, Run { start: 11, reach: :inside(3) }]
}

test "every row of nine ends, whether or not it repeats" {
  (left, right) = (each(0, 1, 2), each(0, 1, 2))
  for bits in 0..1 << 9 {
    row = List.filled_by(9, x => (bits >> x) & 1 == 1)
    for ends in 1..=5 {
      for limit in 1..=2 {
        expect found_in(row, left, right, ends, limit)
          == plain_across(row, Selvedges { left, right }, ends, limit)
      }
    }
  }
}
