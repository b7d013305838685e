import ./draft { Draft }
import ./samples { Cells, few_shaft_cells, figured_cells, pattern_of, random_cells }

fn check_homes(cells: Cells, loom: Int, effort: Int, part_size: Size) {
  drawn = pattern_of(cells)
  draft = Draft.of(drawn)
  var ends_on = List.filled(draft.shaft_count(), Size(0))
  for shaft in draft.threading { ends_on[shaft] += 1 }
  keep = min(loom, draft.shaft_count())
  expect homes(drawn, draft.models, ends_on, keep, effort, part_size)
    == plain_homes(drawn, draft.models, ends_on, keep, effort)
}

type Side = Int where 1 <= it <= 140
type Few = Int where 1 <= it <= 9

// With few rows, many distances are tied.
test "ties are settled as the plain search settles them" (
  width: Side,
  height: Few,
  shafts: Side,
  loom: Few,
  part_size: Side,
  seed: u16,
) {
  check_homes(few_shaft_cells(width, height, shafts, seed), loom, default_effort, 8 + part_size)
}

test "a figured satin gets the plain search's homes, wherever its effort runs out" (
  width: Side,
  height: Side,
  loom: Few,
  effort: u16,
  seed: u16,
) {
  check_homes(figured_cells(width, height, seed), loom, effort, 50)
}

test "more shafts than a batch has can be kept" {
  check_homes(figured_cells(100, 130, 1), each(31, 32, 33, 70), default_effort, 64)
}

test "a pattern that's wider than a stretch or a part gets the plain search's homes" {
  check_homes(figured_cells(1100, 70, 1), 6, 500_000, default_part_size)
}

test "nearly all the shafts can be kept" {
  check_homes(random_cells(300, 12, 1), each(256, 257), 20_000, default_part_size)
}

test "the tallest pattern that's searched in batches, and the next" {
  height = max_height + each(0, 1)

  // The first two ends are opposites, and the others are a cell away from them.
  cells =
    List.filled_by(height, y => [true, false, y != height - 1, y == height - 1, y != 0].list())
  check_homes(cells, 2, default_effort, default_part_size)
}

test "the most ends and crossings that narrow numbers can hold, and more" {
  drawn = pattern_of(random_cells(20, each(64, 1638, 1639), 1))
  most = max_ends_on_shaft + each(0, 1)
  ends_on = List.filled_by(20, shaft => Size(most - shaft % 2))
  expect homes(drawn, numbers(20), ends_on, 3)
    == plain_homes(drawn, numbers(20), ends_on, 3, default_effort)
}
