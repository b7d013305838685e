import ../draft { Draft }
import ../samples { Cells, columns_of, few_shaft_cells, figured_cells, pattern_of, plain_distance }
import ../samples { flecked_columns, random_cells, some_numbers }
import ./policy

fn check_homes(cells: Cells, loom: Int, effort: Int, part_size: Size) {
  drawn = pattern_of(cells)
  draft = Draft.of(drawn)
  var ends_on = List.filled(draft.shaft_count(), Size(0))
  for shaft in draft.threading { ends_on[shaft] += 1 }
  keep = min(loom, draft.shaft_count())
  for pinned_count in Set.of([0, 1, keep / 2, keep].list()) {
    pinned = some_numbers(pinned_count, draft.shaft_count(), loom)
    found = homes(drawn, draft.models, ends_on, keep, effort, part_size, pinned)
    expect found == plain_homes(drawn, draft.models, ends_on, keep, effort, pinned)
    expect pinned.all(shaft => found[shaft] == shaft)
  }
}

type Side = Int where 1 <= it <= 140
type Few = Int where 1 <= it <= 9

// With few rows, many distances are tied.
test "ties are settled as the plain search settles them" (
  width: Side,
  height: Few,
  shafts: Side,
  loom: Few,
  part_size: Side,
  seed: u16,
) {
  check_homes(
    few_shaft_cells(width, height, shafts, seed),
    loom,
    policy.default_effort,
    8 + part_size,
  )
}

test "a figured satin gets the plain search's homes, wherever its effort runs out" (
  width: Side,
  height: Side,
  loom: Few,
  effort: u16,
  seed: u16,
) {
  check_homes(figured_cells(width, height, seed), loom, effort, 50)
}

test "more shafts than a batch has can be kept" {
  check_homes(figured_cells(100, 130, 1), each(31, 32, 33, 70), policy.default_effort, 64)
}

test "a loom whose rounds have several batches gets the plain search's homes" {
  check_homes(figured_cells(300, 130, each(1, 2)), each(33, 65, 100), 0, 64)
}

test "slots that many shafts chose wait as they do in the plain search" {
  cells = columns_of(flecked_columns(70, 8, each(0, 16), 1))
  check_homes(cells, each(32, 33, 70), each(0, 100_000), 64)
}

test "a pattern that's wider than a stretch or a part gets the plain search's homes" {
  check_homes(figured_cells(1100, 70, 1), 6, 500_000, default_part_size)
}

test "nearly all the shafts can be kept" {
  check_homes(random_cells(300, 12, 1), each(256, 257), 20_000, default_part_size)
}

test "the tallest pattern that's searched in batches, and the next" {
  height = max_height + each(0, 1)

  // The first two ends are opposites, and the others are a cell away from them.
  cells =
    List.filled_by(height, y => [true, false, y != height - 1, y == height - 1, y != 0].list())
  check_homes(cells, 2, policy.default_effort, default_part_size)
}

test "the most ends and crossings that narrow numbers can hold, and more" {
  drawn = pattern_of(random_cells(20, each(64, 1638, 1639), 1))
  most = max_ends_on_shaft + each(0, 1)
  ends_on = List.filled_by(20, shaft => Size(most - shaft % 2))
  expect homes(drawn, numbers(20), ends_on, 3)
    == plain_homes(drawn, numbers(20), ends_on, 3, policy.default_effort)
}

// The columns of a design: families of ends that are each a slip away from one column, and then
// some strays that are like no other.
fn families_and_strays(sizes: [Int], strays: Int, seed: Int) -> Cells {
  var rng = random.new(seed), ends: Cells = []
  columns = random_cells(200, sizes.size + strays, seed)
  for family, size in sizes {
    for _ in 0..size {
      slip = rng.below(200)
      ends.push(List.filled_by(200, row => columns[family][row] != (row == slip)))
    }
  }

  ends + columns[sizes.size..]
}

fn damage(ends: Cells, kept: Cells) -> Int {
  ends.sum(end => kept.map(home => plain_distance(end, home)).min() else panic("none is kept"))
}

type Strays = Int where 0 <= it <= 20

test "however little effort there is, the damage is near that of keeping a shaft for each family" (
  families: Few,
  largest: Side,
  strays: Strays,
  effort: u16,
  seed: u16,
) {
  // The families get smaller, as a border's are beside the ground's.
  sizes = List.filled_by(families, family => largest.ceil_div(family + 1))
  ends = families_and_strays(sizes, strays, seed)
  one_of_each = List.filled_by(families, family => ends[sizes[..family].sum()])

  drawn = pattern_of(columns_of(ends))
  draft = Draft.of(drawn)
  ends_on =
    numbers(draft.shaft_count()).map(shaft => Size(draft.threading.count(on => on == shaft)))
  for found in [
    homes(drawn, draft.models, ends_on, families, effort),
    plain_homes(drawn, draft.models, ends_on, families, effort),
  ] {
    kept = Set.of(found).map(shaft => ends[draft.models[shaft]])
    expect damage(ends, kept) <= 2 * damage(ends, one_of_each)
  }
}
