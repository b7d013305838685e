import random
import ../samples { cells_of, columns_of, figured_cells, flecked_columns, packed, plain_distance }
import ../samples { random_cells, some_numbers }
import ./request { Shafts }

// Checks that enough shafts are kept and that the others go to their nearest, and returns the kept.
fn checked_search(shafts: Shafts, keep: Size, pinned: [Size], effort: Int) -> List<Size> {
  found = homes(shafts.request(keep, pinned, effort))
  expect pinned.all(shaft => found[shaft] == shaft)
  kept = Set.of(found).keys()
  expect kept.size == keep and kept.all(shaft => found[shaft] == shaft)
  for shaft, column in shafts.columns {
    distance = plain_distance(column, shafts.columns[found[shaft]])
    expect kept.all(other => plain_distance(column, shafts.columns[other]) >= distance)
  }

  kept
}

test "the shaft with few ends moves, and not the one with many" {
  columns = cells_of("##.. ###. ...#")
  expect homes(Shafts.holding(columns, [1, 9, 1]).request(2)) == [1, 1, 2]
  expect homes(Shafts.holding(columns, [9, 1, 1]).request(2)) == [0, 0, 2]
  expect homes(Shafts.holding(columns, [9, 9, 1]).request(2)) == [0, 1, 0]
}

test "a pinned shaft stays, however few ends it has, and others may move to it" {
  shafts = Shafts.holding(cells_of("##.. ###. ...#"), [1, 9, 1])
  expect homes(shafts.request(2, pinned: [0])) == [0, 1, 0]
  expect homes(shafts.request(2, pinned: [0, 2])) == [0, 0, 2]
}

test "a swap mends a poor first choice, even if there's no effort to spend" {
  shafts = Shafts.holding(cells_of(".... ##.. ####"), [3, 2, 2])
  columns = packed(shafts.columns)
  var search = Search(columns, shafts.ends_on)
  search.keep_costliest()
  expect search.kept == [0]
  expect homes(shafts.request(1)) == [1, 1, 1]
  expect homes(shafts.request(1, effort: 0)) == [1, 1, 1]
}

type Few = Int where 1 <= it <= 10

test "no single swap that spares the pinned shafts would change fewer crossings" (
  count: Few,
  wanted: Few,
  seed: u16,
) {
  columns = Set.of(random_cells(each(4, 70), count, seed)).keys()
  var rng = random.new(seed)
  shafts = Shafts.holding(columns, columns.map(_ => Size(1 + rng.below(5))))
  keep = min(wanted, columns.size)
  pinned = some_numbers(min(each(0, 1, 3), keep), columns.size, seed)
  kept = checked_search(shafts, keep, pinned, policy.default_effort)
  damage = shafts.damage(kept)
  for slot in 0..kept.size {
    if pinned.has(kept[slot]) { continue }
    for newcomer in 0..columns.size {
      var swapped = copy kept
      swapped[slot] = newcomer
      expect shafts.damage(swapped) >= damage
    }
  }
}

test "a search that's cut short still gives every shaft its nearest home" {
  shafts = Shafts.of(random_cells(70, 40, 1))
  _ = checked_search(shafts, each(1, 2, 9), [], each(0, 1, 1000, 5000))
}

type Design = flecked | flecked_on_blank | figured | noise
type Loom = Int where 33 <= it <= 200

// The first choice compares every shaft with each kept one, which is the measure here.
test "the work is in proportion to the loom's shafts and the pattern's" (
  design: Design,
  keep: Loom,
  seed: u16,
) {
  ends = match design {
    :flecked => flecked_columns(keep, 8, 0, seed)
    :flecked_on_blank => flecked_columns(keep, 8, 16, seed)
    :figured => columns_of(figured_cells(5 * keep, 200, seed))
    :noise => random_cells(64, 5 * keep, seed)
  }

  shafts = Shafts.of(ends)
  if shafts.models.size <= keep { return }

  columns = packed(shafts.columns)
  var search = Search(columns, shafts.ends_on)
  for _ in 0..keep { search.keep_costliest() }
  search.improve(0)
  expect search.comparisons <= 25 * columns.height * keep
}
