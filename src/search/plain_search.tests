import random
import ../samples { Cells, cells_of, packed, plain_distance, random_cells, some_numbers }
import ../samples { columns_of, figured_cells, flecked_columns }
import ./policy

// The crossings that change if every shaft goes to the most similar of these.
fn plain_damage(shafts: Cells, ends_on: [Size], kept: [Size]) -> Int {
  var damage = 0
  for shaft, cells in shafts {
    nearest = kept.map(other => plain_distance(cells, shafts[other])).min() else panic("none kept")
    damage += ends_on[shaft] * nearest
  }

  damage
}

// Checks that enough shafts are kept and that the others go to their nearest, and returns the kept.
fn checked_search(
  shafts: Cells,
  ends_on: [Size],
  keep: Size,
  effort: Int,
  pinned: [Size] = [],
) -> List<Size> {
  found = homes(packed(shafts), ends_on, keep, effort, pinned)
  expect pinned.all(shaft => found[shaft] == shaft)
  kept = Set.of(found).keys()
  expect kept.size == keep and kept.all(shaft => found[shaft] == shaft)
  for shaft, home in found {
    distance = plain_distance(shafts[shaft], shafts[home])
    expect kept.all(other => plain_distance(shafts[shaft], shafts[other]) >= distance)
  }

  kept
}

test "the shaft with few ends moves, and not the one with many" {
  shafts = packed(cells_of("##.. ###. ...#"))
  expect homes(shafts, [1, 9, 1], 2) == [1, 1, 2]
  expect homes(shafts, [9, 1, 1], 2) == [0, 0, 2]
  expect homes(shafts, [9, 9, 1], 2) == [0, 1, 0]
}

test "a pinned shaft stays, however few ends it has, and others may move to it" {
  shafts = packed(cells_of("##.. ###. ...#"))
  expect homes(shafts, [1, 9, 1], 2, pinned: [0]) == [0, 1, 0]
  expect homes(shafts, [1, 9, 1], 2, pinned: [0, 2]) == [0, 0, 2]
}

test "a swap mends a poor first choice, even if there's no effort to spend" {
  shafts = packed(cells_of(".... ##.. ####"))
  ends_on: List<Size> = [3, 2, 2]
  var search = Search(shafts, ends_on)
  search.keep_costliest()
  expect search.kept == [0]
  expect homes(shafts, ends_on, 1) == [1, 1, 1]
  expect homes(shafts, ends_on, 1, effort: 0) == [1, 1, 1]
}

type Few = Int where 1 <= it <= 10

test "no single swap that spares the pinned shafts would change fewer crossings" (
  count: Few,
  wanted: Few,
  seed: u16,
) {
  shafts = Set.of(random_cells(each(4, 70), count, seed)).keys()
  var rng = random.new(seed)
  ends_on = shafts.map(_ => Size(1 + rng.below(5)))
  keep = min(wanted, shafts.size)
  pinned = some_numbers(min(each(0, 1, 3), keep), shafts.size, seed)
  kept = checked_search(shafts, ends_on, keep, policy.default_effort, pinned)
  damage = plain_damage(shafts, ends_on, kept)
  for slot in 0..kept.size {
    if pinned.has(kept[slot]) { continue }
    for newcomer in 0..shafts.size {
      var swapped = copy kept
      swapped[slot] = newcomer
      expect plain_damage(shafts, ends_on, swapped) >= damage
    }
  }
}

test "a search that's cut short still gives every shaft its nearest home" {
  shafts = random_cells(70, 40, 1)
  _ = checked_search(shafts, shafts.map(_ => Size(1)), each(1, 2, 9), each(0, 1, 1000, 5000))
}

type Design = flecked | flecked_on_blank | figured | noise
type Loom = Int where 33 <= it <= 200

// The first choice compares every shaft with each kept one, which is the measure here.
test "the work is in proportion to the loom's shafts and the pattern's" (
  design: Design,
  keep: Loom,
  seed: u16,
) {
  ends = match design {
    :flecked => flecked_columns(keep, 8, 0, seed)
    :flecked_on_blank => flecked_columns(keep, 8, 16, seed)
    :figured => columns_of(figured_cells(5 * keep, 200, seed))
    :noise => random_cells(64, 5 * keep, seed)
  }

  var ends_on = Map<List<Bool>, Size>()
  for end in ends { ends_on.get_or_insert(end, 0) += 1 }
  if ends_on.size <= keep { return }

  (shafts, weights) = (packed(ends_on.keys()), ends_on.values())
  var search = Search(shafts, weights)
  for _ in 0..keep { search.keep_costliest() }
  search.improve(0)
  expect search.comparisons <= 25 * shafts.height * keep
}
