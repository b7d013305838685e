import random
import ../samples { Cells, cells_of, packed, plain_distance, random_cells }
import ./request { Shafts }

type Few = Int where 1 <= it <= 12

test "no shaft of a family would do less damage than its center" (count: Few, seed: u16) {
  ends = random_cells(each(3, 130), count, seed)
  var rng = random.new(seed)
  ends_on = ends.map(_ => Size(1 + rng.below(5)))
  family = numbers(count)
  damages =
    ends.map(home => family.sum(shaft => ends_on[shaft] * plain_distance(ends[shaft], home)))
  home = Size(rng.below(count))
  found = center(packed(ends), ends_on, family, home)
  expect damages.min() == damages[found.shaft]
  expect found.saving == damages[home] - damages[found.shaft]
}

// Each family is a column and then four that are a slip away from it. Its last is its home.
test "every family moves to its center unless it's pinned, or the search had enough tries" {
  count = each(1, 2, 33)
  ends: Cells = random_cells(70, count, 1).flat_map(first => {
    List.filled_by(
      5,
      slip => List.filled_by(70, row => first[row] != (slip > 0 and row == 16 * slip)),
    )
  })

  shafts = Shafts.of(ends)
  homes = numbers(ends.size).map(shaft => Size(shaft / 5 * 5 + 4))
  expect improve(shafts.request(count, pinned: [4], effort: 0), homes)
    == numbers(ends.size).map(shaft => Size(if shaft < 5 { 4 } else { shaft / 5 * 5 }))
  expect improve(shafts.request(count, pinned: [4]), homes) == homes
}

test "every shaft goes to the nearest of the kept ones" {
  shafts = packed(cells_of("##.. ###. ...# .#.#"))
  expect nearest_homes(shafts, [2, 1]) == [1, 1, 2, 2]
}
