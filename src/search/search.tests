import random
import ../samples { Cells, columns_of, random_cells, some_numbers }
import ./distances { max_height }
import ./request { Shafts }

test "the tallest pattern that's searched in batches, and the next" {
  height = max_height + each(0, 1)

  // The first two ends are opposites, and the others are a cell away from them.
  cells =
    List.filled_by(height, y => [true, false, y != height - 1, y == height - 1, y != 0].list())
  shafts = Shafts.of(columns_of(cells))
  for pinned_count in 0..=2 {
    pinned = some_numbers(pinned_count, shafts.models.size, 2)
    request = shafts.request(2, pinned)
    expect batch_search.can_take(request) == (height == max_height)
    found = choose_and_swap(request)
    expect found == plain_search.homes(request) and pinned.all(shaft => found[shaft] == shaft)
  }
}

test "the most ends and crossings that narrow numbers can hold, and more" {
  columns = columns_of(random_cells(20, each(64, 1638, 1639), 1))
  most = Int(u16.max_value()) + each(0, 1)
  shafts = Shafts.holding(columns, List.filled_by(20, shaft => Size(most - shaft % 2)))
  expect choose_and_swap(shafts.request(3)) == plain_search.homes(shafts.request(3))
}

// The columns of a design: families of ends that are each a slip away from one column, and then
// some strays that are like no other.
fn families_and_strays(sizes: [Int], strays: Int, seed: Int) -> Cells {
  var rng = random.new(seed), ends: Cells = []
  columns = random_cells(200, sizes.size + strays, seed)
  for family, size in sizes {
    for _ in 0..size {
      slip = rng.below(200)
      ends.push(List.filled_by(200, row => columns[family][row] != (row == slip)))
    }
  }

  ends + columns[sizes.size..]
}

type Few = Int where 1 <= it <= 9
type Extent = Int where 1 <= it <= 140
type Strays = Int where 0 <= it <= 20

test "however little effort there is, the damage is near that of keeping a shaft for each family" (
  families: Few,
  largest: Extent,
  strays: Strays,
  effort: u16,
  seed: u16,
) {
  // The families get smaller, as a border's are beside the ground's.
  sizes = List.filled_by(families, family => largest.ceil_div(family + 1))
  ends = families_and_strays(sizes, strays, seed)
  shafts = Shafts.of(ends)
  one_of_each = List.filled_by(families, family => {
    Size(shafts.columns.find(ends[sizes[..family].sum()]) else panic("every end has a shaft"))
  })

  request = shafts.request(families, effort: effort)
  for found in [batch_search.homes(request), plain_search.homes(request)] {
    expect shafts.damage(Set.of(found).keys()) <= 2 * shafts.damage(one_of_each)
  }
}
