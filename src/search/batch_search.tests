import ../samples { Cells, columns_of, few_shaft_cells, figured_cells, flecked_columns }
import ../samples { random_cells, some_numbers }
import ./plain_search
import ./policy { default_effort }
import ./request { Shafts }

fn check_homes(cells: Cells, loom: Int, effort: Int, part_size: Size) {
  shafts = Shafts.of(columns_of(cells))
  keep = min(loom, shafts.models.size)
  for pinned_count in Set.of([0, 1, keep / 2, keep].list()) {
    pinned = some_numbers(pinned_count, shafts.models.size, loom)
    request = shafts.request(keep, pinned, effort)
    found = homes(request, part_size)
    expect found == plain_search.homes(request)
    expect pinned.all(shaft => found[shaft] == shaft)
  }
}

type Extent = Int where 1 <= it <= 140
type Few = Int where 1 <= it <= 9

// With few rows, many distances are tied.
test "ties are settled as the plain search settles them" (
  width: Extent,
  height: Few,
  shafts: Extent,
  loom: Few,
  part_size: Extent,
  seed: u16,
) {
  check_homes(few_shaft_cells(width, height, shafts, seed), loom, default_effort, 8 + part_size)
}

test "a figured satin gets the plain search's homes, wherever its effort runs out" (
  width: Extent,
  height: Extent,
  loom: Few,
  effort: u16,
  seed: u16,
) {
  check_homes(figured_cells(width, height, seed), loom, effort, 50)
}

test "more shafts than a batch has can be kept" {
  check_homes(figured_cells(100, 130, 1), each(31, 32, 33, 70), default_effort, 64)
}

test "a loom whose rounds have several batches gets the plain search's homes" {
  check_homes(figured_cells(300, 130, each(1, 2)), each(33, 65, 100), 0, 64)
}

test "slots that many shafts chose wait as they do in the plain search" {
  cells = columns_of(flecked_columns(70, 8, each(0, 16), 1))
  check_homes(cells, each(32, 33, 70), each(0, 100_000), 64)
}

test "a pattern that's wider than a strip or a part gets the plain search's homes" {
  check_homes(figured_cells(1100, 70, 1), 6, 500_000, default_part_size)
}

test "nearly all the shafts can be kept" {
  check_homes(random_cells(300, 12, 1), each(256, 257), 20_000, default_part_size)
}
