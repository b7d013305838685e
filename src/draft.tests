import ./grid { is_set }
import ./samples { Cells, cells_of, columns_of, few_shaft_cells, packed, pattern_of }
import ./samples { plain_distance, random_cells }

fn check_draft(cells: Cells) {
  drawn = pattern_of(cells)
  draft = Draft.of(drawn)
  woven = List.filled_by(cells.size, y => {
    lifts = draft.lifts(drawn, y / 64)
    draft.threading.map(shaft => is_set(lifts.row(y % 64), shaft))
  })

  expect woven == cells
  expect draft == plain_draft(drawn)
  expect draft.shaft_count() == Set.of(columns_of(cells)).size
}

test "a point twill, worked by hand" {
  drawn = pattern_of(cells_of("##...# .##.## ..###. #..#.."))
  draft = Draft.of(drawn)
  expect draft.threading == [0, 1, 2, 3, 2, 1]
  expect draft.lifts(drawn, 0) == packed(cells_of("##.. .##. ..## #..#"))
}

test "different columns with the same hash get their own shafts" {
  drawn = Pattern(3, 128, [1, 2, 1, mix(1), mix(2), mix(1)])
  expect hash_columns(drawn) == [0, 0, 0]
  expect Draft.of(drawn) == Draft { threading: [0, 1, 0], models: [0, 1] }
}

test "weaving a wrong draft counts every crossing that it changes" {
  cells = random_cells(each(3, 70), each(1, 64, 130), 1)
  draft = Draft { threading: List.filled_by(cells[0].size, end => Size(end % 2)), models: [2, 0] }
  woven = cells.map(row => draft.threading.map(shaft => row[draft.models[shaft]]))
  expect draft.changes(pattern_of(cells)) == plain_distance(woven.flatten(), cells.flatten())
}

type Extent = Int where 1 <= it <= 140

test "a draft weaves its pattern, on as many shafts as there are different columns" (
  width: Extent,
  height: Extent,
  shafts: Extent,
  seed: u16,
) {
  check_draft(few_shaft_cells(width, height, shafts, seed))
}

test "columns that differ in a single row get their own shafts" {
  check_draft(List.filled_by(130, y => List.filled_by(131, x => x == y)))
}

// Anyone can undo `mix`, and so draw columns that have these hashes.
test "hashes that are nearly the same are grouped as quickly as any others" {
  count = 500_000
  shift = each(0, 22, 44)
  draft = group_by_hash(List.filled_by(count, end => u64(end) << shift))
  expect draft.threading == numbers(count) and draft.models == numbers(count)
}
