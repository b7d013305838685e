import ./grid { is_set }
import ./samples { Cells, cells_of, columns_of, few_shaft_cells, packed }

fn draft_of(cells: Cells) -> Draft { Draft.of_columns(packed(cells).transposed()) }

fn check_draft(cells: Cells) {
  draft = draft_of(cells)
  woven = List.filled_by(draft.lifts.height, y => {
    draft.threading.map(shaft => is_set(draft.lifts.row(y), shaft))
  })

  expect woven == cells
  expect draft.woven_columns() == packed(columns_of(cells))
  expect draft.shaft_count() == Set.of(columns_of(cells)).size
}

test "a point twill, worked by hand" {
  expect draft_of(cells_of("##...# .##.## ..###. #..#.."))
    == Draft { threading: [0, 1, 2, 3, 2, 1], lifts: packed(cells_of("##.. .##. ..## #..#")) }
}

type Side = Int where 1 <= it <= 140

test "a draft weaves its pattern, on as many shafts as there are different columns" (
  width: Side,
  height: Side,
  shafts: Side,
  seed: u16,
) {
  check_draft(few_shaft_cells(width, height, shafts, seed))
}

test "columns that differ in a single row get their own shafts" {
  check_draft(List.filled_by(130, y => List.filled_by(131, x => x == y)))
}
