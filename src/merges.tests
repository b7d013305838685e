import ./grid { is_set }
import ./samples { Cells, cells_of, few_shaft_cells, packed, plain_distance }

fn draft_of(cells: Cells) -> Draft { Draft.of_columns(packed(cells).transposed()) }

fn woven(threading: [Size], draft: Draft) -> Cells {
  List.filled_by(draft.lifts.height, y => threading.map(shaft => is_set(draft.lifts.row(y), shaft)))
}

fn changes(before: Cells, after: Cells) -> Int { plain_distance(before.flatten(), after.flatten()) }

fn rethreaded(threading: [Size], merge: Merge) -> List<Size> {
  threading.map(shaft => if shaft == merge.from { merge.into } else { shaft })
}

test "a slip in a plain weave is merged away, and its shaft is numbered last" {
  proposal = propose(draft_of(cells_of("#.#.#. ##.#.# #.#.#. .#.#.#")), 2)
  expect proposal.exact.threading == [2, 0, 1, 0, 1, 0]
  expect proposal.merges == [Merge { from: 2, into: 1, ends: 1, changed_crossings: 1 }]
  expect proposal.merged
    == Draft { threading: [1, 0, 1, 0, 1, 0], lifts: packed(cells_of(".# #. .# #.")) }
}

type Side = Int where 1 <= it <= 80

test "each merge changes what it says, alone or after the others" (
  extra_width: Side,
  extra_height: Side,
  shafts: Side,
  shortage: Side,
  seed: u16,
) {
  cells = few_shaft_cells(8 + extra_width, 2 + extra_height, 2 + shafts, seed)
  draft = draft_of(cells)
  if draft.shaft_count() == 1 { return }
  loom = max(draft.shaft_count() - shortage, 1)
  proposal = propose(draft, loom)
  exact = proposal.exact
  expect woven(exact.threading, exact) == cells
  expect proposal.merges.map(merge => Int(merge.from))
    == List.filled_by(draft.shaft_count() - loom, i => loom + i)

  var threading = copy exact.threading, changed = 0
  for merge in proposal.merges {
    expect merge.into < loom
    expect merge.ends == exact.threading.count(shaft => shaft == merge.from)
    expect changes(cells, woven(rethreaded(exact.threading, merge), exact))
      == merge.changed_crossings
    threading = rethreaded(threading, merge)
    changed += merge.changed_crossings
    expect changes(cells, woven(threading, exact)) == changed
  }

  expect proposal.changed_crossings() == changed
  expect proposal.merged.shaft_count() == loom and proposal.merged.threading == threading
  expect woven(threading, proposal.merged) == woven(threading, exact)
}
