import ./samples { Cells, cells_of, few_shaft_cells, pattern_of, plain_distance }

fn woven(cells: Cells, threading: [Size], draft: Draft) -> Cells {
  cells.map(row => threading.map(shaft => row[draft.models[shaft]]))
}

fn changes(before: Cells, after: Cells) -> Int { plain_distance(before.flatten(), after.flatten()) }

fn rethreaded(threading: [Size], merge: Merge) -> List<Size> {
  threading.map(shaft => if shaft == merge.from { merge.into } else { shaft })
}

test "a slip in a plain weave is merged away, and its shaft is numbered last" {
  drawn = pattern_of(cells_of("#.#.#. ##.#.# #.#.#. .#.#.#"))
  proposal = propose(drawn, Draft.of(drawn), 2)
  expect proposal.exact.threading == [2, 0, 1, 0, 1, 0]
  expect proposal.merges == [Merge { from: 2, into: 1, ends: 1, changed_crossings: 1 }]
  expect proposal.merged == Draft { threading: [1, 0, 1, 0, 1, 0], models: [1, 2] }
}

test "a slip on a pinned shaft is kept, and the ends that are most like it move there" {
  drawn = pattern_of(cells_of("#.#.#. ##.#.# #.#.#. .#.#.#"))
  proposal = propose(drawn, Draft.of(drawn), 2, pinned: [0])
  expect proposal.exact.threading == [0, 1, 2, 1, 2, 1]
  expect proposal.merges == [Merge { from: 2, into: 0, ends: 2, changed_crossings: 2 }]
}

type Extent = Int where 1 <= it <= 80

test "each merge changes what it says, alone or after the others" (
  extra_width: Extent,
  extra_height: Extent,
  shafts: Extent,
  shortage: Extent,
  seed: u16,
) {
  cells = few_shaft_cells(8 + extra_width, 2 + extra_height, 2 + shafts, seed)
  drawn = pattern_of(cells)
  draft = Draft.of(drawn)
  if draft.shaft_count() == 1 { return }
  loom = max(draft.shaft_count() - shortage, 1)
  proposal = propose(drawn, draft, loom)
  exact = proposal.exact
  expect woven(cells, exact.threading, exact) == cells
  expect proposal.merges.map(merge => Int(merge.from))
    == List.filled_by(draft.shaft_count() - loom, i => loom + i)

  var threading = copy exact.threading, changed = 0
  for merge in proposal.merges {
    expect merge.into < loom
    expect merge.ends == exact.threading.count(shaft => shaft == merge.from)
    expect changes(cells, woven(cells, rethreaded(exact.threading, merge), exact))
      == merge.changed_crossings
    threading = rethreaded(threading, merge)
    changed += merge.changed_crossings
    expect changes(cells, woven(cells, threading, exact)) == changed
  }

  expect proposal.changed_crossings() == changed
  expect proposal.merged.shaft_count() == loom and proposal.merged.threading == threading
  expect woven(cells, threading, proposal.merged) == woven(cells, threading, exact)
}
