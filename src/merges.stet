// Proposes merges that fit a draft onto a loom with too few shafts.
//
// A merge moves all of one shaft's ends to a kept shaft, whose lifts stay as they are. No end moves
// twice, so each merge's count is right whichever others are made, and the counts add up.
import ./draft { Draft }
import ./pattern { Pattern, numbers }
import ./search/request { Request }
import ./search/search

part proofs/merges

pub type ShaftCount = Int where it >= 1, "has to be at least 1"
pub data Merge { from: Size, into: Size, ends: Size, changed_crossings: Int }

// `exact` still weaves the pattern. Its kept shafts come first, so they have the same numbers in
// `merged`, and the merges empty just the shafts that the loom doesn't have.
pub data Proposal { exact: Draft, merges: List<Merge>, merged: Draft }

pub fn Proposal.changed_crossings(self) -> Int { @merges.sum(merge => merge.changed_crossings) }

// Whether the proposal does all that it says, for a loom with this many shafts.
pub spec fn Proposal.is_true(self, drawn: Pattern, loom: Int) -> Bool {
  @exact.weaves(drawn)
    and 0 <= loom
    and @exact.models.size == loom + @merges.size
    and (every i, merge in @merges {
      merge.from == loom + i
        and merge.into < loom
        and merge.ends == @exact.threading.count(shaft => shaft == merge.from)
        and merge.changed_crossings == crossings_changed(drawn, @exact, merge.from, merge.into)
    })
    and @merged.models == @exact.models[..loom]
    and @merged.threading.size == drawn.width
    and every end, shaft in @exact.threading {
      @merged.threading[end] == if shaft < loom { shaft } else { @merges[shaft - loom].into }
    }
}

// The crossings that come out wrong if the ends on one shaft are lifted by another.
pub spec fn crossings_changed(drawn: Pattern, draft: Draft, from: Int, into: Int) -> Int {
  range_list(0, drawn.width).sum(end => {
    if draft.threading.get(end) == from {
      drawn.distance(end, draft.models.get(into) else 0)
    } else {
      0
    }
  })
}

// The search only chooses where each shaft goes. What that changes is counted from the pattern.
pub fn propose(drawn: Pattern, draft: Draft, loom: ShaftCount, pinned: [Size] = []) -> Proposal {
  require pinned.size <= loom < draft.shaft_count()
  proved require draft.weaves(drawn) and draft.groups_alike_ends(drawn)
  claim result.is_true(drawn, loom) and result.exact.models.size == draft.models.size
  claim result.exact.groups_alike_ends(drawn)
  claim result.merged.groups_alike_ends(drawn)

  // An end on a pinned shaft is on a kept one, so no merge moves it.
  claim every end, shaft in draft.threading {
    if pinned.has(shaft) { result.exact.threading[end] < loom }
  }

  // The merges together change their sum.
  claim result.merged.wrong_crossings(drawn)
      == result.merges.sum(merge => merge.changed_crossings) by {
    all_merges_add_up(result, drawn, loom)
  }

  ends_on = ends_on_shafts(draft)
  homes = search.homes(Request { drawn, models: draft.models, ends_on, keep: loom, pinned })
  shafts = numbers(draft.shaft_count())
  kept = shafts.filter(shaft => homes[shaft] == shaft)
  dropped = shafts.filter(shaft => homes[shaft] != shaft)
  order = kept + dropped
  new_number = inverse(order)
  exact = renumbered(draft, order, new_number)
  targets = dropped.map(shaft => new_number[homes[shaft]])
  if kept.size != loom or targets.any(target => target >= loom) {
    panic("the search has to keep as many shafts as the loom has, and move the rest to those")
  }

  if pinned.any(shaft => new_number[shaft] >= loom) {
    panic("the search has to keep the pinned shafts")
  }

  merge_last_shafts(drawn, exact, targets)
}

// `order` has each shaft's old number, by its new one.
fn renumbered(draft: Draft, order: [Size], new_number: [Size]) -> Draft {
  proved require every shaft in 0..draft.models.size {
    shaft < new_number.size and order.get(new_number[shaft]) == shaft
  }

  claim result.models.size == order.size
  claim every end, shaft in draft.threading { result.threading.get(end) == new_number[shaft] }
  claim every drawn: Pattern {
    if draft.weaves(drawn) { result.weaves(drawn) }
  }

  Draft {
    threading: draft.threading.map(shaft => new_number[shaft]),
    models: order.map(shaft => draft.models[shaft]),
  }
}

// Returns where each number is in `order`.
fn inverse(order: [Size]) -> List<Size> {
  claim result.size == order.size
  claim every number in order {
    number < result.size and result[number] < order.size and order[result[number]] == number
  }

  var places = List.filled(order.size, Size(0))
  for place, number in order { places[number] = place }

  places
}

// Moves the ends of the last shafts to these others, in order.
fn merge_last_shafts(drawn: Pattern, take exact: Draft, targets: [Size]) -> Proposal {
  spec room = (old exact).models.size - targets.size
  proved require exact.weaves(drawn), room >= 0, every target in targets { target < room }
  claim result.is_true(drawn, room) and result.exact == old exact

  loom = exact.shaft_count() - targets.size
  ends_on = ends_on_shafts(exact)
  distances = drawn.distances(exact.models[loom..], targets.map(target => exact.models[target]))
  merges = List.filled_by(targets.size, i => Merge {
    from: loom + i,
    into: targets[i],
    ends: ends_on[loom + i],
    changed_crossings: ends_on[loom + i] * distances[i],
  })

  prove every merge in merges {
    merge.changed_crossings == crossings_changed(drawn, exact, merge.from, merge.into)
  } by {
    ends_change_alike(drawn, exact, merge.from, merge.into, drawn.width)
  }

  merged = Draft {
    threading: exact.threading.map(shaft => if shaft < loom {
      shaft
    } else {
      targets[shaft - loom]
    }),
    models: exact.models[..loom].list(),
  }

  Proposal { exact, merges, merged }
}

fn ends_on_shafts(draft: Draft) -> List<Size> {
  claim result.size == draft.models.size
  claim every counted, ends in result { ends == draft.threading.count(shaft => shaft == counted) }

  var ends_on = List.filled(draft.shaft_count(), Size(0))
  for shaft in draft.threading { ends_on[shaft] += 1 }

  ends_on
}
