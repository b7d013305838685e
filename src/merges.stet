// Proposes merges that fit a draft onto a loom with too few shafts.
//
// A merge moves all of one shaft's ends to a kept shaft, whose lifts stay as they are. No end moves
// twice, so each merge's count is right whichever others are made, and the counts add up.
import ./batch_search
import ./draft { Draft }
import ./pattern { Pattern }

pub type ShaftCount = Int where it >= 1, "has to be at least 1"
pub data Merge { from: Size, into: Size, ends: Size, changed_crossings: Int }

// `exact` still weaves the pattern. Its kept shafts come first, so they have the same numbers in
// `merged`, and the merges empty just the shafts that the loom doesn't have.
pub data Proposal { exact: Draft, merges: List<Merge>, merged: Draft }

pub fn Proposal.changed_crossings(self) -> Int { @merges.sum(merge => merge.changed_crossings) }

pub fn propose(drawn: Pattern, draft: Draft, loom: ShaftCount) -> Proposal {
  require loom < draft.shaft_count()

  count = draft.shaft_count()
  var ends_on = List.filled(count, Size(0))
  for shaft in draft.threading { ends_on[shaft] += 1 }
  homes = batch_search.homes(drawn, draft.models, ends_on, loom)

  var in_new_order = List.filled(count, Size(0)), new_number = List.filled(count, Size(0))
  var kept: Size = 0
  for shaft, home in homes {
    is_kept = home.shaft == shaft
    number = if is_kept { kept } else { loom + shaft - kept }
    (in_new_order[number], new_number[shaft]) = (shaft, number)
    kept += Int(is_kept)
  }

  Proposal {
    exact: Draft {
      threading: draft.threading.map(shaft => new_number[shaft]),
      models: in_new_order.map(shaft => draft.models[shaft]),
    },
    merges: in_new_order[loom..].map(shaft => Merge {
      from: new_number[shaft],
      into: new_number[homes[shaft].shaft],
      ends: ends_on[shaft],
      changed_crossings: ends_on[shaft] * homes[shaft].distance,
    }),
    merged: Draft {
      threading: draft.threading.map(shaft => new_number[homes[shaft].shaft]),
      models: in_new_order[..loom].map(shaft => draft.models[shaft]),
    },
  }
}
