// Proposes merges that fit a draft onto a loom with too few shafts.
//
// A merge moves all of one shaft's ends to a kept shaft, whose lifts stay as they are. No end moves
// twice, so each merge's count is right whichever others are made, and the counts add up.
import ./batch_search
import ./draft { Draft }
import ./grid { count_differences }
import ./pattern { Pattern }

pub type ShaftCount = Int where it >= 1, "has to be at least 1"
pub data Merge { from: Size, into: Size, ends: Size, changed_crossings: Int }

// `exact` still weaves the pattern. Its kept shafts come first, so they have the same numbers in
// `merged`, and the merges empty just the shafts that the loom doesn't have.
pub data Proposal { exact: Draft, merges: List<Merge>, merged: Draft }

pub fn Proposal.changed_crossings(self) -> Int { @merges.sum(merge => merge.changed_crossings) }

pub fn propose(drawn: Pattern, draft: Draft, loom: ShaftCount) -> Proposal {
  require loom < draft.shaft_count()

  shafts = drawn.columns(draft.models)
  var ends_on = List.filled(shafts.height, Size(0))
  for shaft in draft.threading { ends_on[shaft] += 1 }
  homes = batch_search.homes(drawn, draft.models, ends_on, loom)

  var in_new_order = List.filled_by(shafts.height, shaft => Size(shaft))
  in_new_order.sort_by(shaft => homes[shaft] != shaft)
  var new_number = List.filled(shafts.height, Size(0))
  for number, shaft in in_new_order { new_number[shaft] = number }

  Proposal {
    exact: Draft {
      threading: draft.threading.map(shaft => new_number[shaft]),
      models: in_new_order.map(shaft => draft.models[shaft]),
    },
    merges: in_new_order[loom..].map(shaft => Merge {
      from: new_number[shaft],
      into: new_number[homes[shaft]],
      ends: ends_on[shaft],
      changed_crossings: ends_on[shaft]
        * count_differences(shafts.row(shaft), shafts.row(homes[shaft])),
    }),
    merged: Draft {
      threading: draft.threading.map(shaft => new_number[homes[shaft]]),
      models: in_new_order[..loom].map(shaft => draft.models[shaft]),
    },
  }
}
