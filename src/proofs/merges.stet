// Why the merges' counts are right, one at a time and together.
part of merges

// The ends on a shaft are alike, so a merge changes each of them in as many rows.
proof fn ends_change_alike(drawn: Pattern, draft: Draft, from: Int, into: Int, ends: Int) {
  require draft.weaves(drawn),
    0 <= from < draft.models.size,
    0 <= into < draft.models.size,
    0 <= ends <= drawn.width
  decreases ends
  claim range_list(0, ends).sum(end => {
    if draft.threading.get(end) == from {
      drawn.distance(end, draft.models.get(into) else 0)
    } else {
      0
    }
  })
    == draft.threading[..ends].count(shaft => shaft == from)
      * drawn.distance(draft.models[from], draft.models[into])

  if ends > 0 {
    ends_change_alike(drawn, draft, from, into, ends - 1)
    pattern.alike_ends_are_as_far(drawn, ends - 1, draft.source(ends - 1), draft.models[into])
  }
}

// The crossings that come out wrong after the first `count` merges, but for those that are skipped.
pub spec fn Proposal.wrong_crossings_after(
  self,
  drawn: Pattern,
  skipped: [Int],
  count: Int,
) -> Int {
  range_list(0, drawn.width).sum(end => drawn.distance(end, @source_after(end, skipped, count)))
}

spec fn Proposal.source_after(self, end: Int, skipped: [Int], count: Int) -> Int {
  i = (@exact.threading.get(end) else 0) - @merged.models.size
  if i < count and @merges.get(i) is some(merge) and not skipped.has(i) {
    @exact.models.get(merge.into) else 0
  } else {
    @exact.source(end)
  }
}

// Whichever merges are made, they change the sum of what they say.
pub proof fn any_merges_add_up(
  proposal: Proposal,
  drawn: Pattern,
  loom: Int,
  skipped: [Int],
  count: Int,
) {
  require proposal.is_true(drawn, loom), 0 <= count <= proposal.merges.size
  decreases count
  claim proposal.wrong_crossings_after(drawn, skipped, count)
    == range_list(0, count)
      .sum(i => if proposal.merges.get(i) is some(merge) and not skipped.has(i) {
        merge.changed_crossings
      } else {
        0
      })

  if count > 0 {
    any_merges_add_up(proposal, drawn, loom, skipped, count - 1)
    one_more_merge(proposal, drawn, loom, skipped, count - 1, drawn.width)
  }
}

proof fn one_more_merge(
  proposal: Proposal,
  drawn: Pattern,
  loom: Int,
  skipped: [Int],
  i: Int,
  ends: Int,
) {
  require proposal.is_true(drawn, loom), 0 <= i < proposal.merges.size, 0 <= ends <= drawn.width
  decreases ends
  claim range_list(0, ends)
      .sum(end => drawn.distance(end, proposal.source_after(end, skipped, i + 1)))
    == range_list(0, ends).sum(end => drawn.distance(end, proposal.source_after(end, skipped, i)))
      + if not skipped.has(i) {
        range_list(0, ends).sum(end => {
          if proposal.exact.threading.get(end) == proposal.merges[i].from {
            drawn.distance(end, proposal.exact.models.get(proposal.merges[i].into) else 0)
          } else {
            0
          }
        })
      } else {
        0
      }

  if ends > 0 {
    one_more_merge(proposal, drawn, loom, skipped, i, ends - 1)
    pattern.alike_at_no_distance(drawn, ends - 1, proposal.exact.source(ends - 1))
  }
}

proof fn all_merges_add_up(proposal: Proposal, drawn: Pattern, loom: Int) {
  require proposal.is_true(drawn, loom)
  claim proposal.merged.wrong_crossings(drawn)
    == proposal.merges.sum(merge => merge.changed_crossings)

  any_merges_add_up(proposal, drawn, loom, [], proposal.merges.size)
  prove every end in 0..drawn.width {
    proposal.source_after(end, [], proposal.merges.size) == proposal.merged.source(end)
  }
}
