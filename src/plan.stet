// Works out everything that the command has to say about a pattern.
import ./draft { Draft }
import ./floats { Cloth }
import ./merges { Merge, Proposal, ShaftCount }
import ./pattern { Pattern }
import ./repeat { Edges, Repeat }
import ./selvedges { Selvedges, no_selvedges }
import ./tallies { Tally }
import ./runs { Limit }

// With no `loom`, there are as many shafts as the pattern needs.
pub data Settings {
  loom: ShaftCount?,
  accepts_merges: Bool,
  edges: Edges,
  max_float: Limit,
  selvedges: Selvedges?,
}

pub fn Settings.selvedges_or_empty(self) -> Selvedges {
  claim if @selvedges is some(selvedges) {
    result == selvedges
  } else {
    result.left == 0 and result.right == 0
  }

  @selvedges else no_selvedges
}

fn Settings.cloth(self, drawn: Pattern, woven: Draft, repeat: Repeat) -> Cloth {
  Cloth { drawn, draft: woven, repeat, selvedges: @selvedges }
}

pub data Plan {
  settings: Settings,
  pattern: Pattern,
  repeat: Repeat,
  shafts_needed: Size,
  selvedge_shafts: Size,  // how many of those hold a selvedge end
  shortage: Shortage?,    // none if the loom has enough shafts, or no merges could make it so
  draft: Draft,
  loose: Tally,  // in what the draft weaves
}

// What it would take to fit the loom, and how many loose threads the repeat would then have.
pub data Shortage { merges: List<Merge>, changed_crossings: Int, loose_threads: Int }

pub fn Plan.cloth(self) -> Cloth { @settings.cloth(@pattern, @draft, @repeat) }

// The cloth that claims are about. It's apart from the code's, so that a slip there is caught.
pub spec fn Plan.woven(self) -> Cloth {
  Cloth { drawn: @pattern, draft: @draft, repeat: @repeat, selvedges: @settings.selvedges }
}

// Whether `loose` is the tally of what the draft weaves.
pub spec fn Plan.has_tally(self) -> Bool {
  @woven().is_valid() and @loose.is_of(@woven()) and @loose.limit == @settings.max_float
}

pub fn Plan.fits_loom(self) -> Bool {
  // The harm would be to say so of a draft that names a shaft which the loom doesn't have.
  claim if result and @draft.is_for(@pattern) and @settings.loom is some(loom) {
    @draft.models.size <= loom and every shaft in @draft.threading { shaft < loom }
  }

  loom = @settings.loom else return true
  @draft.shaft_count() <= loom
}

// Whether the selvedges alone need more shafts than the loom has, so that no merge would help.
pub fn Plan.selvedges_overfill_loom(self) -> Bool {
  @settings.loom is some(loom) and loom < @selvedge_shafts
}

// The rules' numbers are those of NOTES.md.
pub fn make(take drawn: Pattern, settings: Settings) -> Plan {
  proved require settings.selvedges_or_empty().leave_a_body(drawn.width)
  claim result.pattern == old drawn and result.settings == settings

  // Rule 1. Unless merges are accepted, the draft weaves every crossing as it was drawn.
  claim if result.shortage is none or not settings.accepts_merges {
    result.draft.weaves(result.pattern)
  }

  // Rule 2. Each merge changes what it says, and once they're accepted they change their sum.
  claim if result.shortage is some(shortage) and settings.loom is some(loom) {
    any proposal: Proposal {
      proposal.is_true(result.pattern, loom)
        and result.draft == draft_to_print(proposal, settings)
        and shortage.describes(proposal)
        and shortage.loose_threads
          == loose_count(result.pattern, proposal.merged, result.repeat, settings)
    }
  }

  claim if result.shortage is some(shortage) and settings.accepts_merges {
    result.draft.wrong_crossings(result.pattern) == shortage.changed_crossings
  }

  // Rule 3. Merges are proposed just when no threading could do with the loom's shafts, unless
  // the selvedges alone need more. Accepting them makes the draft fit.
  claim draft.is_fewest_shafts(result.pattern, result.shafts_needed)
  claim settings.selvedges_or_empty().need(result.pattern, result.selvedge_shafts)
  claim result.draft.groups_alike_ends(result.pattern)
  claim (result.shortage is not none)
    == (settings.loom is some(loom) and result.selvedge_shafts <= loom < result.shafts_needed)
  claim result.fits_loom()
    == if result.shortage is none {
      not (settings.loom is some(loom) and loom < result.shafts_needed)
    } else {
      settings.accepts_merges
    }

  // The draft has no spare shafts, and there's a merge for just each shaft that the loom lacks.
  claim if result.shortage is none or not settings.accepts_merges {
    result.draft.models.size == result.shafts_needed
  }

  claim if result.shortage is some(shortage) and settings.loom is some(loom) {
    shortage.merges.size == result.shafts_needed - loom
  }

  // Rule 4. The loose threads are those of what the draft weaves, which is all made of its repeat.
  claim result.has_tally()
  claim result.repeat.rebuilds_cloth(
    result.pattern,
    settings.selvedges_or_empty(),
    result.draft,
  ) by {
    repeat.cloth_repeats_too(
      result.pattern,
      result.draft,
      settings.selvedges_or_empty(),
      settings.edges,
      result.repeat,
    )
  }

  claim result.woven().misses_no_thread(settings.max_float) by {
    floats.no_thread_is_missed(result.woven(), settings.selvedges_or_empty(), settings.max_float)
  }

  claim result.woven().misses_no_join(settings.max_float) by {
    floats.no_join_is_missed(result.woven(), settings.selvedges_or_empty(), settings.max_float)
  }

  // Rule 5. The repeat rebuilds the pattern, and no smaller one does.
  claim result.repeat.is_smallest(result.pattern, settings.selvedges_or_empty(), settings.edges)

  // Rule 7. No merge moves a selvedge end, and the harm would be for one not to be woven as drawn.
  claim every end in 0..result.pattern.width {
    if settings.selvedges_or_empty().hold(end, result.pattern.width)
        and result.shortage is some(shortage) {
      every merge in shortage.merges { merge.from != result.draft.threading[end] }
    }
  }

  claim every end in 0..result.pattern.width {
    if settings.selvedges_or_empty().hold(end, result.pattern.width) {
      result.pattern.are_alike(end, result.draft.source(end))
    }
  }

  exact = Draft.of(drawn)
  smallest = repeat.smallest(drawn, exact, settings.selvedges_or_empty(), settings.edges)
  shafts_needed = exact.shaft_count()
  pinned = settings.selvedges_or_empty().shafts(exact)
  proof selvedges.need_their_shafts(settings.selvedges_or_empty(), drawn, exact, pinned)
  (chosen, loose, shortage) = if settings.loom is some(loom)
      and pinned.size <= loom < shafts_needed {
    with_merges(drawn, merges.propose(drawn, exact, loom, pinned), smallest, settings)
  } else {
    tally = tallies.tally(settings.cloth(drawn, exact, smallest), settings.max_float)
    (exact, tally, none)
  }

  Plan {
    settings,
    pattern: drawn,
    repeat: smallest,
    shafts_needed,
    selvedge_shafts: pinned.size,
    shortage,
    draft: chosen,
    loose,
  }
}

spec fn draft_to_print(proposal: Proposal, settings: Settings) -> Draft {
  if settings.accepts_merges { proposal.merged } else { proposal.exact }
}

spec fn loose_count(drawn: Pattern, woven: Draft, repeat: Repeat, settings: Settings) -> Int {
  cloth = Cloth { drawn, draft: woven, repeat, selvedges: settings.selvedges }
  cloth.loose_floats(settings.max_float).size
}

spec fn Shortage.describes(self, proposal: Proposal) -> Bool {
  @merges == proposal.merges and @changed_crossings == @merges.sum(merge => merge.changed_crossings)
}

// Returns the draft to print, the loose threads of its cloth, and what the merges would do.
fn with_merges(
  drawn: Pattern,
  take proposal: Proposal,
  smallest: Repeat,
  settings: Settings,
) -> (Draft, Tally, Shortage?) {
  proved require settings.cloth(drawn, proposal.exact, smallest).is_valid(),
    proposal.merged.is_for(drawn)
  claim result.1.is_of(settings.cloth(drawn, result.0, smallest))
    and result.1.limit == settings.max_float
  claim result.2 is some(shortage)
    and shortage.loose_threads == loose_count(drawn, (old proposal).merged, smallest, settings)
  claim result.0 == draft_to_print(old proposal, settings)
  claim result.2 is some(shortage) and shortage.describes(old proposal)

  changed_crossings = proposal.changed_crossings()
  Proposal { exact, merges: proposed, merged } = take proposal

  // A merge treats every repeat alike, so the merged cloth still has the pattern's repeat.
  loose = tallies.tally(settings.cloth(drawn, merged, smallest), settings.max_float)
  shortage = Shortage { merges: proposed, changed_crossings, loose_threads: loose.total }
  if settings.accepts_merges { return (merged, loose, shortage) }

  tally = tallies.tally(settings.cloth(drawn, exact, smallest), settings.max_float)
  (exact, tally, shortage)
}
