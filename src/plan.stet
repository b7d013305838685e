// Works out everything that the command has to say about a pattern.
import ./draft { Draft }
import ./floats { Cloth }
import ./merges { Merge, ShaftCount }
import ./pattern { Pattern }
import ./repeat { Edges, Repeat }

// With no `loom`, there are as many shafts as the pattern needs.
pub data Settings { loom: ShaftCount?, accepts_merges: Bool, edges: Edges, max_float: floats.Limit }

pub data Plan {
  settings: Settings,
  pattern: Pattern,
  repeat: Repeat,
  shafts_needed: Size,
  shortage: Shortage?,
  draft: Draft,
  cloth: Cloth,  // what the draft weaves
}

// What it would take to fit the loom, and how many loose threads the repeat would then have.
pub data Shortage { merges: List<Merge>, changed_crossings: Int, loose_threads: Int }

pub fn Plan.fits_loom(self) -> Bool {
  loom = @settings.loom else return true
  @draft.shaft_count() <= loom
}

pub fn make(take drawn: Pattern, settings: Settings) -> Plan {
  // This holds because the draft is woven on every run.
  tested claim result.pattern == old drawn
  tested claim if result.shortage is some(shortage) and settings.accepts_merges {
    result.draft.changes(result.pattern) == shortage.changed_crossings
  } else {
    result.draft.changes(result.pattern) == 0
  }

  // Merges are proposed just when the loom is short, and accepting them makes the draft fit.
  tested claim (result.shortage is not none)
    == (settings.loom is some(loom) and loom < result.shafts_needed)
  tested claim result.fits_loom() == (result.shortage is none or settings.accepts_merges)

  draft = Draft.of(drawn)
  var plan = Plan {
    settings,
    repeat: repeat.smallest(drawn, draft, settings.edges),
    shafts_needed: draft.shaft_count(),
    shortage: none,
    cloth: weave(drawn, draft),
    draft,
    pattern: drawn,
  }

  if settings.loom is some(loom) and loom < plan.shafts_needed { plan.add_merges(loom) }
  plan
}

fn Plan.add_merges(edit self, loom: ShaftCount) {
  proposal = merges.propose(@pattern, @draft, loom)
  changed_crossings = proposal.changed_crossings()
  proposal.merged.check(@pattern, changed_crossings)
  merged_cloth = weave(@pattern, proposal.merged)

  // A merge treats every repeat alike, so the merged cloth still has the pattern's repeat.
  loose_threads = floats.count_loose(merged_cloth, @repeat, @settings.max_float)
  @shortage = Shortage { merges: take proposal.merges, changed_crossings, loose_threads }
  if @settings.accepts_merges {
    @draft = take proposal.merged
    @cloth = merged_cloth
  } else {
    @draft = take proposal.exact
    @draft.check(@pattern, 0)
  }
}

fn weave(drawn: Pattern, draft: Draft) -> Cloth {
  sources = draft.sources()
  Cloth { rows: drawn.rows(0, drawn.band_count(), sources), columns: drawn.columns(sources) }
}
