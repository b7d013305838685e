// Works out everything that the command has to say about a pattern.
import ./draft { Draft }
import ./floats { Cloth }
import ./grid { Grid }
import ./merges { Merge, ShaftCount }
import ./pattern { Pattern, numbers }
import ./repeat { Edges, Repeat }

// With no `loom`, there are as many shafts as the pattern needs.
pub data Settings { loom: ShaftCount?, accepts_merges: Bool, edges: Edges, max_float: floats.Limit }

pub data Plan {
  settings: Settings,
  repeat: Repeat,
  shafts_needed: Size,
  shortage: Shortage?,
  draft: Draft,
  cloth: Cloth,  // what the draft weaves
}

// What it would take to fit the loom, and how many loose threads the repeat would then have.
pub data Shortage { merges: List<Merge>, changed_crossings: Int, loose_threads: Int }

pub fn Plan.fits_loom(self) -> Bool {
  loom = @settings.loom else return true
  @draft.shaft_count() <= loom
}

pub fn make(take pattern: Pattern, settings: Settings) -> Plan {
  // This holds because `weave_checked` tests it on every run.
  tested claim if result.shortage is some(shortage) and settings.accepts_merges {
    changes(result.draft, (old pattern).columns(numbers(old pattern.width)))
      == shortage.changed_crossings
  } else {
    changes(result.draft, (old pattern).columns(numbers(old pattern.width))) == 0
  }

  // Merges are proposed just when the loom is short, and accepting them makes the draft fit.
  tested claim (result.shortage is not none)
    == (settings.loom is some(loom) and loom < result.shafts_needed)
  tested claim result.fits_loom() == (result.shortage is none or settings.accepts_merges)

  ends = numbers(pattern.width)
  columns = pattern.columns(ends)
  draft = Draft.of_columns(columns)
  var plan = Plan {
    settings,
    repeat: repeat.smallest(draft, settings.edges),
    shafts_needed: draft.shaft_count(),
    shortage: none,
    draft,
    cloth: Cloth { rows: pattern.rows(0, pattern.band_count(), ends), columns },
  }

  if settings.loom is some(loom) and loom < plan.shafts_needed {
    plan.add_merges(loom)
  } else {
    _ = weave_checked(plan.draft, plan.cloth.columns, 0)
  }

  plan
}

fn Plan.add_merges(edit self, loom: ShaftCount) {
  proposal = merges.propose(@draft, loom)
  changed_crossings = proposal.changed_crossings()
  columns = weave_checked(proposal.merged, @cloth.columns, changed_crossings)
  merged_cloth = Cloth { rows: columns.transposed(), columns }

  // A merge treats every repeat alike, so the merged cloth still has the pattern's repeat.
  loose_threads = floats.count_loose(merged_cloth, @repeat, @settings.max_float)
  @shortage = Shortage { merges: take proposal.merges, changed_crossings, loose_threads }
  if @settings.accepts_merges {
    @draft = take proposal.merged
    @cloth = merged_cloth
  } else {
    @draft = take proposal.exact
    _ = weave_checked(@draft, @cloth.columns, 0)
  }
}

fn changes(draft: Draft, pattern_columns: Grid) -> Int {
  draft.woven_columns().differences_from(pattern_columns)
}

// A wrong draft would waste a warp, so each one is woven here before anybody sees it.
fn weave_checked(draft: Draft, pattern_columns: Grid, promised_changes: Int) -> Grid {
  woven = draft.woven_columns()
  changed = woven.differences_from(pattern_columns)
  if changed != promised_changes {
    panic("the draft changes {changed} crossings, and should change {promised_changes}")
  }

  woven
}
