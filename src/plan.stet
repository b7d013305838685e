// Works out everything that the command has to say about a pattern.
import ./draft { Draft }
import ./grid { Grid }
import ./repeat { Edges, Repeat }

pub data Settings { edges: Edges }
pub data Plan { draft: Draft, repeat: Repeat }

pub fn make(pattern: Grid, settings: Settings) -> Plan {
  columns = pattern.transposed()
  draft = Draft.of_columns(columns)

  // A wrong draft would waste a warp, so each one is woven here before anybody sees it.
  if draft.woven_columns() != columns { panic("the draft doesn't weave the pattern") }
  Plan { repeat: repeat.smallest(draft, settings.edges), draft }
}
