// Works out everything that the command has to say about a pattern.
import ./draft { Draft }
import ./floats { Cloth }
import ./grid { Grid }
import ./repeat { Edges, Repeat }

pub data Settings { edges: Edges, max_float: floats.Limit }
pub data Plan { settings: Settings, draft: Draft, cloth: Cloth, repeat: Repeat }

pub fn make(take pattern: Grid, settings: Settings) -> Plan {
  columns = pattern.transposed()
  draft = Draft.of_columns(columns)

  // A wrong draft would waste a warp, so each one is woven here before anybody sees it.
  if draft.woven_columns() != columns { panic("the draft doesn't weave the pattern") }
  smallest = repeat.smallest(draft, settings.edges)
  Plan { settings, draft, cloth: Cloth { rows: pattern, columns }, repeat: smallest }
}
