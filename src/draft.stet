// A draft tells a loom how to weave: which shaft holds each end, and which shafts each row raises.
// An end is one lengthwise thread. Ends, rows and shafts count from 0 everywhere but in the report.
import ./grid { Grid }
import ./groups

pub data Draft {
  threading: List<Size>,  // the shaft of each end
  lifts: Grid,            // a row for each row of the cloth, with a bit for each shaft
}

// Returns the draft that weaves a pattern on the fewest shafts, given the pattern's transpose.
pub fn Draft.of_columns(columns: Grid) -> Draft {
  shafts = groups.of_rows(columns)
  lifts = columns.select_rows(shafts.first_rows).transposed()
  Draft { threading: take shafts.group_of_row, lifts }
}

pub fn Draft.shaft_count(self) -> Size { @lifts.width }

// Does what the loom would, and returns the cloth with a row for each end.
pub fn Draft.woven_columns(self) -> Grid { @lifts.transposed().select_rows(@threading) }
