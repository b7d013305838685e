// What's found along one thread. A run is some cells in a line that are all on one side.
//
// `rings` finds the long runs of a thread that goes round. From those, `across` works out the runs
// of a weft between selvedges, and `joins` the run across a cropped grid's join.

pub type Limit = Int where it >= 1, "has to be at least 1"
pub data Run { start: Size, reach: Reach }

// An endless run never changes sides, so it's long under any limit.
pub type Reach =
  | inside(length: Int)
  | across_edge(length: Int)
  | at_selvedge(length: Int)
  | across_join(length: Int)
  | endless
