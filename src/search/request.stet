// What every step of the search is given.
import ../pattern { Pattern }
import ./policy

// The shafts are those of an exact draft, so each has a different column.
pub data Request {
  drawn: read Pattern,
  models: [Size],       // for each shaft, the first end that has its column
  ends_on: [Size],      // for each shaft, how many ends it holds
  keep: Size,           // how many shafts the loom has
  pinned: [Size] = [],  // the shafts that have to be kept
  effort: Int = policy.default_effort,
} where ends_on.size == models.size and 1 <= keep <= models.size and pinned.size <= keep
