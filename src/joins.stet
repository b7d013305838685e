// Measures a thread across a cropped grid's join, where the loom goes from its last cell to its
// first.
import ./pattern { Dimension }
import ./rings { Finder, long_runs, ring_of }
import ./runs { Limit, Run }

// The long run, if there's one, that goes on from a whole thread's last cell to its first.
pub spec fn join_runs(whole: [Bool], limit: Int) -> [Run] {
  long_runs(whole, limit).filter_map(run => {
    if run.reach is :across_edge(length) {
      Run { ..run, reach: :across_join(length) }
    } else {
      none
    }
  })
}

// Returns that run, for a thread of `size` cells. The join is the edge of a ring that has them all.
pub fn search(cells: [u64], size: Dimension, limit: Limit) -> Run? {
  claim join_runs(ring_of(cells, size), limit) == if result is some(run) { [run] } else { [] }
  claim if result is some(run) { run.start < size }

  var finder = Finder(size, limit), found = List<Run>()
  finder.search(cells, edit found)
  proof only_the_last_crosses(ring_of(cells, size), limit)
  last = try found.last()
  :across_edge(length) = last.reach else return none
  Run { start: last.start, reach: :across_join(length) }
}

proof fn only_the_last_crosses(ring: [Bool], limit: Limit) {
  found = long_runs(ring, limit)

  require 1 <= ring.size <= 1 << 56

  claim every i in 0..found.size - 1 { found[i].reach is not :across_edge(_) }

  rings.long_runs_are_right(ring, limit)
}
