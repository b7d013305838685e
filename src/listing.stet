// Lists the loose threads that a tally counted, and weaves again those that it had no room to keep.
import ./floats { Cloth, Float, floats_on_splits }
import ./measuring { Measurer, Thread }
import ./runs { Limit }
import ./tallies { Tally, column, floats_in_band, whole_column }

// Visits the floats that were tallied: the warp's and then the weft's, by thread and then by start,
// with any that crosses the join as its thread's last.
pub fn each_loose<E>(cloth: Cloth, tallied: Tally, visit: fn(Float) fails E) -> Visited {
  proved require cloth.is_valid(), tallied.is_of(cloth)
  claim if succeeds { result == cloth.loose_floats(tallied.limit) }

  var visited: Visited = proof_only([])
  if tallied.total == 0 { return visited }

  limit = tallied.limit
  each_in_warp(cloth, 0, measuring.first_repeat_stop(cloth), tallied, visit, edit visited)
  each_in_warp(cloth, measuring.body_stop(cloth), cloth.drawn.width, tallied, visit, edit visited)

  spec warp = visited
  sources = measuring.sources(cloth)
  for band, counted in tallied.in_band {
    invariant visited == warp + cloth.floats_on(:weft, 0, min(64 * band, cloth.repeat.rows), limit)

    proof floats_on_splits(cloth, :weft, 64 * band, min(64 * band + 64, cloth.repeat.rows), limit)
    if counted.first.size == counted.count {
      visit_all(counted.first, visit, edit visited)
    } else {
      each_in_band(cloth, band, sources, limit, visit, edit visited)
    }
  }

  visited
}

// A record for proofs of the floats that were visited, in order. Only `visit_all` adds to it.
pub type Visited = ProofOnly<List<Float>>

fn visit_all<E>(floats: [Float], visit: fn(Float) fails E, edit visited: Visited) {
  claim if succeeds { visited == old visited + floats }

  for float in floats {
    visit(float)
    visited = proof_only(visited + [float])
  }
}

fn each_in_warp<E>(
  cloth: Cloth,
  from: Size,
  to: Size,
  tallied: Tally,
  visit: fn(Float) fails E,
  edit visited: Visited,
) {
  proved require cloth.is_valid(), tallied.is_of(cloth), from <= to <= cloth.drawn.width
  claim if succeeds {
    visited == old visited + cloth.floats_on(:warp, from, to, tallied.limit)
  }

  var measurer = Measurer(cloth, :warp, tallied.limit)
  for end in from..to {
    invariant visited == old visited + cloth.floats_on(:warp, from, end, tallied.limit)

    shaft = cloth.draft.threading[end]
    source = cloth.draft.models[shaft]
    prove cloth.thread(:warp, end) == column(cloth, source)
    prove cloth.whole_thread(:warp, end) == whole_column(cloth, source)
    if tallied.on_shaft[shaft] > 0 {
      columns = cloth.drawn.columns([source])
      cells = columns.row(0)
      measurer.measure(cells)
      visit_thread(measurer.thread(end, cells), visit, edit visited)
    }
  }
}

fn each_in_band<E>(
  cloth: Cloth,
  band: Size,
  sources: [Size],
  limit: Limit,
  visit: fn(Float) fails E,
  edit visited: Visited,
) {
  proved require cloth.is_valid(),
    measuring.are_sources_of(cloth, sources),
    64 * band < cloth.repeat.rows
  claim if succeeds { visited == old visited + floats_in_band(cloth, band, limit) }

  spec var done = 0
  measuring.each_row(cloth, band, sources, limit, row => {
    invariant 0 <= done <= 64
    invariant visited == old visited + cloth.floats_on(:weft, 64 * band, 64 * band + done, limit)

    prove row.number == 64 * band + done
    prove row.floats() == cloth.floats_on(:weft, row.number, row.number + 1, limit)
    visit_thread(row, visit, edit visited)
    spec done += 1
  })
}

fn visit_thread<E>(thread: Thread, visit: fn(Float) fails E, edit visited: Visited) {
  claim if succeeds { visited == old visited + thread.floats() }

  var floats = List<Float>()
  thread.add_floats(edit floats)
  visit_all(floats, visit, edit visited)
}
