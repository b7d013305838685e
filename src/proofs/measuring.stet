// The terms that tie a thread's packed cells, and the runs found in them, to the cloth's floats.
part of measuring

spec fn runs_along(cloth: Cloth, direction: Direction, cells: [u64], limit: Int) -> [Run] {
  ring = ring_of(cells, thread_size(cloth, direction))
  if direction is :weft and cloth.selvedges is some(selvedges) {
    towel = Towel { width: cloth.drawn.width, selvedges, repeat_ends: cloth.repeat.ends }
    towel.listed_runs(ring, limit)
  } else {
    long_runs(ring, limit)
  }
}

spec fn runs_at_join(cloth: Cloth, direction: Direction, cells: [u64], limit: Int) -> [Run] {
  cloth.runs_at_join(direction, ring_of(cells, whole_size(cloth, direction)), limit)
}

// Whether `found` has just the runs of these cells.
pub spec fn Measurer.has_measured(self, cells: [u64]) -> Bool {
  along = runs_along(@cloth, @direction, cells, @limit)
  at_join = runs_at_join(@cloth, @direction, cells, @limit)
  @found == along + at_join
    and all_start_before(along, thread_size(@cloth, @direction))
    and all_start_before(at_join, whole_size(@cloth, @direction))
}

// Whether these have as much of a thread as is measured.
pub spec fn are_cells_of(cloth: Cloth, direction: Direction, number: Int, cells: [u64]) -> Bool {
  number < max(cloth.drawn.width, cloth.drawn.height)
    and ring_of(cells, thread_size(cloth, direction)) == cloth.thread(direction, number)
    and if has_join(cloth, direction) {
      ring_of(cells, whole_size(cloth, direction)) == cloth.whole_thread(direction, number)
    }
}

pub spec fn are_sources_of(cloth: Cloth, sources: [Size]) -> Bool {
  sources.size
      == (if has_join(cloth, :weft) { cloth.drawn.width } else { thread_size(cloth, :weft) })
    and every end, source in sources { source == cloth.draft.source(end) }
}

pub spec fn Thread.floats(self) -> [Float] {
  @runs.map(run => Float {
    direction: @direction,
    thread: @number,
    side: if row_cell(@cells, run.start) == (@direction is :warp) { :face } else { :back },
    start: run.start,
    reach: run.reach,
  })
}
