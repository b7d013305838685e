// Finds loose threads. A float is a stretch of thread that stays on one side of the cloth, and its
// length is the number of threads that it passes. The repeat's last cell is followed by its first,
// except that between selvedges the weft goes straight across the whole width. A grid that stops
// partway through a repeat also has a join, where its own last cell is followed by its first.
import parallel
import ./across { Towel }
import ./draft { Draft }
import ./grid { words_for }
import ./joins { join_runs }
import ./measuring { Measurer, Thread }
import ./pattern { Pattern }
import ./repeat { Repeat }
import ./rings { long_runs, ring_of }
import ./selvedges { Selvedges, no_selvedges }
import ./runs { Limit, Reach, Run }

part proofs/floats

pub type Direction = warp | weft
pub type Side = face | back

// `thread` is an end for the warp and a row for the weft, and `start` is the other of the two.
pub data Float { direction: Direction, thread: Size, side: Side, start: Size, reach: Reach }

// The first repeat of what a draft weaves, which is followed across the whole grid if it has
// selvedges or a join. It's never held whole, but woven a piece at a time.
pub data Cloth {
  drawn: read Pattern,
  draft: read Draft,
  repeat: Repeat,
  selvedges: Selvedges? = none,
}

pub spec fn Cloth.is_valid(self) -> Bool {
  in_selvedges = if @selvedges is some(selvedges) { selvedges.left + selvedges.right } else { 0 }
  @draft.is_for(@drawn)
    and in_selvedges + @repeat.ends <= @drawn.width
    and @repeat.rows <= @drawn.height
}

// The crossings along one end or one row. Each is true if the warp is on top.
pub spec fn Cloth.thread(self, direction: Direction, number: Int) -> [Bool] {
  ends = if @selvedges is none { @repeat.ends } else { @drawn.width }
  match direction {
    :warp => range_list(0, @repeat.rows).map(row => @drawn.is_up(@draft.source(number), row))
    :weft => range_list(0, ends).map(end => @drawn.is_up(@draft.source(end), number))
  }
}

// The crossings along all of one end or row, as the loom weaves it. The join is where the last of
// them meets the first.
pub spec fn Cloth.whole_thread(self, direction: Direction, number: Int) -> [Bool] {
  match direction {
    :warp => range_list(0, @drawn.height).map(row => @drawn.is_up(@draft.source(number), row))
    :weft => range_list(0, @drawn.width).map(end => @drawn.is_up(@draft.source(end), number))
  }
}

// All the floats to list under this limit.
pub spec fn Cloth.loose_floats(self, limit: Int) -> [Float] {
  if not @is_valid() { return [] }
  in_warp = if @selvedges is some(selvedges) {
    @floats_on(:warp, 0, selvedges.left + @repeat.ends, limit)
      + @floats_on(:warp, @drawn.width - selvedges.right, @drawn.width, limit)
  } else {
    @floats_on(:warp, 0, @repeat.ends, limit)
  }

  in_warp + @floats_on(:weft, 0, @repeat.rows, limit)
}

pub spec fn Cloth.floats_on(
  self,
  direction: Direction,
  from: Size,
  to: Size,
  limit: Int,
) -> [Float] {
  if to <= from { return [] }
  @floats_on(direction, from, to - 1, limit)
    + floats_of(direction, to - 1, @thread(direction, to - 1), @runs_on(direction, to - 1, limit))
    + @floats_at_join(direction, to - 1, limit)
}

spec fn Cloth.floats_at_join(self, direction: Direction, number: Size, limit: Int) -> [Float] {
  whole = @whole_thread(direction, number)
  floats_of(direction, number, whole, @runs_at_join(direction, whole, limit))
}

pub spec fn Cloth.runs_at_join(self, direction: Direction, whole: [Bool], limit: Int) -> [Run] {
  is_measured = match direction {
    :warp => whole.size % @repeat.rows != 0
    :weft => whole.size % @repeat.ends != 0 and @selvedges is none
  }

  if is_measured { join_runs(whole, limit) } else { [] }
}

// `across.listed_runs_are_right` and `runs.long_runs_are_right` say what these are.
spec fn Cloth.runs_on(self, direction: Direction, number: Int, limit: Int) -> [Run] {
  if direction is :weft and @selvedges is some(selvedges) {
    towel = Towel { width: @drawn.width, selvedges, repeat_ends: @repeat.ends }
    towel.listed_runs(@thread(direction, number), limit)
  } else {
    long_runs(@thread(direction, number), limit)
  }
}

pub spec fn floats_of(direction: Direction, thread: Size, ring: [Bool], found: [Run]) -> [Float] {
  found.map(run => Float {
    direction,
    thread,
    side: if ring.get(run.start) == (direction is :warp) { :face } else { :back },
    start: run.start,
    reach: run.reach,
  })
}

// The harm would be for an end or a row to go unsearched. This is whether each one in the whole
// cloth is just like one whose loose floats are all listed.
pub spec fn Cloth.misses_no_thread(self, limit: Int) -> Bool {
  (every end in 0..@drawn.width {
    any searched in 0..@drawn.width {
      @lists_all_of(:warp, searched, limit)
        and @drawn.are_alike(@draft.source(end), @draft.source(searched))
    }
  })
    and every row in 0..@drawn.height {
      any searched in 0..@drawn.height {
        @lists_all_of(:weft, searched, limit) and every end in 0..@drawn.width {
          @drawn.is_up(@draft.source(end), row) == @drawn.is_up(@draft.source(end), searched)
        }
      }
    }
}

spec fn Cloth.lists_all_of(self, direction: Direction, number: Size, limit: Int) -> Bool {
  every float in @floats_on(direction, number, number + 1, limit) {
    @loose_floats(limit).has(float)
  }
}

// The harm would be for the loom to go round a cropped grid and leave a loose thread that nobody
// was told of. After a whole number of repeats, the join is just the repeat's edge.
pub spec fn Cloth.misses_no_join(self, limit: Int) -> Bool {
  (if @drawn.height % @repeat.rows != 0 {
    every end in 0..@drawn.width { @lists_join_of(:warp, @whole_thread(:warp, end), limit) }
  })
    and if @drawn.width % @repeat.ends != 0 and @selvedges is none {
      every row in 0..@drawn.height { @lists_join_of(:weft, @whole_thread(:weft, row), limit) }
    }
}

// Whether any loose float that crosses this thread's join is listed, for a thread just like it.
spec fn Cloth.lists_join_of(self, direction: Direction, whole: [Bool], limit: Int) -> Bool {
  every run: Run {
    if rings.is_long_run(whole, limit, run) and run.reach is :across_edge(length) {
      any float in @loose_floats(limit) {
        float.is_at_join(direction, whole, run.start, length)
          and @whole_thread(direction, float.thread) == whole
      }
    }
  }
}

spec fn Float.is_at_join(
  self,
  direction: Direction,
  whole: [Bool],
  start: Int,
  length: Int,
) -> Bool {
  @direction == direction
    and @start == start
    and (@side is :face) == (whole.get(start) == (direction is :warp))
    and (@reach is :across_join(listed) and listed == length)
}

// How many floats are longer than the limit, and roughly where. There can be too many to keep.
pub type Tally {
  pub readonly total: Int,
  pub readonly limit: Limit,
  on_shaft: List<Int>,  // in each of the shaft's ends
  in_band: List<BandTally>,
}

// `first` has all of a band's floats if they take less room than the band does, which saves weaving
// it again to list them.
type BandTally { count: Int, first: List<Float> }

const shafts_per_job = 128

// A band has a word for each end, and a float takes less room than this many words.
const ends_per_kept_float = 8

pub fn tally(cloth: Cloth, limit: Limit) -> Tally {
  proved require cloth.is_valid()
  claim result.limit == limit and result.is_of(cloth)
  claim result.total == cloth.loose_floats(limit).size

  models = cloth.draft.models
  var on_shaft = List.filled(models.size, 0)
  on_shaft.parallel_chunks(shafts_per_job, (first, edit counts) => {
    invariant on_shaft.size == models.size
    invariant every shaft in 0..min(first, models.size) {
      on_shaft[shaft] == cloth.count_on_column(models[shaft], limit)
    }

    cloth.count_on_columns(models[first..first + counts.size], limit, edit counts)
  })

  sources = measuring.sources(cloth)
  in_band =
    parallel.filled_by(words_for(cloth.repeat.rows), band => cloth.tally_band(band, sources, limit))
  threading = cloth.draft.threading[..]
  in_warp = threading[..measuring.first_repeat_stop(cloth)].sum(shaft => on_shaft[shaft])
    + threading[measuring.body_stop(cloth)..].sum(shaft => on_shaft[shaft])
  proof warp_adds_up(cloth, on_shaft, 0, measuring.first_repeat_stop(cloth), limit)
  proof warp_adds_up(cloth, on_shaft, measuring.body_stop(cloth), threading.size, limit)
  proof weft_adds_up(cloth, in_band, in_band.size, limit)
  Tally { total: in_warp + in_band.sum(band => band.count), limit, on_shaft, in_band }
}

fn Cloth.count_on_columns(self, ends: [Size], limit: Limit, edit counts: [Int]) {
  proved require @is_valid(), counts.size == ends.size
  claim every i, end in ends { counts[i] == @count_on_column(end, limit) }

  columns = @drawn.columns(ends)
  var measurer = Measurer(self, :warp, limit)
  for i in 0..ends.size {
    measurer.measure(columns.row(i))
    counts[i] = measurer.found.size
  }
}

fn Cloth.tally_band(self, band: Size, sources: [Size], limit: Limit) -> BandTally {
  proved require @is_valid(), measuring.are_sources_of(self, sources), 64 * band < @repeat.rows
  claim result.is_of(self, band, limit)

  room = sources.size / ends_per_kept_float
  var count = 0, first = List<Float>()
  spec var done = 0
  measuring.each_row(self, band, sources, limit, row => {
    invariant count == @floats_on(:weft, 64 * band, 64 * band + done, limit).size
      and first.size <= count
    invariant if first.size == count {
      first == @floats_on(:weft, 64 * band, 64 * band + done, limit)
    }

    count += row.runs.size
    if count <= room { row.add_floats(edit first) }
    spec done += 1
  })

  BandTally { count, first }
}

// Visits the floats that were tallied: the warp's and then the weft's, by thread and then by start,
// with any that crosses the join as its thread's last.
pub fn each_loose<E>(cloth: Cloth, tallied: Tally, visit: fn(Float) fails E) -> Visited {
  proved require cloth.is_valid(), tallied.is_of(cloth)
  claim if succeeds { result == cloth.loose_floats(tallied.limit) }

  var visited: Visited = proof_only([])
  if tallied.total == 0 { return visited }

  limit = tallied.limit
  cloth.each_in_warp(0, measuring.first_repeat_stop(cloth), tallied, visit, edit visited)
  cloth.each_in_warp(measuring.body_stop(cloth), cloth.drawn.width, tallied, visit, edit visited)

  spec warp = visited
  sources = measuring.sources(cloth)
  for band, counted in tallied.in_band {
    invariant visited == warp + cloth.floats_on(:weft, 0, min(64 * band, cloth.repeat.rows), limit)

    proof floats_on_splits(cloth, :weft, 64 * band, min(64 * band + 64, cloth.repeat.rows), limit)
    if counted.first.size == counted.count {
      visit_all(counted.first, visit, edit visited)
    } else {
      cloth.each_in_band(band, sources, limit, visit, edit visited)
    }
  }

  visited
}

// A record for proofs of the floats that were visited, in order. Only `visit_all` adds to it.
pub type Visited = ProofOnly<List<Float>>

fn visit_all<E>(floats: [Float], visit: fn(Float) fails E, edit visited: Visited) {
  claim if succeeds { visited == old visited + floats }

  for float in floats {
    visit(float)
    visited = proof_only(visited + [float])
  }
}

fn Cloth.each_in_warp<E>(
  self,
  from: Size,
  to: Size,
  tallied: Tally,
  visit: fn(Float) fails E,
  edit visited: Visited,
) {
  proved require @is_valid(), tallied.is_of(self), from <= to <= @drawn.width
  claim if succeeds {
    visited == old visited + @floats_on(:warp, from, to, tallied.limit)
  }

  var measurer = Measurer(self, :warp, tallied.limit)
  for end in from..to {
    invariant visited == old visited + @floats_on(:warp, from, end, tallied.limit)

    shaft = @draft.threading[end]
    source = @draft.models[shaft]
    prove @thread(:warp, end) == @column(source)
    prove @whole_thread(:warp, end) == @whole_column(source)
    if tallied.on_shaft[shaft] > 0 {
      column = @drawn.columns([source])
      cells = column.row(0)
      measurer.measure(cells)
      visit_thread(measurer.thread(end, cells), visit, edit visited)
    }
  }
}

fn Cloth.each_in_band<E>(
  self,
  band: Size,
  sources: [Size],
  limit: Limit,
  visit: fn(Float) fails E,
  edit visited: Visited,
) {
  proved require @is_valid(), measuring.are_sources_of(self, sources), 64 * band < @repeat.rows
  claim if succeeds { visited == old visited + @floats_in_band(band, limit) }

  spec var done = 0
  measuring.each_row(self, band, sources, limit, row => {
    invariant 0 <= done <= 64
    invariant visited == old visited + @floats_on(:weft, 64 * band, 64 * band + done, limit)

    prove row.number == 64 * band + done
    prove row.floats() == @floats_on(:weft, row.number, row.number + 1, limit)
    visit_thread(row, visit, edit visited)
    spec done += 1
  })
}

fn visit_thread<E>(thread: Thread, visit: fn(Float) fails E, edit visited: Visited) {
  claim if succeeds { visited == old visited + thread.floats() }

  var floats = List<Float>()
  thread.add_floats(edit floats)
  visit_all(floats, visit, edit visited)
}
