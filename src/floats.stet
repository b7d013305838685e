// Says which loose threads a cloth has. A float is a stretch of thread that stays on one side of
// the cloth, and its length is the number of threads that it passes. The repeat's last cell is
// followed by its first, except that between selvedges the weft goes straight across the whole
// width. A grid that stops partway through a repeat also has a join, where its own last cell is
// followed by its first.
//
// Only the types and the specs are here. `tallies` counts the floats and `listing` lists them, both
// by way of `measuring`.
import ./across { Towel }
import ./draft { Draft }
import ./joins { join_runs }
import ./pattern { Pattern }
import ./repeat { Repeat }
import ./rings { long_runs }
import ./runs { Limit, Reach, Run }
import ./selvedges { Selvedges, no_selvedges }

part proofs/floats

pub type Direction = warp | weft
pub type Side = face | back

// `thread` is an end for the warp and a row for the weft, and `start` is the other of the two.
pub data Float { direction: Direction, thread: Size, side: Side, start: Size, reach: Reach }

// The first repeat of what a draft weaves, which is followed across the whole grid if it has
// selvedges or a join. It's never held whole, but woven a piece at a time.
pub data Cloth {
  drawn: read Pattern,
  draft: read Draft,
  repeat: Repeat,
  selvedges: Selvedges? = none,
}

pub spec fn Cloth.is_valid(self) -> Bool {
  in_selvedges = if @selvedges is some(selvedges) { selvedges.left + selvedges.right } else { 0 }
  @draft.is_for(@drawn)
    and in_selvedges + @repeat.ends <= @drawn.width
    and @repeat.rows <= @drawn.height
}

// The crossings along one end or one row. Each is true if the warp is on top.
pub spec fn Cloth.thread(self, direction: Direction, number: Int) -> [Bool] {
  ends = if @selvedges is none { @repeat.ends } else { @drawn.width }
  match direction {
    :warp => range_list(0, @repeat.rows).map(row => @drawn.is_up(@draft.source(number), row))
    :weft => range_list(0, ends).map(end => @drawn.is_up(@draft.source(end), number))
  }
}

// The crossings along all of one end or row, as the loom weaves it. The join is where the last of
// them meets the first.
pub spec fn Cloth.whole_thread(self, direction: Direction, number: Int) -> [Bool] {
  match direction {
    :warp => range_list(0, @drawn.height).map(row => @drawn.is_up(@draft.source(number), row))
    :weft => range_list(0, @drawn.width).map(end => @drawn.is_up(@draft.source(end), number))
  }
}

// All the floats to list under this limit.
pub spec fn Cloth.loose_floats(self, limit: Int) -> [Float] {
  if not @is_valid() { return [] }
  in_warp = if @selvedges is some(selvedges) {
    @floats_on(:warp, 0, selvedges.left + @repeat.ends, limit)
      + @floats_on(:warp, @drawn.width - selvedges.right, @drawn.width, limit)
  } else {
    @floats_on(:warp, 0, @repeat.ends, limit)
  }

  in_warp + @floats_on(:weft, 0, @repeat.rows, limit)
}

pub spec fn Cloth.floats_on(
  self,
  direction: Direction,
  from: Size,
  to: Size,
  limit: Int,
) -> [Float] {
  if to <= from { return [] }
  @floats_on(direction, from, to - 1, limit)
    + floats_of(direction, to - 1, @thread(direction, to - 1), @runs_on(direction, to - 1, limit))
    + @floats_at_join(direction, to - 1, limit)
}

spec fn Cloth.floats_at_join(self, direction: Direction, number: Size, limit: Int) -> [Float] {
  whole = @whole_thread(direction, number)
  floats_of(direction, number, whole, @runs_at_join(direction, whole, limit))
}

pub spec fn Cloth.runs_at_join(self, direction: Direction, whole: [Bool], limit: Int) -> [Run] {
  is_measured = match direction {
    :warp => whole.size % @repeat.rows != 0
    :weft => whole.size % @repeat.ends != 0 and @selvedges is none
  }

  if is_measured { join_runs(whole, limit) } else { [] }
}

// `across.listed_runs_are_right` and `runs.long_runs_are_right` say what these are.
spec fn Cloth.runs_on(self, direction: Direction, number: Int, limit: Int) -> [Run] {
  if direction is :weft and @selvedges is some(selvedges) {
    towel = Towel { width: @drawn.width, selvedges, repeat_ends: @repeat.ends }
    towel.listed_runs(@thread(direction, number), limit)
  } else {
    long_runs(@thread(direction, number), limit)
  }
}

spec fn floats_of(direction: Direction, thread: Size, ring: [Bool], found: [Run]) -> [Float] {
  found.map(run => Float {
    direction,
    thread,
    side: if ring.get(run.start) == (direction is :warp) { :face } else { :back },
    start: run.start,
    reach: run.reach,
  })
}

// The harm would be for an end or a row to go unsearched. This is whether each one in the whole
// cloth is just like one whose loose floats are all listed.
pub spec fn Cloth.misses_no_thread(self, limit: Int) -> Bool {
  (every end in 0..@drawn.width {
    any searched in 0..@drawn.width {
      @lists_all_of(:warp, searched, limit)
        and @drawn.are_alike(@draft.source(end), @draft.source(searched))
    }
  })
    and every row in 0..@drawn.height {
      any searched in 0..@drawn.height {
        @lists_all_of(:weft, searched, limit) and every end in 0..@drawn.width {
          @drawn.is_up(@draft.source(end), row) == @drawn.is_up(@draft.source(end), searched)
        }
      }
    }
}

spec fn Cloth.lists_all_of(self, direction: Direction, number: Size, limit: Int) -> Bool {
  every float in @floats_on(direction, number, number + 1, limit) {
    @loose_floats(limit).has(float)
  }
}

// The harm would be for the loom to go round a cropped grid and leave a loose thread that nobody
// was told of. After a whole number of repeats, the join is just the repeat's edge.
pub spec fn Cloth.misses_no_join(self, limit: Int) -> Bool {
  (if @drawn.height % @repeat.rows != 0 {
    every end in 0..@drawn.width { @lists_join_of(:warp, @whole_thread(:warp, end), limit) }
  })
    and if @drawn.width % @repeat.ends != 0 and @selvedges is none {
      every row in 0..@drawn.height { @lists_join_of(:weft, @whole_thread(:weft, row), limit) }
    }
}

// Whether any loose float that crosses this thread's join is listed, for a thread just like it.
spec fn Cloth.lists_join_of(self, direction: Direction, whole: [Bool], limit: Int) -> Bool {
  every run: Run {
    if rings.is_long_run(whole, limit, run) and run.reach is :across_edge(length) {
      any float in @loose_floats(limit) {
        float.is_at_join(direction, whole, run.start, length)
          and @whole_thread(direction, float.thread) == whole
      }
    }
  }
}

spec fn Float.is_at_join(
  self,
  direction: Direction,
  whole: [Bool],
  start: Int,
  length: Int,
) -> Bool {
  @direction == direction
    and @start == start
    and (@side is :face) == (whole.get(start) == (direction is :warp))
    and (@reach is :across_join(listed) and listed == length)
}
