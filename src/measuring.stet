// Weaves a cloth's threads and measures them, for `tallies` to count and `listing` to list.
//
// The specs in `floats` call nothing here, since a slip would then change the claims too.
import ./across { Towel }
import ./floats { Cloth, Direction, Float, Side }
import ./grid { is_set, row_cell }
import ./joins
import ./pattern { Dimension }
import ./rings { Finder, all_start_before, long_runs, ring_of }
import ./runs { Limit, Run }

part proofs/measuring

// The warp is searched in the ends before this one, and in those from `body_stop` on.
pub fn first_repeat_stop(cloth: Cloth) -> Int { (cloth.selvedges?.left else 0) + cloth.repeat.ends }

pub fn body_stop(cloth: Cloth) -> Int { cloth.drawn.width - (cloth.selvedges?.right else 0) }

// The number of cells that a thread is measured over, apart from any join.
fn thread_size(cloth: Cloth, direction: Direction) -> Dimension {
  match direction {
    :warp => cloth.repeat.rows
    :weft => if cloth.selvedges is none { cloth.repeat.ends } else { cloth.drawn.width }
  }
}

fn whole_size(cloth: Cloth, direction: Direction) -> Dimension {
  if direction is :warp { cloth.drawn.height } else { cloth.drawn.width }
}

// Whether the threads that go this way are measured across a join.
fn has_join(cloth: Cloth, direction: Direction) -> Bool {
  match direction {
    :warp => cloth.drawn.height % cloth.repeat.rows != 0
    :weft => cloth.drawn.width % cloth.repeat.ends != 0 and cloth.selvedges is none
  }
}

// Measures the threads that go one way, and reuses its memory for each.
pub type Measurer {
  pub readonly cloth: Cloth,
  pub readonly direction: Direction,
  pub readonly limit: Limit,
  pub readonly found: List<Run> = [],
  finder: Finder,
}
  claim @finder.period == thread_size(@cloth, @direction) and @finder.limit == @limit

pub fn Measurer.new(cloth: Cloth, direction: Direction, limit: Limit) -> Measurer {
  Measurer { cloth, direction, limit, finder: Finder(thread_size(cloth, direction), limit) }
}

// Sets `found` to all the runs to list for a thread, with any that crosses the join as the last.
pub fn Measurer.measure(edit self, cells: [u64]) {
  claim @has_measured(cells)

  if @direction is :weft and @cloth.selvedges is some(selvedges) {
    towel = Towel { width: @cloth.drawn.width, selvedges, repeat_ends: @cloth.repeat.ends }
    towel.search(cells, edit @finder, edit @found)
  } else {
    @finder.search(cells, edit @found)
  }

  if has_join(@cloth, @direction)
      and joins.search(cells, whole_size(@cloth, @direction), @limit) is some(run) {
    @found.push(run)
  }
}

// An end or a row, and the runs to list for it.
pub data Thread { direction: Direction, number: Size, cells: [u64], runs: [Run] }

// Returns the end or the row that was just measured, which has this number and these cells.
pub fn Measurer.thread(self, number: Size, cells: [u64]) -> Thread {
  proved require @has_measured(cells), are_cells_of(@cloth, @direction, number, cells)
  claim result.number == number
  claim result.floats() == @cloth.floats_on(@direction, number, number + 1, @limit)

  Thread { direction: @direction, number, cells, runs: @found }
}

pub fn Thread.add_floats(self, edit floats: List<Float>) {
  claim floats == old floats + @floats()

  for run in @runs {
    side: Side = if is_set(@cells, run.start) == (@direction is :warp) { :face } else { :back }
    floats.push(Float {
      direction: @direction,
      thread: @number,
      side,
      start: run.start,
      reach: run.reach,
    })
  }
}

// For each end that the weft is measured over, the end of the pattern that it comes out like.
pub fn sources(cloth: Cloth) -> List<Size> {
  claim if cloth.is_valid() { are_sources_of(cloth, result) }

  ends = if has_join(cloth, :weft) { cloth.drawn.width } else { thread_size(cloth, :weft) }
  cloth.draft.threading[..ends].map(shaft => cloth.draft.models[shaft])
}

// Weaves the repeat's rows in one band, and measures each in turn.
pub inline fn each_row<E>(
  cloth: Cloth,
  band: Size,
  sources: [Size],
  limit: Limit,
  visit: fn(Thread) fails E,
) {
  rows = cloth.drawn.rows(band, 1, sources)
  var measurer = Measurer(cloth, :weft, limit)
  for y in 0..min(64, cloth.repeat.rows - 64 * band) {
    cells = rows.row(y)
    measurer.measure(cells)
    visit(measurer.thread(64 * band + y, cells))
  }
}
