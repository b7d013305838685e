// Finds loose threads. A float is a stretch of thread that stays on one side of the cloth, and its
// length is the number of threads that it passes. The repeat's last cell is followed by its first.
import masks
import parallel
import ./grid { Grid, is_set, words_for }
import ./repeat { Repeat }

pub type Limit = Int where it >= 1, "has to be at least 1"
pub type Direction = warp | weft
pub type Side = face | back

// `thread` is an end for the warp and a row for the weft, and `start` is the other of the two.
pub data Float { direction: Direction, thread: Size, side: Side, start: Size, reach: Reach }

// An endless float is a thread that never changes sides, so it's loose under any limit.
pub type Reach = inside(length: Int) | across_edge(length: Int) | endless

// The same crossings both ways round, so that each thread is a row of bits.
pub data Cloth { rows: Grid, columns: Grid }

// Visits the floats that start in the first repeat and are longer than the limit: the warp's and
// then the weft's, by thread and then by start. There can be too many to keep in a list.
pub fn each_loose<E>(cloth: Cloth, repeat: Repeat, limit: Limit, visit: fn(Float) fails E) {
  for end in 0..repeat.ends {
    each_on_thread(:warp, end, cloth.columns.row(end), repeat.rows, limit, visit)
  }

  for row in 0..repeat.rows {
    each_on_thread(:weft, row, cloth.rows.row(row), repeat.ends, limit, visit)
  }
}

pub fn count_loose(cloth: Cloth, repeat: Repeat, limit: Limit) -> Int {
  count_long_runs(cloth.columns, repeat.ends, repeat.rows, limit)
    + count_long_runs(cloth.rows, repeat.rows, repeat.ends, limit)
}

fn count_long_runs(threads: Grid, thread_count: Size, period: Size, limit: Limit) -> Int {
  counts = parallel.filled_by(thread_count, thread => {
    var count = 0
    each_long_run(threads.row(thread), period, limit, (_, _) => { count += 1 })
    count
  })

  counts.sum()
}

fn each_on_thread<E>(
  direction: Direction,
  thread: Size,
  cells: [u64],
  period: Size,
  limit: Limit,
  visit: fn(Float) fails E,
) {
  each_long_run(cells, period, limit, (start, reach) => {
    is_on_top = is_set(cells, start) == (direction is :warp)
    visit(Float { direction, thread, side: if is_on_top { :face } else { :back }, start, reach })
  })
}

// Visits each run of more than `limit` equal bits, in a ring of the first `period` cells. Short
// runs are passed over a word at a time.
fn each_long_run<E>(cells: [u64], period: Size, limit: Limit, visit: fn(Size, Reach) fails E) {
  require period >= 1

  var first_start: Size? = none, open_start: Size = 0
  var cell_before = u64(Int(is_set(cells, period - 1)))
  for index, word in cells[..words_for(period)] {
    base = 64 * index

    // A run starts at each cell that differs from the one before it.
    var starts = word ^ ((word <<% 1) | cell_before)
    if period - base < 64 { starts &= (u64(1) << (period - base)) - 1 }
    cell_before = word >> 63
    if starts == 0 { continue }

    // The word's first start closes the run that earlier words left open.
    closed_at = base + starts.trailing_zeros()
    if first_start is none {
      first_start = closed_at
    } else if closed_at - open_start > limit {
      visit(open_start, :inside(closed_at - open_start))
    }

    last = starts.bit_width() - 1
    var long = starts & ~followed_within(starts, limit) & ~(u64(1) << last)
    while long != 0 {
      at = long.trailing_zeros()
      visit(base + at, :inside((starts >> (at + 1)).trailing_zeros() + 1))
      long = masks.clear_first_set_bit(long)
    }

    open_start = base + last
  }

  // The last run goes on into the next repeat, as far as that one's first start.
  overhang = first_start else return visit(0, :endless)
  length = period - open_start + overhang
  if length > limit {
    visit(open_start, if overhang > 0 { :across_edge(length) } else { :inside(length) })
  }
}

// Returns a bit for each place that has a set bit among the next `distance` places of the word.
inline fn followed_within(bits: u64, distance: Limit) -> u64 {
  wanted = min(distance, 63)
  var followed = bits >> 1, covered = 1
  while covered < wanted {
    step = min(covered, wanted - covered)
    followed |= followed >> step
    covered += step
  }

  followed
}
