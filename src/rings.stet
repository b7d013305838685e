// Finds the long runs of equal bits in a ring, where the last cell is followed by the first.
import masks
import cpu/simd512
import ./grid { is_set, row_cell, words_for }
import ./pattern { Dimension }
import ./runs { Limit, Reach, Run }

part proofs/rings

// The cell at any place in a thread that's made of this ring, again and again in both directions.
pub spec fn cell_at(ring: [Bool], place: Int) -> Bool {
  ring.size > 0 and ring[place.floor_mod(ring.size)]
}

// Whether the thread really has this run, at just this length, and it's longer than the limit.
pub spec fn is_long_run(ring: [Bool], limit: Int, run: Run) -> Bool {
  match run.reach {
    :endless => run.start == 0 and every cell in ring { cell == ring[0] }
    :at_selvedge(_) | :across_join(_) => false
    :inside(length) | :across_edge(length) => run.start < ring.size
      and length > limit
      and (run.reach is :across_edge(_)) == (run.start + length > ring.size)
      and cell_at(ring, run.start - 1) != ring[run.start]
      and (every place in run.start..run.start + length { cell_at(ring, place) == ring[run.start] })
      and cell_at(ring, run.start + length) != ring[run.start]
  }
}

// Every long run is listed, once and at its true length, and no other is.
pub proof fn long_runs_are_right(ring: [Bool], limit: Limit) {
  found = long_runs(ring, limit)

  require 1 <= ring.size <= 1 << 56

  claim every run: Run { found.has(run) == is_long_run(ring, limit, run) } by {
    listed_if_long(ring, limit, run)
  }

  claim every i in 1..found.size { found[i - 1].start < found[i].start } by {
    listed_in_order(ring, limit, ring.size)
  }
}

// The runs that are longer than the limit, in order of their starts.
pub spec fn long_runs(ring: [Bool], limit: Int) -> [Run] {
  opaque
  if every cell in ring { cell == ring[0] } { return [Run { start: 0, reach: :endless }] }
  long_runs_before(ring, limit, ring.size)
}

// The first cells of a packed row.
pub spec fn ring_of(cells: [u64], period: Int) -> [Bool] {
  opaque

  claim result.size == max(period, 0)
  claim every x in 0..period { result[x] == row_cell(cells, x) }

  range_list(0, period).map(x => row_cell(cells, x))
}

// This many words are searched at once.
const lanes = 8

// Searches rings of one size, and reuses its memory for each.
pub type Finder {
  pub readonly period: Dimension,
  pub readonly limit: Limit,

  // A bit for each cell that differs from the one before it. There's room to go round twice, and to
  // read a vector past that.
  starts: List<u64>,
}
  claim @starts.size == 2 * words_for(@period) + lanes
  claim every at in words_for(@period)..@starts.size { @starts[at] == 0 }

pub spec fn all_start_before(found: [Run], end: Int) -> Bool {
  every run in found { run.start < end }
}

pub fn Finder.new(period: Dimension, limit: Limit) -> Finder {
  Finder { period, limit, starts: List.filled(2 * words_for(period) + lanes, u64(0)) }
}

// Sets `found` to the runs that are longer than the limit, in a ring of the first `period` cells.
pub simd fn Finder.search(edit self, cells: [u64], edit found: List<Run>) {
  claim @period == old @period and @limit == old @limit
  claim found == long_runs(ring_of(cells, @period), @limit)
  claim all_start_before(found, @period) by { long_runs_are_right(ring_of(cells, @period), @limit) }

  simd512.enable()
  period = @period
  size = words_for(period)
  edit starts = @starts[..]
  found.clear()
  spec ring = ring_of(cells, period)
  mark_starts(cells, period, edit starts)
  overhang = next_start(starts[..size], 0) else {
    proof never_changes(ring, @limit, starts, size)
    return found.push(Run { start: 0, reach: :endless })
  }

  // The last run goes on into the next repeat, as far as that one's first start.
  end = period + overhang
  spec unended = starts
  starts[end / 64] |= u64(1) << (end % 64)
  proof end_is_marked(ring, unended, starts, size, overhang)
  add_long_runs(starts, period, @limit, edit found, proof_only(ring))
  starts[end / 64] = 0
}

inline fn add_long_runs(
  starts: [u64],
  period: Dimension,
  limit: Limit,
  edit found: List<Run>,
  ring: ProofOnly<List<Bool>>,
) {
  proved require ring.size == period, is_marked(starts, ring), found.is_empty()
  claim found == long_runs_before(ring, limit, period)

  for group in 0..words_for(period).ceil_div(lanes) {
    // The long runs that start before this group of words have all been found.
    invariant found == long_runs_before(ring, limit, 64 * lanes * group)

    first = lanes * group
    lonely = lonely_starts(starts, first, min(limit, 63))
    prove every lane in 0..lanes {
      has_long_starts(lonely[lane], first + lane, starts, ring, limit)
    } by {
      long_starts_are_lonely(lonely[lane], first + lane, starts, ring, limit)
    }

    var words = nonzero_lanes(lonely)
    spec var next_lane = 0
    while words != 0 {
      invariant 0 <= next_lane <= lanes
        and found == long_runs_before(ring, limit, 64 * (first + next_lane))
      invariant every lane in 0..64 {
        has_bit(words, lane) == (next_lane <= lane < lanes and lonely[lane] != 0)
      }

      lane = masks.first_set_bit(words)
      words = masks.clear_first_set_bit(words)
      proof skip_words(lonely, first, next_lane, lane, starts, ring, limit)
      add_runs_in_word(lonely[lane], first + lane, starts, period, limit, edit found, ring)
      spec next_lane = lane + 1
    }

    proof skip_words(lonely, first, next_lane, lanes, starts, ring, limit)
  }

  proof skip_cells(ring, limit, period, 64 * lanes * words_for(period).ceil_div(lanes))
}

inline fn nonzero_lanes(lonely: [u64; lanes]) -> u64 {
  claim every lane in 0..64 {
    has_bit(result, lane) == (lane < lanes and lonely[lane] != 0)
  }

  var words: u64 = 0
  for lane in 0..lanes {
    words |= if lonely[lane] != 0 { u64(1) << lane } else { 0 }
  }

  words
}

// Measures the runs that start at the `lonely` bits of a word, and adds the long ones.
inline fn add_runs_in_word(
  lonely: u64,
  word: Size,
  starts: [u64],
  period: Dimension,
  limit: Limit,
  edit found: List<Run>,
  ring: ProofOnly<List<Bool>>,
) {
  proved require ring.size == period,
    is_marked(starts, ring),
    has_long_starts(lonely, word, starts, ring, limit)
  proved require found == long_runs_before(ring, limit, 64 * word)
  claim found == long_runs_before(ring, limit, 64 * word + 64)

  var bits = lonely
  spec var from = 0
  while bits != 0 {
    invariant 0 <= from <= 64 and found == long_runs_before(ring, limit, 64 * word + from)
    invariant every k in 0..64 { has_bit(bits, k) == (k >= from and has_bit(lonely, k)) }

    start = 64 * word + masks.first_set_bit(bits)
    proof skip_bits(lonely, word, from, start - 64 * word, starts, ring, limit)
    bits = masks.clear_first_set_bit(bits)
    if start >= period {
      proof skip_cells(ring, limit, start, 64 * word + 64)
      return
    }

    spec from = start - 64 * word + 1
    next = next_start(starts, start + 1) else panic("the ring's end is marked")
    proof next_mark_is_next_change(starts, ring, start, next)
    length = next - start
    if length <= limit { continue }
    reach: Reach = if start + length > period { :across_edge(length) } else { :inside(length) }
    found.push(Run { start, reach })
  }

  proof zero_has_no_bits()
  proof skip_bits(lonely, word, from, 64, starts, ring, limit)
}

// Fills the first words of `starts`, with a bit for each cell that differs from the one before it.
inline fn mark_starts(cells: [u64], period: Dimension, edit all_starts: [u64]) {
  claim every at in words_for(period)..all_starts.size { all_starts[at] == (old all_starts)[at] }
  claim every x in 0..64 * words_for(period) {
    row_cell(all_starts, x) == (x < period and changes_at(ring_of(cells, period), x))
  } by {
    marked_cell(cells, period, all_starts, x)
  }

  size = words_for(period)
  words = cells[..size]
  edit starts = all_starts[..size]
  starts[0] = words[0] ^ ((words[0] <<% 1) | u64(Int(is_set(cells, period - 1))))
  for i in 1..size {
    invariant every at in 0..i { starts[at] == changes_in_word(cells, period, at) }

    starts[i] = words[i] ^ ((words[i] <<% 1) | (words[i - 1] >> 63))
  }

  if period % 64 != 0 { starts[size - 1] &= (u64(1) << (period % 64)) - 1 }
}

inline fn next_start(starts: [u64], from: Size) -> Size? {
  claim if result is some(start) {
    from <= start and row_cell(starts, start) and is_clear(starts, from, start)
  } else {
    is_clear(starts, from, 64 * starts.size)
  }

  var word = from / 64, bits = starts[word] & (u64.max_value() <<% (from % 64))
  while bits == 0 {
    invariant every k in 0..64 {
      has_bit(bits, k) == (64 * word + k >= from and has_bit(starts[word], k))
    }

    word += 1
    bits = try starts.get(word)
  }

  proof clear_in_word(starts, from, word, bits, masks.first_set_bit(bits))
  64 * word + masks.first_set_bit(bits)
}

// Returns the starts in some words that have no other in the next `distance` cells. It looks ahead
// into one more word.
inline fn lonely_starts(starts: [u64], first: Size, distance: Int) -> [u64; lanes] {
  require first + lanes < starts.size, 1 <= distance <= 63
  claim every lane in 0..lanes {
    has_lonely_starts(result[lane], first + lane, starts, distance)
  }

  // These two are a pair of words, with a bit for each cell that has a start close after it.
  var followed = [u64(0); lanes], ahead = [u64(0); lanes], covered = 1
  words = starts[first..first + lanes + 1]
  for lane in 0..lanes {
    proof followed_at_once(starts, first + lane)
    followed[lane] = (words[lane] >> 1) | (words[lane + 1] <<% 63)
    ahead[lane] = words[lane + 1] >> 1
  }

  while covered < distance {
    step = min(covered, distance - covered)
    for lane in 0..lanes {
      invariant every each in 0..lanes {
        are_followed(
          followed[each],
          ahead[each],
          first + each,
          starts,
          if each < lane { covered + step } else { covered },
        )
      }

      proof followed_further(followed[lane], ahead[lane], first + lane, starts, covered, step)
      followed[lane] |= (followed[lane] >> step) | (ahead[lane] <<% (64 - step))
      ahead[lane] |= ahead[lane] >> step
    }

    covered += step
  }

  var lonely = [u64(0); lanes]
  for lane in 0..lanes {
    proof the_rest_are_lonely(followed[lane], ahead[lane], first + lane, starts, distance)
    lonely[lane] = words[lane] & ~followed[lane]
  }

  lonely
}
