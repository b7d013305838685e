// Finds the long runs of equal bits in a ring, where the last cell is followed by the first.
import masks
import cpu/simd512
import ./grid { is_set, words_for }
import ./pattern { Dimension }

pub type Limit = Int where it >= 1, "has to be at least 1"
pub data Run { start: Size, reach: Reach }

// An endless run never changes sides, so it's long under any limit.
pub type Reach = inside(length: Int) | across_edge(length: Int) | endless

// This many words are searched at once.
const lanes = 8

// Searches rings of one size, and reuses its memory for each.
pub type Finder {
  period: Dimension,
  limit: Limit,
  pub readonly found: List<Run> = [],

  // A bit for each cell that differs from the one before it. There's room to go round twice, and to
  // read a vector past that.
  starts: List<u64>,
}

pub fn Finder.new(period: Dimension, limit: Limit) -> Finder {
  Finder { period, limit, starts: List.filled(2 * words_for(period) + lanes, u64(0)) }
}

// Sets `found` to the runs that are longer than the limit, in a ring of the first `period` cells.
pub simd fn Finder.search(edit self, cells: [u64]) {
  simd512.enable()
  period = @period
  size = words_for(period)
  edit starts = @starts[..]
  @found.clear()
  mark_starts(cells[..size], period, edit starts[..size])
  overhang =
    next_start(starts[..size], 0) else return @found.push(Run { start: 0, reach: :endless })

  // The last run goes on into the next repeat, as far as that one's first start.
  end = period + overhang
  starts[end / 64] |= u64(1) << (end % 64)
  for first in 0..size by lanes {
    lonely = lonely_starts(starts[first..first + lanes + 1], min(@limit, 63))
    var words: u64 = 0
    for lane in 0..lanes {
      words |= if lonely[lane] != 0 { u64(1) << lane } else { 0 }
    }

    while words != 0 {
      lane = masks.first_set_bit(words)
      words = masks.clear_first_set_bit(words)
      var bits = lonely[lane]
      while bits != 0 {
        start = 64 * (first + lane) + masks.first_set_bit(bits)
        bits = masks.clear_first_set_bit(bits)
        if start >= period { break }

        length = (next_start(starts, start + 1) else panic("the ring's end is marked")) - start
        if length <= @limit { continue }
        reach: Reach = if start + length > period { :across_edge(length) } else { :inside(length) }
        @found.push(Run { start, reach })
      }
    }
  }

  starts[end / 64] = 0
}

inline fn mark_starts(cells: [u64], period: Dimension, edit starts: [u64]) {
  require cells.size == words_for(period), starts.size == cells.size

  starts[0] = cells[0] ^ ((cells[0] <<% 1) | u64(Int(is_set(cells, period - 1))))
  for i in 1..cells.size {
    starts[i] = cells[i] ^ ((cells[i] <<% 1) | (cells[i - 1] >> 63))
  }

  if period % 64 != 0 { starts[starts.size - 1] &= (u64(1) << (period % 64)) - 1 }
}

inline fn next_start(starts: [u64], from: Size) -> Size? {
  var word = from / 64, bits = starts[word] & (u64.max_value() <<% (from % 64))
  while bits == 0 {
    word += 1
    bits = try starts.get(word)
  }

  64 * word + bits.trailing_zeros()
}

// Returns the starts that have no other in the next `distance` cells. The last word is only there
// to be looked ahead into.
inline fn lonely_starts(starts: [u64], distance: Int) -> [u64; lanes] {
  require starts.size == lanes + 1, 1 <= distance <= 63

  // These two are a pair of words, with a bit for each cell that has a start close after it.
  var followed = [u64(0); lanes], ahead = [u64(0); lanes], covered = 1
  for lane in 0..lanes {
    followed[lane] = (starts[lane] >> 1) | (starts[lane + 1] <<% 63)
    ahead[lane] = starts[lane + 1] >> 1
  }

  while covered < distance {
    step = min(covered, distance - covered)
    for lane in 0..lanes {
      followed[lane] |= (followed[lane] >> step) | (ahead[lane] <<% (64 - step))
      ahead[lane] |= ahead[lane] >> step
    }

    covered += step
  }

  for lane in 0..lanes { followed[lane] = starts[lane] & ~followed[lane] }
  followed
}
