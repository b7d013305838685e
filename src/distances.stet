// Measures how many rows many columns differ in from a batch of others, which are one to a lane.
//
// In a real design most columns are a few cells away from some other one. If such columns come one
// after another, each one's distances follow from those of the last and the few cells that flip.
import masks
import cpu/simd512
import ./grid { count_differences }
import ./pattern { Pattern }

pub const lanes = 32

// A distance for each column of a batch. No pattern that comes here has more than `max_height`
// rows.
pub type Distances = [u16; lanes]
pub const max_height = (1 << 15) - 1

pub type Batch {
  bands: List<[u64; lanes]>,

  // Item 2 * y + cell has a bit for each lane whose row y isn't that cell.
  unlike: List<u32>,
}

// The lanes after the last of `ends` are blank.
pub simd fn Batch.new(drawn: Pattern, ends: [Size]) -> Batch {
  require 1 <= ends.size <= lanes

  simd512.enable()
  var bands = List.filled(drawn.band_count(), [u64(0); lanes])
  var unlike = List.filled(128 * bands.size, u32(0))
  for number in 0..bands.size {
    band = drawn.band(number)
    for lane, end in ends { bands[number][lane] = band[end] }
    edit pairs = unlike.chunk(number, 128)
    for quarter in 0..4 {
      var cells = [u16(0); lanes]
      for lane in 0..lanes {
        cells[lane] = u16.wrap(bands[number][lane] >> (16 * quarter))
      }

      for y in reverse 16 * quarter..16 * quarter + 16 {
        raised = masks.bitmask_x32(lane => cells[lane] >= 1 << 15)
        (pairs[2 * y], pairs[2 * y + 1]) = (raised, ~raised)
        for lane in 0..lanes { cells[lane] = cells[lane] <<% 1 }
      }
    }
  }

  Batch { bands, unlike }
}

// A sequence of columns. Each is given by its flips from the one before, or whole if that's
// shorter.
pub type Chain {
  flip_counts: List<u16> = [],  // for each column, or 0 if it's given whole
  flips: List<u16> = [],        // twice the row, plus the new cell
  whole: List<u64> = [],
}

// Measuring this many flips takes about as long as measuring a word.
const flips_per_word = 4

pub fn Chain.new(drawn: Pattern, ends: [Size]) -> Chain {
  var chain = Chain {}, last = List<u64>()
  for some_ends in ends.chunks(64) {
    columns = drawn.columns(some_ends)
    for i in 0..columns.height {
      chain.add(columns.row(i), if i == 0 { last[..] } else { columns.row(i - 1) })
    }

    last = columns.row(columns.height - 1).list()
  }

  chain
}

// `before` is empty for the first column.
simd fn Chain.add(edit self, column: [u64], before: [u64]) {
  count = if before.is_empty() { 0 } else { count_differences(column, before) }
  if not (1 <= count <= flips_per_word * column.size) {
    @flip_counts.push(0)
    return @whole.extend(column)
  }

  @flip_counts.push(u16(count))
  for number, word in column {
    var flipped = word ^ before[number]
    while flipped != 0 {
      bit = masks.first_set_bit(flipped)
      @flips.push(u16(2 * (64 * number + bit) + Int((word >> bit) & 1)))
      flipped = masks.clear_first_set_bit(flipped)
    }
  }
}

// Sets an item of `found` for each column. Every true distance fits its lane, so it doesn't matter
// if the steps toward it wrap.
pub simd fn Chain.measure(self, batch: Batch, edit found: [Distances]) {
  simd512.enable()
  var distances: Distances = [0; lanes], flips = @flips[..], whole = @whole[..]
  unlike = batch.unlike[..]
  for i, count in @flip_counts {
    if count == 0 {
      distances = measure_whole(whole[..batch.bands.size], batch.bands)
      whole = whole[batch.bands.size..]
    } else {
      // Each flip is a step away from the lanes that are unlike its new cell, and toward the
      // others.
      for flip in flips[..count] {
        away = unlike[flip]
        for lane in 0..lanes {
          distances[lane] = if (away >> lane) & 1 == 1 {
            distances[lane] +% 2
          } else {
            distances[lane]
          }
        }
      }

      for lane in 0..lanes { distances[lane] = distances[lane] -% count }
      flips = flips[count..]
    }

    found[i] = distances
  }
}

inline fn measure_whole(column: [u64], bands: [[u64; lanes]]) -> Distances {
  require column.size == bands.size

  var counts = [[u64(0); 8]; lanes / 8]
  for number, word in column {
    for part in 0..lanes / 8 {
      for k in 0..8 {
        counts[part][k] = counts[part][k] +% u64((bands[number][8 * part + k] ^ word).count_ones())
      }
    }
  }

  var distances: Distances = [0; lanes]
  for lane in 0..lanes { distances[lane] = u16.wrap(counts[lane / 8][lane % 8]) }
  distances
}
