// Measures how many rows many columns differ in from a batch of others, which are one to a lane.
//
// In a real design most columns are a few cells away from some other one. If such columns come one
// after another, each one's distances follow from those of the last and the few cells that flip.
import masks
import cpu/simd512
import ../grid { count_differences }
import ../pattern { Pattern }
import ./policy

pub const lanes = policy.batch_size

// A distance for each column of a batch. No pattern that comes here has more than `max_height`
// rows.
pub type Distances = [u16; lanes]
pub const max_height = (1 << 15) - 1

// Says that a row now has some cell, as 2 + 2 * row + cell. Zero is no flip at all.
type Flip = u16
const flips_per_step = 6

pub type Batch {
  bands: List<[u64; lanes]>,

  // For each `Flip`, a bit for each lane whose row isn't that cell.
  unlike: List<u32>,
}

// The lanes after the last of `ends` are blank.
pub simd fn Batch.new(drawn: Pattern, ends: [Size]) -> Batch {
  require 1 <= ends.size <= lanes

  simd512.enable()
  var bands = List.filled(drawn.band_count(), [u64(0); lanes])
  var unlike = List.filled(2 + 128 * bands.size, u32(0))
  for number in 0..bands.size {
    band = drawn.band(number)
    for lane, end in ends { bands[number][lane] = band[end] }
    edit pairs = unlike[2..].chunk(number, 128)
    for quarter in 0..4 {
      var cells = [u16(0); lanes]
      for lane in 0..lanes {
        cells[lane] = u16.wrap(bands[number][lane] >> (16 * quarter))
      }

      for y in reverse 16 * quarter..16 * quarter + 16 {
        raised = masks.bitmask_x32(lane => cells[lane] >= 1 << 15)
        (pairs[2 * y], pairs[2 * y + 1]) = (raised, ~raised)
        for lane in 0..lanes { cells[lane] = cells[lane] <<% 1 }
      }
    }
  }

  Batch { bands, unlike }
}

// A sequence of columns. Each is given by its flips from the one before, or whole if that's
// shorter.
pub type Chain {
  size: Size = 0,
  links: List<Link> = [],
  whole: List<u64> = [],  // a column for each link
  steps: List<Step> = [],
}

// A column that's given whole, by its place in the chain, and how many steps lead on from it.
type Link { place: Size, step_count: Size = 0 }

// Some of the flips that lead to the column at a place. A step is always the same amount of work,
// since a loop whose length changed with each column would take twice as long.
type Step { flips: [Flip; flips_per_step], count: u16, place: u16 }

pub const max_chain_size = 1 << 16

// Measuring this many flips takes about as long as measuring a word.
const flips_per_word = 4

pub fn Chain.new(drawn: Pattern, ends: [Size]) -> Chain {
  require ends.size <= max_chain_size

  var chain = Chain {}, last = List<u64>()
  for some_ends in ends.chunks(64) {
    columns = drawn.columns(some_ends)
    for i in 0..columns.height {
      chain.add(columns.row(i), if i == 0 { last[..] } else { columns.row(i - 1) })
    }

    last = columns.row(columns.height - 1).list()
  }

  chain
}

// `before` is empty for the first column.
simd fn Chain.add(edit self, column: [u64], before: [u64]) {
  place = @size
  @size += 1
  count = if before.is_empty() { 0 } else { count_differences(column, before) }
  if not (1 <= count <= flips_per_word * column.size) {
    @links.push(Link { place })
    return @whole.extend(column)
  }

  @links[@links.size - 1].step_count += count.ceil_div(flips_per_step)
  empty = Step { flips: [0; flips_per_step], count: 0, place: u16(place) }
  @steps.push(empty)
  for number, word in column {
    var flipped = word ^ before[number]
    while flipped != 0 {
      bit = masks.first_set_bit(flipped)
      flipped = masks.clear_first_set_bit(flipped)
      if @steps[@steps.size - 1].count == flips_per_step { @steps.push(empty) }
      edit step = @steps[@steps.size - 1]
      step.flips[step.count] = u16(2 + 2 * (64 * number + bit) + Int((word >> bit) & 1))
      step.count += 1
    }
  }
}

// Sets an item of `found` for each column.
pub simd fn Chain.measure(self, batch: Batch, edit found: [Distances]) {
  simd512.enable()
  var steps = @steps[..]
  unlike = batch.unlike[..]
  for number, link in @links {
    var distances = measure_whole(@whole.chunk(number, batch.bands.size), batch.bands)
    found[link.place] = distances

    // Each flip is a move away from the lanes that are unlike its new cell, and toward the rest.
    for step in steps[..link.step_count] {
      away = count_unlike(step.flips, unlike)
      for lane in 0..lanes { distances[lane] += 2 * away[lane] }
      for lane in 0..lanes { distances[lane] -= step.count }
      found[step.place] = distances
    }

    steps = steps[link.step_count..]
  }
}

inline fn count_unlike(flips: [Flip; flips_per_step], unlike: [u32]) -> Distances {
  var counts: Distances = [0; lanes]
  for i in 0..flips_per_step {
    bits = unlike[flips[i]]
    var ones: Distances = [1; lanes]
    for lane in 0..lanes {
      ones[lane] = if (bits >> lane) & 1 == 1 { ones[lane] } else { 0 }
    }

    for lane in 0..lanes { counts[lane] += ones[lane] }
  }

  counts
}

inline fn measure_whole(column: [u64], bands: [[u64; lanes]]) -> Distances {
  require column.size == bands.size

  var counts = [0; lanes]
  for number, word in column {
    words = bands[number]
    for lane in 0..lanes { counts[lane] += (words[lane] ^ word).count_ones() }
  }

  var distances: Distances = [0; lanes]
  for lane in 0..lanes { distances[lane] = u16(counts[lane]) }
  distances
}
