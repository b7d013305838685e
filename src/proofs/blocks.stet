// Why six rounds of swaps transpose a block. Each round trades one binary digit of a cell's row
// with the same digit of its column.
part of blocks

type Rows = [[u64; lanes]; 8]

// Whether each cell of row `y` came from the place whose row and column have traded an octal digit.
// That's their high digit for a gap of 8, and their low one for a gap of 1.
spec fn is_swapped(before: Blocks, row: [u64; lanes], y: Int, gap: Int) -> Bool {
  0 <= y < 64 and every lane in 0..lanes {
    every x in 0..64 {
      has_bit(row[lane], x)
        == if gap == 8 {
          has_bit(before[x / 8 * 8 + y % 8][lane], y / 8 * 8 + x % 8)
        } else {
          has_bit(before[y / 8 * 8 + x % 8][lane], x / 8 * 8 + y % 8)
        }
    }
  }
}

spec fn is_upper(i: Int, apart: Int) -> Bool {
  if apart == 4 { i < 4 } else if apart == 2 { i % 4 < 2 } else { i % 2 == 0 }
}

spec fn pair_of(i: Int, apart: Int) -> Int {
  if apart == 4 { i % 4 } else if apart == 2 { i / 4 * 2 + i % 2 } else { i / 2 }
}

// What a round leaves in one word.
spec fn traded(rows: Rows, i: Int, lane: Int, apart: Int, half: Int, left: u64) -> u64 {
  require 0 <= i < 8, 0 <= lane < lanes, apart == 1 or apart == 2 or apart == 4, 1 <= half <= 32

  if is_upper(i, apart) {
    new_upper(rows[i][lane], rows[i + apart][lane], half, left)
  } else {
    new_lower(rows[i - apart][lane], rows[i][lane], half, left)
  }
}

spec fn new_upper(upper: u64, lower: u64, half: Int, left: u64) -> u64 {
  require 1 <= half <= 32

  (upper & left) | ((lower <<% half) & ~left)
}

spec fn new_lower(upper: u64, lower: u64, half: Int, left: u64) -> u64 {
  require 1 <= half <= 32

  ((upper >> half) & left) | (lower & ~left)
}

spec fn is_round(before: Rows, after: Rows, apart: Int, half: Int, left: u64) -> Bool {
  require apart == 1 or apart == 2 or apart == 4, 1 <= half <= 32

  every i in 0..8 {
    every lane in 0..lanes { after[i][lane] == traded(before, i, lane, apart, half, left) }
  }
}

spec fn is_mask(half: Int, left: u64) -> Bool {
  (half == 32 and left == wide_masks[0])
    or (half == 16 and left == wide_masks[1])
    or (half == 8 and left == wide_masks[2])
    or (half == 4 and left == narrow_masks[0])
    or (half == 2 and left == narrow_masks[1])
    or (half == 1 and left == narrow_masks[2])
}

spec fn is_left(x: Int, half: Int) -> Bool {
  if half == 32 {
    x < 32
  } else if half == 16 {
    x % 32 < 16
  } else if half == 8 {
    x % 16 < 8
  } else if half == 4 {
    x % 8 < 4
  } else if half == 2 {
    x % 4 < 2
  } else {
    x % 2 == 0
  }
}

proof fn traded_bit(upper: u64, lower: u64, half: Int, left: u64, x: Int) {
  require is_mask(half, left), 0 <= x < 64
  claim has_bit(new_upper(upper, lower, half, left), x)
    == if is_left(x, half) { has_bit(upper, x) } else { has_bit(lower, x - half) } by bits
  claim has_bit(new_lower(upper, lower, half, left), x)
    == if is_left(x, half) { has_bit(upper, x + half) } else { has_bit(lower, x) } by bits
}

// Cell `x` of row `i` after a round was in this row before it...
spec fn source_row(i: Int, x: Int, apart: Int, half: Int) -> Int {
  i - (if is_upper(i, apart) { 0 } else { apart }) + (if is_left(x, half) { 0 } else { apart })
}

// ...and in this column.
spec fn source_column(i: Int, x: Int, apart: Int, half: Int) -> Int {
  x - (if is_left(x, half) { 0 } else { half }) + (if is_upper(i, apart) { 0 } else { half })
}

proof fn one_round(
  before: Rows,
  after: Rows,
  apart: Int,
  half: Int,
  left: u64,
  lane: Int,
  i: Int,
  x: Int,
) {
  require apart == 1 or apart == 2 or apart == 4,
    is_mask(half, left),
    0 <= lane < lanes,
    0 <= i < 8,
    0 <= x < 64
  require is_round(before, after, apart, half, left)
  claim 0 <= source_row(i, x, apart, half) < 8 and 0 <= source_column(i, x, apart, half) < 64
  claim has_bit(after[i][lane], x)
    == has_bit(before[source_row(i, x, apart, half)][lane], source_column(i, x, apart, half))

  if is_upper(i, apart) {
    traded_bit(before[i][lane], before[i + apart][lane], half, left, x)
  } else {
    traded_bit(before[i - apart][lane], before[i][lane], half, left, x)
  }
}

proof fn digits_trade(i: Int, x: Int, gap: Int, i2: Int, x2: Int, i1: Int, x1: Int) {
  require gap == 1 or gap == 8, 0 <= i < 8, 0 <= x < 64
  require i2 == source_row(i, x, 1, gap), x2 == source_column(i, x, 1, gap)
  require i1 == source_row(i2, x2, 2, 2 * gap), x1 == source_column(i2, x2, 2, 2 * gap)
  claim source_row(i1, x1, 4, 4 * gap) == if gap == 8 { x / 8 } else { x % 8 } by bits
  claim source_column(i1, x1, 4, 4 * gap)
    == if gap == 8 { i * 8 + x % 8 } else { x / 8 * 8 + i } by bits
}

proof fn three_rounds(r0: Rows, r1: Rows, r2: Rows, r3: Rows, gap: Int, masks: [u64; 3]) {
  require (gap == 8 and masks == wide_masks) or (gap == 1 and masks == narrow_masks)
  require is_round(r0, r1, 4, 4 * gap, masks[0]),
    is_round(r1, r2, 2, 2 * gap, masks[1]),
    is_round(r2, r3, 1, gap, masks[2])
  claim every lane in 0..lanes {
    every i in 0..8 {
      every x in 0..64 {
        has_bit(r3[i][lane], x)
          == if gap == 8 {
            has_bit(r0[x / 8][lane], i * 8 + x % 8)
          } else {
            has_bit(r0[x % 8][lane], x / 8 * 8 + i)
          }
      }
    }
  } by {
    (i2, x2) = (source_row(i, x, 1, gap), source_column(i, x, 1, gap))
    one_round(r2, r3, 1, gap, masks[2], lane, i, x)
    (i1, x1) = (source_row(i2, x2, 2, 2 * gap), source_column(i2, x2, 2, 2 * gap))
    one_round(r1, r2, 2, 2 * gap, masks[1], lane, i2, x2)
    one_round(r0, r1, 4, 4 * gap, masks[0], lane, i1, x1)
    digits_trade(i, x, gap, i2, x2, i1, x1)
  }
}

pub proof fn mirrored_cell(before: Blocks, after: Blocks, lane: Int, y: Int, x: Int) {
  require is_transpose(before, after), 0 <= lane < lanes, 0 <= y < 64, 0 <= x < 64
  claim has_bit(after[y][lane], x) == has_bit(before[x][lane], y)
}
