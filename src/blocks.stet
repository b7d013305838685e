// Transposes blocks of 64 by 64 bits, several at a time.
import cpu/simd512

part proofs/blocks

// Neighboring blocks are transposed at once, one in each vector lane. Eight words are a cache line.
pub const lanes = 8

// Item [y][lane] is row y of that lane's block, with its first cell in the lowest bit.
pub type Blocks = [[u64; lanes]; 64]

pub spec fn is_transpose(before: Blocks, after: Blocks) -> Bool {
  every lane in 0..lanes {
    every y in 0..64 {
      every x in 0..64 { has_bit(after[y][lane], x) == has_bit(before[x][lane], y) }
    }
  }
}

// Six rounds of swaps transpose a block. They're done three at a time, on the eight rows that those
// three bring together, so that the rows can stay in registers.
pub simd fn transpose(edit blocks: Blocks) {
  claim is_transpose(old blocks, blocks)

  simd512.enable()
  for first in 0..8 {
    invariant every y in 0..64 {
      if y % 8 < first {
        is_swapped(old blocks, blocks[y], y, 8)
      } else {
        blocks[y] == (old blocks)[y]
      }
    }

    swap_among(edit blocks, first, 8, wide_masks)
  }

  spec halfway = blocks
  for group in 0..8 {
    invariant every y in 0..64 {
      if y / 8 < group { is_swapped(halfway, blocks[y], y, 1) } else { blocks[y] == halfway[y] }
    }

    swap_among(edit blocks, 8 * group, 1, narrow_masks)
  }
}

// Each has a bit for the columns in the left half of a square, from the largest squares down.
const wide_masks: [u64; 3] = [0x0000_0000_ffff_ffff, 0x0000_ffff_0000_ffff, 0x00ff_00ff_00ff_00ff]
const narrow_masks: [u64; 3] = [0x0f0f_0f0f_0f0f_0f0f, 0x3333_3333_3333_3333, 0x5555_5555_5555_5555]

inline fn swap_among(edit blocks: Blocks, first: Int, gap: Int, masks: [u64; 3]) {
  proved require if gap == 8 {
    0 <= first < 8 and masks == wide_masks
  } else {
    gap == 1 and 0 <= first < 64 and first % 8 == 0 and masks == narrow_masks
  }

  claim every y in 0..64 {
    if (if gap == 8 { y % 8 } else { y / 8 * 8 }) == first {
      is_swapped(old blocks, blocks[y], y, gap)
    } else {
      blocks[y] == (old blocks)[y]
    }
  }

  var rows = [[u64(0); lanes]; 8]
  for i in 0..8 {
    invariant every j in 0..i {
      rows[j] == blocks[first + if gap == 8 { 8 * j } else { j }]
    }

    rows[i] = blocks[first + gap * i]
  }

  spec before = rows
  swap_corners(edit rows, 4, 4 * gap, masks[0])
  spec after_one = rows
  swap_corners(edit rows, 2, 2 * gap, masks[1])
  spec after_two = rows
  swap_corners(edit rows, 1, gap, masks[2])
  proof three_rounds(before, after_one, after_two, rows, gap, masks)
  for i in 0..8 {
    invariant every y in 0..64 {
      blocks[y]
        == if gap == 8 {
          if y % 8 == first and y / 8 < i { rows[y / 8] } else { (old blocks)[y] }
        } else {
          if first <= y < first + i { rows[y - first] } else { (old blocks)[y] }
        }
    }

    blocks[first + gap * i] = rows[i]
  }
}

// Swaps the top right quarter of each square whose side is twice `half` with its bottom left. The
// rows that trade bits are `apart` from each other in `rows`.
inline fn swap_corners(edit rows: [[u64; lanes]; 8], apart: Int, half: Int, left_halves: u64) {
  require 1 <= apart <= 4, 1 <= half <= 32
  proved require apart != 3
  claim is_round(old rows, rows, apart, half, left_halves)

  for pair in 0..4 {
    invariant every i in 0..8 {
      every lane in 0..lanes {
        rows[i][lane]
          == if pair_of(i, apart) < pair {
            traded(old rows, i, lane, apart, half, left_halves)
          } else {
            (old rows)[i][lane]
          }
      }
    }

    top = pair / apart * 2 * apart + pair % apart

    prove every i in 0..8 {
      (pair_of(i, apart) == pair) == (i == top or i == top + apart)
    }

    spec before = rows
    for lane in 0..lanes {
      invariant every i in 0..8 {
        every done in 0..lanes {
          rows[i][done]
            == if (i == top or i == top + apart) and done < lane {
              traded(old rows, i, done, apart, half, left_halves)
            } else {
              before[i][done]
            }
        }
      }

      (upper, lower) = (rows[top][lane], rows[top + apart][lane])
      rows[top][lane] = (upper & left_halves) | ((lower <<% half) & ~left_halves)
      rows[top + apart][lane] = ((upper >> half) & left_halves) | (lower & ~left_halves)
    }
  }
}
