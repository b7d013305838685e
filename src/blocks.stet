// Transposes blocks of 64 by 64 bits, several at a time.
import cpu/simd512

// Neighboring blocks are transposed at once, one in each vector lane. Eight words are a cache line.
pub const lanes = 8

// Item [y][lane] is row y of that lane's block, with its first cell in the lowest bit.
pub type Blocks = [[u64; lanes]; 64]

// Six rounds of swaps transpose a block. They're done three at a time, on the eight rows that those
// three bring together, so that the rows can stay in registers.
pub simd fn transpose(edit blocks: Blocks) {
  simd512.enable()
  for first in 0..8 { swap_among(edit blocks, first, 8, wide_masks) }
  for group in 0..8 { swap_among(edit blocks, 8 * group, 1, narrow_masks) }
}

// Each has a bit for the columns in the left half of a square, from the largest squares down.
const wide_masks: [u64; 3] = [0x0000_0000_ffff_ffff, 0x0000_ffff_0000_ffff, 0x00ff_00ff_00ff_00ff]
const narrow_masks: [u64; 3] = [0x0f0f_0f0f_0f0f_0f0f, 0x3333_3333_3333_3333, 0x5555_5555_5555_5555]

inline fn swap_among(edit blocks: Blocks, first: Int, gap: Int, masks: [u64; 3]) {
  var rows = [[u64(0); lanes]; 8]
  for i in 0..8 { rows[i] = blocks[first + gap * i] }
  swap_corners(edit rows, 4, 4 * gap, masks[0])
  swap_corners(edit rows, 2, 2 * gap, masks[1])
  swap_corners(edit rows, 1, gap, masks[2])
  for i in 0..8 { blocks[first + gap * i] = rows[i] }
}

// Swaps the top right quarter of each square whose side is twice `half` with its bottom left. The
// rows that trade bits are `apart` from each other in `rows`.
inline fn swap_corners(edit rows: [[u64; lanes]; 8], apart: Int, half: Int, left_halves: u64) {
  require 1 <= apart <= 4, 1 <= half <= 32

  for pair in 0..4 {
    top = pair / apart * 2 * apart + pair % apart
    for lane in 0..lanes {
      (upper, lower) = (rows[top][lane], rows[top + apart][lane])
      rows[top][lane] = (upper & left_halves) | ((lower <<% half) & ~left_halves)
      rows[top + apart][lane] = ((upper >> half) & left_halves) | (lower & ~left_halves)
    }
  }
}
