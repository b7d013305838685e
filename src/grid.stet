// A rectangle of bits, such as a pattern, in which a set bit means that the warp lies on top.
import ./blocks { Blocks, lanes, transpose }

// Each row is packed into whole words, with its first cell in the lowest bit of its first word. The
// bits after a row's last cell are always zero, so rows can be compared a word at a time.
pub type Grid { pub readonly width: Size, pub readonly height: Size, words: List<u64> }

// The number of words that hold a row of this many cells.
pub fn words_for(cells: Size) -> Size { cells.ceil_div(64) }

// Makes a grid from its packed rows, and drops any bits after the end of each.
pub fn Grid.new(width: Size, height: Size, take words: List<u64>) -> Grid {
  require words.size == words_for(width) * height

  stride = words_for(width)
  if width % 64 != 0 {
    cells_in_last_word = (u64(1) << (width % 64)) - 1
    for y in 0..height { words[y * stride + stride - 1] &= cells_in_last_word }
  }

  Grid { width, height, words }
}

pub fn Grid.row(self, y: Int) -> [u64] {
  require 0 <= y < @height

  @words.chunk(y, words_for(@width))
}

pub fn is_set(row: [u64], x: Size) -> Bool { (row[x / 64] >> (x % 64)) & 1 == 1 }

// Returns the number of cells in which two packed rows differ.
pub simd fn count_differences(a: [u64], b: [u64]) -> Int {
  require a.size == b.size

  var count = 0
  for i, word in a { count += (word ^ b[i]).count_ones() }
  count
}

pub fn Grid.differences_from(self, other: Grid) -> Int {
  require @width == other.width, @height == other.height

  count_differences(@words, other.words)
}

// Returns the rows that have these numbers, in this order.
pub fn Grid.select_rows(self, rows: [Size]) -> Grid {
  var words = List<u64>()
  words.reserve(words_for(@width) * rows.size)
  for y in rows { words.extend(@row(y)) }
  Grid { width: @width, height: rows.size, words }
}

// Swaps rows with columns, in blocks of 64 by 64 bits.
pub fn Grid.transposed(self) -> Grid {
  var words = List.filled(words_for(@height) * @width, u64(0))
  if not words.is_empty() {
    band_words = 64 * lanes * words_for(@height)
    words.parallel_chunks(band_words, (start, edit band) => {
      @transpose_band(start / band_words * lanes, edit band)
    })
  }

  Grid { width: @height, height: @width, words }
}

// Fills `band` with the columns that start at this word of each row.
simd fn Grid.transpose_band(self, first_word: Size, edit band: [u64]) {
  stride = words_for(@width)
  band_stride = words_for(@height)
  used_lanes = min(lanes, stride - first_word)
  for block_row in 0..band_stride {
    var blocks: Blocks = [[0; lanes]; 64]
    for y in 0..min(64, @height - 64 * block_row) {
      start = (64 * block_row + y) * stride + first_word

      // A copy whose size is a constant is a few vector moves, and not a call.
      if used_lanes == lanes {
        blocks[y].copy_from(@words[start..start + lanes])
      } else {
        blocks[y][..used_lanes].copy_from(@words[start..start + used_lanes])
      }
    }

    transpose(edit blocks)
    for x in 0..band.size / band_stride {
      band[x * band_stride + block_row] = blocks[x % 64][x / 64]
    }
  }
}
