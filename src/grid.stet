// A rectangle of bits, such as some of a pattern's rows or columns.
part proofs/grid

// Each row is packed into whole words, with its first cell in the lowest bit of its first word. The
// bits after a row's last cell are always zero, so rows can be compared a word at a time.
pub type Grid { pub readonly width: Size, pub readonly height: Size, words: List<u64> }
  claim @words.size == words_for(@width) * @height
  claim every y in 0..@height {
    every x in @width..64 * words_for(@width) { not @cell(x, y) }
  }

pub spec fn Grid.cell(self, x: Int, y: Int) -> Bool { packed_cell(@words, words_for(@width), x, y) }

pub spec fn Grid.are_alike(self, a: Int, b: Int) -> Bool {
  every x in 0..@width { @cell(x, a) == @cell(x, b) }
}

// A cell of words that aren't a grid yet.
pub spec fn packed_cell(words: [u64], stride: Int, x: Int, y: Int) -> Bool {
  0 <= x and has_bit(word_at(words, stride, y, x / 64), x % 64)
}

// Word `at` of row `y`, where each row has `stride` words. There's nothing outside the rows.
pub spec fn word_at(words: [u64], stride: Int, y: Int, at: Int) -> u64 {
  opaque
  if 0 <= at < stride and 0 <= y { words.get(y * stride + at) else 0 } else { 0 }
}

// A cell of one packed row.
pub spec fn row_cell(row: [u64], x: Int) -> Bool {
  0 <= x < 64 * row.size and has_bit(row[x / 64], x % 64)
}

// The number of words that hold a row of this many cells.
pub fn words_for(cells: Size) -> Size { cells.ceil_div(64) }

// Makes a grid from its packed rows, and drops any bits after the end of each.
pub fn Grid.new(width: Size, height: Size, take words: List<u64>) -> Grid {
  require words.size == words_for(width) * height
  claim result.width == width and result.height == height
  claim every y in 0..height {
    every x in 0..width {
      result.cell(x, y) == packed_cell(old words, words_for(width), x, y)
    }
  }

  stride = words_for(width)
  if width % 64 != 0 {
    cells_in_last_word = (u64(1) << (width % 64)) - 1
    proof low_bits(width % 64)
    for y in 0..height {
      invariant every row in 0..height {
        every at in 0..stride {
          word_at(words, stride, row, at)
            == if row < y and at == stride - 1 {
              word_at(old words, stride, row, at) & cells_in_last_word
            } else {
              word_at(old words, stride, row, at)
            }
        }
      }

      spec before = words
      words[y * stride + stride - 1] &= cells_in_last_word
      proof one_word_changed(before, words, stride, y, stride - 1)
    }
  }

  Grid { width, height, words }
}

pub fn Grid.row(self, y: Int) -> [u64] {
  require 0 <= y < @height
  claim result.size == words_for(@width)
  claim every x in 0..64 * result.size { row_cell(result, x) == @cell(x, y) }

  @words.chunk(y, words_for(@width))
}

pub fn is_set(row: [u64], x: Size) -> Bool {
  claim result == row_cell(row, x)

  (row[x / 64] >> (x % 64)) & 1 == 1
}

// Returns the number of cells in which two packed rows differ. It's inline so that it has the
// vectors of the `simd fn` that calls it.
pub inline fn count_differences(a: [u64], b: [u64]) -> Int {
  require a.size == b.size

  var count = 0
  for i, word in a { count += (word ^ b[i]).count_ones() }
  count
}
