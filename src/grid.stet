// A rectangle of bits, such as some of a pattern's rows or columns.

// Each row is packed into whole words, with its first cell in the lowest bit of its first word. The
// bits after a row's last cell are always zero, so rows can be compared a word at a time.
pub type Grid { pub readonly width: Size, pub readonly height: Size, words: List<u64> }

// The number of words that hold a row of this many cells.
pub fn words_for(cells: Size) -> Size { cells.ceil_div(64) }

// Makes a grid from its packed rows, and drops any bits after the end of each.
pub fn Grid.new(width: Size, height: Size, take words: List<u64>) -> Grid {
  require words.size == words_for(width) * height

  stride = words_for(width)
  if width % 64 != 0 {
    cells_in_last_word = (u64(1) << (width % 64)) - 1
    for y in 0..height { words[y * stride + stride - 1] &= cells_in_last_word }
  }

  Grid { width, height, words }
}

pub fn Grid.row(self, y: Int) -> [u64] {
  require 0 <= y < @height

  @words.chunk(y, words_for(@width))
}

pub fn is_set(row: [u64], x: Size) -> Bool { (row[x / 64] >> (x % 64)) & 1 == 1 }

// Returns the number of cells in which two packed rows differ.
pub simd fn count_differences(a: [u64], b: [u64]) -> Int {
  require a.size == b.size

  var count = 0
  for i, word in a { count += (word ^ b[i]).count_ones() }
  count
}
