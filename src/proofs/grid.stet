// Facts about words, and about lists of them that are laid out in rows.
part of grid

pub proof fn low_bits(count: Int) {
  require 1 <= count < 64
  claim every word: u64 {
    every k in 0..64 {
      has_bit(word & ((u64(1) << count) - 1), k) == (has_bit(word, k) and k < count)
    }
  }
}

pub proof fn low_bit(word: u64, count: Int, k: Int) {
  require 1 <= count < 64, 0 <= k < 64
  claim has_bit(word & ((u64(1) << count) - 1), k) == (has_bit(word, k) and k < count) by bits
}

pub proof fn row_words(words: [u64], stride: Int, height: Int, y: Int) {
  require 0 <= y < height, 0 <= stride, words.size == stride * height
  claim 0 <= y * stride and y * stride + stride <= words.size
  claim every at in 0..stride { word_at(words, stride, y, at) == words[y * stride + at] }
}

// Writing some of one row's words leaves all the others alone.
pub proof fn words_changed(
  before: [u64],
  after: [u64],
  stride: Int,
  y: Int,
  first: Int,
  new: [u64],
) {
  start = y * stride + first

  require 0 <= y,
    0 <= first,
    first + new.size <= stride,
    0 <= start,
    start + new.size <= before.size
  require after.size == before.size
  require every i in 0..after.size {
    after[i] == if start <= i < start + new.size { new[i - start] } else { before[i] }
  }

  claim every row: Int {
    every at: Int {
      word_at(after, stride, row, at)
        == if row == y and first <= at < first + new.size {
          new[at - first]
        } else {
          word_at(before, stride, row, at)
        }
    }
  }
}

pub proof fn one_word_changed(before: [u64], after: [u64], stride: Int, y: Int, column: Int) {
  index = y * stride + column

  require 0 <= y, 0 <= column < stride, 0 <= index < before.size, after.size == before.size
  require every i in 0..after.size { i == index or after[i] == before[i] }

  claim word_at(before, stride, y, column) == before[index]

  claim every row: Int {
    every at: Int {
      word_at(after, stride, row, at)
        == if row == y and at == column { after[index] } else { word_at(before, stride, row, at) }
    }
  }
}

// The number of set bits among a word's lowest.
pub spec fn ones_below(word: u64, count: Int) -> Int {
  require 0 <= count <= 64

  if count == 64 { word.count_ones() } else { (word & ((u64(1) << count) - 1)).count_ones() }
}

pub proof fn one_more_bit(a: u64, b: u64, k: Int) {
  require 0 <= k < 64
  claim ones_below(a ^ b, k + 1) == ones_below(a ^ b, k) + Int(has_bit(a, k) != has_bit(b, k))
}

pub proof fn same_bits(a: u64, b: u64) {
  claim if every k in 0..64 { has_bit(a, k) == has_bit(b, k) } { a == b } by bits
}

pub proof fn alike_rows_are_equal(rows: Grid, a: Int, b: Int) {
  require 0 <= a < rows.height, 0 <= b < rows.height
  claim (rows.row(a) == rows.row(b)) == rows.are_alike(a, b)

  if rows.are_alike(a, b) { same_cells(rows.row(a), rows.row(b)) }
}

proof fn same_cells(a: [u64], b: [u64]) {
  require a.size == b.size, every x in 0..64 * a.size { row_cell(a, x) == row_cell(b, x) }
  claim a == b

  prove every at in 0..a.size { a[at] == b[at] } by { same_bits(a[at], b[at]) }
}

// Bytes count from a word's lowest.
pub spec fn byte_of(word: u64, k: Int) -> u8 {
  require 0 <= k < 8

  u8.wrap(word >> (8 * k))
}

pub proof fn bit_of_byte(word: u64, k: Int, bit: Int) {
  require 0 <= k < 8, 0 <= bit < 8
  claim has_bit(byte_of(word, k), bit) == has_bit(word, 8 * k + bit) by bits
}
