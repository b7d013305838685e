// Why the digits that are cut from a row's words are those of its shafts.
part of lifts

spec fn word_digit(words: [u64], place: Int) -> u8 {
  if not (0 <= place < 16 * words.size) { return 0 }
  hex_digits[Int((words[place / 16] >> (place % 16 * 4)) & 15)]
}

spec fn digits_down_to(words: [u64], count: Int, place: Int) -> [u8] {
  range_list(0, count - place).map(i => word_digit(words, count - 1 - i))
}

proof fn digit_of_byte(words: [u64], i: Int, byte: u8) {
  require words.size == 4,
    0 <= i < 64,
    byte == grid.byte_of(words[(31 - i / 2) / 8], (31 - i / 2) % 8)
  claim hex_digits[Int(if i % 2 == 0 { byte >> 4 } else { byte & 15 })] == word_digit(words, 63 - i)
}

proof fn four_bits(word: u64, place: Int) {
  require 0 <= place < 16
  claim Int((word >> (place * 4)) & 15)
    == Int(has_bit(word, 4 * place))
      + 2 * Int(has_bit(word, 4 * place + 1))
      + 4 * Int(has_bit(word, 4 * place + 2))
      + 8 * Int(has_bit(word, 4 * place + 3)) by bits
}

proof fn one_digit(words: [u64], raised: [Bool], place: Int) {
  require 0 <= place < 16 * words.size
  require every shaft in 4 * place..4 * place + 4 {
    row_cell(words, shaft) == (raised.get(shaft) == true)
  }

  claim word_digit(words, place) == digit(raised, place)

  four_bits(words[place / 16], place % 16)
}

proof fn digits_are_the_shafts(rows: Grid, y: Int, words: [u64]) {
  (count, raised) =
    ((rows.width + 3) / 4, range_list(0, rows.width).map(shaft => rows.cell(shaft, y)))

  require 0 <= y < rows.height, words.size == grid.words_for(rows.width)
  require every x in 0..64 * words.size { row_cell(words, x) == rows.cell(x, y) }

  claim digits_down_to(words, count, 0)
    == range_list(0, count).map(i => digit(raised, count - 1 - i))

  prove every place in 0..count { word_digit(words, place) == digit(raised, place) } by {
    one_digit(words, raised, place)
  }
}
