// Writes the lift words, which are most of a report when there are many shafts.
import cpu/simd512
import ./grid { Grid, row_cell }

part proofs/lifts

// The line for a row that raises these shafts. Rows count from 0 here, and from 1 in the lines.
pub spec fn line(row: Int, raised: [Bool]) -> [u8] {
  count = (raised.size + 3) / 4
  "lift "
    + signed_decimal(row + 1)
    + ": 0x"
    + range_list(0, count).map(i => digit(raised, count - 1 - i))
    + "\n"
}

// A digit of a lift word, counting from the right. The first shaft is the lowest bit.
spec fn digit(raised: [Bool], place: Int) -> u8 {
  value = bit(raised, 4 * place)
    + 2 * bit(raised, 4 * place + 1)
    + 4 * bit(raised, 4 * place + 2)
    + 8 * bit(raised, 4 * place + 3)
  u8(if value < 10 { '0' + value } else { 'a' + value - 10 })
}

spec fn bit(raised: [Bool], shaft: Int) -> Int {
  if raised.get(shaft) == true { 1 } else { 0 }
}

// Appends the line for row `y` of `lifts`, which is this row of the cloth.
pub fn add_line(edit out: List<u8>, lifts: Grid, y: Size, row: Size) {
  claim out == old out + line(row, range_list(0, lifts.width).map(shaft => lifts.cell(shaft, y)))

  raised = lifts.row(y)
  out.extend("lift ")
  out.extend_number(row + 1, 10)
  out.extend(": 0x")
  add_word(edit out, raised, lifts.width.ceil_div(4))
  proof digits_are_the_shafts(lifts, y, raised)
  out.push('\n')
}

const hex_digits: [u8; 16] = [
  '0', '1', '2', '3', '4', '5', '6', '7', '8', '9', 'a', 'b', 'c', 'd', 'e', 'f',
]

// Appends the lowest `count` hexadecimal digits of a number whose lowest word comes first.
simd fn add_word(edit out: List<u8>, raised: [u64], count: Size) {
  require count <= 16 * raised.size
  claim out == old out + digits_down_to(raised, count, 0)

  simd512.enable()
  for place in reverse count / 64 * 64..count {
    invariant out == old out + digits_down_to(raised, count, place)

    out.push(hex_digits[Int((raised[place / 16] >> (place % 16 * 4)) & 15)])
  }

  for group in reverse 0..count / 64 {
    invariant out == old out + digits_down_to(raised, count, 64 * group)

    digits = digits_of(raised[4 * group..4 * group + 4])
    out.extend(digits)
  }
}

inline fn digits_of(words: [u64]) -> [u8; 64] {
  require words.size == 4
  claim every i in 0..64 { result[i] == word_digit(words, 63 - i) }

  var bytes = [u8(0); 32], digits = [u8(0); 64]
  for i in 0..4 {
    invariant every at in 0..8 * i { bytes[at] == grid.byte_of(words[at / 8], at % 8) }

    bytes.store_le64(8 * i, words[i])
  }

  for i in 0..64 { digits[i] = bytes[31 - i / 2] }
  for i in 0..64 {
    invariant every j in 0..64 {
      digits[j] == if j < i { word_digit(words, 63 - j) } else { bytes[31 - j / 2] }
    }

    proof digit_of_byte(words, i, digits[i])
    digits[i] = hex_digits[Int(if i % 2 == 0 { digits[i] >> 4 } else { digits[i] & 15 })]
  }

  digits
}
