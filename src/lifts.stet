// Writes the lift words, which are most of a report when there are many shafts.
import cpu/simd512
import ./grid { Grid }

// Appends a line for each row of `lifts`. Rows count from 0 here, and from 1 in the lines.
pub fn add_lines(edit out: List<u8>, lifts: Grid, first_row: Size) {
  for y in 0..lifts.height {
    out.extend("lift ")
    out.extend_number(first_row + y + 1, 10)
    out.extend(": 0x")
    add_word(edit out, lifts.row(y), lifts.width.ceil_div(4))
    out.push('\n')
  }
}

const hex_digits: [u8; 16] = [
  '0', '1', '2', '3', '4', '5', '6', '7', '8', '9', 'a', 'b', 'c', 'd', 'e', 'f',
]

// Appends the lowest `count` hexadecimal digits of a number whose lowest word comes first.
simd fn add_word(edit out: List<u8>, raised: [u64], count: Size) {
  require count <= 16 * raised.size

  simd512.enable()
  for place in reverse count / 64 * 64..count {
    out.push(hex_digits[Int((raised[place / 16] >> (place % 16 * 4)) & 15)])
  }

  for group in reverse 0..count / 64 {
    words = raised[4 * group..4 * group + 4]
    var bytes = [u8(0); 32], digits = [u8(0); 64]
    for i in 0..4 { bytes.store_le64(8 * i, words[i]) }
    for i in 0..64 { digits[i] = bytes[31 - i / 2] }
    for i in 0..64 {
      digits[i] = hex_digits[Int(if i % 2 == 0 { digits[i] >> 4 } else { digits[i] & 15 })]
    }

    out.extend(digits)
  }
}
