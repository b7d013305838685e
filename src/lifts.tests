import codec
import ./samples { packed, random_cells }

fn word(raised: [u64], shaft_count: Size) -> Text {
  var out = List<u8>()
  add_word(edit out, raised, shaft_count.ceil_div(4))
  out.into_text_lossy()
}

expect word([0b10011], 5) == "13"
expect word([0b1], 9) == "001"
expect word([0x0123_4567_89ab_cdef], 64) == "0123456789abcdef"
expect word([0xf, 0b1], 65) == "1000000000000000f"

fn plain_word(raised: [u64], shaft_count: Size) -> Text {
  var bytes = List<u8>()
  bytes.put_le64s(raised, word => word)
  bytes.reverse()
  codec.hex(bytes).last_bytes(shaft_count.ceil_div(4))
}

test "the lines match a plain version, at the edges of digits, words and vectors" {
  shafts = each(1, 4, 5, 64, 65, 252, 253, 256, 257, 512, 1000)
  lifts = packed(random_cells(shafts, 2, 1))
  var out = List<u8>()
  for y in 0..2 { add_line(edit out, lifts, y, 98 + y) }
  expect out.into_text_lossy()
    == "lift 99: 0x{plain_word(lifts.row(0), shafts)}\n"
      + "lift 100: 0x{plain_word(lifts.row(1), shafts)}\n"
}
