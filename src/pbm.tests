import ./samples { cells_of, pattern_of, picture, random_cells }

// "A" is 0100 0001, "#" is 0010 0011 and a space is 0010 0000.
expect parse("P4 8 1 A") == pattern_of(cells_of(".#.....#"))
expect parse("P4\n# made by hand\r\n#\n3# wide\n\t2\n #") == pattern_of(cells_of("..# ..#"))
expect parse("P1 1 1 1") fails :other_kind
expect parse("P48 1 A") fails :bad_header
expect parse("P4 0 1 ") fails :bad_header
expect parse("P4 8 0 ") fails :bad_header
expect parse("P4 -8 1 A") fails :bad_header
expect parse("P4 8 1A") fails :bad_header
expect parse("P4 # never ends") fails :bad_header
expect parse("P4 99999999999999999999 1 A") fails :bad_header
expect parse("P4 9999999999999999 9999999999999999 A") fails :cut_short
expect parse("P4 9 1 A") fails :cut_short
expect parse("P4 8 1\r\nA") fails :extra_bytes

test "a picture reads back, at the edges of bytes and words" {
  cells = random_cells(each(1, 7, 8, 9, 56, 57, 63, 64, 65, 128, 300), each(3, 130), 1)
  expect parse(picture(cells)) == pattern_of(cells)
}

test "a picture that's cut short anywhere is refused" {
  file = picture(random_cells(70, 12, 1))
  for size in 0..file.size { expect parse(file[..size]) fails _ }
}

test "any one damaged byte is refused, or leaves a grid that accounts for every byte" {
  file = picture(random_cells(12, 10, 1))
  for at in 0..file.size {
    for byte in 0..256 {
      var damaged = copy file
      damaged[at] = u8(byte)
      read_back = parse(damaged) catch _ { continue }
      expect read_back.width.ceil_div(8) * read_back.height == 20
    }
  }
}
