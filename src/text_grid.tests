import ./samples { cells_of, text_of, pattern_of, random_cells }

fn parse(text: [u8]) -> Pattern {
  var parser = Parser()
  for line in text.lines() { parser.add_line(line) }
  parser.finish()
}

expect parse("#Xx1\n.-0#\n\n\n") == pattern_of(cells_of("#### ...#"))
expect parse("") fails :no_rows
expect parse("\n\n") fails :no_rows
expect parse("\n#.") fails :blank_line(1)
expect parse("#.\n\n\n.#") fails :blank_line(2)
expect parse("#.\n.#.") fails :uneven_row(2, 3, 2)
expect parse("#.\n.") fails :uneven_row(2, 1, 2)
expect parse("#.\n.# ") fails :bad_cell(2, 3)

test "a drawing reads back, at the edges of a word" {
  cells = random_cells(each(1, 63, 64, 65, 128, 200), each(3, 64, 130), 1)
  expect parse(text_of(cells)) == pattern_of(cells)
}

test "every other byte is refused where it stands" {
  at = each(0, 63, 64, 69)
  for code in 0..256 {
    var line = List.filled(70, u8('#')), parser = Parser()
    line[at] = u8(code)
    if "#Xx1.-0".bytes.has(u8(code)) {
      parser.add_line(line)
    } else {
      expect parser.add_line(line) fails Problem.bad_cell(1, at + 1)
    }
  }
}
