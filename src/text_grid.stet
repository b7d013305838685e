// Reads a pattern that's drawn as text, with a line for each row and a character for each end.
import masks
import cpu/simd512
import ./grid { words_for }
import ./pattern { Pattern, add_band }

// Lines and columns count from 1.
pub type Problem =
  | no_rows
  | blank_line(line: Int)
  | bad_cell(line: Int, column: Int)
  | uneven_row(line: Int, width: Int, expected: Int)

pub Problem is Shown {
  fn text(self) -> Text {
    match self {
      :no_rows => "the pattern has no rows"
      :blank_line(line) => "line {line} is blank, and more rows follow it"
      :bad_cell(line, column) =>
        "line {line}, column {column}: expected # X x or 1 for warp on top, or . - or 0 for weft"
      :uneven_row(line, width, expected) =>
        "line {line} has a width of {width}, but line 1 has {expected}"
    }
  }
}

// Packs each line as it arrives, since the text is eight times the size of the grid.
pub type Parser {
  width: Size = 0,
  height: Size = 0,
  lines_seen: Size = 0,
  rows: List<u8> = [],  // those that don't yet fill a band, packed
  bands: List<u64> = [],
}

pub fn Parser.new() -> Parser { Parser {} }

pub fn Parser.add_line(edit self, line: [u8]) {
  @lines_seen += 1
  if line.is_empty() { return }

  // Blank lines may end the file. Anywhere else, one could be a row that was lost.
  if @lines_seen > @height + 1 { fail Problem.blank_line(@height + 1) }
  if pack_cells(line, edit @rows) is some(at) { fail Problem.bad_cell(@lines_seen, at + 1) }
  if @height == 0 { @width = line.size }
  if line.size != @width { fail Problem.uneven_row(@lines_seen, line.size, @width) }
  @height += 1
  if @height % 64 == 0 { @end_band() }
}

pub fn Parser.finish(take self) -> Pattern {
  if @height == 0 { fail Problem.no_rows }
  if not @rows.is_empty() { @end_band() }
  Pattern(@width, @height, take @bands)
}

fn Parser.end_band(edit self) {
  add_band(edit @bands, @rows, 8 * words_for(@width), @width, :lowest_first)
  @rows.clear()
}

// Appends a bit for each character, in whole words. If one isn't a cell, it returns its position.
pub simd fn pack_cells(line: [u8], edit rows: List<u8>) -> Int? {
  simd512.enable()
  size = 8 * words_for(line.size)
  rows.grow_by(size, 0)
  edit row = rows.last_items(size)
  var known = u64.max_value()
  for word in 0..line.size / 64 {
    row.store_le64(8 * word, pack_word(line[64 * word..64 * word + 64], edit known))
  }

  rest = line.last_items(line.size % 64)
  if not rest.is_empty() {
    var cells = [u8('.'); 64]
    cells[..rest.size].copy_from(rest)
    row.store_le64(size - 8, pack_word(cells, edit known))
  }

  if known == u64.max_value() { return none }
  line.find_where(cell => not is_warp(cell) and not is_weft(cell))
}

// Clears the bit in `known` of each character that isn't a cell.
inline fn pack_word(cells: [u8], edit known: u64) -> u64 {
  require cells.size == 64

  warp = masks.bitmask_x64(i => is_warp(cells[i]))
  known &= warp | masks.bitmask_x64(i => is_weft(cells[i]))
  warp
}

inline fn is_warp(cell: u8) -> Bool {
  (cell == '#') | (cell == 'X') | (cell == 'x') | (cell == '1')
}

inline fn is_weft(cell: u8) -> Bool { (cell == '.') | (cell == '-') | (cell == '0') }
