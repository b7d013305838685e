// Reads a pattern that's drawn as text, with a line for each row and a character for each end.
import masks
import ./grid { Grid }

// Lines and columns count from 1.
pub type Problem =
  | no_rows
  | blank_line(line: Int)
  | bad_cell(line: Int, column: Int)
  | uneven_row(line: Int, width: Int, expected: Int)

pub Problem is Shown {
  fn text(self) -> Text {
    match self {
      :no_rows => "the pattern has no rows"
      :blank_line(line) => "line {line} is blank, and more rows follow it"
      :bad_cell(line, column) =>
        "line {line}, column {column}: expected # X x or 1 for warp on top, or . - or 0 for weft"
      :uneven_row(line, width, expected) =>
        "line {line} has a width of {width}, but line 1 has {expected}"
    }
  }
}

// Packs each line as it arrives, since the text is eight times the size of the grid.
pub type Parser { width: Size = 0, height: Size = 0, lines_seen: Size = 0, words: List<u64> = [] }

pub fn Parser.new() -> Parser { Parser {} }

pub fn Parser.add_line(edit self, line: [u8]) {
  @lines_seen += 1
  if line.is_empty() { return }

  // Blank lines may end the file. Anywhere else, one could be a row that was lost.
  if @lines_seen > @height + 1 { fail Problem.blank_line(@height + 1) }
  if pack_cells(line, edit @words) is some(at) { fail Problem.bad_cell(@lines_seen, at + 1) }
  if @height == 0 { @width = line.size }
  if line.size != @width { fail Problem.uneven_row(@lines_seen, line.size, @width) }
  @height += 1
}

pub fn Parser.finish(take self) -> Grid {
  if @height == 0 { fail Problem.no_rows }
  Grid(@width, @height, take @words)
}

// Appends a bit for each character, or stops at one that isn't a cell and returns its position.
simd fn pack_cells(line: [u8], edit words: List<u64>) -> Int? {
  for start in 0..line.size by 64 {
    var cells = [u8('.'); 64]
    if start + 64 <= line.size {
      cells.copy_from(line[start..start + 64])
    } else {
      cells[..line.size - start].copy_from(line[start..])
    }

    warp = masks.bitmask_x64(i => is_warp(cells[i]))
    weft = masks.bitmask_x64(i => is_weft(cells[i]))
    unknown = ~(warp | weft)
    if unknown != 0 { return start + unknown.trailing_zeros() }
    words.push(warp)
  }

  none
}

inline fn is_warp(cell: u8) -> Bool {
  (cell == '#') | (cell == 'X') | (cell == 'x') | (cell == '1')
}

inline fn is_weft(cell: u8) -> Bool { (cell == '.') | (cell == '-') | (cell == '0') }
