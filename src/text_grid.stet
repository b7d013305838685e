// Reads a pattern that's drawn as text, with a line for each row and a character for each end.
import masks
import cpu/simd512
import ./grid { words_for }
import ./pattern { Pattern, add_band, banded_cell, byte_cell }

part proofs/text_grid

// Lines and columns count from 1.
pub type Problem =
  | no_rows
  | blank_line(line: Int)
  | bad_cell(line: Int, column: Int)
  | uneven_row(line: Int, width: Int, expected: Int)

pub Problem is Shown {
  fn text(self) -> Text {
    match self {
      :no_rows => "the pattern has no rows"
      :blank_line(line) => "line {line} is blank, and more rows follow it"
      :bad_cell(line, column) =>
        "line {line}, column {column}: expected # X x or 1 for warp on top, or . - or 0 for weft"
      :uneven_row(line, width, expected) =>
        "line {line} has a width of {width}, but line 1 has {expected}"
    }
  }
}

pub spec fn means_warp(cell: u8) -> Bool { cell is '#' | 'X' | 'x' | '1' }

pub spec fn is_row(line: [u8]) -> Bool {
  every cell in line { means_warp(cell) or cell is '.' | '-' | '0' }
}

// Whether these lines are some rows of one width, and then only blank lines.
pub spec fn is_drawing(lines: [List<u8>], width: Int, height: Int) -> Bool {
  0 <= height <= lines.size and every y, line in lines {
    if y < height { line.size == width and width >= 1 and is_row(line) } else { line.is_empty() }
  }
}

// Packs each line as it arrives, since the text is eight times the size of the grid.
pub type Parser {
  width: Size = 0,
  height: Size = 0,
  lines_seen: Size = 0,
  rows: List<u8> = [],  // those that don't yet fill a band, packed
  bands: List<u64> = [],
  pub readonly lines: ProofOnly<List<List<u8>>> = proof_only([]),
}

pub fn Parser.new() -> Parser {
  claim result.is_sound() and result.lines.is_empty()

  Parser {}
}

// A parser that has failed can't be used again.
pub fn Parser.add_line(edit self, line: [u8]) {
  proved require @is_sound()
  claim if succeeds { @is_sound() and @lines == old @lines + [line] }

  // A line is only refused if the text can't be a drawing.
  claim every width: Size {
    every height: Size {
      if is_drawing(old @lines + [line], width, height) { succeeds }
    }
  }

  @lines_seen += 1
  @lines = proof_only(@lines + [line])
  if line.is_empty() { return }

  // Blank lines may end the file. Anywhere else, one could be a row that was lost.
  if @lines_seen > @height + 1 { fail Problem.blank_line(@height + 1) }
  if pack_cells(line, edit @rows) is some(at) { fail Problem.bad_cell(@lines_seen, at + 1) }
  if @height == 0 { @width = line.size }
  if line.size != @width { fail Problem.uneven_row(@lines_seen, line.size, @width) }
  proof one_more_row(old @lines, line, old @width, @bands, old @rows, @rows)
  @height += 1
  if @height % 64 == 0 { @end_band(proof_only(@height / 64 - 1)) }
}

pub fn Parser.finish(take self) -> Pattern {
  spec lines = old @lines
  proved require @is_sound()

  // The pattern has a row for each line that isn't blank, and a cell for each character.
  claim if succeeds {
    is_drawing(lines, result.width, result.height) and every row in 0..result.height {
      every end in 0..result.width { result.is_up(end, row) == means_warp(lines[row][end]) }
    }
  }

  claim fails == every line in lines { line.is_empty() }

  if @height == 0 { fail Problem.no_rows }
  if @height % 64 != 0 { @end_band(proof_only(@height / 64)) }
  Pattern(@width, @height, take @bands)
}

fn Parser.end_band(edit self, full: ProofOnly<Int>) {
  proved require 0 <= 64 * full < @height <= 64 * full + 64, is_drawing(@lines, @width, @height)
  proved require has_bands(@bands, @lines, @width, full, 64 * full),
    has_rows(@rows, @lines, @width, 64 * full, @height)
  claim has_bands(@bands, @lines, @width, full + 1, @height) and @rows.is_empty()
  claim @lines == old @lines
    and @width == old @width
    and @height == old @height
    and @lines_seen == old @lines_seen

  add_band(edit @bands, @rows, 8 * words_for(@width), @width, :lowest_first)
  proof band_is_ended(old @bands, @bands, @rows, @lines, @width, full, @height)
  @rows.clear()
}

// Whether a line's cells are packed into `rows`, from `start` on.
pub spec fn is_packed(line: [u8], rows: [u8], start: Int) -> Bool {
  0 <= start and start + 8 * ((line.size + 63) / 64) <= rows.size and every end, cell in line {
    byte_cell(rows, start, end, :lowest_first) == means_warp(cell)
  }
}

// Appends a bit for each character, in whole words. If one isn't a cell, it returns its position.
pub simd fn pack_cells(line: [u8], edit rows: List<u8>) -> Int? {
  claim (result is none) == is_row(line)
  claim rows.size == old rows.size + 8 * words_for(line.size) and (old rows).is_prefix_of(rows)
  claim is_packed(line, rows, old rows.size)

  simd512.enable()
  size = 8 * words_for(line.size)
  rows.grow_by(size, 0)
  edit row = rows.last_items(size)
  var known = u64.max_value()
  for word in 0..line.size / 64 {
    invariant has_cells(row, line, 64 * word)
    invariant if known == u64.max_value() { is_row(line[..64 * word]) }

    bits = pack_word(line[64 * word..64 * word + 64], edit known)
    store_word(edit row, word, bits)
  }

  rest = line.last_items(line.size % 64)
  if not rest.is_empty() {
    var cells = [u8('.'); 64]
    cells[..rest.size].copy_from(rest)
    prove every k in 0..rest.size { cells[k] == line[line.size / 64 * 64 + k] }
    bits = pack_word(cells, edit known)
    store_word(edit row, line.size / 64, bits)
  }

  if known == u64.max_value() { return none }
  line.find_where(cell => not is_warp(cell) and not is_weft(cell))
}

inline fn store_word(edit row: [u8], word: Size, bits: u64) {
  claim is_stored(old row, row, word, bits)

  row.store_le64(8 * word, bits)
}

// Clears the bit in `known` of each character that isn't a cell.
inline fn pack_word(cells: [u8], edit known: u64) -> u64 {
  require cells.size == 64
  claim every k in 0..64 { has_bit(result, k) == means_warp(cells[k]) }
  claim if known == u64.max_value() { old known == u64.max_value() and is_row(cells) }

  warp = masks.bitmask_x64(i => is_warp(cells[i]))
  weft = masks.bitmask_x64(i => is_weft(cells[i]))
  known &= warp | weft
  warp
}

inline fn is_warp(cell: u8) -> Bool {
  (cell == '#') | (cell == 'X') | (cell == 'x') | (cell == '1')
}

inline fn is_weft(cell: u8) -> Bool { (cell == '.') | (cell == '-') | (cell == '0') }
