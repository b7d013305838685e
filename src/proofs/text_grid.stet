// Why a parser's bands and rows hold the cells of the lines that it has been given.
part of text_grid

pub spec fn Parser.is_sound(self) -> Bool {
  @lines.size == @lines_seen
    and is_drawing(@lines, @width, @height)
    and has_bands(@bands, @lines, @width, @height / 64, @height / 64 * 64)
    and has_rows(@rows, @lines, @width, @height / 64 * 64, @height)
}

// Whether there are `count` bands, which have the first `height` lines.
spec fn has_bands(bands: [u64], lines: [List<u8>], width: Int, count: Int, height: Int) -> Bool {
  bands.size == count * width and height <= lines.size and every row in 0..height {
    lines[row].size == width and every end in 0..width {
      banded_cell(bands, width, end, row) == means_warp(lines[row][end])
    }
  }
}

// Whether `rows` is the lines `top..bottom`, packed one after another.
pub spec fn has_rows(rows: [u8], lines: [List<u8>], width: Size, top: Int, bottom: Int) -> Bool {
  row_bytes = 8 * words_for(width)
  0 <= top <= bottom <= lines.size
    and rows.size == (bottom - top) * row_bytes
    and every y in 0..bottom - top { is_packed(lines[top + y], rows, y * row_bytes) }
}

pub proof fn stays_packed(line: [u8], before: [u8], after: [u8], start: Int) {
  require is_packed(line, before, start), before.is_prefix_of(after)
  claim is_packed(line, after, start)
}

proof fn one_more_row(
  lines: [List<u8>],
  line: List<u8>,
  width: Size,
  bands: [u64],
  before: [u8],
  after: [u8],
) {
  (height, top, row_bytes) = (lines.size, lines.size / 64 * 64, 8 * words_for(line.size))

  require height == 0 or width == line.size
  require has_bands(bands, lines, width, height / 64, top),
    has_rows(before, lines, width, top, height)
  require after.size == before.size + row_bytes,
    before.is_prefix_of(after),
    is_packed(line, after, before.size)

  claim has_bands(bands, lines + [line], line.size, height / 64, top)
  claim has_rows(after, lines + [line], line.size, top, height + 1)
}

proof fn band_is_ended(
  before: [u64],
  after: [u64],
  rows: [u8],
  lines: [List<u8>],
  width: Size,
  full: Int,
  height: Int,
) {
  (top, row_bytes) = (64 * full, 8 * words_for(width))

  require 0 <= top < height <= top + 64, is_drawing(lines, width, height), width >= 1
  require has_bands(before, lines, width, full, top), has_rows(rows, lines, width, top, height)
  require pattern.adds_band(before, after, rows, row_bytes, width, :lowest_first)

  claim has_bands(after, lines, width, full + 1, height)

  prove every row in 0..height {
    every end in 0..width {
      banded_cell(after, width, end, row) == means_warp(lines[row][end])
    }
  }
}

// Packing one line

spec fn has_cells(row: [u8], line: [u8], count: Int) -> Bool {
  count <= line.size and every end in 0..count {
    byte_cell(row, 0, end, :lowest_first) == means_warp(line[end])
  }
}

spec fn is_stored(before: [u8], after: [u8], word: Int, bits: u64) -> Bool {
  after.size == before.size
    and 0 <= 8 * word <= after.size - 8
    and (every at in 0..8 * word { after[at] == before[at] })
    and every k in 0..8 { after[8 * word + k] == grid.byte_of(bits, k) }
}
