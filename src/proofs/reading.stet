// Why a band that's read from its place in a file has the cells that the file has there.
part of reading

// Whether `bytes` is the part of the file that has the rows `top..bottom`.
spec fn Layout.has_bytes(self, file: [u8], top: Int, bottom: Int, bytes: [u8]) -> Bool {
  (from, to) =
    (@row_start(top), @row_start(bottom) - if bottom == @height { @ending.size } else { 0 })
  0 <= from <= to <= file.size and bytes == file[from..to]
}

// Whether `rows` has the file's lines `top..bottom`, which are undamaged.
spec fn Layout.are_packed(self, file: [u8], top: Int, bottom: Int, rows: [u8]) -> Bool {
  row_bytes = 8 * words_for(@width)
  top <= bottom
    and rows.size == (bottom - top) * row_bytes
    and every y in 0..bottom - top { @is_packed(file, top + y, rows, y * row_bytes) }
}

spec fn Layout.is_packed(self, file: [u8], row: Int, rows: [u8], start: Int) -> Bool {
  opaque
  @has_row(file, row)
    and text_grid.is_packed(file[@row_start(row)..@row_start(row) + @row_bytes], rows, start)
}

proof fn line_is_in_piece(layout: Layout, file: [u8], from: Int, to: Int, piece: [u8], y: Int) {
  (line_bytes, start) = (layout.row_bytes + layout.ending.size, layout.row_start(y))
  at = (y - from) * line_bytes
  size = if y + 1 == layout.height { layout.row_bytes } else { line_bytes }

  require layout.has_bytes(file, from, to, piece), from <= y < to <= layout.height

  claim 0 <= at
    and min(at + line_bytes, piece.size) == at + size
    and 0 <= start
    and start + size <= file.size
  claim piece[at..at + size] == file[start..start + size]

  mul_nonnegative(y - from, line_bytes)
  scaling_keeps_order(y, to, line_bytes)
  scaling_keeps_order(y + 1, to, line_bytes)
  prove start == layout.row_start(from) + at
}

proof fn one_more_line(
  layout: Layout,
  file: [u8],
  top: Int,
  row: Int,
  line: [u8],
  before: [u8],
  after: [u8],
) {
  row_bytes = 8 * words_for(layout.width)

  require layout.are_packed(file, top, row, before), layout.has_row(file, row)
  require line == file[layout.row_start(row)..layout.row_start(row) + layout.row_bytes]
  require after.size == before.size + row_bytes,
    before.is_prefix_of(after),
    text_grid.is_packed(line, after, before.size)

  claim layout.are_packed(file, top, row + 1, after)

  prove every y in 0..row + 1 - top { layout.is_packed(file, top + y, after, y * row_bytes) } by {
    unfold layout.is_packed(file, top + y, after, y * row_bytes)
    if y < row - top {
      unfold layout.is_packed(file, top + y, before, y * row_bytes)
      start = layout.row_start(top + y)
      text_grid.stays_packed(file[start..start + layout.row_bytes], before, after, y * row_bytes)
    } else {
      multiply_both_sides(y, row - top, row_bytes)
    }
  }
}

proof fn text_band_is_read(
  layout: Layout,
  file: [u8],
  band: Size,
  rows: [u8],
  before: [u64],
  after: [u64],
) {
  (top, count, row_bytes) =
    (64 * band, min(64, layout.height - 64 * band), 8 * words_for(layout.width))

  require not layout.is_picture(), layout.are_packed(file, top, top + count, rows)
  require pattern.adds_band(before, after, rows, row_bytes, layout.width, :lowest_first)

  claim layout.has_band(file, band, after[before.size..])

  quotient_bound(rows.size, row_bytes, count)
  prove every y in 0..count {
    layout.has_row(file, top + y) and every end in 0..layout.width {
      byte_cell(rows, y * row_bytes, end, :lowest_first) == layout.is_up(file, end, top + y)
    }
  } by {
    prove layout.is_packed(file, top + y, rows, y * row_bytes)
    unfold layout.is_packed(file, top + y, rows, y * row_bytes)
  }

  band_has_rows(layout, file, band, rows, row_bytes, :lowest_first, before, after)
}

proof fn picture_band_is_read(
  layout: Layout,
  file: [u8],
  band: Size,
  rows: [u8],
  before: [u64],
  after: [u64],
) {
  (top, count, row_bytes) = (64 * band, min(64, layout.height - 64 * band), layout.row_bytes)

  require layout.is_picture(), count >= 1, layout.has_bytes(file, top, top + count, rows)
  require pattern.adds_band(before, after, rows, row_bytes, layout.width, :highest_first)

  claim layout.has_band(file, band, after[before.size..])

  quotient_bound(rows.size, row_bytes, count)
  prove every y in 0..count {
    layout.has_row(file, top + y) and every end in 0..layout.width {
      byte_cell(rows, y * row_bytes, end, :highest_first) == layout.is_up(file, end, top + y)
    }
  } by {
    line_is_in_piece(layout, file, top, top + count, rows, top + y)
    prove every end in 0..layout.width {
      rows.get(y * row_bytes + end / 8) == file.get(layout.row_start(top + y) + end / 8)
    }
  }

  band_has_rows(layout, file, band, rows, row_bytes, :highest_first, before, after)
}

proof fn band_has_rows(
  layout: Layout,
  file: [u8],
  band: Size,
  rows: [u8],
  row_bytes: Dimension,
  order: pattern.BitOrder,
  before: [u64],
  after: [u64],
) {
  (top, count) = (64 * band, min(64, layout.height - 64 * band))

  require pattern.adds_band(before, after, rows, row_bytes, layout.width, order),
    rows.size / row_bytes == count
  require every y in 0..count {
    layout.has_row(file, top + y) and every end in 0..layout.width {
      byte_cell(rows, y * row_bytes, end, order) == layout.is_up(file, end, top + y)
    }
  }

  claim layout.has_band(file, band, after[before.size..])

  prove every y in 0..count {
    every end in 0..layout.width {
      has_bit(after[before.size + end], y) == layout.is_up(file, end, top + y)
    }
  } by {
    prove has_bit(after[before.size + end], y) == byte_cell(rows, y * row_bytes, end, order)
  }
}
