// Why a band that's read from its place in a file has the cells that the file has there.
part of reading

// Whether `bytes` is the part of the file that has the rows `top..bottom`.
spec fn FileLayout.has_bytes(self, file: [u8], top: Int, bottom: Int, bytes: [u8]) -> Bool {
  (from, to) =
    (@row_start(top), @row_start(bottom) - if bottom == @height { @ending().size } else { 0 })
  0 <= from <= to <= file.size and bytes == file[from..to]
}

// Whether `rows` has the file's lines `top..bottom`, which are undamaged.
spec fn FileLayout.are_packed(self, file: [u8], top: Int, bottom: Int, rows: [u8]) -> Bool {
  row_bytes = 8 * words_for(@width)
  top <= bottom
    and rows.size == (bottom - top) * row_bytes
    and every y in 0..bottom - top { @is_packed(file, top + y, rows, y * row_bytes) }
}

spec fn FileLayout.is_packed(self, file: [u8], row: Int, rows: [u8], start: Int) -> Bool {
  opaque
  @has_row(file, row)
    and text_grid.is_packed(file[@row_start(row)..@row_start(row) + @row_bytes], rows, start)
}

proof fn one_more_line(
  layout: FileLayout,
  file: [u8],
  top: Int,
  row: Int,
  line: [u8],
  before: [u8],
  after: [u8],
) {
  row_bytes = 8 * words_for(layout.width)

  require layout.are_packed(file, top, row, before), layout.has_row(file, row)
  require line == file[layout.row_start(row)..layout.row_start(row) + layout.row_bytes]
  require after.size == before.size + row_bytes,
    before.is_prefix_of(after),
    text_grid.is_packed(line, after, before.size)

  claim layout.are_packed(file, top, row + 1, after)
}

proof fn text_band_is_read(
  layout: FileLayout,
  file: [u8],
  band: Size,
  rows: [u8],
  before: [u64],
  after: [u64],
) {
  (top, count, row_bytes) =
    (64 * band, min(64, layout.height - 64 * band), 8 * words_for(layout.width))

  require not layout.is_picture(), layout.are_packed(file, top, top + count, rows)
  require pattern.adds_band(before, after, rows, row_bytes, layout.width, :lowest_first)

  claim layout.has_band(file, band, after[before.size..])
}
