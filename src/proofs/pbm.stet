// Why skipping runs of bytes reads a header as its grammar does, and the bands have the pixels.
part of pbm

proof fn blanks_are_skipped(bytes: [u8], at: Int) {
  require 0 <= at <= bytes.size
  decreases bytes.size - at
  claim gap_end(bytes, at, false) == gap_end(bytes, bytes.skip(at, blanks), false)

  if at < bytes.size { blanks_are_skipped(bytes, at + 1) }
}

proof fn comment_is_skipped(bytes: [u8], at: Int, end: Int) {
  require 0 <= at <= end <= bytes.size, every i in at..end { not line_ends.has(bytes[i]) }
  require end == bytes.size or line_ends.has(bytes[end])
  decreases end - at
  claim gap_end(bytes, at, true) == gap_end(bytes, end, false)

  if at < end { comment_is_skipped(bytes, at + 1, end) }
}

proof fn digits_are_skipped(bytes: [u8], at: Int) {
  require 0 <= at <= bytes.size
  decreases bytes.size - at
  claim digits_end(bytes, at) == bytes.skip(at, digits)

  if at < bytes.size { digits_are_skipped(bytes, at + 1) }
}

// Whether some bands have the picture's first rows.
spec fn Header.has_pixels(self, file: [u8], words: [u64], rows: Int) -> Bool {
  every end in 0..@width {
    every row in 0..rows {
      banded_cell(words, @width, end, row) == @is_black(file, end, row)
    }
  }
}

proof fn one_more_band(
  header: Header,
  file: [u8],
  before: [u64],
  after: [u64],
  rows: [u8],
  band: Int,
) {
  (top, bottom, row_bytes) = (64 * band, min(64 * band + 64, header.height), header.row_bytes())

  require 0 <= top < header.height,
    before.size == band * header.width,
    header.has_pixels(file, before, top)
  require 0 <= header.size + top * row_bytes <= header.size + bottom * row_bytes <= file.size
  require rows == file[header.size + top * row_bytes..header.size + bottom * row_bytes]
  require pattern.adds_band(before, after, rows, row_bytes, header.width, :highest_first)

  claim header.has_pixels(file, after, bottom)

  prove every end in 0..header.width {
    every row in 0..bottom {
      banded_cell(after, header.width, end, row) == header.is_black(file, end, row)
    }
  } by {
    pattern.cell_after_band(
      before, after, rows, row_bytes, header.width, :highest_first, band, end, row,
    )
  }
}
