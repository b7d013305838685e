// Reads a pattern from a raw PBM picture, in which a black pixel is warp on top.
//
// The file has "P4", the width and the height, with blanks or # comments between them. After one
// more blank come the rows, each padded to a whole byte, with the leftmost pixel in the highest
// bit.
import ./grid { words_for }
import ./pattern { Dimension, Pattern, add_band, banded_cell, byte_cell }

part proofs/pbm

pub table Problem | message: Str {
  other_kind      | "the only kind of picture that can be read is a raw PBM, which starts with P4"
  bad_header      | "the picture's header needs a width and a height of at least 1"
  cut_short       | "the picture has fewer pixels than its header says"
  extra_bytes     | "the picture has more pixels than its header says"
}

pub Problem is Shown {
  fn text(self) -> Text { @message }
}

const blanks = ascii_set(" \t\r\n")
const line_ends = ascii_set("\r\n")
const digits = ascii_set("0123456789")

// No pattern that's drawn as text starts with a P, and every Netpbm picture does.
pub fn is_picture(start: [u8]) -> Bool { start.starts_with("P") }

// `size` is the number of bytes before the first row.
pub data Header { width: Dimension, height: Dimension, size: Size }

// Whether these bytes start with this header.
pub spec fn Header.starts(self, bytes: [u8]) -> Bool {
  after_width = number_end(bytes, 2)
  after_height = number_end(bytes, after_width)
  bytes.starts_with("P4")
    and has_number(bytes, 2, @width)
    and has_number(bytes, after_width, @height)
    and @size == after_height + 1
    and bytes.get(after_height) is some(' ' | '\t' | '\r' | '\n')
}

pub spec fn Header.row_bytes(self) -> Int { (@width + 7) / 8 }
pub spec fn Header.file_size(self) -> Int { @size + @height * @row_bytes() }

// Whether a file is this header and then all its rows, with nothing missing or left over.
pub spec fn Header.is_of(self, file: [u8]) -> Bool { @starts(file) and file.size == @file_size() }

pub spec fn Header.is_black(self, file: [u8], end: Int, row: Int) -> Bool {
  byte_cell(file, @size + row * @row_bytes(), end, :highest_first)
}

// Whether some blanks or comments start at `at`, and are followed by this number.
spec fn has_number(bytes: [u8], at: Int, number: Int) -> Bool {
  (start, end) = (gap_end(bytes, at, false), number_end(bytes, at))
  0 <= at < start <= end <= bytes.size and bytes[start..end].parse_digits(10) == number
}

spec fn number_end(bytes: [u8], at: Int) -> Int { digits_end(bytes, gap_end(bytes, at, false)) }

spec fn gap_end(bytes: [u8], at: Int, is_in_comment: Bool) -> Int {
  decreases bytes.size - at
  claim at <= result <= max(at, bytes.size)

  byte = bytes.get(at) else return at
  match byte {
    '\r' | '\n' => gap_end(bytes, at + 1, false)
    ' ' | '\t' => gap_end(bytes, at + 1, is_in_comment)
    '#' => gap_end(bytes, at + 1, true)
    else => if is_in_comment { gap_end(bytes, at + 1, true) } else { at }
  }
}

spec fn digits_end(bytes: [u8], at: Int) -> Int {
  decreases bytes.size - at
  claim at <= result <= max(at, bytes.size)

  if bytes.get(at) is some('0'..='9') { digits_end(bytes, at + 1) } else { at }
}

// Reads the start of a file, and checks it against the file's size before any memory is set aside.
pub fn read_header(start: [u8], file_size: Size) -> Header {
  claim if succeeds { result.starts(start) and result.file_size() == file_size }
  claim every header: Header {
    if header.starts(start) and header.file_size() == file_size { succeeds }
  }

  if not start.starts_with("P4") { fail Problem.other_kind }
  (width, after_width) = read_dimension(start, 2)
  (height, after_height) = read_dimension(start, after_width)
  if after_height == start.size or not blanks.has(start[after_height]) { fail Problem.bad_header }

  size = after_height + 1
  row_bytes = width.ceil_div(8)

  if (file_size - size) / row_bytes < height { fail Problem.cut_short }
  if file_size - size > row_bytes * height { fail Problem.extra_bytes }
  Header { width, height, size }
}

pub fn parse(file: [u8]) -> Pattern {
  // A file is refused unless it's a whole picture, and then the pattern has just its pixels.
  claim if succeeds {
    any header: Header {
      header.is_of(file)
        and result.width == header.width
        and result.height == header.height
        and every end in 0..header.width {
          every row in 0..header.height {
            result.is_up(end, row) == header.is_black(file, end, row)
          }
        }
    }
  }

  claim every header: Header {
    if header.is_of(file) { succeeds }
  }

  header = read_header(file, file.size)
  Header { width, height, size } = header
  row_bytes = width.ceil_div(8)
  var words = List<u64>()
  words.reserve(words_for(height) * width)
  for band in 0..words_for(height) {
    invariant words.size == band * width and header.has_pixels(file, words, min(64 * band, height))

    (top, bottom) = (64 * band, min(64 * band + 64, height))
    rows = file[size + top * row_bytes..size + bottom * row_bytes]
    spec before = words
    add_band(edit words, rows, row_bytes, width, :highest_first)
    proof one_more_band(header, file, before, words, rows, band)
  }

  Pattern(width, height, words)
}

// Returns the number that follows some blanks or comments at `at`, and where it ends.
fn read_dimension(bytes: [u8], at: Size) -> (Dimension, Size) {
  require at <= bytes.size
  claim if succeeds {
    has_number(bytes, at, result.0) and result.1 == number_end(bytes, at)
  }

  claim every number: Dimension {
    if has_number(bytes, at, number) { succeeds }
  }

  var start = bytes.skip(at, blanks)
  proof blanks_are_skipped(bytes, at)
  while bytes.get(start) == '#' {
    invariant at <= start <= bytes.size
      and gap_end(bytes, start, false) == gap_end(bytes, at, false)
    invariant start == bytes.size or not blanks.has(bytes[start])

    line_end = start + bytes[start..].find_in_or_end(line_ends)
    proof comment_is_skipped(bytes, start + 1, line_end)
    start = bytes.skip(line_end, blanks)
  }

  if start == at { fail Problem.bad_header }
  end = bytes.skip(start, digits)
  proof digits_are_skipped(bytes, start)
  number = bytes[start..end].parse_digits(10) else fail Problem.bad_header
  (Dimension.of(number) else fail Problem.bad_header, end)
}
