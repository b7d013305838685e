// Reads a pattern from a raw PBM picture, in which a black pixel is warp on top.
//
// The file has "P4", the width and the height, with blanks or # comments between them. After one
// more blank come the rows, each padded to a whole byte, with the leftmost pixel in the highest
// bit.
import ./grid { words_for }
import ./pattern { Dimension, Pattern, add_band }

pub table Problem | message: Str {
  other_kind      | "the only kind of picture that can be read is a raw PBM, which starts with P4"
  bad_header      | "the picture's header needs a width and a height of at least 1"
  cut_short       | "the picture has fewer pixels than its header says"
  extra_bytes     | "the picture has more pixels than its header says"
}

pub Problem is Shown {
  fn text(self) -> Text { @message }
}

const blanks = ascii_set(" \t\r\n")
const line_ends = ascii_set("\r\n")
const digits = ascii_set("0123456789")

// No pattern that's drawn as text starts with a P, and every Netpbm picture does.
pub fn is_picture(start: [u8]) -> Bool { start.starts_with("P") }

// `size` is the number of bytes before the first row.
pub data Header { width: Dimension, height: Dimension, size: Size }

// Reads the start of a file, and checks it against the file's size before any memory is set aside.
pub fn read_header(start: [u8], file_size: Int) -> Header {
  after_magic = start.strip_prefix("P4") else fail Problem.other_kind
  (width, after_width) = read_dimension(after_magic)
  (height, after_height) = read_dimension(after_width)
  if after_height.is_empty() or not blanks.has(after_height[0]) { fail Problem.bad_header }

  size = start.size - after_height.size + 1
  row_bytes = width.ceil_div(8)
  if (file_size - size) / row_bytes < height { fail Problem.cut_short }
  if file_size - size > row_bytes * height { fail Problem.extra_bytes }
  Header { width, height, size }
}

pub fn parse(file: [u8]) -> Pattern {
  Header { width, height, size } = read_header(file, file.size)
  row_bytes = width.ceil_div(8)
  var words = List<u64>()
  words.reserve(words_for(height) * width)
  for rows in file[size..].chunks(64 * row_bytes) {
    add_band(edit words, rows, row_bytes, width, :highest_first)
  }

  Pattern(width, height, words)
}

// Returns the number that follows some blanks or comments, and the bytes after it.
fn read_dimension(bytes: [u8]) -> (Dimension, [u8]) {
  var start = bytes.skip(0, blanks)
  while bytes.get(start) == '#' {
    start = bytes.skip(start + bytes[start..].find_in_or_end(line_ends), blanks)
  }

  if start == 0 { fail Problem.bad_header }
  end = bytes.skip(start, digits)
  number = bytes[start..end].parse_digits(10) else fail Problem.bad_header
  (Dimension.of(number) else fail Problem.bad_header, bytes[end..])
}
