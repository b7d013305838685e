// Reads a pattern from a file or from standard input, whether it's text or a picture.
//
// In most files every row takes the same number of bytes, so all the cores can read bands at once.
// If anything is amiss, or just unusual, the input is read in order instead, and that decides.
import cores
import io
import ./grid { words_for }
import ./pattern { Dimension, Pattern, add_band, numbers }
import ./pbm
import ./text_grid

// A core takes about this much of a file at a time. A smaller file isn't worth sharing out.
const default_job_bytes = 1 << 16

pub fn read(path: Path?) -> Pattern {
  file = if path is some(named) {
    io.open(named)
  } else {
    io.open_stdin() else return read_in_order(io.stdin())
  }

  read_in_bands(file, default_job_bytes) else read_in_order(file.into_reader())
}

fn read_in_order(take reader: io.Reader) -> Pattern {
  _ = reader.fill(1)
  if pbm.is_picture(reader.buffered()) { return pbm.parse(reader.read_all()) }

  var parser = text_grid.Parser()
  reader.each_line(line => {
    invariant parser.is_sound()

    parser.add_line(line)
  })

  parser.finish()
}

// Where a file's rows are. Each is `row_bytes` long, and in text all but the last have an `ending`.
type Layout {
  width: Dimension,
  height: Dimension,
  start: Size,
  row_bytes: Dimension,
  ending: List<u8>,
}

fn Layout.is_picture(self) -> Bool { @ending.is_empty() }
fn Layout.line_bytes(self) -> Dimension { @row_bytes + @ending.size }

type Irregular {}

fn read_in_bands(file: io.File, job_bytes: Dimension) -> Pattern? {
  stat = file.stat()
  if stat.kind != :file or stat.size <= job_bytes { return none }

  layout = try find_layout(file, stat.size)
  bands = words_for(layout.height)
  bands_per_job = job_bytes.ceil_div(64 * layout.line_bytes())
  workers = numbers(min(cores.count(), bands.ceil_div(bands_per_job)))
  with Shelf = SharedBands { words: zeros(bands * layout.width) } {
    _ = cores.map(workers, _ => read_jobs(file, layout, bands_per_job)) catch Irregular(_) {
      return none
    }

    Pattern(layout.width, layout.height, Shelf.take_words())
  }
}

// The pattern's words, which the cores fill in as they read.
type SharedBands { words: List<u64>, jobs_taken: Size = 0 }

locked port Shelf = SharedBands { next_job, store, take_words }

fn SharedBands.next_job(edit self) -> Size {
  @jobs_taken += 1
  @jobs_taken - 1
}

fn SharedBands.store(edit self, at: Size, words: [u64]) {
  @words[at..at + words.size].copy_from(words)
}

fn SharedBands.take_words(edit self) -> List<u64> { @words.take() }

// One huge page is much quicker to fill than 512 small ones, but a list only starts on one if it's
// a few megabytes long. The rest is never touched, so it takes no memory.
fn zeros(count: Size) -> List<u64> {
  if count < 1 << 17 { return List.filled(count, u64(0)) }

  cores.use_huge_pages()
  var words = List.filled(max(count, 1 << 19), u64(0))
  words.truncate(count)
  words
}

fn find_layout(file: io.File, size: Size) -> Layout? {
  var reader = file.reader()
  _ = reader.fill(1)
  if pbm.is_picture(reader.buffered()) {
    header = pbm.read_header(reader.buffered(), size) catch _ { return none }
    return Layout {
      width: header.width,
      height: header.height,
      start: header.size,
      row_bytes: header.width.ceil_div(8),
      ending: [],
    }
  }

  line = try reader.read_until('\n')
  start = if line.starts_with(byte_order_mark) { byte_order_mark.size } else { 0 }
  ending = concat([if line.ends_with("\r") { "\r\n" } else { "\n" }])
  width = try Dimension.of(line.size + 1 - ending.size - start)
  height = try Dimension.of((size - start + ending.size) / (width + ending.size))

  // A file that's no pattern at all is given up on before any memory is set aside for it.
  var first_row = List<u8>()
  if text_grid.pack_cells(line[start..start + width], edit first_row) is not none { return none }

  // Only line endings may follow the last row's cells.
  end = start + height * (width + ending.size) - ending.size
  rest = try file.read_exact(end, size - end)
  if rest != ending.repeat(rest.size / ending.size) { return none }
  Layout { width, height, start, row_bytes: width, ending }
}

const byte_order_mark = "\u{feff}"

// Text is read in pieces that fit the fastest cache.
const piece_bytes = 1 << 15

// Takes jobs until there are none left.
fn read_jobs(file: io.File, layout: Layout, bands_per_job: Dimension) {
  var words = List<u64>(), rows = List<u8>(), piece = List<u8>()
  loop {
    first = Shelf.next_job() * bands_per_job
    end = min(first + bands_per_job, words_for(layout.height))
    if first >= end { return }

    words.clear()
    for band in first..end {
      (top, bottom) = (64 * band, min(64 * band + 64, layout.height))
      if layout.is_picture() {
        read_rows(file, layout, top, bottom, edit rows)
        add_band(edit words, rows, layout.row_bytes, layout.width, :highest_first)
      } else {
        pack_rows(file, layout, top, bottom, edit piece, edit rows)
        add_band(edit words, rows, 8 * words_for(layout.width), layout.width, :lowest_first)
      }
    }

    Shelf.store(first * layout.width, words)
  }
}

fn pack_rows(
  file: io.File,
  layout: Layout,
  top: Size,
  bottom: Size,
  edit piece: List<u8>,
  edit rows: List<u8>,
) {
  rows.clear()
  rows.reserve_exact(8 * words_for(layout.width) * (bottom - top))
  rows_per_piece = piece_bytes.ceil_div(layout.line_bytes())
  for y in top..bottom by rows_per_piece {
    read_rows(file, layout, y, min(y + rows_per_piece, bottom), edit piece)
    for line in piece.chunks(layout.line_bytes()) {
      if line.size > layout.width and line[layout.width..] != layout.ending { fail Irregular {} }
      if text_grid.pack_cells(line[..layout.width], edit rows) is not none { fail Irregular {} }
    }
  }
}

fn read_rows(file: io.File, layout: Layout, top: Size, bottom: Size, edit bytes: List<u8>) {
  size = (bottom - top) * layout.line_bytes()
    - if bottom == layout.height { layout.ending.size } else { 0 }
  bytes.grow_to(size, 0)
  bytes.truncate(size)
  if file.read_at(layout.start + top * layout.line_bytes(), edit bytes) < size { fail Irregular {} }
}
