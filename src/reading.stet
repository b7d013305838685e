// Reads a pattern from a file or from standard input, whether it's text or a picture.
//
// In most files every row takes the same number of bytes, so all the cores can read bands at once.
// If anything is amiss, or just unusual, the input is read in order instead, and that decides.
import cores
import io
import ./grid { words_for }
import ./pattern { Dimension, Pattern, add_band, byte_cell, numbers }
import ./pbm
import ./text_grid

part proofs/reading

// A core takes about this much of a file at a time. A smaller file isn't worth sharing out.
const default_job_bytes = 1 << 16

pub fn read(path: Path?) -> Pattern {
  file = if path is some(named) {
    io.open(named)
  } else {
    io.open_stdin() else return read_in_order(io.stdin())
  }

  before = file.stat()
  drawn = read_in_bands(file, default_job_bytes) else read_in_order(file.reader())

  // A file is read in pieces, so if it was saved over meanwhile, they may be of different versions.
  if before.kind == :file and file.stat() != before { fail file.error(:changed) }
  drawn
}

fn read_in_order(take reader: io.Reader) -> Pattern {
  _ = reader.fill(1)
  if pbm.is_picture(reader.buffered()) { return pbm.parse(reader.read_all()) }

  var parser = text_grid.Parser()
  reader.each_line(line => { parser.add_line(line) })

  parser.finish()
}

// How a file has its rows. In text, each but the last has an ending.
table Format | ending: Str {
  picture    | ""
  lf_text    | "\n"
  crlf_text  | "\r\n"
}

// Where a file's rows are. Each is `row_bytes` long, apart from its ending.
type FileLayout {
  format: Format,
  width: Dimension,
  height: Dimension,
  start: Size,
  row_bytes: Dimension,
} where row_bytes == if format is :picture { (width + 7) / 8 } else { width }

fn FileLayout.is_picture(self) -> Bool { @format is :picture }
fn FileLayout.ending(self) -> [u8] { @format.ending.bytes }
fn FileLayout.line_bytes(self) -> Dimension { @row_bytes + @ending().size }

spec fn FileLayout.row_start(self, row: Int) -> Int { @start + row * (@row_bytes + @ending().size) }

// Whether a file has all of this row, with nothing but cells in it, and the right ending after it.
spec fn FileLayout.has_row(self, file: [u8], row: Int) -> Bool {
  (from, to) = (@row_start(row), @row_start(row) + @row_bytes)
  0 <= from
    and to <= file.size
    and (@is_picture() or text_grid.is_row(file[from..to]))
    and (row + 1 == @height or @ending().is_prefix_of(file[to..]))
}

spec fn FileLayout.is_up(self, file: [u8], end: Int, row: Int) -> Bool {
  if @is_picture() {
    byte_cell(file, @row_start(row), end, :highest_first)
  } else {
    text_grid.means_warp(file.get(@row_start(row) + end) else 0)
  }
}

spec fn FileLayout.has_band(self, file: [u8], band: Int, words: [u64]) -> Bool {
  words.size == @width and every y in 0..min(64, @height - 64 * band) {
    @has_row(file, 64 * band + y)
      and every end in 0..@width { has_bit(words[end], y) == @is_up(file, end, 64 * band + y) }
  }
}

type Irregular {}

fn read_in_bands(file: io.File, job_bytes: Dimension) -> Pattern? {
  stat = file.stat()
  if stat.kind != :file or stat.size <= job_bytes { return none }

  layout = try find_layout(file, stat.size)
  bands = words_for(layout.height)
  bands_per_job = job_bytes.ceil_div(64 * layout.line_bytes())
  workers = numbers(min(cores.count(), bands.ceil_div(bands_per_job)))
  with Shelf = SharedBands { words: zeros(bands * layout.width) } {
    _ = cores.map(workers, _ => read_jobs(file, layout, bands_per_job)) catch Irregular(_) {
      return none
    }

    Pattern(layout.width, layout.height, Shelf.take_words())
  }
}

// The pattern's words, which the cores fill in as they read.
type SharedBands { words: List<u64>, jobs_taken: Size = 0, words_stored: Size = 0 }

locked port Shelf = SharedBands { next_job, store, take_words }

fn SharedBands.next_job(edit self) -> Size {
  @jobs_taken += 1
  @jobs_taken - 1
}

fn SharedBands.store(edit self, at: Size, words: [u64]) {
  @words[at..at + words.size].copy_from(words)
  @words_stored += words.size
}

// A band that no core stored would be woven as all weft.
fn SharedBands.take_words(edit self) -> List<u64> {
  if @words_stored != @words.size { panic("every band is stored once") }
  @words.take()
}

// One huge page is much quicker to fill than 512 small ones, but a list only starts on one if it's
// a few megabytes long. The rest is never touched, so it takes no memory.
fn zeros(count: Size) -> List<u64> {
  if count < 1 << 17 { return List.filled(count, u64(0)) }

  cores.use_huge_pages()
  var words = List.filled(max(count, 1 << 19), u64(0))
  words.truncate(count)
  words
}

fn find_layout(file: io.File, size: Size) -> FileLayout? {
  var reader = file.reader()
  _ = reader.fill(1)
  if pbm.is_picture(reader.buffered()) {
    header = pbm.read_header(reader.buffered(), size) catch _ { return none }
    return FileLayout {
      format: :picture,
      width: header.width,
      height: header.height,
      start: header.size,
      row_bytes: header.width.ceil_div(8),
    }
  }

  line = try reader.read_until('\n')
  start = if line.starts_with(byte_order_mark) { byte_order_mark.size } else { 0 }
  format: Format = if line.ends_with("\r") { :crlf_text } else { :lf_text }
  ending = format.ending.bytes
  width = try Dimension.of(line.size + 1 - ending.size - start)
  height = try Dimension.of((size - start + ending.size) / (width + ending.size))

  // A file that's no pattern at all is given up on before any memory is set aside for it.
  var first_row = List<u8>()
  if text_grid.pack_cells(line[start..start + width], edit first_row) is not none { return none }

  // Only line endings may follow the last row's cells.
  end = start + height * (width + ending.size) - ending.size
  rest = try file.read_exact(end, size - end)
  if rest != ending.repeat(rest.size / ending.size) { return none }
  FileLayout { format, width, height, start, row_bytes: width }
}

const byte_order_mark = "\u{feff}"

// Text is read in pieces that fit the fastest cache.
const piece_bytes = 1 << 15

// Takes jobs until there are none left.
fn read_jobs(file: io.File, layout: FileLayout, bands_per_job: Dimension) {
  var words = List<u64>(), rows = List<u8>(), piece = List<u8>()
  loop {
    first = Shelf.next_job() * bands_per_job
    end = min(first + bands_per_job, words_for(layout.height))
    if first >= end { return }

    words.clear()
    for band in first..end {
      read_band(file, layout, band, edit words, edit piece, edit rows)
    }

    Shelf.store(first * layout.width, words)
  }
}

// Appends a band to `words`. The other two lists are only buffers.
fn read_band(
  file: io.File,
  layout: FileLayout,
  band: Size,
  edit words: List<u64>,
  edit piece: List<u8>,
  edit rows: List<u8>,
) {
  spec start = old words.size
  require 64 * band < layout.height
  claim never uses files except [files.read]
  claim if succeeds {
    words.size == start + layout.width and (old words).is_prefix_of(words)
  }

  // Its rows are all in the file and undamaged, and it has their cells.
  claim every contents: List<u8> {
    if succeeds and io.holds(file.name, contents) {
      layout.has_band(contents, band, words[start..])
    }
  }

  (top, bottom) = (64 * band, min(64 * band + 64, layout.height))
  if layout.is_picture() {
    read_rows(file, layout, top, bottom, edit rows)
    add_band(edit words, rows, layout.row_bytes, layout.width, :highest_first)
  } else {
    pack_rows(file, layout, top, bottom, edit piece, edit rows)
    add_band(edit words, rows, 8 * words_for(layout.width), layout.width, :lowest_first)
    prove every contents: List<u8> {
      if io.holds(file.name, contents) { layout.has_band(contents, band, words[start..]) }
    } by {
      text_band_is_read(layout, contents, band, rows, old words, words)
    }
  }
}

fn pack_rows(
  file: io.File,
  layout: FileLayout,
  top: Size,
  bottom: Size,
  edit piece: List<u8>,
  edit rows: List<u8>,
) {
  proved require not layout.is_picture(), top < bottom <= layout.height
  claim every contents: List<u8> {
    if succeeds and io.holds(file.name, contents) { layout.are_packed(contents, top, bottom, rows) }
  }

  rows.clear()
  rows.reserve_exact(8 * words_for(layout.width) * (bottom - top))
  rows_per_piece = piece_bytes.ceil_div(layout.line_bytes())
  var y = top
  while y < bottom {
    next = min(y + rows_per_piece, bottom)
    read_rows(file, layout, y, next, edit piece)
    pack_piece(layout, piece, y, next, edit rows, proof_only(top))
    y = next
  }
}

// Checks and packs the lines of the rows `from..to`, which follow those from `top` on.
fn pack_piece(
  layout: FileLayout,
  piece: [u8],
  from: Size,
  to: Size,
  edit rows: List<u8>,
  top: ProofOnly<Size>,
) {
  proved require not layout.is_picture(), from <= to <= layout.height
  claim every contents: List<u8> {
    if succeeds
        and layout.has_bytes(contents, from, to, piece)
        and layout.are_packed(contents, top, from, old rows) {
      layout.are_packed(contents, top, to, rows)
    }
  }

  for y in from..to {
    invariant every contents: List<u8> {
      if layout.has_bytes(contents, from, to, piece)
          and layout.are_packed(contents, top, from, old rows) {
        layout.are_packed(contents, top, y, rows)
      }
    }

    line = piece[(y - from) * layout.line_bytes()..].first_items(layout.line_bytes())
    if y + 1 < layout.height and line[layout.width..] != layout.ending() { fail Irregular {} }
    spec before = rows
    if text_grid.pack_cells(line[..layout.width], edit rows) is not none { fail Irregular {} }
    prove every contents: List<u8> {
      if layout.has_bytes(contents, from, to, piece)
          and layout.are_packed(contents, top, y, before) {
        layout.are_packed(contents, top, y + 1, rows)
      }
    } by {
      one_more_line(layout, contents, top, y, line[..layout.width], before, rows)
    }
  }
}

fn read_rows(file: io.File, layout: FileLayout, top: Size, bottom: Size, edit bytes: List<u8>) {
  claim every contents: List<u8> {
    if succeeds and io.holds(file.name, contents) and top < bottom {
      layout.has_bytes(contents, top, bottom, bytes)
    }
  }

  size = (bottom - top) * layout.line_bytes()
    - if bottom == layout.height { layout.ending().size } else { 0 }
  bytes.grow_to(size, 0)
  bytes.truncate(size)
  if file.read_at(layout.start + top * layout.line_bytes(), edit bytes) < size { fail Irregular {} }
}
