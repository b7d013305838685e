import sim
import system { FakeDisk }
import ./samples { Cells, text_of, pattern_of, picture, random_cells }

with Fs, Disk, FileInfo, FileControl = FakeDisk.new()

// Each job is a single band, so that small files are shared out too.
fn in_bands(contents: [u8]) -> Pattern? {
  Fs.files["pattern"] = contents
  read_in_bands(io.open("pattern"), 1)
}

fn in_order(contents: [u8]) -> Pattern? {
  Fs.files["pattern"] = contents
  read_in_order(io.reader("pattern")) catch _ { none }
}

test "the usual kinds of file are read in bands" {
  cells = random_cells(each(9, 64, 600), each(1, 64, 130), 1)
  text = text_of(cells)
  for usual in [text, text + "\n\n", "\u{feff}" + text.replace("\n", "\r\n")] {
    expect in_bands(usual) == pattern_of(cells)
  }

  expect in_bands(picture(cells)) == pattern_of(cells)
}

test "the last row needs no ending" {
  cells = random_cells(70, each(2, 64, 65), 1)
  expect in_bands(text_of(cells).trim_end()) == pattern_of(cells)
}

test "a file with mixed endings is still read" {
  text = text_of(random_cells(300, 300, 1))
  Fs.files["pattern"] = text.replace_first("\n", "\r\n").bytes
  expect read("pattern") == pattern_of(random_cells(300, 300, 1))
}

test "a damaged file is never read in bands as anything but what it is in order" {
  cells = random_cells(each(1, 3), 66, 1)
  text = text_of(cells)
  file = each(concat([text]), concat([text.replace("\n", "\r\n")]), picture(cells))
  for at in 0..file.size {
    // Damage is tried near the file's two ends. The first band stops near the last of them.
    if 12 <= at < file.size - 16 { continue }

    var damaged: List<List<u8>> = [file[..at].list(), concat([file[..at], file[at + 1..]])]
    for byte in "#\r\n P".bytes {
      damaged.push(concat([file[..at], [byte], file[at + 1..]]))
      damaged.push(concat([file[..at + 1], [byte], file[at + 1..]]))
    }

    for contents in damaged {
      if in_bands(contents) is some(found) { expect in_order(contents) == found }
    }
  }
}

// What README.md and NOTES.md say that a file means, a byte at a time.
fn plain_read(file: [u8]) -> Cells? {
  if file.first() == 'P' { plain_picture(file) } else { plain_text(file) }
}

fn plain_text(file: [u8]) -> Cells? {
  var rows: Cells = [[]]
  for byte in (file.strip_prefix([0xef, 0xbb, 0xbf]) else file).replace("\r\n", "\n") {
    match byte {
      '\n' => rows.push([])
      '#' | 'X' | 'x' | '1' => rows[rows.size - 1].push(true)
      '.' | '-' | '0' => rows[rows.size - 1].push(false)
      else => return none
    }
  }

  while (try rows.last()).is_empty() { _ = rows.pop() }
  if rows.all(row => row.size == rows[0].size) { rows } else { none }
}

fn plain_picture(file: [u8]) -> Cells? {
  var rest = try file.strip_prefix("P4"), sizes = List<Int>()
  for _ in 0..2 {
    var gap = 0, is_in_comment = false
    while rest.get(gap) is some(byte)
        and (is_in_comment or byte is ' ' | '\t' | '\r' | '\n' | '#') {
      is_in_comment = (is_in_comment or byte == '#') and byte is not '\r' | '\n'
      gap += 1
    }

    digits = try rest[gap..].find_where(byte => not byte.is_digit())
    if gap == 0 { return none }
    sizes.push(try rest[gap..gap + digits].parse_digits(10))
    rest = rest[gap + digits..]
  }

  (width, height, pixels) = (sizes[0], sizes[1], rest[1..])
  if rest[0] is not ' ' | '\t' | '\r' | '\n' or width == 0 or height == 0 { return none }
  row_bytes = width.ceil_div(8)
  if row_bytes.checked_mul(height) != pixels.size { return none }
  pixels.chunks(row_bytes)
    .map(row => List.filled_by(width, x => (row[x / 8] >> (7 - x % 8)) & 1 == 1))
}

fn check_readers(file: [u8]) {
  expected = plain_read(file).map(cells => pattern_of(cells))
  expect in_order(file) == expected
  if in_bands(file) is some(found) { expect expected == found }
}

type Form = unix | windows | marked | pbm | commented_pbm

fn file_of(cells: Cells, form: Form) -> List<u8> {
  match form {
    :unix => concat([text_of(cells)])
    :windows => concat([text_of(cells).replace("\n", "\r\n")])
    :marked => concat(["\u{feff}", text_of(cells), "\n"])
    :pbm => picture(cells)
    :commented_pbm => concat(["P4 # a towel\r\n\t", picture(cells)[3..]])
  }
}

const stray_bytes: [u8] = ['#', '.', 'x', '0', '7', '\r', '\n', ' ', 'P', 0, 0xef]

// Most damage is done near the file's two ends, which is where the readers work out its layout.
fn damage(edit file: List<u8>) {
  if file.is_empty() { return }
  near = Sim.below(min(file.size, 20))
  at = sim.one_of([near, file.size - 1 - near, Sim.below(file.size)])
  match Sim.below(5) {
    0 => file[at] = sim.one_of(stray_bytes)
    1 => file.insert(at + Sim.below(2), sim.one_of(stray_bytes))
    2 => _ = file.remove(at)
    3 => file.truncate(at)
    else => file.extend(sim.one_of(["\n", "\r\n", "\r", "\n\n\n\n", "\n#", "#"]))
  }
}

type Width = Int where 1 <= it <= 70
type Height = Int where 1 <= it <= 70

test "both readers take a damaged file as a plain reader does" (
  width: Width,
  height: Height,
  form: Form,
  seed: u16,
) {
  file = file_of(random_cells(width, height, seed), form)
  check_readers(file)
  for _ in 0..8 {
    var damaged = copy file
    for _ in 0..=Sim.below(2) { damage(edit damaged) }
    check_readers(damaged)
  }
}

test "every text of up to five cells and endings is taken as a plain reader takes it" {
  size = each(0..=5)
  for code in 0..1 << (2 * size) {
    check_readers(List.filled_by(size, at => "#.\r\n".bytes[(code >> (2 * at)) & 3]))
  }
}

test "a stray byte anywhere in the first row or after the last is refused" {
  form = each(Form.unix, :windows, :marked)
  file = file_of(random_cells(3, 2, 1), form)
  for at in 0..=file.size {
    for byte in stray_bytes {
      check_readers(concat([file[..at], [byte], file[at..]]))
      if at < file.size { check_readers(concat([file[..at], [byte], file[at + 1..]])) }
    }
  }
}

test "a job may have several bands, and the last job fewer" {
  cells = random_cells(16, 450, 1)
  Fs.files["pattern"] = file_of(cells, each(Form.unix, :pbm))
  for job_bytes in [129, 384, 900, 1089, 3000] {
    if job_bytes >= Fs.files["pattern"].size { continue }
    expect read_in_bands(io.open("pattern"), job_bytes) == pattern_of(cells)
  }
}

test "cores that read at the same time put every band in its place" {
  cells = random_cells(5, 260, 1)
  Fs.files["pattern"] = file_of(cells, each(Form.unix, :pbm))
  expect simulate(only: [], () => read_in_bands(io.open("pattern"), 1)) == pattern_of(cells)
}

test "a disk that fails gives an error or the pattern, and never another one" {
  cells = random_cells(5, 130, 1)
  Fs.files["pattern"] = file_of(cells, each(Form.unix, :pbm))
  simulate(() => {
    found = read_in_bands(io.open("pattern"), 1) catch io.Error(_) { return }
    expect found == pattern_of(cells)
  })
}

test "a file that's cut short while it's read in bands is given up on" {
  file = file_of(random_cells(9, 130, 1), each(Form.unix, :pbm))
  Fs.files["pattern"] = file
  layout = find_layout(io.open("pattern"), file.size) else panic("the file is regular")
  Fs.files["pattern"] = file[..file.size - 2]
  with Shelf = SharedBands { words: zeros(3 * 9) } {
    expect read_jobs(io.open("pattern"), layout, 1) fails Irregular {}
  }
}
