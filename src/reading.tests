import system { FakeDisk }
import ./samples { drawn, pattern_of, picture, random_cells }

with Fs, Disk, FileInfo, FileControl = FakeDisk.new()

// Each job is a single band, so that small files are shared out too.
fn in_bands(contents: [u8]) -> Pattern? {
  Fs.files["pattern"] = contents
  read_in_bands(io.open("pattern"), 1)
}

fn in_order(contents: [u8]) -> Pattern? {
  Fs.files["pattern"] = contents
  read_in_order(io.reader("pattern")) catch _ { none }
}

test "the usual kinds of file are read in bands" {
  cells = random_cells(each(9, 64, 600), each(1, 64, 130), 1)
  text = drawn(cells)
  for usual in [text, text + "\n\n", "\u{feff}" + text.replace("\n", "\r\n")] {
    expect in_bands(usual) == pattern_of(cells)
  }

  expect in_bands(picture(cells)) == pattern_of(cells)
}

test "the last row needs no ending" {
  cells = random_cells(70, each(2, 64, 65), 1)
  expect in_bands(drawn(cells).trim_end()) == pattern_of(cells)
}

test "a file with mixed endings is still read" {
  text = drawn(random_cells(300, 300, 1))
  Fs.files["pattern"] = text.replace_first("\n", "\r\n").bytes
  expect read("pattern") == pattern_of(random_cells(300, 300, 1))
}

test "a damaged file is never read in bands as anything but what it is in order" {
  cells = random_cells(each(1, 3), 66, 1)
  text = drawn(cells)
  file = each(concat([text]), concat([text.replace("\n", "\r\n")]), picture(cells))
  for at in 0..file.size {
    // Damage is tried near the file's two ends. The first band stops near the last of them.
    if 12 <= at < file.size - 16 { continue }

    var damaged: List<List<u8>> = [file[..at].list(), concat([file[..at], file[at + 1..]])]
    for byte in "#\r\n P".bytes {
      damaged.push(concat([file[..at], [byte], file[at + 1..]]))
      damaged.push(concat([file[..at + 1], [byte], file[at + 1..]]))
    }

    for contents in damaged {
      if in_bands(contents) is some(found) { expect in_order(contents) == found }
    }
  }
}
