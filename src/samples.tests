// Plain patterns for the tests, with a Bool for each crossing.
import random
import ./grid { Grid }
import ./pattern { Pattern }

pub type Cells = List<List<Bool>>
pub type SelvedgeEnds = Int where 0 <= it <= 3

// Reads rows such as "##. .##".
pub fn cells_of(drawing: Str) -> Cells {
  drawing.words().map(row => row.bytes.map(cell => cell == '#'))
}

pub fn random_cells(width: Int, height: Int, seed: Int) -> Cells {
  var rng = random.new(seed)
  List.filled_by(height, _ => List.filled_by(width, _ => rng.below(2) == 1))
}

pub fn columns_of(cells: Cells) -> Cells {
  List.filled_by(cells[0].size, x => cells.map(row => row[x]))
}

pub fn packed(cells: Cells) -> Grid {
  width = cells[0].size
  stride = (width + 63) / 64
  var words = List.filled(stride * cells.size, u64(0))
  for y, row in cells {
    for x, cell in row {
      if cell { words[y * stride + x / 64] |= u64(1) << (x % 64) }
    }
  }

  Grid(width, cells.size, words)
}

pub fn pattern_of(cells: Cells) -> Pattern {
  width = cells[0].size
  var words = List.filled((cells.size + 63) / 64 * width, u64(0))
  for y, row in cells {
    for x, cell in row {
      if cell { words[y / 64 * width + x] |= u64(1) << (y % 64) }
    }
  }

  Pattern(width, cells.size, words)
}

pub fn text_of(cells: Cells) -> Text {
  cells.map(row => row.map(cell => if cell { "#" } else { "." }).join("") + "\n").join("")
}

// The padding is all ones, since a reader has to ignore it.
pub fn picture(cells: Cells) -> List<u8> {
  var file = concat(["P4\n{cells[0].size} {cells.size}\n"])
  for row in cells {
    for start in 0..row.size by 8 {
      var byte = 0
      for x in start..start + 8 { byte = 2 * byte + Int(row.get(x) else true) }
      file.push(u8(byte))
    }
  }

  file
}

// A pattern whose columns are drawn from a few random ones, so that many are alike.
pub fn few_shaft_cells(width: Int, height: Int, shafts: Int, seed: Int) -> Cells {
  var rng = random.new(seed)
  threading = List.filled_by(width, _ => rng.below(shafts))
  random_cells(shafts, height, seed).map(lift => threading.map(shaft => lift[shaft]))
}

// A five-end satin that changes face inside a few discs, so that many columns are nearly alike.
pub fn figured_cells(width: Int, height: Int, seed: Int) -> Cells {
  var rng = random.new(seed)
  discs = List.filled_by(3, _ => (rng.below(width), rng.below(height), rng.below(width)))
  List.filled_by(height, y => List.filled_by(width, x => {
    inside = discs.count(((cx, cy, r)) => (x - cx) * (x - cx) + (y - cy) * (y - cy) < r * r)
    ((2 * x + y) % 5 == 0) != (inside % 2 == 1)
  }))
}

// The columns of a blank ground, of ends with a few flecks that each come four times, and of motifs
// whose ends are each a slip away from a few more flecks. Once the ends that come four times are
// kept, one after another of them is among the nearest two of nearly every column.
pub fn flecked_columns(motifs: Int, ends_per_motif: Int, blank_ends: Int, seed: Int) -> Cells {
  var rng = random.new(seed), ends = List.filled(blank_ends, List.filled(2 * motifs + 320, false))
  for number in 0..motifs {
    ends.grow_by(4, List.filled_by(2 * motifs + 320, row => row / 2 == number))
    var motif = List.filled(2 * motifs + 320, false)
    for _ in 0..3 { motif[2 * motifs + rng.below(320)] = true }
    for _ in 0..ends_per_motif {
      ends.push(motif)
      ends[ends.size - 1][2 * motifs + rng.below(320)] = true
    }
  }

  ends
}

pub fn plain_distance(a: [Bool], b: [Bool]) -> Int {
  var distance = 0
  for i, cell in a { distance += Int(cell != b[i]) }
  distance
}

// Different numbers below `limit`, in no order.
pub fn some_numbers(count: Int, limit: Size, seed: Int) -> List<Size> {
  var all = pattern.numbers(limit), rng = random.new(seed)
  rng.shuffle(edit all)
  all[..count].list()
}
