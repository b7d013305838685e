// A pattern, which is transposed as it's read. A set bit means that the warp lies on top.
//
// It's kept in bands of 64 rows. A band has a word for each end, with the top row in its lowest
// bit, and the bits below the pattern's last row are zero. So a band is made from its own rows
// alone, and a loop over its ends is a vector loop.
import cpu/simd512
import ./blocks { Blocks, lanes }
import ./grid { Grid, packed_cell, word_at, words_for }

part proofs/pattern

pub type Dimension = Size where it >= 1

pub type Pattern { pub readonly width: Dimension, pub readonly height: Dimension, words: List<u64> }
  claim @words.size == words_for(@height) * @width
  claim every end in 0..@width {
    every row in @height..64 * words_for(@height) { not @is_up(end, row) }
  }

// Whether the warp lies on top at a crossing. Every claim about a pattern is in terms of this.
pub spec fn Pattern.is_up(self, end: Int, row: Int) -> Bool {
  banded_cell(@words, @width, end, row)
}

// The same, for words that aren't a pattern yet.
pub spec fn banded_cell(words: [u64], width: Int, end: Int, row: Int) -> Bool {
  0 <= row and has_bit(word_at(words, width, row / 64, end), row % 64)
}

// Whether two ends have identical columns.
pub spec fn Pattern.are_alike(self, a: Int, b: Int) -> Bool {
  every row in 0..@height { @is_up(a, row) == @is_up(b, row) }
}

// The number of rows in which two ends differ.
pub spec fn Pattern.distance(self, a: Int, b: Int) -> Int {
  opaque
  range_list(0, @height).count(row => @is_up(a, row) != @is_up(b, row))
}

pub spec fn Pattern.word(self, band: Int, end: Int) -> u64 { word_at(@words, @width, band, end) }

// `words` has the bands from the top down, as `add_band` makes them. Any bits below the last row
// are dropped.
pub fn Pattern.new(width: Dimension, height: Dimension, take words: List<u64>) -> Pattern {
  require words.size == words_for(height) * width
  claim result.width == width and result.height == height
  claim every end in 0..width {
    every row in 0..height {
      result.is_up(end, row) == banded_cell(old words, width, end, row)
    }
  }

  if height % 64 != 0 {
    last = height / 64
    rows_in_last_band = (u64(1) << (height % 64)) - 1
    proof grid.low_bits(height % 64)
    for end in 0..width {
      invariant every band in 0..last + 1 {
        every at in 0..width {
          word_at(words, width, band, at)
            == if band == last and at < end {
              word_at(old words, width, band, at) & rows_in_last_band
            } else {
              word_at(old words, width, band, at)
            }
        }
      }

      spec before = words
      words[last * width + end] &= rows_in_last_band
      proof grid.one_word_changed(before, words, width, last, end)
    }
  }

  Pattern { width, height, words }
}

pub fn Pattern.band_count(self) -> Size { words_for(@height) }

pub fn Pattern.band(self, number: Int) -> [u64] {
  require 0 <= number < @band_count()
  claim result.size == @width
  claim every end in 0..@width { result[end] == @word(number, end) }

  proof grid.row_words(@words, @width, @band_count(), number)
  @words.chunk(number, @width)
}

// Which bit of a byte holds the leftmost of its eight cells.
pub type BitOrder = lowest_first | highest_first

// A cell of the row that's packed into bytes from `start` on.
pub spec fn byte_cell(bytes: [u8], start: Int, end: Int, order: BitOrder) -> Bool {
  has_bit(
    bytes.get(start + end / 8) else 0,
    if order is :lowest_first { end % 8 } else { 7 - end % 8 },
  )
}

// Whether `after` is `before` and one more band, which has these rows.
pub spec fn adds_band(
  before: [u64],
  after: [u64],
  rows: [u8],
  row_bytes: Dimension,
  width: Int,
  order: BitOrder,
) -> Bool {
  after.size == before.size + width and before.is_prefix_of(after) and every end in 0..width {
    every y in 0..rows.size / row_bytes {
      has_bit(after[before.size + end], y) == byte_cell(rows, y * row_bytes, end, order)
    }
  }
}

// Transposes up to 64 rows, each packed into `row_bytes`, and appends the band that they make.
pub simd fn add_band(
  edit words: List<u64>,
  rows: [u8],
  row_bytes: Dimension,
  width: Size,
  order: BitOrder,
) {
  require rows.size <= 64 * row_bytes, width <= 8 * row_bytes
  claim adds_band(old words, words, rows, row_bytes, width, order)

  simd512.enable()
  row_count = rows.size / row_bytes
  words.grow_by(width, 0)
  edit band = words.last_items(width)
  var tile: Blocks = [[0; lanes]; 64]
  for group in 0..width.ceil_div(64 * lanes) {
    invariant has_ends(band, min(64 * lanes * group, width), rows, row_bytes, row_count, order)

    first = 64 * lanes * group
    load_rows(edit tile, rows, row_bytes, row_count, first / 8)
    spec loaded = tile
    blocks.transpose(edit tile)
    spec before = band
    store_ends(edit band, first, tile, order)
    proof ends_are_stored(before, band, first, rows, row_bytes, row_count, order, loaded, tile)
  }
}

// Fills a tile with each row's bytes from `offset` on.
inline fn load_rows(
  edit tile: Blocks,
  rows: [u8],
  row_bytes: Dimension,
  row_count: Size,
  offset: Size,
) {
  claim row_count <= 64
    and every y in 0..row_count { has_bytes(tile[y], rows, y * row_bytes + offset) }

  for y in 0..row_count { tile[y] = load_row(rows, y * row_bytes + offset) }

  for y in row_count..64 { tile[y] = [0; lanes] }
}

// At the right edge this runs on into the next row, whose cells are then dropped.
inline fn load_row(rows: [u8], at: Size) -> [u64; lanes] {
  claim has_bytes(result, rows, at)

  var row = [u64(0); lanes]
  if at + 8 * lanes <= rows.size {
    bytes = rows[at..at + 8 * lanes]
    for lane in 0..lanes { row[lane] = bytes.load_le64(8 * lane) }
  } else {
    for lane in 0..lanes {
      row[lane] = rows[min(at + 8 * lane, rows.size)..].load_le64_padded()
    }
  }

  row
}

// Takes the words of the ends from `first` on out of a transposed tile.
inline fn store_ends(edit band: [u64], first: Size, tile: Blocks, order: BitOrder) {
  claim every end in 0..min(first + 64 * lanes, band.size) {
    band[end] == if end < first { (old band)[end] } else { word_of_end(tile, end - first, order) }
  }

  flip = if order is :highest_first { 7 } else { 0 }
  if first + 64 * lanes <= band.size {
    edit ends = band[first..first + 64 * lanes]
    for x in 0..64 {
      proof flipped(x)
      for lane in 0..lanes { ends[64 * lane + x] = tile[x ^ flip][lane] }
    }
  } else {
    for x in 0..band.size - first {
      invariant every end in 0..min(first + x, band.size) {
        band[end]
          == if end < first { (old band)[end] } else { word_of_end(tile, end - first, order) }
      }

      band[first + x] = tile[(x % 64) ^ flip][x / 64]
    }
  }
}

// Returns the number of rows in which each of some ends differs from its partner.
pub fn Pattern.distances(self, ends: [Size], partners: [Size]) -> List<Int> {
  require ends.size == partners.size
  proved require every i, end in ends { end < @width and partners[i] < @width }
  claim result.size == ends.size
  claim every i, distance in result { distance == @distance(ends[i], partners[i]) }

  var counts = List.filled(ends.size, 0)
  counts.parallel_chunks(1024, (first, edit some_counts) => {
    invariant every i, count in counts {
      count == if i < first { @distance_in_first(@band_count(), ends[i], partners[i]) } else { 0 }
    }

    @add_distances(ends[first..], partners[first..], edit some_counts)
  })

  prove every i, count in counts { count == @distance(ends[i], partners[i]) } by {
    distance_by_bands(self, ends[i], partners[i])
  }

  counts
}

simd fn Pattern.add_distances(self, ends: [Size], partners: [Size], edit counts: [Int]) {
  require counts.size <= ends.size, counts.size <= partners.size
  claim every i, count in counts {
    count == (old counts)[i] + @distance_in_first(@band_count(), ends[i], partners[i])
  }

  for number in 0..@band_count() {
    band = @band(number)
    for i in 0..counts.size {
      invariant every j, count in counts {
        count
          == (old counts)[j]
            + @distance_in_first(if j < i { number + 1 } else { number }, ends[j], partners[j])
      }

      counts[i] += (band[ends[i]] ^ band[partners[i]]).count_ones()
    }
  }
}

// Returns the pattern that has only these ends, in this order.
pub fn Pattern.select(self, ends: [Size]) -> Pattern {
  var words = List<u64>()
  words.reserve_exact(@band_count() * ends.size)
  for band in @words.chunks(@width) {
    for end in ends { words.push(band[end]) }
  }

  Pattern(ends.size, @height, words)
}

// Returns a row for each of these ends, which has that end's column.
pub fn Pattern.columns(self, ends: [Size]) -> Grid {
  claim result.width == @height and result.height == ends.size
  claim every i in 0..ends.size {
    every row in 0..@height { result.cell(row, i) == @is_up(ends[i], row) }
  }

  stride = @band_count()
  var words = List.filled(ends.size * stride, u64(0))

  // Bands are often a power of two apart, so a cache can't hold a line from each of them at once.
  for batch_number in 0..words_for(ends.size) {
    invariant has_columns(self, ends, words, 0, min(64 * batch_number, ends.size), stride)

    first = 64 * batch_number
    batch = ends[first..].first_items(64)
    for number in 0..stride {
      band = @band(number)
      for i, end in batch {
        invariant has_columns(self, ends, words, 0, first, stride)
        invariant has_columns(self, ends, words, first, first + batch.size, number)
        invariant has_columns(self, ends, words, first, first + i, number + 1)

        spec before = words
        words[(first + i) * stride + number] = band[end]
        proof grid.one_word_changed(before, words, stride, first + i, number)
      }
    }
  }

  Grid(@height, ends.size, words)
}

// Returns the rows of some bands, as they'd be if the pattern had only these ends, in this order.
pub simd fn Pattern.rows(self, first_band: Size, band_count: Size, ends: [Size]) -> Grid {
  require first_band + band_count <= @band_count()
  claim result.width == ends.size
  claim result.height == max(min(64 * band_count, @height - 64 * first_band), 0)
  claim every y in 0..result.height {
    every x in 0..ends.size { result.cell(x, y) == @is_up(ends[x], 64 * first_band + y) }
  }

  stride = words_for(ends.size)
  height = max(min(64 * band_count, @height - 64 * first_band), 0)
  var words = List.filled(height * stride, u64(0)), tile: Blocks = [[0; lanes]; 64]
  for number in 0..words_for(height) {
    invariant has_rows(self, first_band, ends, words, 0, min(64 * number, height), stride)

    top = 64 * number
    band = @band(first_band + number)
    for group in 0..stride.ceil_div(lanes) {
      invariant has_rows(self, first_band, ends, words, 0, top, stride)
      invariant has_rows(self, first_band, ends, words, top, min(top + 64, height), lanes * group)

      first = lanes * group
      used_lanes = min(lanes, stride - first)
      gather(edit tile, band, ends, first, used_lanes)
      spec gathered = tile
      blocks.transpose(edit tile)
      spec before = words
      store(edit words, stride, top, min(64, height - top), first, tile, used_lanes)
      prove has_rows(self, first_band, ends, words, top, min(top + 64, height), first + lanes) by {
        tile_is_stored(
          self,
          first_band,
          ends,
          before,
          words,
          number,
          min(top + 64, height),
          first,
          gathered,
          tile,
        )
      }
    }
  }

  // This drops the cells after the last end, which are left over from the tile before.
  Grid(ends.size, height, words)
}

// Puts the words of 64 ends in each lane, starting with the lane for word `first` of a row.
inline fn gather(edit tile: Blocks, band: [u64], ends: [Size], first: Size, used_lanes: Size) {
  claim every i in 64 * first..min(64 * (first + used_lanes), ends.size) {
    i / 64 - first < lanes and ends[i] < band.size and tile[i % 64][i / 64 - first] == band[ends[i]]
  }

  for lane in 0..used_lanes {
    for x, end in ends[64 * (first + lane)..].first_items(64) { tile[x][lane] = band[end] }
  }
}

// Copies a tile's first rows and lanes into the rows from `top` on, at word `first` of each.
inline fn store(
  edit words: [u64],
  stride: Size,
  top: Size,
  row_count: Size,
  first: Size,
  tile: Blocks,
  used_lanes: Size,
) {
  proved require first + used_lanes <= stride, used_lanes <= lanes, row_count <= 64
  claim every y in 0..top + row_count {
    every at in 0..stride {
      word_at(words, stride, y, at)
        == if y >= top and first <= at < first + used_lanes {
          tile[y - top][at - first]
        } else {
          word_at(old words, stride, y, at)
        }
    }
  }

  for y in 0..row_count {
    invariant every row in 0..top + row_count {
      every at in 0..stride {
        word_at(words, stride, row, at)
          == if top <= row < top + y and first <= at < first + used_lanes {
            tile[row - top][at - first]
          } else {
            word_at(old words, stride, row, at)
          }
      }
    }

    at = (top + y) * stride + first

    // A copy whose size is a constant is a vector move, and not a call.
    if used_lanes == lanes {
      words[at..at + lanes].copy_from(tile[y])
    } else {
      words[at..at + used_lanes].copy_from(tile[y][..used_lanes])
    }
  }
}

// The numbers from 0 up to `count`, such as all of a pattern's ends.
pub fn numbers(count: Size) -> List<Size> { List.filled_by(count, number => Size(number)) }
