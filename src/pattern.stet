// A pattern, which is transposed as it's read. A set bit means that the warp lies on top.
//
// It's kept in bands of 64 rows. A band has a word for each end, with the top row in its lowest
// bit, and the bits below the pattern's last row are zero. So a band is made from its own rows
// alone, and a loop over its ends is a vector loop.
import cpu/simd512
import ./blocks { Blocks, lanes }
import ./grid { Grid, words_for }

pub type Dimension = Size where it >= 1

pub type Pattern { pub readonly width: Dimension, pub readonly height: Dimension, words: List<u64> }

// `words` has the bands from the top down, as `add_band` makes them.
pub fn Pattern.new(width: Dimension, height: Dimension, take words: List<u64>) -> Pattern {
  require words.size == words_for(height) * width

  Pattern { width, height, words }
}

pub fn Pattern.band_count(self) -> Size { words_for(@height) }

pub fn Pattern.band(self, number: Int) -> [u64] {
  require 0 <= number < @band_count()

  @words.chunk(number, @width)
}

// Which bit of a byte holds the leftmost of its eight cells.
pub type BitOrder = lowest_first | highest_first

// Transposes up to 64 rows, each packed into `row_bytes`, and appends the band that they make.
pub simd fn add_band(
  edit words: List<u64>,
  rows: [u8],
  row_bytes: Dimension,
  width: Size,
  order: BitOrder,
) {
  require rows.size <= 64 * row_bytes, width <= 8 * row_bytes

  simd512.enable()
  row_count = rows.size / row_bytes
  flip = if order is :highest_first { 7 } else { 0 }
  words.grow_by(width, 0)
  edit band = words.last_items(width)
  var tile: Blocks = [[0; lanes]; 64]
  for first in 0..width by 64 * lanes {
    for y in 0..row_count {
      // At the right edge this runs on into the next row, whose cells are then dropped.
      at = y * row_bytes + first / 8
      if at + 8 * lanes <= rows.size {
        bytes = rows[at..at + 8 * lanes]
        var row = [u64(0); lanes]
        for lane in 0..lanes { row[lane] = bytes.load_le64(8 * lane) }
        tile[y] = row
      } else {
        for lane in 0..lanes {
          tile[y][lane] = rows[min(at + 8 * lane, rows.size)..].load_le64_padded()
        }
      }
    }

    for y in row_count..64 { tile[y] = [0; lanes] }
    blocks.transpose(edit tile)
    if first + 64 * lanes <= width {
      edit ends = band[first..first + 64 * lanes]
      for x in 0..64 {
        for lane in 0..lanes { ends[64 * lane + x] = tile[x ^ flip][lane] }
      }
    } else {
      for x in 0..width - first { band[first + x] = tile[(x % 64) ^ flip][x / 64] }
    }
  }
}

// Returns the pattern that has only these ends, in this order.
pub fn Pattern.select(self, ends: [Size]) -> Pattern {
  var words = List<u64>()
  words.reserve_exact(@band_count() * ends.size)
  for band in @words.chunks(@width) {
    for end in ends { words.push(band[end]) }
  }

  Pattern(ends.size, @height, words)
}

// Returns a row for each of these ends, which has that end's column.
pub fn Pattern.columns(self, ends: [Size]) -> Grid {
  stride = @band_count()
  var words = List.filled(ends.size * stride, u64(0))

  // Bands are often a power of two apart, so a cache can't hold a line from each of them at once.
  for first in 0..ends.size by 64 {
    batch = ends[first..].first_items(64)
    for number in 0..stride {
      band = @band(number)
      for i, end in batch { words[(first + i) * stride + number] = band[end] }
    }
  }

  Grid(@height, ends.size, words)
}

// Returns the rows of some bands, as they'd be if the pattern had only these ends, in this order.
pub simd fn Pattern.rows(self, first_band: Size, band_count: Size, ends: [Size]) -> Grid {
  require first_band + band_count <= @band_count()

  stride = words_for(ends.size)
  height = max(min(64 * band_count, @height - 64 * first_band), 0)
  var words = List.filled(height * stride, u64(0)), tile: Blocks = [[0; lanes]; 64]
  for top in 0..height by 64 {
    band = @band(first_band + top / 64)
    for first in 0..stride by lanes {
      used_lanes = min(lanes, stride - first)
      for lane in 0..used_lanes {
        for x, end in ends[64 * (first + lane)..].first_items(64) { tile[x][lane] = band[end] }
      }

      blocks.transpose(edit tile)
      for y in 0..min(64, height - top) {
        at = (top + y) * stride + first

        // A copy whose size is a constant is a vector move, and not a call.
        if used_lanes == lanes {
          words[at..at + lanes].copy_from(tile[y])
        } else {
          words[at..at + used_lanes].copy_from(tile[y][..used_lanes])
        }
      }
    }
  }

  // This drops the cells after the last end, which are left over from the tile before.
  Grid(ends.size, height, words)
}

// The numbers from 0 up to `count`, such as all of a pattern's ends.
pub fn numbers(count: Size) -> List<Size> { List.filled_by(count, number => Size(number)) }
