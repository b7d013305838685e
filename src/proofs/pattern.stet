// How far the loops that turn a pattern's bands into columns or rows have got.
part of pattern

// Whether `words` has the first `bands` words of the columns of `ends[from..to]`.
spec fn has_columns(
  drawn: Pattern,
  ends: [Size],
  words: [u64],
  from: Int,
  to: Int,
  bands: Int,
) -> Bool {
  0 <= from and to <= ends.size and every i in from..to {
    every band in 0..bands {
      word_at(words, drawn.band_count(), i, band) == drawn.word(band, ends[i])
    }
  }
}

// Whether the rows `top..bottom` of `words` are right, as far as their first `count` words.
spec fn has_rows(
  drawn: Pattern,
  first_band: Int,
  ends: [Size],
  words: [u64],
  top: Int,
  bottom: Int,
  count: Int,
) -> Bool {
  every y in top..bottom {
    every x in 0..min(64 * count, ends.size) {
      packed_cell(words, words_for(ends.size), x, y) == drawn.is_up(ends[x], 64 * first_band + y)
    }
  }
}

pub proof fn cell_in_band(drawn: Pattern, end: Int, band: Int, bit: Int, row: Int) {
  require 0 <= band, 0 <= bit < 64, row == 64 * band + bit
  claim drawn.is_up(end, row) == has_bit(drawn.word(band, end), bit)
}

proof fn tile_is_stored(
  drawn: Pattern,
  first_band: Int,
  ends: [Size],
  before: [u64],
  after: [u64],
  number: Int,
  bottom: Int,
  first: Int,
  gathered: Blocks,
  tile: Blocks,
) {
  (top, stride) = (64 * number, words_for(ends.size))

  require 0 <= first_band, 0 <= number, bottom <= top + 64, 0 <= first
  require has_rows(drawn, first_band, ends, before, top, bottom, first)
  require every i in 64 * first..min(64 * (first + lanes), ends.size) {
    gathered[i % 64][i / 64 - first] == drawn.word(first_band + number, ends[i])
  }

  require blocks.is_transpose(gathered, tile)
  require every y in top..bottom {
    every at in 0..min(first + lanes, stride) {
      word_at(after, stride, y, at)
        == if first <= at { tile[y - top][at - first] } else { word_at(before, stride, y, at) }
    }
  }

  claim has_rows(drawn, first_band, ends, after, top, bottom, first + lanes)

  prove every y in top..bottom {
    every x in 0..min(64 * (first + lanes), ends.size) {
      packed_cell(after, stride, x, y) == drawn.is_up(ends[x], 64 * first_band + y)
    }
  } by {
    if x >= 64 * first {
      blocks.mirrored_cell(gathered, tile, x / 64 - first, y - top, x % 64)
    }
  }
}

pub spec fn Pattern.distance_in(self, band: Int, a: Int, b: Int) -> Int {
  (@word(band, a) ^ @word(band, b)).count_ones()
}

spec fn Pattern.distance_in_first(self, bands: Int, a: Int, b: Int) -> Int {
  claim result == range_list(0, bands).sum(band => @distance_in(band, a, b))

  if bands <= 0 {
    0
  } else {
    @distance_in_first(bands - 1, a, b) + @distance_in(bands - 1, a, b)
  }
}

// Counting the set bits of each band counts the rows that differ.
pub proof fn distance_by_bands(drawn: Pattern, a: Int, b: Int) {
  require 0 <= a < drawn.width, 0 <= b < drawn.width
  claim drawn.distance(a, b)
    == range_list(0, drawn.band_count()).sum(band => drawn.distance_in(band, a, b))

  unfold drawn.distance(a, b)
  distance_in_first_bands(drawn, a, b, drawn.band_count())
  range_list_join(0, drawn.height, 64 * drawn.band_count())
}

proof fn distance_in_first_bands(drawn: Pattern, a: Int, b: Int, bands: Int) {
  require 0 <= bands
  decreases bands
  claim range_list(0, 64 * bands).count(row => drawn.is_up(a, row) != drawn.is_up(b, row))
    == range_list(0, bands).sum(band => drawn.distance_in(band, a, b))

  if bands > 0 {
    distance_in_first_bands(drawn, a, b, bands - 1)
    distance_in_first_rows(drawn, a, b, bands - 1, 64)
  }
}

proof fn distance_in_first_rows(drawn: Pattern, a: Int, b: Int, band: Int, rows: Int) {
  require 0 <= band, 0 <= rows <= 64
  decreases rows
  claim range_list(0, 64 * band + rows).count(row => drawn.is_up(a, row) != drawn.is_up(b, row))
    == range_list(0, 64 * band).count(row => drawn.is_up(a, row) != drawn.is_up(b, row))
      + grid.ones_below(drawn.word(band, a) ^ drawn.word(band, b), rows)

  if rows > 0 {
    distance_in_first_rows(drawn, a, b, band, rows - 1)
    grid.one_more_bit(drawn.word(band, a), drawn.word(band, b), rows - 1)
    cell_in_band(drawn, a, band, rows - 1, 64 * band + rows - 1)
    cell_in_band(drawn, b, band, rows - 1, 64 * band + rows - 1)
  }
}

pub proof fn alike_at_no_distance(drawn: Pattern, a: Int, b: Int) {
  claim drawn.distance(a, b) >= 0 and (drawn.distance(a, b) == 0) == drawn.are_alike(a, b)
}

pub proof fn alike_ends_have_equal_words(drawn: Pattern, a: Int, b: Int, band: Int) {
  require 0 <= a < drawn.width,
    0 <= b < drawn.width,
    drawn.are_alike(a, b),
    0 <= band < drawn.band_count()
  claim drawn.word(band, a) == drawn.word(band, b)

  prove every k in 0..64 {
    has_bit(drawn.word(band, a), k) == has_bit(drawn.word(band, b), k)
  } by {
    cell_in_band(drawn, a, band, k, 64 * band + k)
  }
}

pub proof fn alike_ends_are_as_far(drawn: Pattern, a: Int, b: Int, other: Int) {
  require drawn.are_alike(a, b)
  claim drawn.distance(a, other) == drawn.distance(b, other)
}

// Reading rows into a band

// Whether a band has the words of its first `count` ends.
spec fn has_ends(
  band: [u64],
  count: Int,
  rows: [u8],
  row_bytes: Int,
  row_count: Int,
  order: BitOrder,
) -> Bool {
  count <= band.size and every end in 0..count {
    every y in 0..row_count {
      has_bit(band[end], y) == byte_cell(rows, y * row_bytes, end, order)
    }
  }
}

spec fn is_loaded(word: u64, bytes: [u8], at: Int) -> Bool {
  every k in 0..8 { grid.byte_of(word, k) == (bytes.get(at + k) else 0) }
}

spec fn has_bytes(row: [u64; lanes], bytes: [u8], at: Int) -> Bool {
  every lane in 0..lanes { is_loaded(row[lane], bytes, at + 8 * lane) }
}

// Where an end's cell is among the 64 that were loaded as a word.
spec fn bit_of_end(end: Int, order: BitOrder) -> Int {
  end % 64 / 8 * 8 + if order is :lowest_first { end % 8 } else { 7 - end % 8 }
}

spec fn word_of_end(tile: Blocks, end: Int, order: BitOrder) -> u64 {
  if 0 <= end < 64 * lanes { tile[bit_of_end(end, order)][end / 64] } else { 0 }
}

proof fn flipped(x: Int) {
  require 0 <= x < 64
  claim x ^ 7 == x / 8 * 8 + 7 - x % 8 and x ^ 0 == x by bits
}

proof fn end_is_stored(
  loaded: Blocks,
  tile: Blocks,
  rows: [u8],
  start: Int,
  first: Int,
  end: Int,
  y: Int,
  order: BitOrder,
) {
  require 0 <= first <= end < first + 64 * lanes, first % 64 == 0, 0 <= y < 64
  require has_bytes(loaded[y], rows, start + first / 8), blocks.is_transpose(loaded, tile)
  claim has_bit(word_of_end(tile, end - first, order), y) == byte_cell(rows, start, end, order)

  (lane, k) = ((end - first) / 64, (end - first) % 64 / 8)
  blocks.mirrored_cell(loaded, tile, lane, bit_of_end(end - first, order), y)
  grid.bit_of_byte(loaded[y][lane], k, if order is :lowest_first { end % 8 } else { 7 - end % 8 })
}

proof fn ends_are_stored(
  before: [u64],
  after: [u64],
  first: Int,
  rows: [u8],
  row_bytes: Int,
  row_count: Int,
  order: BitOrder,
  loaded: Blocks,
  tile: Blocks,
) {
  count = min(first + 64 * lanes, after.size)

  require 0 <= first, first % 64 == 0, row_count <= 64, before.size == after.size
  require has_ends(before, first, rows, row_bytes, row_count, order),
    blocks.is_transpose(loaded, tile)
  require every y in 0..row_count { has_bytes(loaded[y], rows, y * row_bytes + first / 8) }
  require every end in 0..count {
    after[end] == if end < first { before[end] } else { word_of_end(tile, end - first, order) }
  }

  claim has_ends(after, count, rows, row_bytes, row_count, order)

  prove every end in 0..count {
    every y in 0..row_count {
      has_bit(after[end], y) == byte_cell(rows, y * row_bytes, end, order)
    }
  } by {
    if end >= first {
      end_is_stored(loaded, tile, rows, y * row_bytes, first, end, y, order)
    }
  }
}

// What a crossing is, once a band has been added to some others.
pub proof fn cell_after_band(
  before: [u64],
  after: [u64],
  rows: [u8],
  row_bytes: Dimension,
  width: Int,
  order: BitOrder,
  bands: Int,
  end: Int,
  row: Int,
) {
  require adds_band(before, after, rows, row_bytes, width, order),
    0 <= bands,
    before.size == bands * width
  require 0 <= end < width, 0 <= row < 64 * bands + min(rows.size / row_bytes, 64)
  claim banded_cell(after, width, end, row)
    == if row < 64 * bands {
      banded_cell(before, width, end, row)
    } else {
      byte_cell(rows, (row - 64 * bands) * row_bytes, end, order)
    }
}
