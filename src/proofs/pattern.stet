// How far the loops that turn a pattern's bands into columns or rows have got.
part of pattern

// Whether `words` has the first `bands` words of the columns of `ends[from..to]`.
spec fn has_columns(
  drawn: Pattern,
  ends: [Size],
  words: [u64],
  from: Int,
  to: Int,
  bands: Int,
) -> Bool {
  0 <= from and to <= ends.size and every i in from..to {
    every band in 0..bands {
      word_at(words, drawn.band_count(), i, band) == drawn.word(band, ends[i])
    }
  }
}

// Whether the rows `top..bottom` of `words` are right, as far as their first `count` words.
spec fn has_rows(
  drawn: Pattern,
  first_band: Int,
  ends: [Size],
  words: [u64],
  top: Int,
  bottom: Int,
  count: Int,
) -> Bool {
  every y in top..bottom {
    every x in 0..min(64 * count, ends.size) {
      packed_cell(words, words_for(ends.size), x, y) == drawn.is_up(ends[x], 64 * first_band + y)
    }
  }
}

pub proof fn cell_in_band(drawn: Pattern, end: Int, band: Int, bit: Int, row: Int) {
  require 0 <= band, 0 <= bit < 64, row == 64 * band + bit
  claim drawn.is_up(end, row) == has_bit(drawn.word(band, end), bit)
}

proof fn tile_is_stored(
  drawn: Pattern,
  first_band: Int,
  ends: [Size],
  before: [u64],
  after: [u64],
  number: Int,
  bottom: Int,
  first: Int,
  gathered: Blocks,
  tile: Blocks,
) {
  (top, stride) = (64 * number, words_for(ends.size))

  require 0 <= first_band, 0 <= number, bottom <= top + 64, 0 <= first
  require has_rows(drawn, first_band, ends, before, top, bottom, first)
  require every i in 64 * first..min(64 * (first + lanes), ends.size) {
    gathered[i % 64][i / 64 - first] == drawn.word(first_band + number, ends[i])
  }

  require blocks.is_transpose(gathered, tile)
  require every y in top..bottom {
    every at in 0..min(first + lanes, stride) {
      word_at(after, stride, y, at)
        == if first <= at { tile[y - top][at - first] } else { word_at(before, stride, y, at) }
    }
  }

  claim has_rows(drawn, first_band, ends, after, top, bottom, first + lanes)

  prove every y in top..bottom {
    every x in 0..min(64 * (first + lanes), ends.size) {
      packed_cell(after, stride, x, y) == drawn.is_up(ends[x], 64 * first_band + y)
    }
  } by {
    if x >= 64 * first {
      prove word_at(after, stride, y, x / 64) == tile[y - top][x / 64 - first]
      prove gathered[x % 64][x / 64 - first] == drawn.word(first_band + number, ends[x])
      blocks.mirrored_cell(gathered, tile, x / 64 - first, y - top, x % 64)
      cell_in_band(drawn, ends[x], first_band + number, y - top, 64 * first_band + y)
      prove packed_cell(after, stride, x, y) == has_bit(tile[y - top][x / 64 - first], x % 64)
      prove packed_cell(after, stride, x, y) == drawn.is_up(ends[x], 64 * first_band + y)
    } else {
      prove packed_cell(after, stride, x, y) == packed_cell(before, stride, x, y)
    }
  }
}

pub spec fn Pattern.distance_in(self, band: Int, a: Int, b: Int) -> Int {
  (@word(band, a) ^ @word(band, b)).count_ones()
}

spec fn Pattern.distance_in_first(self, bands: Int, a: Int, b: Int) -> Int {
  claim result == range_list(0, bands).sum(band => @distance_in(band, a, b))

  if bands <= 0 {
    0
  } else {
    @distance_in_first(bands - 1, a, b) + @distance_in(bands - 1, a, b)
  }
}

// Counting the set bits of each band counts the rows that differ.
pub proof fn distance_by_bands(drawn: Pattern, a: Int, b: Int) {
  require 0 <= a < drawn.width, 0 <= b < drawn.width
  claim drawn.distance(a, b)
    == range_list(0, drawn.band_count()).sum(band => drawn.distance_in(band, a, b))

  unfold drawn.distance(a, b)
  distance_in_first_bands(drawn, a, b, drawn.band_count())
  range_list_join(0, drawn.height, 64 * drawn.band_count())
  count_range(
    range_list(drawn.height, 64 * drawn.band_count()),
    row => drawn.is_up(a, row) != drawn.is_up(b, row),
  )
}

proof fn distance_in_first_bands(drawn: Pattern, a: Int, b: Int, bands: Int) {
  require 0 <= bands
  decreases bands
  claim range_list(0, 64 * bands).count(row => drawn.is_up(a, row) != drawn.is_up(b, row))
    == range_list(0, bands).sum(band => drawn.distance_in(band, a, b))

  if bands > 0 {
    distance_in_first_bands(drawn, a, b, bands - 1)
    distance_in_first_rows(drawn, a, b, bands - 1, 64)
  }
}

proof fn distance_in_first_rows(drawn: Pattern, a: Int, b: Int, band: Int, rows: Int) {
  require 0 <= band, 0 <= rows <= 64
  decreases rows
  claim range_list(0, 64 * band + rows).count(row => drawn.is_up(a, row) != drawn.is_up(b, row))
    == range_list(0, 64 * band).count(row => drawn.is_up(a, row) != drawn.is_up(b, row))
      + grid.ones_below(drawn.word(band, a) ^ drawn.word(band, b), rows)

  if rows > 0 {
    distance_in_first_rows(drawn, a, b, band, rows - 1)
    grid.one_more_bit(drawn.word(band, a), drawn.word(band, b), rows - 1)
    cell_in_band(drawn, a, band, rows - 1, 64 * band + rows - 1)
    cell_in_band(drawn, b, band, rows - 1, 64 * band + rows - 1)
  }
}

pub proof fn alike_at_no_distance(drawn: Pattern, a: Int, b: Int) {
  claim drawn.distance(a, b) >= 0 and (drawn.distance(a, b) == 0) == drawn.are_alike(a, b)

  unfold drawn.distance(a, b)
  count_range(range_list(0, drawn.height), row => drawn.is_up(a, row) != drawn.is_up(b, row))
  prove every row in 0..drawn.height { range_list(0, drawn.height)[row] == row }
}

pub proof fn alike_ends_have_equal_words(drawn: Pattern, a: Int, b: Int, band: Int) {
  require 0 <= a < drawn.width,
    0 <= b < drawn.width,
    drawn.are_alike(a, b),
    0 <= band < drawn.band_count()
  claim drawn.word(band, a) == drawn.word(band, b)

  prove every k in 0..64 {
    has_bit(drawn.word(band, a), k) == has_bit(drawn.word(band, b), k)
  } by {
    cell_in_band(drawn, a, band, k, 64 * band + k)
    cell_in_band(drawn, b, band, k, 64 * band + k)
  }

  grid.same_bits(drawn.word(band, a), drawn.word(band, b))
}

pub proof fn alike_ends_are_as_far(drawn: Pattern, a: Int, b: Int, other: Int) {
  require drawn.are_alike(a, b)
  claim drawn.distance(a, other) == drawn.distance(b, other)

  unfold drawn.distance(a, other)
  unfold drawn.distance(b, other)
  count_same(
    range_list(0, drawn.height),
    row => drawn.is_up(a, row) != drawn.is_up(other, row),
    row => drawn.is_up(b, row) != drawn.is_up(other, row),
  )
}
