import random
import ./samples { Cells, columns_of, packed, pattern_of, random_cells }

fn transposed(rows: [u8], row_bytes: Dimension, width: Size, order: BitOrder) -> List<u64> {
  var words = List<u64>()
  for band in rows.chunks(64 * row_bytes) { add_band(edit words, band, row_bytes, width, order) }
  words
}

// The padding is all ones, since it has to be ignored.
fn bytes_of(cells: Cells, order: BitOrder) -> List<u8> {
  cells.flat_map(row => List.filled_by(row.size.ceil_div(8), at => {
    var byte: u8 = 0
    for bit in 0..8 { byte |= u8(Int(row.get(8 * at + bit) else true) << bit) }
    if order is :highest_first { byte.reverse_bits() } else { byte }
  }))
}

test "transposing matches a plain version, at the edges of blocks and bands" {
  width = each(1, 63, 64, 65, 511, 512, 513, 1100)
  cells = random_cells(width, each(1, 63, 64, 65, 130), 1)
  for order in BitOrder.all {
    words = transposed(bytes_of(cells, order), width.ceil_div(8), width, order)
    expect Pattern(width, cells.size, words) == pattern_of(cells)
  }
}

// The swaps only shift, mask and xor, so a block's result is the xor of those of its single bits.
test "every bit of a block lands in its mirrored place" {
  y = each(0..64)
  for x in 0..64 {
    var rows = List.filled(8 * 64, u8(0)), mirrored = List.filled(64, u64(0))
    rows.store_le64(8 * y, u64(1) << x)
    mirrored[x] = u64(1) << y
    expect transposed(rows, 8, 64, :lowest_first) == mirrored
  }
}

test "any ends can be had as columns or as rows" {
  cells = random_cells(90, each(1, 64, 130), 1)
  var rng = random.new(2)
  ends = List.filled_by(each(1, 63, 64, 65, 512, 513, 1100), _ => Size(rng.below(90)))
  chosen = cells.map(row => ends.map(end => row[end]))
  pattern = pattern_of(cells)
  expect pattern.select(ends) == pattern_of(chosen)
  expect pattern.columns(ends) == packed(columns_of(chosen))
  expect pattern.rows(0, pattern.band_count(), ends) == packed(chosen)
  for number, rows in chosen.chunks(64).list() {
    expect pattern.rows(number, 1, ends) == packed(rows.list())
  }
}
