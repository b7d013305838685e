import ./samples { cells_of, columns_of, packed, random_cells }

expect packed(cells_of("##. ..#")).transposed() == packed(cells_of("#. #. .#"))
expect Grid(3, 2, [0xff, 0xf2]) == packed(cells_of("### .#."))
expect Grid(0, 5, []).transposed() == Grid(5, 0, [])

test "transposing matches a plain version, at the edges of blocks and bands" {
  cells = random_cells(each(1, 63, 64, 65, 511, 512, 513, 1100), each(1, 63, 64, 65, 130), 1)
  expect packed(cells).transposed() == packed(columns_of(cells))
}

// The swaps only shift, mask and xor, so a block's result is the xor of those of its single bits.
test "every bit of a block lands in its mirrored place" {
  for y in 0..64 {
    for x in 0..64 {
      var words = List.filled(64, u64(0)), mirrored = List.filled(64, u64(0))
      words[y] = u64(1) << x
      mirrored[x] = u64(1) << y
      expect Grid(64, 64, words).transposed() == Grid(64, 64, mirrored)
    }
  }
}
