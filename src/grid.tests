import ./samples { cells_of, packed }

expect Grid(3, 2, [0xff, 0xf2]) == packed(cells_of("### .#."))
