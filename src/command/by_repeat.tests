// What --by-repeat does.
import server/scenarios { CommandResult, run_command, write_file }
import ../main { with_tool }
import ../plain { plain_by_repeat, rebuilt }
import ../samples { few_shaft_cells, text_of }
import ../selvedges { no_selvedges }

test "by repeat, the threading and the lifts are each written once and counted" with scenarios {
  input = """
    ##..##..##..
    .##..##..##.
    ..##..##..##
    #..##..##..#
    ##..##..##..
    .##..##..##.
    ..##..##..##
    #..##..##..#

    """
  stdout = """
    pattern: 12 ends, 8 rows
    repeat: 4 ends, 4 rows
    shafts: 4 needed
    loose threads: 0 longer than 7 in each repeat
    threading: (1 2 3 4) x3
    lift 1: 0x3
    lift 2: 0x6
    lift 3: 0xc
    lift 4: 0x9
    lifts 1 to 4: 2 times

    """
  with_tool(() => {
    expect run_command("--by-repeat", input: input) == CommandResult { stdout }
  })
}

test "by repeat, rows that make just one repeat get no count" with scenarios {
  input = """
    #..#..#..#..#..#..#..#..#..#..#
    .#..#..#..#..#..#..#..#..#..#..
    ..#..#..#..#..#..#..#..#..#..##

    """
  stdout = """
    pattern: 31 ends, 3 rows
    selvedges: 0 ends on the left, 1 end on the right
    repeat: 3 ends, 3 rows
    shafts: 4 needed
    loose threads: 0 longer than 7 in each repeat and the selvedges
    threading: (1 2 3) x10 4
    lift 1: 0x9
    lift 2: 0x2
    lift 3: 0xc

    """
  with_tool(() => {
    expect run_command("--by-repeat --selvedge 0,1", input: input) == CommandResult { stdout }
  })
}

test "by repeat, a towel of just one repeat is written out" with scenarios {
  input = """
    #.##..#.
    .#.##..#
    #...###.
    .##..#.#

    """
  stdout = """
    pattern: 8 ends, 4 rows
    selvedges: 2 ends on the left, 2 ends on the right
    repeat: 4 ends, 4 rows
    shafts: 6 needed
    loose threads: 0 longer than 7 in each repeat and the selvedges
    threading: 1 2 3 4 5 6 1 2
    lift 1: 0x0d
    lift 2: 0x1a
    lift 3: 0x31
    lift 4: 0x26

    """
  with_tool(() => {
    expect run_command("--by-repeat --selvedge 2", input: input) == CommandResult { stdout }
  })
}

test "by repeat, the selvedges stay outside the brackets" with scenarios {
  input = """
    #.##..##..##..#.
    .#.##..##..##..#
    #...##..##..###.
    .##..##..##..#.#
    #.##..##..##..#.
    .#.##..##..##..#
    #...##..##..###.
    .##..##..##..#.#
    #.##..##..##..#.
    .#.##..##..##..#
    #...##..##..###.
    .##..##..##..#.#

    """
  stdout = """
    pattern: 16 ends, 12 rows
    selvedges: 2 ends on the left, 2 ends on the right
    repeat: 4 ends, 4 rows
    shafts: 6 needed
    loose threads: 0 longer than 7 in each repeat and the selvedges
    threading: 1 2 (3 4 5 6) x3 1 2
    lift 1: 0x0d
    lift 2: 0x1a
    lift 3: 0x31
    lift 4: 0x26
    lifts 1 to 4: 3 times

    """
  with_tool(() => {
    write_file("towel.txt", input)
    expect run_command("towel.txt --by-repeat --selvedge 2") == CommandResult { stdout }
  })
}

test "by repeat, ends that make just one repeat get no brackets" with scenarios {
  input = """
    #..
    .#.
    ..#
    #..
    .#.
    ..#
    #..
    .#.
    ..#

    """
  stdout = """
    pattern: 3 ends, 9 rows
    repeat: 3 ends, 3 rows
    shafts: 3 needed
    loose threads: 0 longer than 7 in each repeat
    threading: 1 2 3
    lift 1: 0x1
    lift 2: 0x2
    lift 3: 0x4
    lifts 1 to 3: 3 times

    """
  with_tool(() => {
    expect run_command("--by-repeat", input: input) == CommandResult { stdout }
  })
}

test "by repeat, a repeat may be one end and one row" with scenarios {
  input = """
    ###
    ###

    """
  stdout = """
    pattern: 3 ends, 2 rows
    repeat: 1 end, 1 row
    shafts: 1 needed
    loose threads: 2 longer than 7 in each repeat
    loose warp, end 1: never leaves the face
    loose weft, row 1: never leaves the back
    threading: (1) x3
    lift 1: 0x1
    lifts 1 to 1: 2 times

    """
  with_tool(() => {
    expect run_command("--by-repeat", input: input) == CommandResult { stdout }
  })
}

test "by repeat, proposed merges leave the shafts' numbers and the exit code as they are"
    with scenarios {
  input = """
    #.#.#.#.#.#.
    ##.#.###.#.#
    #.#.#.#.#.#.
    .#.#.#.#.#.#
    #.#.#.#.#.#.
    ##.#.###.#.#
    #.#.#.#.#.#.
    .#.#.#.#.#.#

    """
  stdout = """
    pattern: 12 ends, 8 rows
    repeat: 6 ends, 4 rows
    shafts: 3 needed, and the loom has 2
    merges: 1 proposed, changing 4 crossings and leaving 0 loose threads in each repeat
    merge shaft 3 into shaft 2: moves 2 ends, changes 4 crossings
    loose threads: 2 longer than 2 in each repeat
    loose warp, end 1: 3 long on the face from row 1
    loose weft, row 2: 3 long on the back from end 6, across the edge
    threading: (3 1 2 1 2 1) x2
    lift 1: 0x6
    lift 2: 0x5
    lift 3: 0x6
    lift 4: 0x1
    lifts 1 to 4: 2 times

    """
  stderr = "shafts: the loom has too few shafts; --accept-merges makes the draft fit\n"
  with_tool(() => {
    expect run_command("--by-repeat -s 2 --max-float 2", input: input)
      == CommandResult { exit_code: 1, stdout, stderr }
  })
}

test "by repeat, accepted merges keep the pattern's repeat" with scenarios {
  input = """
    #.#.#.#.#.#.#.#.#.
    ##.#.###.#.###.#.#
    #.#.#.#.#.#.#.#.#.
    .#.#.#.#.#.#.#.#.#
    #.#.#.#.#.#.#.#.#.
    ##.#.###.#.###.#.#
    #.#.#.#.#.#.#.#.#.
    .#.#.#.#.#.#.#.#.#

    """
  stdout = """
    pattern: 18 ends, 8 rows
    repeat: 6 ends, 4 rows
    shafts: 3 needed, and the loom has 2
    merges: 1 accepted, changing 6 crossings and leaving 0 loose threads in each repeat
    merge shaft 3 into shaft 2: moves 3 ends, changes 6 crossings
    loose threads: 0 longer than 7 in each repeat
    threading: (2 1 2 1 2 1) x3
    lift 1: 0x2
    lift 2: 0x1
    lift 3: 0x2
    lift 4: 0x1
    lifts 1 to 4: 2 times

    """
  with_tool(() => {
    expect run_command("--by-repeat -s 2 --accept-merges", input: input) == CommandResult { stdout }
  })
}

test "by repeat, the ends after a cropped body's last whole repeat are written out" with scenarios {
  (input, options, threading) = each(
    ("#..#..#.\n.#..#..#\n", "", "(1 2 3) x2 1 2"),
    ("#..#.\n.#..#\n", "", "1 2 3 1 2"),
    ("##.#.##\n#.#.#.#\n", "--selvedge 1", "1 (2 3) x2 2 1"),
    ("#.#.#.#.\n.#.#.#.#\n", "--selvedge 1,2", "1 (2 1) x2 2 1 2"),
  )
  with_tool(() => {
    expect run_command("--by-repeat --cropped {options}", input: input).stdout
      .contains("\nthreading: {threading}\n")
  })
}

test "by repeat, the rows after a cropped grid's last whole repeat keep their lines"
    with scenarios {
  (input, lifts) = each(
    ("#.\n.#\n#.\n.#\n#.\n", "lift 1: 0x1\nlift 2: 0x2\nlifts 1 to 2: 2 times\nlift 5: 0x1\n"),
    ("#.\n.#\n#.\n", "lift 1: 0x1\nlift 2: 0x2\nlift 3: 0x1\n"),
  )
  with_tool(() => {
    expect run_command("--by-repeat --cropped", input: input).stdout
      .ends_with("\nthreading: 1 2\n{lifts}")
  })
}

test "by repeat, a towel's accepted merges are counted out between its selvedges" with scenarios {
  input = """
    #.###########.
    .#.####.####.#
    #.#....#....#.
    .#.####.####.#
    #.#....#....#.
    .#.###..###..#

    """
  stdout = """
    pattern: 14 ends, 6 rows
    selvedges: 2 ends on the left, 2 ends on the right
    repeat: 5 ends, 6 rows
    shafts: 4 needed, and the loom has 3
    merges: 1 accepted, changing 2 crossings and leaving 1 loose thread in each repeat and the selvedges
    merge shaft 4 into shaft 3: moves 2 ends, changes 2 crossings
    loose threads: 1 longer than 7 in each repeat and the selvedges
    loose weft, row 1: 11 long on the back from end 3, at the selvedge
    threading: 1 2 (1 3 3 3 3) x2 1 2
    lift 1: 0x5
    lift 2: 0x6
    lift 3: 0x1
    lift 4: 0x6
    lift 5: 0x1
    lift 6: 0x6

    """
  with_tool(() => {
    expect run_command("--selvedge 2 -s 3 --accept-merges --by-repeat", input: input)
      == CommandResult { stdout }
  })
}

test "by repeat, the lifts may stop and start anywhere in a band of 64 rows" with scenarios {
  (rows, height) = each((3, 65), (63, 188), (64, 128), (64, 129), (65, 194), (100, 299))
  input = text_of(rebuilt(few_shaft_cells(9, height, 9, 1), no_selvedges, 9, rows))
  with_tool(() => {
    stdout = run_command("--cropped --by-repeat", input: input).stdout
    expect stdout.contains("\nlifts 1 to {rows}: ")
    expect stdout == plain_by_repeat(run_command("--cropped", input: input).stdout, no_selvedges)
  })
}
