// What --selvedge does.
import server/scenarios { CommandResult, run_command, write_file }
import ../main { refusal, with_tool }

test "the repeat is found between the selvedges" with scenarios {
  input = """
    #.##.##.##.#.
    .#.##.##.##.#
    #.#.##.##.##.
    .###.##.##..#
    #..##.##.###.
    .##.##.##.#.#

    """
  stdout = """
    pattern: 13 ends, 6 rows
    selvedges: 2 ends on the left, 2 ends on the right
    repeat: 3 ends, 6 rows
    shafts: 5 needed
    loose threads: 0 longer than 7 in each repeat and the selvedges
    threading: 1 2 3 4 5 3 4 5 3 4 5 1 2
    lift 1: 0x0d
    lift 2: 0x1a
    lift 3: 0x15
    lift 4: 0x0e
    lift 5: 0x19
    lift 6: 0x16

    """
  with_tool(() => {
    write_file("towel.txt", input)
    expect run_command("--selvedge 2 towel.txt") == CommandResult { stdout }
  })
}

test "merges and loose threads are reported for a towel" with scenarios {
  input = """
    #.#.#.#.#.#.#.#.#.#.#.
    .###################.#
    #.#.#.#.#.#.#.#.#.#.#.
    .#.#.#.#.#.#.#.#.#.#.#
    #.#.#...#.#...#.#...#.
    .#.#.#.#.#.#.#.#.#.#.#
    #..#.#.#.#.#.#.#.#.##.
    .#.#.#.#.#.#.#.#.#.#.#

    """
  stdout = """
    pattern: 22 ends, 8 rows
    selvedges: 2 ends on the left, 2 ends on the right
    repeat: 6 ends, 8 rows
    shafts: 5 needed, and the loom has 4
    merges: 1 proposed, changing 3 crossings and leaving 1 loose thread in each repeat and the selvedges
    merge shaft 5 into shaft 3: moves 3 ends, changes 3 crossings
    loose threads: 2 longer than 4 in each repeat and the selvedges
    loose warp, end 7: 5 long on the back from row 4
    loose weft, row 2: 19 long on the back from end 2, at the selvedge
    threading: 1 2 3 4 3 4 5 4 3 4 3 4 5 4 3 4 3 4 5 4 1 2
    lift 1: 0x15
    lift 2: 0x1e
    lift 3: 0x15
    lift 4: 0x0a
    lift 5: 0x05
    lift 6: 0x0a
    lift 7: 0x09
    lift 8: 0x0a

    """
  stderr = "shafts: the loom has too few shafts; --accept-merges makes the draft fit\n"
  with_tool(() => {
    expect run_command("--selvedge 2 --shafts 4 --max-float 4", input: input)
      == CommandResult { exit_code: 1, stdout, stderr }
  })
}

test "accepted merges move the body's ends onto the selvedges' shafts" with scenarios {
  input = """
    ##.#.#.#.#.
    .########.#
    ##.#.#.#.#.
    ..#.#.#.#.#
    ##...#...#.
    ..#.#.#.#.#
    #.#...#..#.
    ..#.#.#.#.#

    """
  stdout = """
    pattern: 11 ends, 8 rows
    selvedges: 1 end on the left, 2 ends on the right
    repeat: 4 ends, 8 rows
    shafts: 5 needed, and the loom has 2
    merges: 3 accepted, changing 12 crossings and leaving 0 loose threads in each repeat and the selvedges
    merge shaft 3 into shaft 1: moves 2 ends, changes 4 crossings
    merge shaft 4 into shaft 2: moves 2 ends, changes 2 crossings
    merge shaft 5 into shaft 1: moves 2 ends, changes 6 crossings
    loose threads: 0 longer than 2 in each repeat and the selvedges
    threading: 1 1 2 1 2 1 2 1 2 1 2
    lift 1: 0x1
    lift 2: 0x2
    lift 3: 0x1
    lift 4: 0x2
    lift 5: 0x1
    lift 6: 0x2
    lift 7: 0x1
    lift 8: 0x2

    """
  with_tool(() => {
    expect run_command("--selvedge 1,2 --shafts 2 --accept-merges --max-float 2", input: input)
      == CommandResult { stdout }
  })
}

test "no merge is made if the selvedges alone need more shafts than the loom has" with scenarios {
  input = """
    #.##..#.
    .#.##..#
    #...##..
    .##..###

    """
  stdout = """
    pattern: 8 ends, 4 rows
    selvedges: 2 ends on the left, 2 ends on the right
    repeat: 4 ends, 4 rows
    shafts: 6 needed, and the loom has 2
    merges: none possible, since the selvedges need 3 shafts
    loose threads: 0 longer than 7 in each repeat and the selvedges
    threading: 1 2 3 4 5 6 3 2
    lift 1: 0x0d
    lift 2: 0x1a
    lift 3: 0x31
    lift 4: 0x26

    """
  stderr =
    "shafts: the loom has too few shafts for the selvedges alone, which no merge may change\n"
  with_tool(() => {
    expect run_command("--selvedge 2 --shafts 2 --accept-merges", input: input)
      == CommandResult { exit_code: 1, stdout, stderr }
  })
}

test "a loose weft thread is listed once, and again where it meets a selvedge" with scenarios {
  input = """
    .####...#####...#####...###
    #....###.....###.....###..#

    """
  stdout = """
    pattern: 27 ends, 2 rows
    selvedges: 2 ends on the left, 1 end on the right
    repeat: 8 ends, 2 rows
    shafts: 3 needed
    loose threads: 8 longer than 2 in each repeat and the selvedges
    loose warp, end 27: never leaves the face
    loose weft, row 1: 4 long on the back from end 2, at the selvedge
    loose weft, row 1: 3 long on the face from end 6
    loose weft, row 1: 5 long on the back from end 9, across the edge
    loose weft, row 1: 3 long on the back from end 25, at the selvedge
    loose weft, row 2: 4 long on the face from end 2, at the selvedge
    loose weft, row 2: 3 long on the back from end 6
    loose weft, row 2: 5 long on the face from end 9, across the edge
    threading: 1 2 2 2 2 1 1 1 2 2 2 2 2 1 1 1 2 2 2 2 2 1 1 1 2 2 3
    lift 1: 0x6
    lift 2: 0x5

    """
  with_tool(() => {
    expect run_command("--selvedge 2,1 --max-float 2", input: input) == CommandResult { stdout }
  })
}

test "with empty selvedges the weft still stops at the first and last ends" with scenarios {
  input = """
    ###.#.##
    ...#.#..
    ########

    """
  stdout = """
    pattern: 8 ends, 3 rows
    selvedges: 0 ends on the left, 0 ends on the right
    repeat: 8 ends, 3 rows
    shafts: 2 needed
    loose threads: 3 longer than 2 in each repeat and the selvedges
    loose weft, row 1: 3 long on the back from end 1
    loose weft, row 2: 3 long on the face from end 1
    loose weft, row 3: never leaves the back
    threading: 1 1 1 2 1 2 1 1
    lift 1: 0x1
    lift 2: 0x2
    lift 3: 0x3

    """
  with_tool(() => {
    expect run_command("--selvedge 0 --max-float 2", input: input) == CommandResult { stdout }
  })
}

test "a weft that never leaves one side is flagged, however narrow the towel" with scenarios {
  with_tool(() => {
    expect run_command("--selvedge 1 --max-float {each(3, 100)}", input: "###\n...\n").stdout
      .contains("row 1: never leaves the back\nloose weft, row 2: never leaves the face\n")
  })
}

test "a cropped body may stop partway through its repeat" with scenarios {
  input = """
    #.#.##.##..#
    #.........#.
    ####.##.###.
    .#.##.##.#.#

    """
  stdout = """
    pattern: 12 ends, 4 rows
    selvedges: 2 ends on the left, 2 ends on the right
    repeat: 3 ends, 4 rows
    shafts: 5 needed
    loose threads: 4 longer than 2 in each repeat and the selvedges
    loose warp, end 1: 3 long on the face from row 1
    loose weft, row 2: 9 long on the face from end 2, at the selvedge
    loose weft, row 3: 4 long on the back from end 1, at the selvedge
    loose weft, row 3: 3 long on the back from end 9, at the selvedge
    threading: 1 2 3 2 4 3 2 4 3 2 5 4
    lift 1: 0x0d
    lift 2: 0x11
    lift 3: 0x17
    lift 4: 0x0a

    """
  with_tool(() => {
    expect run_command("--selvedge 2 --max-float 2 --cropped", input: input)
      == CommandResult { stdout }
  })
}

test "selvedges that leave no body are refused" with scenarios {
  with_tool(() => {
    expect run_command("--selvedge {each("3,1", "2", "0,4", "9,0")}", input: "#.#.\n.#.#\n")
      == refusal("the selvedges leave no body, since the pattern has a width of 4")
    expect run_command("--selvedge 2,1", input: "#.#.\n.#.#\n").exit_code == 0
  })
}

test "any other form of the selvedges is refused" with scenarios {
  with_tool(() => {
    run = run_command(
      "twill --selvedge {each("", "-1", "1,", "1,1,1", "x", "99999999999999999999")}"
    )
    expect run.exit_code == 2 and run.stdout.is_empty() and run.stderr.contains("--selvedge")
  })
}
