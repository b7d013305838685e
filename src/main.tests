// These tests run the real main on a simulated machine.
import sim
import tasks
import server/scenarios { CommandResult, run_command, start_command, write_file }
import ./floats { Float }
import ./plain { plain_by_repeat, plain_loose, plain_repeat, plain_report, rebuilt, tiled }
import ./printed { fields, number, weave_report }
import ./repeat { Repeat }
import ./samples { Cells, columns_of, text_of, few_shaft_cells, picture, plain_distance }
import ./selvedges { no_selvedges }

const point_twill = "##...#\n.##.##\n..###.\n#..#..\n"

fn with_tool(scene: fn()) {
  scenarios.run(main, autostart: false, files: [("twill", point_twill)], scene)
}

fn refusal(message: Str) -> CommandResult {
  CommandResult { exit_code: 2, stderr: "shafts: {message}\n" }
}

test "a pattern is drafted from a file or from standard input" with scenarios {
  stdout = """
    pattern: 6 ends, 4 rows
    repeat: 6 ends, 4 rows
    shafts: 4 needed
    loose threads: 0 longer than 7 in each repeat
    threading: 1 2 3 4 3 2
    lift 1: 0x3
    lift 2: 0x6
    lift 3: 0xc
    lift 4: 0x9

    """
  with_tool(() => {
    expect run_command("twill") == CommandResult { stdout }
    expect run_command("", input: point_twill.trim_end()) == CommandResult { stdout }
    expect run_command("-", input: "\u{feff}" + point_twill.replace("\n", "\r\n"))
      == CommandResult { stdout }
  })
}

test "only a cropped grid may stop partway through its repeat" with scenarios {
  input = "#.#.#\n.#.#.\n#.#.#\n.#.#.\n"
  with_tool(() => {
    expect run_command("", input: input).stdout.contains("repeat: 5 ends, 2 rows\n")
    expect run_command("--cropped", input: input).stdout.contains("repeat: 2 ends, 2 rows\n")
  })
}

test "loose threads are listed once for the repeat, and measured across its edge" with scenarios {
  input = "##.###.#\n#...#...\n#.#.#.#.\n"
  stdout = """
    pattern: 8 ends, 3 rows
    repeat: 4 ends, 3 rows
    shafts: 3 needed
    loose threads: 3 longer than 2 in each repeat
    loose warp, end 1: never leaves the face
    loose weft, row 1: 3 long on the back from end 4, across the edge
    loose weft, row 2: 3 long on the face from end 2
    threading: 1 2 3 2 1 2 3 2
    lift 1: 0x3
    lift 2: 0x1
    lift 3: 0x5

    """
  with_tool(() => {
    expect run_command("--max-float 2", input: input) == CommandResult { stdout }
    expect run_command("--max-float 0", input: input).exit_code == 2
  })
}

test "a limit may be longer than a word" with scenarios {
  input = "#".repeat(100) + ".\n" + ".".repeat(100) + "#\n"
  with_tool(() => {
    expect run_command("--max-float 99", input: input).stdout.contains("threads: 2 longer than 99 ")
    expect run_command("--max-float 100", input: input).stdout
      .contains("threads: 0 longer than 100 ")
  })
}

// A plain weave of 6 by 4, with a slip in the first end.
const slipped = "#.#.#.\n##.#.#\n#.#.#.\n.#.#.#\n"

test "too few shafts give merges, and the draft still weaves the pattern" with scenarios {
  stdout = """
    pattern: 6 ends, 4 rows
    repeat: 6 ends, 4 rows
    shafts: 3 needed, and the loom has 2
    merges: 1 proposed, changing 1 crossing and leaving 0 loose threads in each repeat
    merge shaft 3 into shaft 2: moves 1 end, changes 1 crossing
    loose threads: 2 longer than 2 in each repeat
    loose warp, end 1: 3 long on the face from row 1
    loose weft, row 2: 3 long on the back from end 6, across the edge
    threading: 3 1 2 1 2 1
    lift 1: 0x6
    lift 2: 0x5
    lift 3: 0x6
    lift 4: 0x1

    """
  stderr = "shafts: the loom has too few shafts; --accept-merges makes the draft fit\n"
  with_tool(() => {
    expect run_command("--shafts 2 --max-float 2", input: slipped)
      == CommandResult { exit_code: 1, stdout, stderr }
    expect run_command("--shafts 0", input: slipped).exit_code == 2
  })
}

test "accepted merges give a draft that fits, and the loose threads of its cloth" with scenarios {
  stdout = """
    pattern: 6 ends, 4 rows
    repeat: 6 ends, 4 rows
    shafts: 3 needed, and the loom has 2
    merges: 1 accepted, changing 1 crossing and leaving 0 loose threads in each repeat
    merge shaft 3 into shaft 2: moves 1 end, changes 1 crossing
    loose threads: 0 longer than 2 in each repeat
    threading: 2 1 2 1 2 1
    lift 1: 0x2
    lift 2: 0x1
    lift 3: 0x2
    lift 4: 0x1

    """
  with_tool(() => {
    expect run_command("-s 2 --max-float 2 --accept-merges", input: slipped)
      == CommandResult { stdout }
    expect run_command("--accept-merges", input: slipped).exit_code == 2
  })
}

test "a loose thread that a merge would make is foretold, and then flagged" with scenarios {
  input = "#.#.#.\n.#.#.#\n##.###\n"
  with_tool(() => {
    proposed = run_command("-s 2 --max-float 5", input: input).stdout
    expect proposed.contains("leaving 1 loose thread in") and proposed.contains("loose threads: 0 ")
    expect run_command("-s 2 --max-float 5 --accept-merges", input: input).stdout
      .contains("loose weft, row 3: never leaves the back\n")
  })
}

test "the repeat is found between the selvedges" with scenarios {
  input = """
    #.##.##.##.#.
    .#.##.##.##.#
    #.#.##.##.##.
    .###.##.##..#
    #..##.##.###.
    .##.##.##.#.#

    """
  stdout = """
    pattern: 13 ends, 6 rows
    selvedges: 2 ends on the left, 2 ends on the right
    repeat: 3 ends, 6 rows
    shafts: 5 needed
    loose threads: 0 longer than 7 in each repeat and the selvedges
    threading: 1 2 3 4 5 3 4 5 3 4 5 1 2
    lift 1: 0x0d
    lift 2: 0x1a
    lift 3: 0x15
    lift 4: 0x0e
    lift 5: 0x19
    lift 6: 0x16

    """
  with_tool(() => {
    write_file("towel.txt", input)
    expect run_command("--selvedge 2 towel.txt") == CommandResult { stdout }
  })
}

test "merges and loose threads are reported for a towel" with scenarios {
  input = """
    #.#.#.#.#.#.#.#.#.#.#.
    .###################.#
    #.#.#.#.#.#.#.#.#.#.#.
    .#.#.#.#.#.#.#.#.#.#.#
    #.#.#...#.#...#.#...#.
    .#.#.#.#.#.#.#.#.#.#.#
    #..#.#.#.#.#.#.#.#.##.
    .#.#.#.#.#.#.#.#.#.#.#

    """
  stdout = """
    pattern: 22 ends, 8 rows
    selvedges: 2 ends on the left, 2 ends on the right
    repeat: 6 ends, 8 rows
    shafts: 5 needed, and the loom has 4
    merges: 1 proposed, changing 3 crossings and leaving 1 loose thread in each repeat and the selvedges
    merge shaft 5 into shaft 3: moves 3 ends, changes 3 crossings
    loose threads: 2 longer than 4 in each repeat and the selvedges
    loose warp, end 7: 5 long on the back from row 4
    loose weft, row 2: 19 long on the back from end 2, at the selvedge
    threading: 1 2 3 4 3 4 5 4 3 4 3 4 5 4 3 4 3 4 5 4 1 2
    lift 1: 0x15
    lift 2: 0x1e
    lift 3: 0x15
    lift 4: 0x0a
    lift 5: 0x05
    lift 6: 0x0a
    lift 7: 0x09
    lift 8: 0x0a

    """
  stderr = "shafts: the loom has too few shafts; --accept-merges makes the draft fit\n"
  with_tool(() => {
    expect run_command("--selvedge 2 --shafts 4 --max-float 4", input: input)
      == CommandResult { exit_code: 1, stdout, stderr }
  })
}

test "accepted merges move the body's ends onto the selvedges' shafts" with scenarios {
  input = """
    ##.#.#.#.#.
    .########.#
    ##.#.#.#.#.
    ..#.#.#.#.#
    ##...#...#.
    ..#.#.#.#.#
    #.#...#..#.
    ..#.#.#.#.#

    """
  stdout = """
    pattern: 11 ends, 8 rows
    selvedges: 1 end on the left, 2 ends on the right
    repeat: 4 ends, 8 rows
    shafts: 5 needed, and the loom has 2
    merges: 3 accepted, changing 12 crossings and leaving 0 loose threads in each repeat and the selvedges
    merge shaft 3 into shaft 1: moves 2 ends, changes 4 crossings
    merge shaft 4 into shaft 2: moves 2 ends, changes 2 crossings
    merge shaft 5 into shaft 1: moves 2 ends, changes 6 crossings
    loose threads: 0 longer than 2 in each repeat and the selvedges
    threading: 1 1 2 1 2 1 2 1 2 1 2
    lift 1: 0x1
    lift 2: 0x2
    lift 3: 0x1
    lift 4: 0x2
    lift 5: 0x1
    lift 6: 0x2
    lift 7: 0x1
    lift 8: 0x2

    """
  with_tool(() => {
    expect run_command("--selvedge 1,2 --shafts 2 --accept-merges --max-float 2", input: input)
      == CommandResult { stdout }
  })
}

test "no merge is made if the selvedges alone need more shafts than the loom has" with scenarios {
  input = """
    #.##..#.
    .#.##..#
    #...##..
    .##..###

    """
  stdout = """
    pattern: 8 ends, 4 rows
    selvedges: 2 ends on the left, 2 ends on the right
    repeat: 4 ends, 4 rows
    shafts: 6 needed, and the loom has 2
    merges: none possible, since the selvedges need 3 shafts
    loose threads: 0 longer than 7 in each repeat and the selvedges
    threading: 1 2 3 4 5 6 3 2
    lift 1: 0x0d
    lift 2: 0x1a
    lift 3: 0x31
    lift 4: 0x26

    """
  stderr =
    "shafts: the loom has too few shafts for the selvedges alone, which no merge may change\n"
  with_tool(() => {
    expect run_command("--selvedge 2 --shafts 2 --accept-merges", input: input)
      == CommandResult { exit_code: 1, stdout, stderr }
  })
}

test "a loose weft thread is listed once, and again where it meets a selvedge" with scenarios {
  input = """
    .####...#####...#####...###
    #....###.....###.....###..#

    """
  stdout = """
    pattern: 27 ends, 2 rows
    selvedges: 2 ends on the left, 1 end on the right
    repeat: 8 ends, 2 rows
    shafts: 3 needed
    loose threads: 8 longer than 2 in each repeat and the selvedges
    loose warp, end 27: never leaves the face
    loose weft, row 1: 4 long on the back from end 2, at the selvedge
    loose weft, row 1: 3 long on the face from end 6
    loose weft, row 1: 5 long on the back from end 9, across the edge
    loose weft, row 1: 3 long on the back from end 25, at the selvedge
    loose weft, row 2: 4 long on the face from end 2, at the selvedge
    loose weft, row 2: 3 long on the back from end 6
    loose weft, row 2: 5 long on the face from end 9, across the edge
    threading: 1 2 2 2 2 1 1 1 2 2 2 2 2 1 1 1 2 2 2 2 2 1 1 1 2 2 3
    lift 1: 0x6
    lift 2: 0x5

    """
  with_tool(() => {
    expect run_command("--selvedge 2,1 --max-float 2", input: input) == CommandResult { stdout }
  })
}

test "with empty selvedges the weft still stops at the first and last ends" with scenarios {
  input = """
    ###.#.##
    ...#.#..
    ########

    """
  stdout = """
    pattern: 8 ends, 3 rows
    selvedges: 0 ends on the left, 0 ends on the right
    repeat: 8 ends, 3 rows
    shafts: 2 needed
    loose threads: 3 longer than 2 in each repeat and the selvedges
    loose weft, row 1: 3 long on the back from end 1
    loose weft, row 2: 3 long on the face from end 1
    loose weft, row 3: never leaves the back
    threading: 1 1 1 2 1 2 1 1
    lift 1: 0x1
    lift 2: 0x2
    lift 3: 0x3

    """
  with_tool(() => {
    expect run_command("--selvedge 0 --max-float 2", input: input) == CommandResult { stdout }
  })
}

test "a weft that never leaves one side is flagged, however narrow the towel" with scenarios {
  with_tool(() => {
    expect run_command("--selvedge 1 --max-float {each(3, 100)}", input: "###\n...\n").stdout
      .contains("row 1: never leaves the back\nloose weft, row 2: never leaves the face\n")
  })
}

test "a cropped body may stop partway through its repeat" with scenarios {
  input = """
    #.#.##.##..#
    #.........#.
    ####.##.###.
    .#.##.##.#.#

    """
  stdout = """
    pattern: 12 ends, 4 rows
    selvedges: 2 ends on the left, 2 ends on the right
    repeat: 3 ends, 4 rows
    shafts: 5 needed
    loose threads: 4 longer than 2 in each repeat and the selvedges
    loose warp, end 1: 3 long on the face from row 1
    loose weft, row 2: 9 long on the face from end 2, at the selvedge
    loose weft, row 3: 4 long on the back from end 1, at the selvedge
    loose weft, row 3: 3 long on the back from end 9, at the selvedge
    threading: 1 2 3 2 4 3 2 4 3 2 5 4
    lift 1: 0x0d
    lift 2: 0x11
    lift 3: 0x17
    lift 4: 0x0a

    """
  with_tool(() => {
    expect run_command("--selvedge 2 --max-float 2 --cropped", input: input)
      == CommandResult { stdout }
  })
}

test "selvedges that leave no body are refused" with scenarios {
  with_tool(() => {
    expect run_command("--selvedge {each("3,1", "2", "0,4", "9,0")}", input: "#.#.\n.#.#\n")
      == refusal("the selvedges leave no body, since the pattern has a width of 4")
    expect run_command("--selvedge 2,1", input: "#.#.\n.#.#\n").exit_code == 0
  })
}

test "any other form of the selvedges is refused" with scenarios {
  with_tool(() => {
    run = run_command(
      "twill --selvedge {each("", "-1", "1,", "1,1,1", "x", "99999999999999999999")}"
    )
    expect run.exit_code == 2 and run.stdout.is_empty() and run.stderr.contains("--selvedge")
  })
}

test "by repeat, rows that make just one repeat get no count" with scenarios {
  input = """
    #..#..#..#..#..#..#..#..#..#..#
    .#..#..#..#..#..#..#..#..#..#..
    ..#..#..#..#..#..#..#..#..#..##

    """
  stdout = """
    pattern: 31 ends, 3 rows
    selvedges: 0 ends on the left, 1 end on the right
    repeat: 3 ends, 3 rows
    shafts: 4 needed
    loose threads: 0 longer than 7 in each repeat and the selvedges
    threading: (1 2 3) x10 4
    lift 1: 0x9
    lift 2: 0x2
    lift 3: 0xc

    """
  with_tool(() => {
    expect run_command("--by-repeat --selvedge 0,1", input: input) == CommandResult { stdout }
  })
}

test "by repeat, a towel of just one repeat is written out" with scenarios {
  input = """
    #.##..#.
    .#.##..#
    #...###.
    .##..#.#

    """
  stdout = """
    pattern: 8 ends, 4 rows
    selvedges: 2 ends on the left, 2 ends on the right
    repeat: 4 ends, 4 rows
    shafts: 6 needed
    loose threads: 0 longer than 7 in each repeat and the selvedges
    threading: 1 2 3 4 5 6 1 2
    lift 1: 0x0d
    lift 2: 0x1a
    lift 3: 0x31
    lift 4: 0x26

    """
  with_tool(() => {
    expect run_command("--by-repeat --selvedge 2", input: input) == CommandResult { stdout }
  })
}

test "by repeat, the threading and the lifts are each written once and counted" with scenarios {
  input = """
    ##..##..##..
    .##..##..##.
    ..##..##..##
    #..##..##..#
    ##..##..##..
    .##..##..##.
    ..##..##..##
    #..##..##..#

    """
  stdout = """
    pattern: 12 ends, 8 rows
    repeat: 4 ends, 4 rows
    shafts: 4 needed
    loose threads: 0 longer than 7 in each repeat
    threading: (1 2 3 4) x3
    lift 1: 0x3
    lift 2: 0x6
    lift 3: 0xc
    lift 4: 0x9
    lifts 1 to 4: 2 times

    """
  with_tool(() => {
    expect run_command("--by-repeat", input: input) == CommandResult { stdout }
  })
}

test "by repeat, the selvedges stay outside the brackets" with scenarios {
  input = """
    #.##..##..##..#.
    .#.##..##..##..#
    #...##..##..###.
    .##..##..##..#.#
    #.##..##..##..#.
    .#.##..##..##..#
    #...##..##..###.
    .##..##..##..#.#
    #.##..##..##..#.
    .#.##..##..##..#
    #...##..##..###.
    .##..##..##..#.#

    """
  stdout = """
    pattern: 16 ends, 12 rows
    selvedges: 2 ends on the left, 2 ends on the right
    repeat: 4 ends, 4 rows
    shafts: 6 needed
    loose threads: 0 longer than 7 in each repeat and the selvedges
    threading: 1 2 (3 4 5 6) x3 1 2
    lift 1: 0x0d
    lift 2: 0x1a
    lift 3: 0x31
    lift 4: 0x26
    lifts 1 to 4: 3 times

    """
  with_tool(() => {
    write_file("towel.txt", input)
    expect run_command("towel.txt --by-repeat --selvedge 2") == CommandResult { stdout }
  })
}

test "by repeat, ends that make just one repeat get no brackets" with scenarios {
  input = """
    #..
    .#.
    ..#
    #..
    .#.
    ..#
    #..
    .#.
    ..#

    """
  stdout = """
    pattern: 3 ends, 9 rows
    repeat: 3 ends, 3 rows
    shafts: 3 needed
    loose threads: 0 longer than 7 in each repeat
    threading: 1 2 3
    lift 1: 0x1
    lift 2: 0x2
    lift 3: 0x4
    lifts 1 to 3: 3 times

    """
  with_tool(() => {
    expect run_command("--by-repeat", input: input) == CommandResult { stdout }
  })
}

test "by repeat, a repeat may be one end and one row" with scenarios {
  input = """
    ###
    ###

    """
  stdout = """
    pattern: 3 ends, 2 rows
    repeat: 1 end, 1 row
    shafts: 1 needed
    loose threads: 2 longer than 7 in each repeat
    loose warp, end 1: never leaves the face
    loose weft, row 1: never leaves the back
    threading: (1) x3
    lift 1: 0x1
    lifts 1 to 1: 2 times

    """
  with_tool(() => {
    expect run_command("--by-repeat", input: input) == CommandResult { stdout }
  })
}

test "by repeat, proposed merges leave the shafts' numbers and the exit code as they are"
    with scenarios {
  input = """
    #.#.#.#.#.#.
    ##.#.###.#.#
    #.#.#.#.#.#.
    .#.#.#.#.#.#
    #.#.#.#.#.#.
    ##.#.###.#.#
    #.#.#.#.#.#.
    .#.#.#.#.#.#

    """
  stdout = """
    pattern: 12 ends, 8 rows
    repeat: 6 ends, 4 rows
    shafts: 3 needed, and the loom has 2
    merges: 1 proposed, changing 4 crossings and leaving 0 loose threads in each repeat
    merge shaft 3 into shaft 2: moves 2 ends, changes 4 crossings
    loose threads: 2 longer than 2 in each repeat
    loose warp, end 1: 3 long on the face from row 1
    loose weft, row 2: 3 long on the back from end 6, across the edge
    threading: (3 1 2 1 2 1) x2
    lift 1: 0x6
    lift 2: 0x5
    lift 3: 0x6
    lift 4: 0x1
    lifts 1 to 4: 2 times

    """
  stderr = "shafts: the loom has too few shafts; --accept-merges makes the draft fit\n"
  with_tool(() => {
    expect run_command("--by-repeat -s 2 --max-float 2", input: input)
      == CommandResult { exit_code: 1, stdout, stderr }
  })
}

test "by repeat, accepted merges keep the pattern's repeat" with scenarios {
  input = """
    #.#.#.#.#.#.#.#.#.
    ##.#.###.#.###.#.#
    #.#.#.#.#.#.#.#.#.
    .#.#.#.#.#.#.#.#.#
    #.#.#.#.#.#.#.#.#.
    ##.#.###.#.###.#.#
    #.#.#.#.#.#.#.#.#.
    .#.#.#.#.#.#.#.#.#

    """
  stdout = """
    pattern: 18 ends, 8 rows
    repeat: 6 ends, 4 rows
    shafts: 3 needed, and the loom has 2
    merges: 1 accepted, changing 6 crossings and leaving 0 loose threads in each repeat
    merge shaft 3 into shaft 2: moves 3 ends, changes 6 crossings
    loose threads: 0 longer than 7 in each repeat
    threading: (2 1 2 1 2 1) x3
    lift 1: 0x2
    lift 2: 0x1
    lift 3: 0x2
    lift 4: 0x1
    lifts 1 to 4: 2 times

    """
  with_tool(() => {
    expect run_command("--by-repeat -s 2 --accept-merges", input: input) == CommandResult { stdout }
  })
}

test "by repeat, the ends after a cropped body's last whole repeat are written out" with scenarios {
  (input, options, threading) = each(
    ("#..#..#.\n.#..#..#\n", "", "(1 2 3) x2 1 2"),
    ("#..#.\n.#..#\n", "", "1 2 3 1 2"),
    ("##.#.##\n#.#.#.#\n", "--selvedge 1", "1 (2 3) x2 2 1"),
    ("#.#.#.#.\n.#.#.#.#\n", "--selvedge 1,2", "1 (2 1) x2 2 1 2"),
  )
  with_tool(() => {
    expect run_command("--by-repeat --cropped {options}", input: input).stdout
      .contains("\nthreading: {threading}\n")
  })
}

test "by repeat, the rows after a cropped grid's last whole repeat keep their lines"
    with scenarios {
  (input, lifts) = each(
    ("#.\n.#\n#.\n.#\n#.\n", "lift 1: 0x1\nlift 2: 0x2\nlifts 1 to 2: 2 times\nlift 5: 0x1\n"),
    ("#.\n.#\n#.\n", "lift 1: 0x1\nlift 2: 0x2\nlift 3: 0x1\n"),
  )
  with_tool(() => {
    expect run_command("--by-repeat --cropped", input: input).stdout
      .ends_with("\nthreading: 1 2\n{lifts}")
  })
}

test "warp is measured across a cropped grid's join" with scenarios {
  input = """
    #.#.#
    #.#.#
    #.#.#
    #.#.#
    .#.#.
    #.#.#
    .#.#.
    #.#.#
    #.#.#
    #.#.#
    #.#.#

    """
  stdout = """
    pattern: 5 ends, 11 rows
    repeat: 2 ends, 7 rows
    shafts: 2 needed
    loose threads: 2 longer than 7 in each repeat
    loose warp, end 1: 8 long on the face from row 8, across the join
    loose warp, end 2: 8 long on the back from row 8, across the join
    threading: 1 2 1 2 1
    lift 1: 0x1
    lift 2: 0x1
    lift 3: 0x1
    lift 4: 0x1
    lift 5: 0x2
    lift 6: 0x1
    lift 7: 0x2
    lift 8: 0x1
    lift 9: 0x1
    lift 10: 0x1
    lift 11: 0x1

    """
  with_tool(() => {
    expect run_command("--cropped", input: input) == CommandResult { stdout }
  })
}

test "weft is measured across a cropped grid's join" with scenarios {
  input = """
    ####.#.####
    ....#.#....

    """
  stdout = """
    pattern: 11 ends, 2 rows
    repeat: 7 ends, 2 rows
    shafts: 2 needed
    loose threads: 2 longer than 7 in each repeat
    loose weft, row 1: 8 long on the back from end 8, across the join
    loose weft, row 2: 8 long on the face from end 8, across the join
    threading: 1 1 1 1 2 1 2 1 1 1 1
    lift 1: 0x1
    lift 2: 0x2

    """
  with_tool(() => {
    expect run_command("--cropped", input: input) == CommandResult { stdout }
  })
}

test "a twill's leftover row makes loose warp at the join" with scenarios {
  input = """
    ##..
    .##.
    ..##
    #..#
    ##..
    .##.
    ..##
    #..#
    ##..

    """
  stdout = """
    pattern: 4 ends, 9 rows
    repeat: 4 ends, 4 rows
    shafts: 4 needed
    loose threads: 4 longer than 2 in each repeat
    loose warp, end 1: 3 long on the face from row 8, across the join
    loose warp, end 2: 3 long on the face from row 9, across the join
    loose warp, end 3: 3 long on the back from row 8, across the join
    loose warp, end 4: 3 long on the back from row 9, across the join
    threading: 1 2 3 4
    lift 1: 0x3
    lift 2: 0x6
    lift 3: 0xc
    lift 4: 0x9
    lifts 1 to 4: 2 times
    lift 9: 0x3

    """
  with_tool(() => {
    expect run_command("--cropped --by-repeat --max-float 2", input: input)
      == CommandResult { stdout }
  })
}

test "between selvedges, only the warp is measured across the join" with scenarios {
  input = """
    #.##..##..##
    .#.##..##...
    #...##..##.#
    .##..##..##.
    #.##..##..##
    .#.##..##...
    #...##..##.#
    .##..##..##.
    #.##..##..##

    """
  stdout = """
    pattern: 12 ends, 9 rows
    selvedges: 2 ends on the left, 1 end on the right
    repeat: 4 ends, 4 rows
    shafts: 6 needed
    loose threads: 6 longer than 2 in each repeat and the selvedges
    loose warp, end 3: 3 long on the face from row 8, across the join
    loose warp, end 4: 3 long on the face from row 9, across the join
    loose warp, end 5: 3 long on the back from row 8, across the join
    loose warp, end 6: 3 long on the back from row 9, across the join
    loose weft, row 2: 3 long on the face from end 10, at the selvedge
    loose weft, row 3: 3 long on the face from end 2, at the selvedge
    threading: 1 2 (3 4 5 6) x2 3 1
    lift 1: 0x0d
    lift 2: 0x1a
    lift 3: 0x31
    lift 4: 0x26
    lifts 1 to 4: 2 times
    lift 9: 0x0d

    """
  with_tool(() => {
    expect run_command("--cropped --max-float 2 --selvedge 2,1 --by-repeat", input: input)
      == CommandResult { stdout }
  })
}

test "proposed merges count the loose threads that they'd leave at the join" with scenarios {
  input = """
    #.#.#.
    ####.#
    .#.#.#
    #.#.#.
    .#.#.#
    #.#.#.
    ####.#
    .#.#.#
    #.#.#.
    .#.#.#
    #.#.#.
    ####.#

    """
  stdout = """
    pattern: 6 ends, 12 rows
    repeat: 6 ends, 5 rows
    shafts: 3 needed, and the loom has 2
    merges: 1 proposed, changing 3 crossings and leaving 4 loose threads in each repeat
    merge shaft 3 into shaft 1: moves 1 end, changes 3 crossings
    loose threads: 3 longer than 3 in each repeat
    loose warp, end 1: 4 long on the face from row 11, across the join
    loose warp, end 3: 4 long on the face from row 11, across the join
    loose weft, row 2: 5 long on the back from end 6, across the edge
    threading: 1 2 1 2 3 2
    lift 1: 0x5
    lift 2: 0x3
    lift 3: 0x2
    lift 4: 0x5
    lift 5: 0x2
    lift 6: 0x5
    lift 7: 0x3
    lift 8: 0x2
    lift 9: 0x5
    lift 10: 0x2
    lift 11: 0x5
    lift 12: 0x3

    """
  stderr = "shafts: the loom has too few shafts; --accept-merges makes the draft fit\n"
  with_tool(() => {
    expect run_command("--cropped -s 2 --max-float 3", input: input)
      == CommandResult { exit_code: 1, stdout, stderr }
  })
}

test "after merges are accepted, the threads at the join are the merged cloth's" with scenarios {
  input = """
    #.#.#.
    ####.#
    .#.#.#
    #.#.#.
    .#.#.#
    #.#.#.
    ####.#
    .#.#.#
    #.#.#.
    .#.#.#
    #.#.#.
    ####.#

    """
  stdout = """
    pattern: 6 ends, 12 rows
    repeat: 6 ends, 5 rows
    shafts: 3 needed, and the loom has 2
    merges: 1 accepted, changing 3 crossings and leaving 4 loose threads in each repeat
    merge shaft 3 into shaft 1: moves 1 end, changes 3 crossings
    loose threads: 4 longer than 3 in each repeat
    loose warp, end 1: 4 long on the face from row 11, across the join
    loose warp, end 3: 4 long on the face from row 11, across the join
    loose warp, end 5: 4 long on the face from row 11, across the join
    loose weft, row 2: never leaves the back
    threading: 1 2 1 2 1 2
    lift 1: 0x1
    lift 2: 0x3
    lift 3: 0x2
    lift 4: 0x1
    lift 5: 0x2
    lift 6: 0x1
    lift 7: 0x3
    lift 8: 0x2
    lift 9: 0x1
    lift 10: 0x2
    lift 11: 0x1
    lift 12: 0x3

    """
  with_tool(() => {
    expect run_command("--cropped -s 2 --max-float 3 --accept-merges", input: input)
      == CommandResult { stdout }
  })
}

test "a thread at the join follows its end's other lines, unless it never changes sides"
    with scenarios {
  input = """
    #.#
    #.#
    #..
    #.#
    ###
    #.#
    #.#

    """
  stdout = """
    pattern: 3 ends, 7 rows
    repeat: 3 ends, 5 rows
    shafts: 3 needed
    loose threads: 6 longer than 2 in each repeat
    loose warp, end 1: never leaves the face
    loose warp, end 2: 4 long on the back from row 1
    loose warp, end 2: 6 long on the back from row 6, across the join
    loose warp, end 3: 4 long on the face from row 4, across the edge
    loose warp, end 3: 6 long on the face from row 4, across the join
    loose weft, row 5: never leaves the back
    threading: 1 2 3
    lift 1: 0x5
    lift 2: 0x5
    lift 3: 0x1
    lift 4: 0x5
    lift 5: 0x7
    lift 6: 0x5
    lift 7: 0x5

    """
  with_tool(() => {
    expect run_command("--cropped --max-float 2", input: input) == CommandResult { stdout }
  })
}

test "a text may mix its marks, and have a byte-order mark, CR LF and blank lines at its end"
    with scenarios {
  input = "\u{feff}X1-0\r\n.x#-\r\n0-1X\r\n#0.x\r\n\r\n\r\n"
  stdout = """
    pattern: 4 ends, 4 rows
    repeat: 4 ends, 4 rows
    shafts: 4 needed
    loose threads: 0 longer than 7 in each repeat
    threading: 1 2 3 4
    lift 1: 0x3
    lift 2: 0x6
    lift 3: 0xc
    lift 4: 0x9

    """
  with_tool(() => {
    expect run_command("-", input: input) == CommandResult { stdout }
  })
}

test "accepting merges changes nothing if the loom has enough shafts" with scenarios {
  stdout = """
    pattern: 6 ends, 3 rows
    repeat: 6 ends, 3 rows
    shafts: 5 needed, and the loom has 5
    loose threads: 1 longer than 7 in each repeat
    loose warp, end 1: never leaves the back
    threading: 1 2 3 4 3 5
    lift 1: 0x1a
    lift 2: 0x06
    lift 3: 0x14

    """
  with_tool(() => {
    write_file("border.pbm", "P4\n# a border\n6 3\nWk/")
    expect run_command("border.pbm --shafts 5 --accept-merges") == CommandResult { stdout }
  })
}

test "a lift word for 66 shafts has 17 digits" with scenarios {
  input = """
    ...............................................................###
    ...............................################################...
    ...............################................################...
    .......########........########........########........########...
    ...####....####....####....####....####....####....####....####...
    .##..##..##..##..##..##..##..##..##..##..##..##..##..##..##..##..#
    #.#.#.#.#.#.#.#.#.#.#.#.#.#.#.#.#.#.#.#.#.#.#.#.#.#.#.#.#.#.#.#.#.

    """
  stdout = """
    pattern: 66 ends, 7 rows
    repeat: 66 ends, 7 rows
    shafts: 66 needed
    loose threads: 0 longer than 70 in each repeat
    threading: 1 2 3 4 5 6 7 8 9 10 11 12 13 14 15 16 17 18 19 20 21 22 23 24 25 26 27 28 29 30 31 32 33 34 35 36 37 38 39 40 41 42 43 44 45 46 47 48 49 50 51 52 53 54 55 56 57 58 59 60 61 62 63 64 65 66
    lift 1: 0x38000000000000000
    lift 2: 0x07fffffff80000000
    lift 3: 0x07fff80007fff8000
    lift 4: 0x07f807f807f807f80
    lift 5: 0x07878787878787878
    lift 6: 0x26666666666666666
    lift 7: 0x15555555555555555

    """
  with_tool(() => {
    expect run_command("--max-float 70", input: input) == CommandResult { stdout }
  })
}

test "a thread that changes sides just at the join is flagged at its length in the repeat"
    with scenarios {
  input = """
    #.
    #.
    .#
    .#
    #.
    #.
    #.
    .#
    .#

    """
  stdout = """
    pattern: 2 ends, 9 rows
    repeat: 2 ends, 5 rows
    shafts: 2 needed
    loose threads: 2 longer than 2 in each repeat
    loose warp, end 1: 3 long on the face from row 5, across the edge
    loose warp, end 2: 3 long on the back from row 5, across the edge
    threading: 1 2
    lift 1: 0x1
    lift 2: 0x1
    lift 3: 0x2
    lift 4: 0x2
    lift 5: 0x1
    lift 6: 0x1
    lift 7: 0x1
    lift 8: 0x2
    lift 9: 0x2

    """
  with_tool(() => {
    expect run_command("--cropped --max-float 2", input: input) == CommandResult { stdout }
  })
}

test "a grid that's cropped both ways has its warp and its weft measured across the join"
    with scenarios {
  input = """
    ##..##..#
    .##..##..
    ..##..##.
    #..##..##
    ##..##..#
    .##..##..
    ..##..##.
    #..##..##
    ##..##..#

    """
  stdout = """
    pattern: 9 ends, 9 rows
    repeat: 4 ends, 4 rows
    shafts: 4 needed
    loose threads: 8 longer than 2 in each repeat
    loose warp, end 1: 3 long on the face from row 8, across the join
    loose warp, end 2: 3 long on the face from row 9, across the join
    loose warp, end 3: 3 long on the back from row 8, across the join
    loose warp, end 4: 3 long on the back from row 9, across the join
    loose weft, row 1: 3 long on the back from end 9, across the join
    loose weft, row 2: 3 long on the face from end 8, across the join
    loose weft, row 3: 3 long on the face from end 9, across the join
    loose weft, row 4: 3 long on the back from end 8, across the join
    threading: (1 2 3 4) x2 1
    lift 1: 0x3
    lift 2: 0x6
    lift 3: 0xc
    lift 4: 0x9
    lifts 1 to 4: 2 times
    lift 9: 0x3

    """
  with_tool(() => {
    expect run_command("--cropped --max-float 2 --by-repeat", input: input)
      == CommandResult { stdout }
  })
}

test "by repeat, a towel's accepted merges are counted out between its selvedges" with scenarios {
  input = """
    #.###########.
    .#.####.####.#
    #.#....#....#.
    .#.####.####.#
    #.#....#....#.
    .#.###..###..#

    """
  stdout = """
    pattern: 14 ends, 6 rows
    selvedges: 2 ends on the left, 2 ends on the right
    repeat: 5 ends, 6 rows
    shafts: 4 needed, and the loom has 3
    merges: 1 accepted, changing 2 crossings and leaving 1 loose thread in each repeat and the selvedges
    merge shaft 4 into shaft 3: moves 2 ends, changes 2 crossings
    loose threads: 1 longer than 7 in each repeat and the selvedges
    loose weft, row 1: 11 long on the back from end 3, at the selvedge
    threading: 1 2 (1 3 3 3 3) x2 1 2
    lift 1: 0x5
    lift 2: 0x6
    lift 3: 0x1
    lift 4: 0x6
    lift 5: 0x1
    lift 6: 0x6

    """
  with_tool(() => {
    expect run_command("--selvedge 2 -s 3 --accept-merges --by-repeat", input: input)
      == CommandResult { stdout }
  })
}

test "a blank line between rows is refused" with scenarios {
  with_tool(() => {
    expect run_command("", input: "#.#.\n\n.#.#\n")
      == refusal("line 2 is blank, and more rows follow it")
  })
}

test "merges can't be accepted without a number of shafts" with scenarios {
  with_tool(() => {
    run = run_command("--accept-merges", input: "#.#.\n.#.#\n")
    expect run.exit_code == 2 and run.stdout.is_empty() and run.stderr.contains("--shafts")
  })
}

fn check_printed_draft(cells: Cells, loom: Int, accepts: Bool) {
  run = run_command(
    "-s {loom}{if accepts { " --accept-merges" } else { "" }}",
    input: text_of(cells),
  )
  needed = Set.of(columns_of(cells)).size
  expect run.exit_code == if needed > loom and not accepts { 1 } else { 0 }

  stated = fields(run.stdout, "merge shaft ").map(merge => number(merge[8]))
  expect stated.size == max(needed - loom, 0)
  woven = weave_report(run.stdout)
  if accepts {
    expect woven.size == cells.size and woven[0].size == cells[0].size
    expect plain_distance(woven.flatten(), cells.flatten()) == stated.sum()
    expect fields(run.stdout, "threading:")[0].all(shaft => number(shaft) <= loom)
  } else {
    expect woven == cells
  }
}

type Extent = Int where 1 <= it <= 20

test "the printed draft weaves the pattern, but for the changes of accepted merges" (
  width: Extent,
  height: Extent,
  shafts: Extent,
  loom: Extent,
  seed: u16,
  accepts: Bool,
) with scenarios {
  with_tool(() => check_printed_draft(few_shaft_cells(width, height, shafts, seed), loom, accepts))
}

fn check_report(cells: Cells, settings: plan.Settings) {
  var options = "--max-float {settings.max_float}"
  if settings.loom is some(shafts) { options.add(" --shafts {shafts}") }
  if settings.edges is :cropped { options.add(" --cropped") }
  if settings.selvedges is some(selvedges) {
    options.add(" --selvedge {selvedges.left},{selvedges.right}")
  }

  proposal = run_command(options, input: text_of(cells))
  run = if settings.accepts_merges {
    run_command("{options} --accept-merges", input: text_of(cells))
  } else {
    proposal
  }

  expect run.stdout == plain_report(cells, settings, proposal.stdout)
  is_short = run.stdout.contains(" proposed, ") or run.stdout.contains("merges: none possible")
  expect run.exit_code == u8(Int(is_short))

  if settings.accepts_merges { options.add(" --accept-merges") }
  expect run_command("{options} --by-repeat", input: text_of(cells))
    == CommandResult { ..run, stdout: plain_by_repeat(run.stdout, settings.selvedges_or_empty()) }
}

type Few = Int where 1 <= it <= 6

test "the whole report is what a plain version prints" (
  period: (Extent, Extent),
  size: (Extent, Extent),
  loom: Few?,
  max_float: Few,
  accepts: Bool,
  cropped: Bool,
  seed: u16,
) with scenarios {
  cells = tiled(few_shaft_cells(period.0, period.1, 9, seed), period.0, period.1, size.0, size.1)
  settings = plan.Settings {
    loom: loom.map(shafts => merges.ShaftCount(shafts)),
    accepts_merges: accepts and loom is not none,
    edges: if cropped { :cropped } else { :whole },
    max_float,
    selvedges: none,
  }

  with_tool(() => check_report(cells, settings))
}

type SelvedgeEnds = Int where 0 <= it <= 3

// Whether the report has a line for a float that the loom weaves, in the first repeat's thread.
fn is_flagged(float: Float, report: Str, thread: Int, thread_size: Int) -> Bool {
  name = if float.direction is :warp { "warp, end" } else { "weft, row" }
  lines = fields(report, "loose {name} {thread + 1}:")
  (:inside(length) | :across_edge(length)) = float.reach
    else return lines.size == 1 and lines[0].join(" ") == "never leaves the {float.side}"

  // A float that stops at the join may be part of one that's longer in the repeat.
  stops_at_join = float.start == 0 or float.start + length == thread_size
  lines.any(words => {
    words[4] == float.side.name
      and (number(words[0]) == length or (stops_at_join and number(words[0]) > length))
  })
}

test "a loom that goes round a cropped draft weaves no loose thread that isn't flagged" (
  period: (Few, Few),
  size: (Extent, Extent),
  selvedge: SelvedgeEnds?,
  loom: Extent,
  max_float: Few,
  seed: u16,
) with scenarios {
  selvedges = Selvedges { left: selvedge else 0, right: selvedge else 0 }
  (width, height) = (selvedges.left + size.0 + selvedges.right, size.1)
  cells = rebuilt(few_shaft_cells(width, height, 9, seed), selvedges, period.0, period.1)
  var options = "--cropped --max-float {max_float} --shafts {loom} --accept-merges"
  if selvedge is some(ends) { options.add(" --selvedge {ends}") }
  with_tool(() => {
    report = run_command(options, input: text_of(cells)).stdout
    repeat = plain_repeat(cells, :cropped, selvedges)
    for float in plain_loose(
      weave_report(report),
      Repeat { ends: width, rows: height },
      max_float,
    ) {
      if float.direction is :warp {
        is_in_body = selvedges.left <= float.thread < width - selvedges.right
        original = selvedges.left + (float.thread - selvedges.left) % repeat.ends
        expect is_flagged(float, report, if is_in_body { original } else { float.thread }, height)
      } else if selvedge is none {
        expect is_flagged(float, report, float.thread % repeat.rows, width)
      }
    }
  })
}

test "a towel's whole report is what a plain version prints" (
  period: (Few, Extent),
  size: (Extent, Extent),
  selvedge: (SelvedgeEnds, SelvedgeEnds),
  loom: Few?,
  max_float: Few,
  accepts: Bool,
  cropped: Bool,
  seed: u16,
) with scenarios {
  selvedges = Selvedges { left: selvedge.0, right: selvedge.1 }
  body = if cropped { size.0 } else { size.0.round_up(period.0) }
  cells = rebuilt(
    few_shaft_cells(selvedges.left + body + selvedges.right, size.1, 9, seed),
    selvedges,
    period.0,
    period.1,
  )
  settings = plan.Settings {
    loom: loom.map(shafts => merges.ShaftCount(shafts)),
    accepts_merges: accepts and loom is not none,
    edges: if cropped { :cropped } else { :whole },
    max_float,
    selvedges,
  }

  with_tool(() => check_report(cells, settings))
}

test "by repeat, the lifts may stop and start anywhere in a band of 64 rows" with scenarios {
  (rows, height) = each((3, 65), (63, 188), (64, 128), (64, 129), (65, 194), (100, 299))
  input = text_of(tiled(few_shaft_cells(9, rows, 9, 1), 9, rows, 9, height))
  with_tool(() => {
    stdout = run_command("--cropped --by-repeat", input: input).stdout
    expect stdout.contains("\nlifts 1 to {rows}: ")
    expect stdout == plain_by_repeat(run_command("--cropped", input: input).stdout, no_selvedges)
  })
}

test "a lift word can have more than 64 shafts" with scenarios {
  cells = few_shaft_cells(200, 20, 150, 1)
  with_tool(() => check_printed_draft(cells, each(16, 64, 65, 150), each(false, true)))
}

test "a loom with just enough shafts needs no merges" with scenarios {
  with_tool(() => {
    run = run_command("-s 3", input: slipped)
    expect run.exit_code == 0 and run.stdout.contains("3 needed, and the loom has 3\nloose")
  })
}

test "a picture gives the same report as its drawing" with scenarios {
  with_tool(() => {
    write_file("twill.pbm", concat([
      "P4 6 4\n",
      [0b110001_00, 0b011011_00, 0b001110_00, 0b100100_00],
    ]))
    expect run_command("twill.pbm") == run_command("twill")
    expect run_command("", input: "P4 6 4\nab")
      == refusal("the picture has fewer pixels than its header says")
  })
}

test "damage that leaves a valid pattern goes unnoticed, and the report gives the size that was read"
    with scenarios {
  stdout = """
    pattern: 12 ends, 2 rows
    repeat: 12 ends, 2 rows
    shafts: 3 needed
    loose threads: 2 longer than 7 in each repeat
    loose warp, end 1: never leaves the back
    loose warp, end 9: never leaves the back
    threading: 1 2 3 2 3 2 3 2 1 2 3 2
    lift 1: 0x4
    lift 2: 0x2

    """
  with_tool(() => {
    expect run_command("", input: "P4\n12 2\n*/UU") == CommandResult { stdout }

    shortened = run_command("", input: point_twill.replace(".##.##\n", ""))
    expect shortened.exit_code == 0 and shortened.stdout.starts_with("pattern: 6 ends, 3 rows\n")
  })
}

test "a pattern that can't be read is refused, and nothing is printed" with scenarios {
  with_tool(() => {
    expect run_command("x") == refusal("\"x\": no such file or folder")
    expect run_command("", input: "") == refusal("the pattern has no rows")
    expect run_command("", input: "#.\n#\n") == refusal("line 2 has a width of 1, but line 1 has 2")
    expect run_command("", input: "#.\n\n.#") == refusal("line 2 is blank, and more rows follow it")
    expect run_command("", input: "#.\n.?")
      == refusal("line 2, column 2: expected # X x or 1 for warp on top, or . - or 0 for weft")
  })
}

// Runs the command on a file, which is saved over just before one of the command's file operations.
// Returns none if there aren't that many.
fn run_while_saving(first: [u8], second: [u8], operation: Int) -> CommandResult? {
  write_file("towel", first)
  _ = tasks.sleep(1s)
  (run, saved) = sim.pause_at_file_operation(
    operation,
    1m,
    () => run_command("towel"),
    _ => write_file("towel", second),
  )

  if saved is none { none } else { run }
}

test "a text that's saved over while it's read isn't woven as half of each" with scenarios {
  (first, second) = ("#.#.\n.#.#\n".repeat(500), "##..\n..##\n".repeat(500))
  with_tool(() => {
    run = run_while_saving(first, second, each(1..=8)) else return
    expect run.exit_code == 2 or run.stdout.contains("shafts: 2 needed")
  })
}

// A large file is read in bands, unless its rows end in different ways.
type Stored = small_text | small_picture | large_text | large_picture | mixed_endings

fn stored(kind: Stored, height: Int, seed: Int) -> List<u8> {
  width = match kind {
    :small_text => 40
    :small_picture | :large_text | :mixed_endings => 520
    :large_picture => 4096
  }

  cells = few_shaft_cells(width, height, 6, seed)
  match kind {
    :small_text | :large_text => concat([text_of(cells)])
    :small_picture | :large_picture => picture(cells)
    :mixed_endings => concat([text_of(cells).replace_first("\n", "\r\n")])
  }
}

test "a file that's saved over at any moment is woven as one version, or refused" with scenarios {
  set_time_limit(120s)
  kind = each(Stored.all)
  versions = [stored(kind, 130, 1), stored(kind, each(129, 130, 131), 2)]
  with_tool(() => {
    reports = versions.map(version => run_command("", input: version))
    var operation = 1
    while run_while_saving(versions[0], versions[1], operation) is some(run) {
      expect reports.has(run) or (run.exit_code == 2 and run.stdout.is_empty())
      operation += 1
    }

    expect operation > 3  // So the saves did come between the reads.
  })
}

test "the help gives the fewest shafts that a loom can have" with scenarios {
  with_tool(() => {
    expect run_command("--help").stdout.contains("how many shafts the loom has (at least 1)")
  })
}

test "a reader that goes away ends the tool with 141" with scenarios {
  with_tool(() => {
    process = start_command("twill")
    process.close_output()
    expect process.wait_for_exit(1m) == 141
  })
}
