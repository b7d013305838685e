// What --cropped does.
import server/scenarios { CommandResult, run_command }
import ../floats { Float }
import ../main { Extent, Few, with_tool }
import ../plain { plain_loose, plain_repeat, rebuilt }
import ../printed { fields, number, weave_report }
import ../repeat { Repeat }
import ../samples { SelvedgeEnds, few_shaft_cells, text_of }
import ../selvedges { Selvedges }

test "only a cropped grid may stop partway through its repeat" with scenarios {
  input = "#.#.#\n.#.#.\n#.#.#\n.#.#.\n"
  with_tool(() => {
    expect run_command("", input: input).stdout.contains("repeat: 5 ends, 2 rows\n")
    expect run_command("--cropped", input: input).stdout.contains("repeat: 2 ends, 2 rows\n")
  })
}

test "warp is measured across a cropped grid's join" with scenarios {
  input = """
    #.#.#
    #.#.#
    #.#.#
    #.#.#
    .#.#.
    #.#.#
    .#.#.
    #.#.#
    #.#.#
    #.#.#
    #.#.#

    """
  stdout = """
    pattern: 5 ends, 11 rows
    repeat: 2 ends, 7 rows
    shafts: 2 needed
    loose threads: 2 longer than 7 in each repeat
    loose warp, end 1: 8 long on the face from row 8, across the join
    loose warp, end 2: 8 long on the back from row 8, across the join
    threading: 1 2 1 2 1
    lift 1: 0x1
    lift 2: 0x1
    lift 3: 0x1
    lift 4: 0x1
    lift 5: 0x2
    lift 6: 0x1
    lift 7: 0x2
    lift 8: 0x1
    lift 9: 0x1
    lift 10: 0x1
    lift 11: 0x1

    """
  with_tool(() => {
    expect run_command("--cropped", input: input) == CommandResult { stdout }
  })
}

test "weft is measured across a cropped grid's join" with scenarios {
  input = """
    ####.#.####
    ....#.#....

    """
  stdout = """
    pattern: 11 ends, 2 rows
    repeat: 7 ends, 2 rows
    shafts: 2 needed
    loose threads: 2 longer than 7 in each repeat
    loose weft, row 1: 8 long on the back from end 8, across the join
    loose weft, row 2: 8 long on the face from end 8, across the join
    threading: 1 1 1 1 2 1 2 1 1 1 1
    lift 1: 0x1
    lift 2: 0x2

    """
  with_tool(() => {
    expect run_command("--cropped", input: input) == CommandResult { stdout }
  })
}

test "a twill's leftover row makes loose warp at the join" with scenarios {
  input = """
    ##..
    .##.
    ..##
    #..#
    ##..
    .##.
    ..##
    #..#
    ##..

    """
  stdout = """
    pattern: 4 ends, 9 rows
    repeat: 4 ends, 4 rows
    shafts: 4 needed
    loose threads: 4 longer than 2 in each repeat
    loose warp, end 1: 3 long on the face from row 8, across the join
    loose warp, end 2: 3 long on the face from row 9, across the join
    loose warp, end 3: 3 long on the back from row 8, across the join
    loose warp, end 4: 3 long on the back from row 9, across the join
    threading: 1 2 3 4
    lift 1: 0x3
    lift 2: 0x6
    lift 3: 0xc
    lift 4: 0x9
    lifts 1 to 4: 2 times
    lift 9: 0x3

    """
  with_tool(() => {
    expect run_command("--cropped --by-repeat --max-float 2", input: input)
      == CommandResult { stdout }
  })
}

test "a grid that's cropped both ways has its warp and its weft measured across the join"
    with scenarios {
  input = """
    ##..##..#
    .##..##..
    ..##..##.
    #..##..##
    ##..##..#
    .##..##..
    ..##..##.
    #..##..##
    ##..##..#

    """
  stdout = """
    pattern: 9 ends, 9 rows
    repeat: 4 ends, 4 rows
    shafts: 4 needed
    loose threads: 8 longer than 2 in each repeat
    loose warp, end 1: 3 long on the face from row 8, across the join
    loose warp, end 2: 3 long on the face from row 9, across the join
    loose warp, end 3: 3 long on the back from row 8, across the join
    loose warp, end 4: 3 long on the back from row 9, across the join
    loose weft, row 1: 3 long on the back from end 9, across the join
    loose weft, row 2: 3 long on the face from end 8, across the join
    loose weft, row 3: 3 long on the face from end 9, across the join
    loose weft, row 4: 3 long on the back from end 8, across the join
    threading: (1 2 3 4) x2 1
    lift 1: 0x3
    lift 2: 0x6
    lift 3: 0xc
    lift 4: 0x9
    lifts 1 to 4: 2 times
    lift 9: 0x3

    """
  with_tool(() => {
    expect run_command("--cropped --max-float 2 --by-repeat", input: input)
      == CommandResult { stdout }
  })
}

test "between selvedges, only the warp is measured across the join" with scenarios {
  input = """
    #.##..##..##
    .#.##..##...
    #...##..##.#
    .##..##..##.
    #.##..##..##
    .#.##..##...
    #...##..##.#
    .##..##..##.
    #.##..##..##

    """
  stdout = """
    pattern: 12 ends, 9 rows
    selvedges: 2 ends on the left, 1 end on the right
    repeat: 4 ends, 4 rows
    shafts: 6 needed
    loose threads: 6 longer than 2 in each repeat and the selvedges
    loose warp, end 3: 3 long on the face from row 8, across the join
    loose warp, end 4: 3 long on the face from row 9, across the join
    loose warp, end 5: 3 long on the back from row 8, across the join
    loose warp, end 6: 3 long on the back from row 9, across the join
    loose weft, row 2: 3 long on the face from end 10, at the selvedge
    loose weft, row 3: 3 long on the face from end 2, at the selvedge
    threading: 1 2 (3 4 5 6) x2 3 1
    lift 1: 0x0d
    lift 2: 0x1a
    lift 3: 0x31
    lift 4: 0x26
    lifts 1 to 4: 2 times
    lift 9: 0x0d

    """
  with_tool(() => {
    expect run_command("--cropped --max-float 2 --selvedge 2,1 --by-repeat", input: input)
      == CommandResult { stdout }
  })
}

test "proposed merges count the loose threads that they'd leave at the join" with scenarios {
  input = """
    #.#.#.
    ####.#
    .#.#.#
    #.#.#.
    .#.#.#
    #.#.#.
    ####.#
    .#.#.#
    #.#.#.
    .#.#.#
    #.#.#.
    ####.#

    """
  stdout = """
    pattern: 6 ends, 12 rows
    repeat: 6 ends, 5 rows
    shafts: 3 needed, and the loom has 2
    merges: 1 proposed, changing 3 crossings and leaving 4 loose threads in each repeat
    merge shaft 3 into shaft 1: moves 1 end, changes 3 crossings
    loose threads: 3 longer than 3 in each repeat
    loose warp, end 1: 4 long on the face from row 11, across the join
    loose warp, end 3: 4 long on the face from row 11, across the join
    loose weft, row 2: 5 long on the back from end 6, across the edge
    threading: 1 2 1 2 3 2
    lift 1: 0x5
    lift 2: 0x3
    lift 3: 0x2
    lift 4: 0x5
    lift 5: 0x2
    lift 6: 0x5
    lift 7: 0x3
    lift 8: 0x2
    lift 9: 0x5
    lift 10: 0x2
    lift 11: 0x5
    lift 12: 0x3

    """
  stderr = "shafts: the loom has too few shafts; --accept-merges makes the draft fit\n"
  with_tool(() => {
    expect run_command("--cropped -s 2 --max-float 3", input: input)
      == CommandResult { exit_code: 1, stdout, stderr }
  })
}

test "after merges are accepted, the threads at the join are the merged cloth's" with scenarios {
  input = """
    #.#.#.
    ####.#
    .#.#.#
    #.#.#.
    .#.#.#
    #.#.#.
    ####.#
    .#.#.#
    #.#.#.
    .#.#.#
    #.#.#.
    ####.#

    """
  stdout = """
    pattern: 6 ends, 12 rows
    repeat: 6 ends, 5 rows
    shafts: 3 needed, and the loom has 2
    merges: 1 accepted, changing 3 crossings and leaving 4 loose threads in each repeat
    merge shaft 3 into shaft 1: moves 1 end, changes 3 crossings
    loose threads: 4 longer than 3 in each repeat
    loose warp, end 1: 4 long on the face from row 11, across the join
    loose warp, end 3: 4 long on the face from row 11, across the join
    loose warp, end 5: 4 long on the face from row 11, across the join
    loose weft, row 2: never leaves the back
    threading: 1 2 1 2 1 2
    lift 1: 0x1
    lift 2: 0x3
    lift 3: 0x2
    lift 4: 0x1
    lift 5: 0x2
    lift 6: 0x1
    lift 7: 0x3
    lift 8: 0x2
    lift 9: 0x1
    lift 10: 0x2
    lift 11: 0x1
    lift 12: 0x3

    """
  with_tool(() => {
    expect run_command("--cropped -s 2 --max-float 3 --accept-merges", input: input)
      == CommandResult { stdout }
  })
}

test "a thread at the join follows its end's other lines, unless it never changes sides"
    with scenarios {
  input = """
    #.#
    #.#
    #..
    #.#
    ###
    #.#
    #.#

    """
  stdout = """
    pattern: 3 ends, 7 rows
    repeat: 3 ends, 5 rows
    shafts: 3 needed
    loose threads: 6 longer than 2 in each repeat
    loose warp, end 1: never leaves the face
    loose warp, end 2: 4 long on the back from row 1
    loose warp, end 2: 6 long on the back from row 6, across the join
    loose warp, end 3: 4 long on the face from row 4, across the edge
    loose warp, end 3: 6 long on the face from row 4, across the join
    loose weft, row 5: never leaves the back
    threading: 1 2 3
    lift 1: 0x5
    lift 2: 0x5
    lift 3: 0x1
    lift 4: 0x5
    lift 5: 0x7
    lift 6: 0x5
    lift 7: 0x5

    """
  with_tool(() => {
    expect run_command("--cropped --max-float 2", input: input) == CommandResult { stdout }
  })
}

test "a thread that changes sides just at the join is flagged at its length in the repeat"
    with scenarios {
  input = """
    #.
    #.
    .#
    .#
    #.
    #.
    #.
    .#
    .#

    """
  stdout = """
    pattern: 2 ends, 9 rows
    repeat: 2 ends, 5 rows
    shafts: 2 needed
    loose threads: 2 longer than 2 in each repeat
    loose warp, end 1: 3 long on the face from row 5, across the edge
    loose warp, end 2: 3 long on the back from row 5, across the edge
    threading: 1 2
    lift 1: 0x1
    lift 2: 0x1
    lift 3: 0x2
    lift 4: 0x2
    lift 5: 0x1
    lift 6: 0x1
    lift 7: 0x1
    lift 8: 0x2
    lift 9: 0x2

    """
  with_tool(() => {
    expect run_command("--cropped --max-float 2", input: input) == CommandResult { stdout }
  })
}

// Whether the report has a line for a float that the loom weaves, in the first repeat's thread.
fn is_flagged(float: Float, report: Str, thread: Int, thread_size: Int) -> Bool {
  name = if float.direction is :warp { "warp, end" } else { "weft, row" }
  lines = fields(report, "loose {name} {thread + 1}:")
  (:inside(length) | :across_edge(length)) = float.reach
    else return lines.size == 1 and lines[0].join(" ") == "never leaves the {float.side}"

  // A float that stops at the join may be part of one that's longer in the repeat.
  stops_at_join = float.start == 0 or float.start + length == thread_size
  lines.any(words => {
    words[4] == float.side.name
      and (number(words[0]) == length or (stops_at_join and number(words[0]) > length))
  })
}

test "a loom that goes round a cropped draft weaves no loose thread that isn't flagged" (
  period: (Few, Few),
  size: (Extent, Extent),
  selvedge: SelvedgeEnds?,
  loom: Extent,
  max_float: Few,
  seed: u16,
) with scenarios {
  selvedges = Selvedges { left: selvedge else 0, right: selvedge else 0 }
  (width, height) = (selvedges.left + size.0 + selvedges.right, size.1)
  cells = rebuilt(few_shaft_cells(width, height, 9, seed), selvedges, period.0, period.1)
  var options = "--cropped --max-float {max_float} --shafts {loom} --accept-merges"
  if selvedge is some(ends) { options.add(" --selvedge {ends}") }
  with_tool(() => {
    report = run_command(options, input: text_of(cells)).stdout
    repeat = plain_repeat(cells, :cropped, selvedges)
    for float in plain_loose(
      weave_report(report),
      Repeat { ends: width, rows: height },
      max_float,
    ) {
      if float.direction is :warp {
        is_in_body = selvedges.left <= float.thread < width - selvedges.right
        original = selvedges.left + (float.thread - selvedges.left) % repeat.ends
        expect is_flagged(float, report, if is_in_body { original } else { float.thread }, height)
      } else if selvedge is none {
        expect is_flagged(float, report, float.thread % repeat.rows, width)
      }
    }
  })
}
