// These tests run the real main on a simulated machine.
import server/scenarios { CommandResult, run_command, start_command }

const point_twill = "##...#\n.##.##\n..###.\n#..#..\n"

fn with_tool(scene: fn()) {
  scenarios.run(main, autostart: false, files: [("twill", point_twill)], scene)
}

fn refusal(message: Str) -> CommandResult {
  CommandResult { exit_code: 2, stderr: "shafts: {message}\n" }
}

test "a pattern is drafted from a file or from standard input" with scenarios {
  stdout = """
    pattern: 6 ends, 4 rows
    repeat: 6 ends, 4 rows
    shafts: 4 needed
    loose threads: 0 longer than 7 in each repeat
    threading: 1 2 3 4 3 2
    lift 1: 0x3
    lift 2: 0x6
    lift 3: 0xc
    lift 4: 0x9

    """
  with_tool(() => {
    expect run_command("twill") == CommandResult { stdout }
    expect run_command("", input: point_twill.trim_end()) == CommandResult { stdout }
    expect run_command("-", input: "\u{feff}" + point_twill.replace("\n", "\r\n"))
      == CommandResult { stdout }
  })
}

test "only a cropped grid may stop partway through its repeat" with scenarios {
  input = "#.#.#\n.#.#.\n#.#.#\n.#.#.\n"
  with_tool(() => {
    expect run_command("", input: input).stdout.contains("repeat: 5 ends, 2 rows\n")
    expect run_command("--cropped", input: input).stdout.contains("repeat: 2 ends, 2 rows\n")
  })
}

test "loose threads are listed once for the repeat, and measured across its edge" with scenarios {
  input = "##.###.#\n#...#...\n#.#.#.#.\n"
  stdout = """
    pattern: 8 ends, 3 rows
    repeat: 4 ends, 3 rows
    shafts: 3 needed
    loose threads: 3 longer than 2 in each repeat
    loose warp, end 1: never leaves the face
    loose weft, row 1: 3 long on the back from end 4, across the edge
    loose weft, row 2: 3 long on the face from end 2
    threading: 1 2 3 2 1 2 3 2
    lift 1: 0x3
    lift 2: 0x1
    lift 3: 0x5

    """
  with_tool(() => {
    expect run_command("--max-float 2", input: input) == CommandResult { stdout }
    expect run_command("--max-float 0", input: input).exit_code == 2
  })
}

// A plain weave of 6 by 4, with a slip in the first end.
const slipped = "#.#.#.\n##.#.#\n#.#.#.\n.#.#.#\n"

test "too few shafts give merges, and the draft still weaves the pattern" with scenarios {
  stdout = """
    pattern: 6 ends, 4 rows
    repeat: 6 ends, 4 rows
    shafts: 3 needed, and the loom has 2
    merges: 1 proposed, changing 1 crossing and leaving 0 loose threads in each repeat
    merge shaft 3 into shaft 2: moves 1 end, changes 1 crossing
    loose threads: 2 longer than 2 in each repeat
    loose warp, end 1: 3 long on the face from row 1
    loose weft, row 2: 3 long on the back from end 6, across the edge
    threading: 3 1 2 1 2 1
    lift 1: 0x6
    lift 2: 0x5
    lift 3: 0x6
    lift 4: 0x1

    """
  with_tool(() => {
    expect run_command("--shafts 2 --max-float 2", input: slipped)
      == CommandResult { exit_code: 1, stdout, stderr: "shafts: the loom has too few shafts\n" }
    expect run_command("--shafts 0", input: slipped).exit_code == 2
  })
}

test "a loom with just enough shafts needs no merges" with scenarios {
  with_tool(() => {
    run = run_command("-s 3", input: slipped)
    expect run.exit_code == 0 and run.stdout.contains("3 needed, and the loom has 3\nloose")
  })
}

test "a pattern that can't be read is refused, and nothing is printed" with scenarios {
  with_tool(() => {
    expect run_command("x") == refusal("\"x\": no such file or folder")
    expect run_command("", input: "") == refusal("the pattern has no rows")
    expect run_command("", input: "#.\n#\n") == refusal("line 2 has a width of 1, but line 1 has 2")
    expect run_command("", input: "#.\n\n.#") == refusal("line 2 is blank, and more rows follow it")
    expect run_command("", input: "#.\n.?")
      == refusal("line 2, column 2: expected # X x or 1 for warp on top, or . - or 0 for weft")
  })
}

test "a reader that goes away ends the tool with 141" with scenarios {
  with_tool(() => {
    process = start_command("twill")
    process.close_output()
    expect process.wait_for_exit(1m) == 141
  })
}
