// How the command reads a pattern, and refuses a damaged one.
import server/scenarios { CommandResult, run_command, write_file }
import ../main { point_twill, refusal, with_tool }

test "a pattern is drafted from a file or from standard input" with scenarios {
  stdout = """
    pattern: 6 ends, 4 rows
    repeat: 6 ends, 4 rows
    shafts: 4 needed
    loose threads: 0 longer than 7 in each repeat
    threading: 1 2 3 4 3 2
    lift 1: 0x3
    lift 2: 0x6
    lift 3: 0xc
    lift 4: 0x9

    """
  with_tool(() => {
    expect run_command("twill") == CommandResult { stdout }
    expect run_command("", input: point_twill.trim_end()) == CommandResult { stdout }
    expect run_command("-", input: "\u{feff}" + point_twill.replace("\n", "\r\n"))
      == CommandResult { stdout }
  })
}

test "a text may mix its marks, and have a byte-order mark, CR LF and blank lines at its end"
    with scenarios {
  input = "\u{feff}X1-0\r\n.x#-\r\n0-1X\r\n#0.x\r\n\r\n\r\n"
  stdout = """
    pattern: 4 ends, 4 rows
    repeat: 4 ends, 4 rows
    shafts: 4 needed
    loose threads: 0 longer than 7 in each repeat
    threading: 1 2 3 4
    lift 1: 0x3
    lift 2: 0x6
    lift 3: 0xc
    lift 4: 0x9

    """
  with_tool(() => {
    expect run_command("-", input: input) == CommandResult { stdout }
  })
}

test "a picture gives the same report as its drawing" with scenarios {
  with_tool(() => {
    write_file("twill.pbm", concat([
      "P4 6 4\n",
      [0b110001_00, 0b011011_00, 0b001110_00, 0b100100_00],
    ]))
    expect run_command("twill.pbm") == run_command("twill")
    expect run_command("", input: "P4 6 4\nab")
      == refusal("the picture has fewer pixels than its header says")
  })
}

test "damage that leaves a valid pattern goes unnoticed, and the report gives the size that was read"
    with scenarios {
  stdout = """
    pattern: 12 ends, 2 rows
    repeat: 12 ends, 2 rows
    shafts: 3 needed
    loose threads: 2 longer than 7 in each repeat
    loose warp, end 1: never leaves the back
    loose warp, end 9: never leaves the back
    threading: 1 2 3 2 3 2 3 2 1 2 3 2
    lift 1: 0x4
    lift 2: 0x2

    """
  with_tool(() => {
    expect run_command("", input: "P4\n12 2\n*/UU") == CommandResult { stdout }

    shortened = run_command("", input: point_twill.replace(".##.##\n", ""))
    expect shortened.exit_code == 0 and shortened.stdout.starts_with("pattern: 6 ends, 3 rows\n")
  })
}

test "a pattern that can't be read is refused, and nothing is printed" with scenarios {
  with_tool(() => {
    expect run_command("x") == refusal("\"x\": no such file or folder")
    expect run_command("", input: "") == refusal("the pattern has no rows")
    expect run_command("", input: "#.\n#\n") == refusal("line 2 has a width of 1, but line 1 has 2")
    expect run_command("", input: "#.\n\n.#") == refusal("line 2 is blank, and more rows follow it")
    expect run_command("", input: "#.\n.?")
      == refusal("line 2, column 2: expected # X x or 1 for warp on top, or . - or 0 for weft")
  })
}

test "a blank line between rows is refused" with scenarios {
  with_tool(() => {
    expect run_command("", input: "#.#.\n\n.#.#\n")
      == refusal("line 2 is blank, and more rows follow it")
  })
}
