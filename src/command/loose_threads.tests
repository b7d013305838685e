// The loose threads that the command flags, where there are no selvedges and no join.
import server/scenarios { CommandResult, run_command }
import ../main { with_tool }

test "loose threads are listed once for the repeat, and measured across its edge" with scenarios {
  input = "##.###.#\n#...#...\n#.#.#.#.\n"
  stdout = """
    pattern: 8 ends, 3 rows
    repeat: 4 ends, 3 rows
    shafts: 3 needed
    loose threads: 3 longer than 2 in each repeat
    loose warp, end 1: never leaves the face
    loose weft, row 1: 3 long on the back from end 4, across the edge
    loose weft, row 2: 3 long on the face from end 2
    threading: 1 2 3 2 1 2 3 2
    lift 1: 0x3
    lift 2: 0x1
    lift 3: 0x5

    """
  with_tool(() => {
    expect run_command("--max-float 2", input: input) == CommandResult { stdout }
    expect run_command("--max-float 0", input: input).exit_code == 2
  })
}

test "a limit may be longer than a word" with scenarios {
  input = "#".repeat(100) + ".\n" + ".".repeat(100) + "#\n"
  with_tool(() => {
    expect run_command("--max-float 99", input: input).stdout.contains("threads: 2 longer than 99 ")
    expect run_command("--max-float 100", input: input).stdout
      .contains("threads: 0 longer than 100 ")
  })
}
