// What --shafts and --accept-merges do.
import server/scenarios { CommandResult, run_command, write_file }
import ../main { with_tool }

// A plain weave of 6 by 4, with a slip in the first end.
const slipped = "#.#.#.\n##.#.#\n#.#.#.\n.#.#.#\n"

test "too few shafts give merges, and the draft still weaves the pattern" with scenarios {
  stdout = """
    pattern: 6 ends, 4 rows
    repeat: 6 ends, 4 rows
    shafts: 3 needed, and the loom has 2
    merges: 1 proposed, changing 1 crossing and leaving 0 loose threads in each repeat
    merge shaft 3 into shaft 2: moves 1 end, changes 1 crossing
    loose threads: 2 longer than 2 in each repeat
    loose warp, end 1: 3 long on the face from row 1
    loose weft, row 2: 3 long on the back from end 6, across the edge
    threading: 3 1 2 1 2 1
    lift 1: 0x6
    lift 2: 0x5
    lift 3: 0x6
    lift 4: 0x1

    """
  stderr = "shafts: the loom has too few shafts; --accept-merges makes the draft fit\n"
  with_tool(() => {
    expect run_command("--shafts 2 --max-float 2", input: slipped)
      == CommandResult { exit_code: 1, stdout, stderr }
    expect run_command("--shafts 0", input: slipped).exit_code == 2
  })
}

test "accepted merges give a draft that fits, and the loose threads of its cloth" with scenarios {
  stdout = """
    pattern: 6 ends, 4 rows
    repeat: 6 ends, 4 rows
    shafts: 3 needed, and the loom has 2
    merges: 1 accepted, changing 1 crossing and leaving 0 loose threads in each repeat
    merge shaft 3 into shaft 2: moves 1 end, changes 1 crossing
    loose threads: 0 longer than 2 in each repeat
    threading: 2 1 2 1 2 1
    lift 1: 0x2
    lift 2: 0x1
    lift 3: 0x2
    lift 4: 0x1

    """
  with_tool(() => {
    expect run_command("-s 2 --max-float 2 --accept-merges", input: slipped)
      == CommandResult { stdout }
    expect run_command("--accept-merges", input: slipped).exit_code == 2
  })
}

test "a loose thread that a merge would make is foretold, and then flagged" with scenarios {
  input = "#.#.#.\n.#.#.#\n##.###\n"
  with_tool(() => {
    proposed = run_command("-s 2 --max-float 5", input: input).stdout
    expect proposed.contains("leaving 1 loose thread in") and proposed.contains("loose threads: 0 ")
    expect run_command("-s 2 --max-float 5 --accept-merges", input: input).stdout
      .contains("loose weft, row 3: never leaves the back\n")
  })
}

test "a loom with just enough shafts needs no merges" with scenarios {
  with_tool(() => {
    run = run_command("-s 3", input: slipped)
    expect run.exit_code == 0 and run.stdout.contains("3 needed, and the loom has 3\nloose")
  })
}

test "accepting merges changes nothing if the loom has enough shafts" with scenarios {
  stdout = """
    pattern: 6 ends, 3 rows
    repeat: 6 ends, 3 rows
    shafts: 5 needed, and the loom has 5
    loose threads: 1 longer than 7 in each repeat
    loose warp, end 1: never leaves the back
    threading: 1 2 3 4 3 5
    lift 1: 0x1a
    lift 2: 0x06
    lift 3: 0x14

    """
  with_tool(() => {
    write_file("border.pbm", "P4\n# a border\n6 3\nWk/")
    expect run_command("border.pbm --shafts 5 --accept-merges") == CommandResult { stdout }
  })
}

test "merges can't be accepted without a number of shafts" with scenarios {
  with_tool(() => {
    run = run_command("--accept-merges", input: "#.#.\n.#.#\n")
    expect run.exit_code == 2 and run.stdout.is_empty() and run.stderr.contains("--shafts")
  })
}

test "the help gives the fewest shafts that a loom can have" with scenarios {
  with_tool(() => {
    expect run_command("--help").stdout.contains("how many shafts the loom has (at least 1)")
  })
}
