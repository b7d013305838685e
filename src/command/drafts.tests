// The threading and the lift words that the command prints.
import server/scenarios { CommandResult, run_command }
import ../main { Extent, with_tool }
import ../printed { fields, number, weave_report }
import ../samples { Cells, columns_of, few_shaft_cells, plain_distance, text_of }

test "a lift word for 66 shafts has 17 digits" with scenarios {
  input = """
    ...............................................................###
    ...............................################################...
    ...............################................################...
    .......########........########........########........########...
    ...####....####....####....####....####....####....####....####...
    .##..##..##..##..##..##..##..##..##..##..##..##..##..##..##..##..#
    #.#.#.#.#.#.#.#.#.#.#.#.#.#.#.#.#.#.#.#.#.#.#.#.#.#.#.#.#.#.#.#.#.

    """
  stdout = """
    pattern: 66 ends, 7 rows
    repeat: 66 ends, 7 rows
    shafts: 66 needed
    loose threads: 0 longer than 70 in each repeat
    threading: 1 2 3 4 5 6 7 8 9 10 11 12 13 14 15 16 17 18 19 20 21 22 23 24 25 26 27 28 29 30 31 32 33 34 35 36 37 38 39 40 41 42 43 44 45 46 47 48 49 50 51 52 53 54 55 56 57 58 59 60 61 62 63 64 65 66
    lift 1: 0x38000000000000000
    lift 2: 0x07fffffff80000000
    lift 3: 0x07fff80007fff8000
    lift 4: 0x07f807f807f807f80
    lift 5: 0x07878787878787878
    lift 6: 0x26666666666666666
    lift 7: 0x15555555555555555

    """
  with_tool(() => {
    expect run_command("--max-float 70", input: input) == CommandResult { stdout }
  })
}

fn check_printed_draft(cells: Cells, loom: Int, accepts: Bool) {
  run = run_command(
    "-s {loom}{if accepts { " --accept-merges" } else { "" }}",
    input: text_of(cells),
  )
  needed = Set.of(columns_of(cells)).size
  expect run.exit_code == if needed > loom and not accepts { 1 } else { 0 }

  stated = fields(run.stdout, "merge shaft ").map(merge => number(merge[8]))
  expect stated.size == max(needed - loom, 0)
  woven = weave_report(run.stdout)
  if accepts {
    expect woven.size == cells.size and woven[0].size == cells[0].size
    expect plain_distance(woven.flatten(), cells.flatten()) == stated.sum()
    expect fields(run.stdout, "threading:")[0].all(shaft => number(shaft) <= loom)
  } else {
    expect woven == cells
  }
}

test "the printed draft weaves the pattern, but for the changes of accepted merges" (
  width: Extent,
  height: Extent,
  shafts: Extent,
  loom: Extent,
  seed: u16,
  accepts: Bool,
) with scenarios {
  with_tool(() => check_printed_draft(few_shaft_cells(width, height, shafts, seed), loom, accepts))
}

test "a lift word can have more than 64 shafts" with scenarios {
  cells = few_shaft_cells(200, 20, 150, 1)
  with_tool(() => check_printed_draft(cells, each(16, 64, 65, 150), each(false, true)))
}
