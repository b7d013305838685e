// What happens if a pattern's file is saved over while the command reads it.
import sim
import tasks
import server/scenarios { CommandResult, run_command, write_file }
import ../main { with_tool }
import ../samples { few_shaft_cells, picture, text_of }

// Runs the command on a file, which is saved over just before one of the command's file operations.
// Returns none if there aren't that many.
fn run_while_saving(first: [u8], second: [u8], operation: Int) -> CommandResult? {
  write_file("towel", first)
  _ = tasks.sleep(1s)
  (run, saved) = sim.pause_at_file_operation(
    operation,
    1m,
    () => run_command("towel"),
    _ => write_file("towel", second),
  )

  if saved is none { none } else { run }
}

test "a text that's saved over while it's read isn't woven as half of each" with scenarios {
  (first, second) = ("#.#.\n.#.#\n".repeat(500), "##..\n..##\n".repeat(500))
  with_tool(() => {
    run = run_while_saving(first, second, each(1..=8)) else return
    expect run.exit_code == 2 or run.stdout.contains("shafts: 2 needed")
  })
}

// A large file is read in bands, unless its rows end in different ways.
type Stored = small_text | small_picture | large_text | large_picture | mixed_endings

fn stored(kind: Stored, height: Int, seed: Int) -> List<u8> {
  width = match kind {
    :small_text => 40
    :small_picture | :large_text | :mixed_endings => 520
    :large_picture => 4096
  }

  cells = few_shaft_cells(width, height, 6, seed)
  match kind {
    :small_text | :large_text => concat([text_of(cells)])
    :small_picture | :large_picture => picture(cells)
    :mixed_endings => concat([text_of(cells).replace_first("\n", "\r\n")])
  }
}

test "a file that's saved over at any moment is woven as one version, or refused" with scenarios {
  set_time_limit(120s)
  kind = each(Stored.all)
  versions = [stored(kind, 130, 1), stored(kind, each(129, 130, 131), 2)]
  with_tool(() => {
    reports = versions.map(version => run_command("", input: version))
    var operation = 1
    while run_while_saving(versions[0], versions[1], operation) is some(run) {
      expect reports.has(run) or (run.exit_code == 2 and run.stdout.is_empty())
      operation += 1
    }

    expect operation > 3  // So the saves did come between the reads.
  })
}
