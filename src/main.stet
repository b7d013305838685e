// The `shafts` command, which reads a pattern and prints its plan.
import cli
import io
import system
import ./merges
import ./plan
import ./reading
import ./report
import ./selvedges { Selvedges }
import ./runs

// Turns a weaving pattern into a threading, and a lift word for each row.
data Options {
  // a grid of # (warp on top) and . (weft on top), or a raw PBM picture
  pattern: cli.FileOrDash?,
  shafts: merges.ShaftCount?,  // how many shafts the loom has (at least 1)
  accept_merges: Bool,         // make the proposed merges, so that the draft fits the loom
  max_float: runs.Limit = 7,   // flag a thread that passes more than N others
  cropped: Bool,               // the grid may stop partway through a repeat
  // the grid is a full towel, whose first L and last R ends are selvedges (N means N,N)
  selvedge: Selvedges?,
  by_repeat: Bool,  // write the draft's repeat once, and then how many times it comes
} where not accept_merges or shafts is not none, "--accept-merges needs --shafts"

Options is cli.Cli {
  pattern as "PATTERN", shafts as "-s --shafts", selvedge as "--selvedge L,R"
}

fn Options.settings(self) -> plan.Settings {
  plan.Settings {
    loom: @shafts,
    accepts_merges: @accept_merges,
    edges: if @cropped { :cropped } else { :whole },
    max_float: @max_float,
    selvedges: @selvedge,
  }
}

const exit_too_few_shafts: u8 = 1
const exit_bad_input: u8 = 2
const exit_output_lost: u8 = 3

fn complain(exit_code: u8, message: Str) -> u8 {
  io.report(exit_code, "shafts: {system.unquoted_line(message)}")
}

fn main() -> u8 {
  options = cli.read<Options>("shafts") catch e { return cli.report(e) }
  drawn = reading.read(options.pattern?.path()) catch e { return complain(exit_bad_input, "{e}") }
  settings = options.settings()
  if not settings.selvedges_or_empty().leave_a_body(drawn.width) {
    return complain(
      exit_bad_input,
      "the selvedges leave no body, since the pattern has a width of {drawn.width}",
    )
  }

  planned = plan.make(drawn, settings)
  io.with_stdout(add => report.write(planned, options.by_repeat, add)) catch e {
    return complain(exit_output_lost, "the output is incomplete: {e}")
  }

  if planned.selvedges_overfill_loom() {
    return complain(
      exit_too_few_shafts,
      "the loom has too few shafts for the selvedges alone, which no merge may change",
    )
  }

  if not planned.fits_loom() {
    return complain(
      exit_too_few_shafts,
      "the loom has too few shafts; --accept-merges makes the draft fit",
    )
  }

  0
}
