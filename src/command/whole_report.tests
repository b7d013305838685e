// Compares whole reports with a plain version, with all the options mixed.
import server/scenarios { CommandResult, run_command }
import ../main { Extent, Few, SelvedgeEnds, with_tool }
import ../merges
import ../plain { plain_by_repeat, plain_report, rebuilt, tiled }
import ../plan
import ../samples { Cells, few_shaft_cells, text_of }
import ../selvedges { Selvedges }

fn check_report(cells: Cells, settings: plan.Settings) {
  var options = "--max-float {settings.max_float}"
  if settings.loom is some(shafts) { options.add(" --shafts {shafts}") }
  if settings.edges is :cropped { options.add(" --cropped") }
  if settings.selvedges is some(selvedges) {
    options.add(" --selvedge {selvedges.left},{selvedges.right}")
  }

  proposal = run_command(options, input: text_of(cells))
  run = if settings.accepts_merges {
    run_command("{options} --accept-merges", input: text_of(cells))
  } else {
    proposal
  }

  expect run.stdout == plain_report(cells, settings, proposal.stdout)
  is_short = run.stdout.contains(" proposed, ") or run.stdout.contains("merges: none possible")
  expect run.exit_code == u8(Int(is_short))

  if settings.accepts_merges { options.add(" --accept-merges") }
  expect run_command("{options} --by-repeat", input: text_of(cells))
    == CommandResult { ..run, stdout: plain_by_repeat(run.stdout, settings.selvedges_or_empty()) }
}

test "the whole report is what a plain version prints" (
  period: (Extent, Extent),
  size: (Extent, Extent),
  loom: Few?,
  max_float: Few,
  accepts: Bool,
  cropped: Bool,
  seed: u16,
) with scenarios {
  cells = tiled(few_shaft_cells(period.0, period.1, 9, seed), period.0, period.1, size.0, size.1)
  settings = plan.Settings {
    loom: loom.map(shafts => merges.ShaftCount(shafts)),
    accepts_merges: accepts and loom is not none,
    edges: if cropped { :cropped } else { :whole },
    max_float,
    selvedges: none,
  }

  with_tool(() => check_report(cells, settings))
}

test "a towel's whole report is what a plain version prints" (
  period: (Few, Extent),
  size: (Extent, Extent),
  selvedge: (SelvedgeEnds, SelvedgeEnds),
  loom: Few?,
  max_float: Few,
  accepts: Bool,
  cropped: Bool,
  seed: u16,
) with scenarios {
  selvedges = Selvedges { left: selvedge.0, right: selvedge.1 }
  body = if cropped { size.0 } else { size.0.round_up(period.0) }
  cells = rebuilt(
    few_shaft_cells(selvedges.left + body + selvedges.right, size.1, 9, seed),
    selvedges,
    period.0,
    period.1,
  )
  settings = plan.Settings {
    loom: loom.map(shafts => merges.ShaftCount(shafts)),
    accepts_merges: accepts and loom is not none,
    edges: if cropped { :cropped } else { :whole },
    max_float,
    selvedges,
  }

  with_tool(() => check_report(cells, settings))
}
