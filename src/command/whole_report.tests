// Compares whole reports with a plain version, with all the options mixed.
import server/scenarios { CommandResult, run_command }
import ../main { Extent, Few, with_tool }
import ../merges
import ../plain { plain_by_repeat, plain_report, rebuilt }
import ../plan
import ../samples { Cells, SelvedgeEnds, few_shaft_cells, text_of }
import ../selvedges { Selvedges, no_selvedges }

fn check_report(cells: Cells, settings: plan.Settings) {
  var options = "--max-float {settings.max_float}"
  if settings.loom is some(shafts) { options.add(" --shafts {shafts}") }
  if settings.edges is :cropped { options.add(" --cropped") }
  if settings.selvedges is some(selvedges) {
    options.add(" --selvedge {selvedges.left},{selvedges.right}")
  }

  proposal = run_command(options, input: text_of(cells))
  run = if settings.accepts_merges {
    run_command("{options} --accept-merges", input: text_of(cells))
  } else {
    proposal
  }

  expect run.stdout == plain_report(cells, settings, proposal.stdout)
  is_short = run.stdout.contains(" proposed, ") or run.stdout.contains("merges: none possible")
  expect run.exit_code == u8(Int(is_short))

  if settings.accepts_merges { options.add(" --accept-merges") }
  expect run_command("{options} --by-repeat", input: text_of(cells))
    == CommandResult { ..run, stdout: plain_by_repeat(run.stdout, settings.selvedges_or_empty()) }
}

test "the whole report is what a plain version prints, with selvedges and without" (
  period: (Extent, Extent),
  towel_period: Few,
  size: (Extent, Extent),
  selvedge: (SelvedgeEnds, SelvedgeEnds),
  loom: Few?,
  max_float: Few,
  accepts: Bool,
  cropped: Bool,
  seed: u16,
) with scenarios {
  // A towel's repeat is narrow, so that its loose threads have copies.
  is_towel = each(false, true)
  ends = if is_towel { towel_period } else { period.0 }
  body = if is_towel and not cropped { size.0.round_up(ends) } else { size.0 }
  selvedges = if is_towel {
    Selvedges { left: selvedge.0, right: selvedge.1 }
  } else {
    no_selvedges
  }

  design = few_shaft_cells(selvedges.left + body + selvedges.right, size.1, 9, seed)
  settings = plan.Settings {
    loom: loom.map(shafts => merges.ShaftCount(shafts)),
    accepts_merges: accepts and loom is not none,
    edges: if cropped { :cropped } else { :whole },
    max_float,
    selvedges: if is_towel { selvedges } else { none },
  }

  with_tool(() => check_report(rebuilt(design, selvedges, ends, period.1), settings))
}
