// Slow and obvious versions of the rules, which go a cell at a time, and of the report.
import ./floats { Direction, Float, Side }
import ./pattern
import ./plan
import ./printed { fields, number }
import ./repeat { Edges, Repeat }
import ./runs { Reach, Run }
import ./samples { Cells, columns_of, plain_distance }
import ./selvedges { Selvedges, no_selvedges }

// Tries every rectangle, and keeps the smallest that rebuilds the pattern.
pub fn plain_repeat(cells: Cells, edges: Edges, selvedges: Selvedges = no_selvedges) -> Repeat {
  width = cells[0].size - selvedges.left - selvedges.right
  var best = Repeat { ends: width, rows: cells.size }
  for ends in 1..=width {
    for rows in 1..=cells.size {
      if edges is :whole and (width % ends != 0 or cells.size % rows != 0) { continue }
      if ends * rows < best.ends * best.rows and rebuilt(cells, selvedges, ends, rows) == cells {
        best = Repeat { ends, rows }
      }
    }
  }

  best
}

// Weaves a pattern's first rows again and again, and repeats its body's first ends across the body.
pub fn rebuilt(cells: Cells, selvedges: Selvedges, ends: Int, rows: Int) -> Cells {
  List.filled_by(cells.size, y => {
    row = cells[y % rows]
    body = List.filled_by(
      row.size - selvedges.left - selvedges.right,
      x => row[selvedges.left + x % ends],
    )
    row[..selvedges.left].list() + body + row.last_items(selvedges.right)
  })
}

// Walks along each thread a cell at a time, and on into the next repeat.
pub fn plain_loose(cells: Cells, repeat: Repeat, limit: Int) -> List<Float> {
  first_repeat = cells[..repeat.rows].map(row => row[..repeat.ends].list())
  weft = plain_floats(:weft, weft_on_top(first_repeat), limit)
  with_joins(
    plain_floats(:warp, columns_of(first_repeat), limit),
    :warp,
    columns_of(cells)[..repeat.ends],
    repeat.rows,
    limit,
  ) + with_joins(weft, :weft, weft_on_top(cells[..repeat.rows]), repeat.ends, limit)
}

fn weft_on_top(rows: [List<Bool>]) -> Cells { rows.map(row => row.map(is_warp => not is_warp)) }

// If whole threads stop partway through a repeat, walks each way from their join. A long float
// there goes after the others of its thread.
fn with_joins(
  take found: List<Float>,
  direction: Direction,
  threads: [List<Bool>],
  period: Int,
  limit: Int,
) -> List<Float> {
  for thread, on_top in threads {
    n = on_top.size
    if n % period == 0 or on_top[n - 1] != on_top[0] or not on_top.has(not on_top[0]) { continue }
    var start = n - 1, stop = 1
    while on_top[start - 1] == on_top[0] { start -= 1 }
    while on_top[stop] == on_top[0] { stop += 1 }
    length = n - start + stop
    side: Side = if on_top[0] { :face } else { :back }
    if length > limit {
      found.push(Float { direction, thread, side, start, reach: :across_join(length) })
    }
  }

  found.sorted_by(float => float.thread)
}

// Lists the warp but for the body's later repeats, and the weft across the whole width.
pub fn plain_towel_loose(
  cells: Cells,
  repeat: Repeat,
  limit: Int,
  selvedges: Selvedges,
) -> List<Float> {
  rows = cells[..repeat.rows].list()
  warp = plain_floats(:warp, columns_of(rows), limit)
  var found = with_joins(warp, :warp, columns_of(cells), repeat.rows, limit).filter(
    float => not (selvedges.left + repeat.ends <= float.thread < rows[0].size - selvedges.right)
  )
  for thread, row in rows {
    for run in plain_across(row, selvedges, repeat.ends, limit) {
      side: Side = if row[run.start] { :back } else { :face }
      found.push(Float { direction: :weft, thread, side, start: run.start, reach: run.reach })
    }
  }

  found
}

fn plain_floats(direction: Direction, threads: Cells, limit: Int) -> List<Float> {
  var found = List<Float>()
  for thread, on_top in threads {
    n = on_top.size
    for start in 0..n {
      side: Side = if on_top[start] { :face } else { :back }
      if start == 0 and not on_top.has(not on_top[0]) {
        found.push(Float { direction, thread, side, start, reach: :endless })
      }

      if on_top[start] == on_top[(start + n - 1) % n] { continue }
      var length = 1
      while on_top[(start + length) % n] == on_top[start] { length += 1 }
      reach: Reach = if start + length > n { :across_edge(length) } else { :inside(length) }
      if length > limit { found.push(Float { direction, thread, side, start, reach }) }
    }
  }

  found
}

// Walks along a row of a towel from its first end to its last, and leaves out the copies.
pub fn plain_across(row: [Bool], selvedges: Selvedges, repeat_ends: Int, limit: Int) -> List<Run> {
  if not row.has(not row[0]) { return [Run { start: 0, reach: :endless }] }

  // Each thread is the ends that it passes.
  threads = pattern.numbers(row.size).chunks_by(end => row[end]).map(ends => ends.list())
  in_body =
    threads.filter(ends => ends.all(end => selvedges.left <= end < row.size - selvedges.right))
  var found = List<Run>()
  for ends in threads {
    is_copy = in_body.has(ends)
      and in_body.any(other => other.size == ends.size and other[0] + repeat_ends == ends[0])
    if ends.size <= limit or is_copy { continue }
    reach: Reach = if not in_body.has(ends) {
      :at_selvedge(ends.size)
    } else if Set.of(ends.map(end => (end - selvedges.left) / repeat_ends)).size >= 2 {
      :across_edge(ends.size)
    } else {
      :inside(ends.size)
    }

    found.push(Run { start: ends[0], reach })
  }

  found
}

fn plural(count: Int, noun: Str) -> Text { "{count} {noun}{if count == 1 { "" } else { "s" }}" }

fn plain_float_line(float: Float) -> Text {
  (thread, other) = if float.direction is :warp {
    ("warp, end", "row")
  } else {
    ("weft, row", "end")
  }

  place = "on the {float.side} from {other} {float.start + 1}"
  "loose {thread} {float.thread + 1}: " + match float.reach {
    :inside(length) => "{length} long {place}\n"
    :across_edge(length) => "{length} long {place}, across the edge\n"
    :at_selvedge(length) => "{length} long {place}, at the selvedge\n"
    :across_join(length) => "{length} long {place}, across the join\n"
    :endless => "never leaves the {float.side}\n"
  }
}

fn plain_draft_lines(ends: Cells, shafts: Cells) -> Text {
  var lines = "threading:"
  for end in ends { lines.add(" {shaft_of(end, shafts) + 1}") }
  lines.add("\n")
  for y, raised in columns_of(shafts) {
    var word = 0
    for shaft, is_raised in raised { word += Int(is_raised) << shaft }
    lines.add("lift {y + 1}: 0x{word.hex(shafts.size.ceil_div(4))}\n")
  }

  lines
}

fn shaft_of(end: List<Bool>, shafts: Cells) -> Int {
  shafts.find(end) else panic("it has no shaft")
}

fn plain_listed(ends: Cells, repeat: Repeat, settings: plan.Settings) -> List<Float> {
  selvedges =
    settings.selvedges else return plain_loose(columns_of(ends), repeat, settings.max_float)
  plain_towel_loose(columns_of(ends), repeat, settings.max_float, selvedges)
}

// The whole report. The spec leaves the choice of merges open, so that's taken from `proposal`,
// which is a report whose merges weren't accepted.
pub fn plain_report(cells: Cells, settings: plan.Settings, proposal: Str) -> Text {
  ends = columns_of(cells)
  different = Set.of(ends).keys()
  loom = settings.loom else different.size
  selvedges = settings.selvedges else no_selvedges
  in_selvedges = Set.of(ends[..selvedges.left].list() + ends.last_items(selvedges.right))
  can_merge = in_selvedges.size <= loom
  proposed_threading = fields(proposal, "threading:")[0]
  kept = different.filter(
    column => not can_merge or number(proposed_threading[shaft_of(column, ends)]) <= loom
  )
  dropped = different.filter(column => not kept.has(column))
  expect not can_merge or kept.size == min(loom, different.size)
  expect in_selvedges.all(column => kept.has(column))

  var merged = copy ends, merge_lines = ""
  for i, column in dropped {
    home = number(fields(proposal, "merge shaft ")[i][3].trim_suffix(":")) - 1
    distance = plain_distance(column, kept[home])
    expect kept.all(other => plain_distance(column, other) >= distance)
    moved = ends.count(end => end == column)
    merge_lines.add("merge shaft {loom + i + 1} into shaft {home + 1}: ")
    merge_lines.add(
      "moves {plural(moved, "end")}, changes {plural(moved * distance, "crossing")}\n"
    )
    merged = merged.map(end => if end == column { kept[home] } else { end })
  }

  repeat = plain_repeat(cells, settings.edges, selvedges)
  scope = if settings.selvedges is none {
    "in each repeat"
  } else {
    "in each repeat and the selvedges"
  }

  var report = "pattern: {plural(ends.size, "end")}, {plural(cells.size, "row")}\n"
  if settings.selvedges is not none {
    report.add(
      "selvedges: {plural(selvedges.left, "end")} on the left, {plural(selvedges.right, "end")} on the right\n"
    )
  }

  report.add("repeat: {plural(repeat.ends, "end")}, {plural(repeat.rows, "row")}\n")
  report.add("shafts: {different.size} needed")
  report.add(if settings.loom is none { "\n" } else { ", and the loom has {loom}\n" })
  if not can_merge {
    report.add("merges: none possible, since the selvedges need {in_selvedges.size} shafts\n")
  }

  if not dropped.is_empty() {
    changed = plural(plain_distance(merged.flatten(), ends.flatten()), "crossing")
    left = plural(plain_listed(merged, repeat, settings).size, "loose thread")
    status = if settings.accepts_merges { "accepted" } else { "proposed" }
    report.add("merges: {dropped.size} {status}, changing {changed} and leaving {left} {scope}\n")
    report.add(merge_lines)
  }

  (woven, shafts) = if settings.accepts_merges { (merged, kept) } else { (ends, kept + dropped) }
  loose = plain_listed(woven, repeat, settings)
  report.add("loose threads: {loose.size} longer than {settings.max_float} {scope}\n")
  for float in loose { report.add(plain_float_line(float)) }
  report + plain_draft_lines(woven, shafts)
}

// Cuts a whole report down, as a weaver would by hand. Its repeat is the one that it gives.
pub fn plain_by_repeat(report: Str, selvedges: Selvedges) -> Text {
  repeat = fields(report, "repeat:")[0]
  (ends, rows) = (number(repeat[0]), number(repeat[2]))
  var lines = report.lines().filter(line => not line.starts_with("lift ")).map(line => "{line}")

  threading = fields(report, "threading:")[0]
  body = threading[selvedges.left..threading.size - selvedges.right]
  threaded = body.size / ends
  if threaded > 1 {
    words = threading[..selvedges.left].list()
      + ["({body[..ends].join(" ")}) x{threaded}"]
      + threading[selvedges.left + threaded * ends..]
    lines[lines.size - 1] = "threading: {words.join(" ")}"
  }

  lifts = report.lines().filter(line => line.starts_with("lift "))
  woven = lifts.size / rows
  for y, lift in lifts {
    if y < rows or y >= woven * rows { lines.push(lift) }
    if y == rows - 1 and woven > 1 { lines.push("lifts 1 to {rows}: {woven} times") }
  }

  lines.join("\n") + "\n"
}
