// Writes a plan as lines of text, in which ends, rows and shafts count from 1.
import ./draft { Draft }
import ./floats { Float }
import ./folds { Fold, Folds }
import ./lifts
import ./listing
import ./merges { Merge }
import ./pattern { Pattern }
import ./plan { Plan, Settings, Shortage }

part proofs/report

pub fn write<E>(plan: Plan, by_repeat: Bool, add: fn([u8]) fails E) {
  proved require plan.has_tally(), plan.draft.groups_alike_ends(plan.pattern)
  proved require plan.repeat.rebuilds(
    plan.pattern,
    plan.settings.selvedges_or_empty(),
    plan.settings.edges,
  )
  claim before listing.each_loose(cloth, tallied, _) {
    cloth == plan.woven() and tallied == plan.loose
  }

  claim before write_draft(written, drawn, _) { written == plan.draft and drawn == plan.pattern }

  // The draft is shortened just when that's asked for, by the plan's repeat, and nothing is lost.
  claim before write_draft(_, _, shortened) {
    if by_repeat {
      shortened.are_by(plan.pattern, plan.settings.selvedges_or_empty(), plan.repeat)
    } else {
      shortened.ends is none and shortened.rows is none
    }
  }

  claim before write_draft(_, _, shortened) { shortened.lose_nothing(plan.draft, plan.pattern) }
  claim if succeeds { write_draft returned _ }

  var out = List<u8>(), sent: Sent = proof_only([])
  out.extend("pattern: {dimensions(plan.pattern.width, plan.pattern.height)}\n")
  if plan.settings.selvedges is some(selvedges) {
    out.extend("selvedges: {counted(selvedges.left, "end")} on the left, ")
    out.extend("{counted(selvedges.right, "end")} on the right\n")
  }

  out.extend("repeat: {dimensions(plan.repeat.ends, plan.repeat.rows)}\n")
  out.extend("shafts: {plan.shafts_needed} needed")
  if plan.settings.loom is some(loom) { out.extend(", and the loom has {loom}") }
  out.push('\n')
  if plan.selvedges_overfill_loom() {
    out.extend("merges: none possible, since the selvedges need {plan.selvedge_shafts} shafts\n")
  }

  if plan.shortage is some(shortage) {
    describe_shortage(edit out, shortage, plan.settings)
    for merge in shortage.merges {
      describe_merge(edit out, merge)
      send_full_pieces(edit out, edit sent, add)
    }
  }

  limit = plan.settings.max_float
  out.extend("loose threads: {plan.loose.total} longer than {limit} {scope(plan.settings)}\n")
  _ = listing.each_loose(plan.cloth(), plan.loose, float => {
    describe_float(edit out, float)
    send_full_pieces(edit out, edit sent, add)
  })

  folded = if by_repeat {
    folds.by_repeat(plan.pattern, plan.settings.selvedges_or_empty(), plan.repeat)
  } else {
    Folds {}
  }

  proof if by_repeat {
    folds.repeats_lose_nothing(
      folded,
      plan.draft,
      plan.pattern,
      plan.settings.selvedges_or_empty(),
      plan.settings.edges,
      plan.repeat,
    )
  }

  write_draft(plan.draft, plan.pattern, folded, edit out, edit sent, add)
}

// The last lines of a report, which are all that the loom is given.
spec fn draft_text(draft: Draft, drawn: Pattern, folded: Folds) -> [u8] {
  "threading:"
    + threading_text(draft.threading, folded.ends)
    + "\n"
    + rows_text(draft, drawn, folded.rows)
}

spec fn threading_text(threading: [Size], folded: Fold?) -> [u8] {
  fold = folded else return shafts_text(threading)
  shafts_text(threading[..fold.start])
    + " ("
    + signed_decimal(threading[fold.start] + 1)
    + shafts_text(threading[fold.start + 1..fold.start + fold.size])
    + ") x"
    + signed_decimal(fold.times)
    + shafts_text(threading[fold.start + fold.size * fold.times..])
}

spec fn shafts_text(threading: [Size]) -> [u8] {
  threading.flat_map(shaft => " " + signed_decimal(shaft + 1))
}

spec fn rows_text(draft: Draft, drawn: Pattern, folded: Fold?) -> [u8] {
  fold = folded else return lifts_text(draft, drawn, 0, drawn.height)
  lifts_text(draft, drawn, 0, fold.start + fold.size)
    + "lifts "
    + signed_decimal(fold.start + 1)
    + " to "
    + signed_decimal(fold.start + fold.size)
    + ": "
    + signed_decimal(fold.times)
    + " times\n"
    + lifts_text(draft, drawn, fold.start + fold.size * fold.times, drawn.height)
}

// In each row, a shaft is raised just if its model is.
spec fn lifts_text(draft: Draft, drawn: Pattern, from: Int, to: Int) -> [u8] {
  decreases max(to - from, 0)

  if to <= from { return [] }
  lifts_text(draft, drawn, from, to - 1)
    + lifts.line(to - 1, draft.models.map(model => drawn.is_up(model, to - 1)))
}

// Ends the report with a draft, and sends all that's left of it.
fn write_draft<E>(
  draft: Draft,
  drawn: Pattern,
  folded: Folds,
  edit out: List<u8>,
  edit sent: Sent,
  add: fn([u8]) fails E,
) {
  spec before = old sent + old out
  claim if succeeds { sent == before + draft_text(draft, drawn, folded) }

  out.extend("threading:")
  write_threading(draft.threading, folded.ends, edit out, edit sent, add)
  out.push('\n')
  write_rows(draft, drawn, folded.rows, edit out, edit sent, add)
  send(out, edit sent, add)
}

fn write_threading<E>(
  threading: [Size],
  folded: Fold?,
  edit out: List<u8>,
  edit sent: Sent,
  add: fn([u8]) fails E,
) {
  claim if succeeds {
    sent + out == old sent + old out + threading_text(threading, folded)
  }

  fold = folded else return write_shafts(threading, edit out, edit sent, add)
  write_shafts(threading[..fold.start], edit out, edit sent, add)
  put(edit out, " (", threading[fold.start] + 1)
  write_shafts(threading[fold.start + 1..fold.start + fold.size], edit out, edit sent, add)
  put(edit out, ") x", fold.times)
  write_shafts(threading[fold.stop()..], edit out, edit sent, add)
}

fn write_shafts<E>(shafts: [Size], edit out: List<u8>, edit sent: Sent, add: fn([u8]) fails E) {
  spec before = old sent + old out
  claim if succeeds { sent + out == before + shafts_text(shafts) }

  for shaft in shafts {
    put(edit out, " ", shaft + 1)
    send_full_pieces(edit out, edit sent, add)
  }
}

fn write_rows<E>(
  draft: Draft,
  drawn: Pattern,
  folded: Fold?,
  edit out: List<u8>,
  edit sent: Sent,
  add: fn([u8]) fails E,
) {
  claim if succeeds {
    sent + out == old sent + old out + rows_text(draft, drawn, folded)
  }

  fold = folded else return write_lifts(draft, drawn, 0, drawn.height, edit out, edit sent, add)
  write_lifts(draft, drawn, 0, fold.start + fold.size, edit out, edit sent, add)
  put(edit out, "lifts ", fold.start + 1)
  put(edit out, " to ", fold.start + fold.size)
  put(edit out, ": ", fold.times)
  out.extend(" times\n")
  write_lifts(draft, drawn, fold.stop(), drawn.height, edit out, edit sent, add)
}

fn write_lifts<E>(
  draft: Draft,
  drawn: Pattern,
  from: Size,
  to: Size,
  edit out: List<u8>,
  edit sent: Sent,
  add: fn([u8]) fails E,
) {
  spec before = old sent + old out
  require from <= to <= drawn.height
  claim if succeeds { sent + out == before + lifts_text(draft, drawn, from, to) }

  var row = from
  while row < to {
    // The lines so far are those before `row`, and `lifts_text_splits` adds this band's to them.
    invariant from <= row <= to and sent + out == before + lifts_text(draft, drawn, from, row)

    stop = min(row / 64 * 64 + 64, to)
    proof lifts_text_splits(draft, drawn, from, row, stop)
    add_lifts(edit out, draft, drawn, row, stop)
    send_full_pieces(edit out, edit sent, add)
    row = stop
  }
}

// Appends the lines for some rows of one band.
fn add_lifts(edit out: List<u8>, draft: Draft, drawn: Pattern, from: Size, to: Size) {
  require from < to <= min(from / 64 * 64 + 64, drawn.height)
  claim out == old out + lifts_text(draft, drawn, from, to)

  band = from / 64
  rows = draft.lifts(drawn, band)
  for row in from..to {
    invariant out == old out + lifts_text(draft, drawn, from, row)

    y = row - 64 * band
    lifts.add_line(edit out, rows, y, row)
  }
}

// A record for proofs of the bytes that were sent. Only `send` adds to it.
type Sent = ProofOnly<List<u8>>

inline fn send<E>(bytes: [u8], edit sent: Sent, add: fn([u8]) fails E) {
  claim if succeeds { sent == old sent + bytes }

  add(bytes)
  sent = proof_only(sent + bytes)
}

// A file takes its bytes fastest in large pieces that start and end on a page's edge.
const piece_bytes = 1 << 16

inline fn send_full_pieces<E>(edit out: List<u8>, edit sent: Sent, add: fn([u8]) fails E) {
  claim if succeeds { sent + out == old sent + old out }

  if out.size < piece_bytes { return }

  size = out.size / piece_bytes * piece_bytes
  send(out[..size], edit sent, add)
  out.remove_range(0, size)
}

inline fn put(edit out: List<u8>, words: Str, number: Int) {
  out.extend(words)
  out.extend_number(number, 10)
}

// Unlike `with_noun`, this puts no commas in the number, so that a script can read it.
fn counted(n: Int, noun: Str) -> Text {
  if n == 1 { "1 {noun}" } else { "{n} {noun}s" }
}

fn dimensions(ends: Int, rows: Int) -> Text { "{counted(ends, "end")}, {counted(rows, "row")}" }

// Where the loose threads are counted.
fn scope(settings: Settings) -> Str {
  if settings.selvedges is none { "in each repeat" } else { "in each repeat and the selvedges" }
}

fn describe_shortage(edit out: List<u8>, shortage: Shortage, settings: Settings) {
  status = if settings.accepts_merges { "accepted" } else { "proposed" }
  out.extend("merges: {shortage.merges.size} {status}, ")
  out.extend("changing {counted(shortage.changed_crossings, "crossing")} ")
  out.extend("and leaving {counted(shortage.loose_threads, "loose thread")} {scope(settings)}\n")
}

fn describe_merge(edit out: List<u8>, merge: Merge) {
  put(edit out, "merge shaft ", merge.from + 1)
  put(edit out, " into shaft ", merge.into + 1)
  put(edit out, ": moves ", merge.ends)
  out.extend(" end")
  if merge.ends != 1 { out.push('s') }
  put(edit out, ", changes ", merge.changed_crossings)
  out.extend(" crossing")
  if merge.changed_crossings != 1 { out.push('s') }
  out.push('\n')
}

fn describe_float(edit out: List<u8>, float: Float) {
  (thread, start) = match float.direction {
    :warp => ("loose warp, end ", " from row ")
    :weft => ("loose weft, row ", " from end ")
  }

  put(edit out, thread, float.thread + 1)
  match float.reach {
    :inside(length) | :across_edge(length) | :at_selvedge(length) | :across_join(length) => {
      put(edit out, ": ", length)
      out.extend(" long on the ")
      out.extend(float.side.name)
      put(edit out, start, float.start + 1)
      if float.reach is :across_edge(_) { out.extend(", across the edge") }
      if float.reach is :at_selvedge(_) { out.extend(", at the selvedge") }
      if float.reach is :across_join(_) { out.extend(", across the join") }
    }
    :endless => out.extend(": never leaves the {float.side.name}")
  }

  out.push('\n')
}
