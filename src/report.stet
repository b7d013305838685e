// Writes a plan as lines of text, in which ends, rows and shafts count from 1.
import ./floats { Float }
import ./lifts
import ./merges { Merge }
import ./plan { Plan, Shortage }

pub fn write<E>(plan: Plan, add: fn([u8]) fails E) {
  proved require plan.has_tally()

  var out = List<u8>()
  out.extend("pattern: {dimensions(plan.pattern.width, plan.pattern.height)}\n")
  out.extend("repeat: {dimensions(plan.repeat.ends, plan.repeat.rows)}\n")
  out.extend("shafts: {plan.shafts_needed} needed")
  if plan.settings.loom is some(loom) { out.extend(", and the loom has {loom}") }
  out.push('\n')
  if plan.shortage is some(shortage) {
    describe_shortage(edit out, shortage, plan.settings.accepts_merges)
    for merge in shortage.merges {
      describe_merge(edit out, merge)
      send_full_pieces(edit out, add)
    }
  }

  limit = plan.settings.max_float
  out.extend("loose threads: {plan.loose.total} longer than {limit} in each repeat\n")
  _ = floats.each_loose(plan.cloth(), plan.loose, float => {
    describe_float(edit out, float)
    send_full_pieces(edit out, add)
  })

  out.extend("threading:")
  for shaft in plan.draft.threading {
    put(edit out, " ", shaft + 1)
    send_full_pieces(edit out, add)
  }

  out.push('\n')
  for band in 0..plan.pattern.band_count() {
    lifts.add_lines(edit out, plan.draft.lifts(plan.pattern, band), 64 * band)
    send_full_pieces(edit out, add)
  }

  add(out)
}

// A file takes its bytes fastest in large pieces that start and end on a page's edge.
const piece_bytes = 1 << 16

inline fn send_full_pieces<E>(edit out: List<u8>, add: fn([u8]) fails E) {
  if out.size < piece_bytes { return }

  size = out.size / piece_bytes * piece_bytes
  add(out[..size])
  out.remove_range(0, size)
}

inline fn put(edit out: List<u8>, words: Str, number: Int) {
  out.extend(words)
  out.extend_number(number, 10)
}

// Unlike `with_noun`, this puts no commas in the number, so that a script can read it.
fn counted(n: Int, noun: Str) -> Text {
  if n == 1 { "1 {noun}" } else { "{n} {noun}s" }
}

fn dimensions(ends: Int, rows: Int) -> Text { "{counted(ends, "end")}, {counted(rows, "row")}" }

fn describe_shortage(edit out: List<u8>, shortage: Shortage, are_accepted: Bool) {
  status = if are_accepted { "accepted" } else { "proposed" }
  out.extend("merges: {shortage.merges.size} {status}, ")
  out.extend("changing {counted(shortage.changed_crossings, "crossing")} ")
  out.extend("and leaving {counted(shortage.loose_threads, "loose thread")} in each repeat\n")
}

fn describe_merge(edit out: List<u8>, merge: Merge) {
  put(edit out, "merge shaft ", merge.from + 1)
  put(edit out, " into shaft ", merge.into + 1)
  put(edit out, ": moves ", merge.ends)
  out.extend(" end")
  if merge.ends != 1 { out.push('s') }
  put(edit out, ", changes ", merge.changed_crossings)
  out.extend(" crossing")
  if merge.changed_crossings != 1 { out.push('s') }
  out.push('\n')
}

fn describe_float(edit out: List<u8>, float: Float) {
  (thread, start) = match float.direction {
    :warp => ("loose warp, end ", " from row ")
    :weft => ("loose weft, row ", " from end ")
  }

  put(edit out, thread, float.thread + 1)
  match float.reach {
    :inside(length) | :across_edge(length) => {
      put(edit out, ": ", length)
      out.extend(" long on the ")
      out.extend(float.side.name)
      put(edit out, start, float.start + 1)
      if float.reach is :across_edge(_) { out.extend(", across the edge") }
    }
    :endless => out.extend(": never leaves the {float.side.name}")
  }

  out.push('\n')
}
