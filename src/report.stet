// Writes a plan as lines of text, in which ends, rows and shafts count from 1.
import ./draft { Draft }
import ./floats { Float }
import ./lifts
import ./merges { Merge }
import ./pattern { Pattern }
import ./plan { Plan, Shortage }

pub fn write<E>(plan: Plan, add: fn([u8]) fails E) {
  add("pattern: {dimensions(plan.pattern.width, plan.pattern.height)}\n")
  add("repeat: {dimensions(plan.repeat.ends, plan.repeat.rows)}\n")
  add("shafts: {plan.shafts_needed} needed")
  if plan.settings.loom is some(loom) { add(", and the loom has {loom}") }
  add("\n")
  if plan.shortage is some(shortage) { write_merges(shortage, plan.settings.accepts_merges, add) }
  write_loose_threads(plan, add)
  write_draft(plan.pattern, plan.draft, add)
}

// Unlike `with_noun`, this puts no commas in the number, so that a script can read it.
fn counted(n: Int, noun: Str) -> Text {
  if n == 1 { "1 {noun}" } else { "{n} {noun}s" }
}

fn dimensions(ends: Int, rows: Int) -> Text { "{counted(ends, "end")}, {counted(rows, "row")}" }

fn write_merges<E>(shortage: Shortage, are_accepted: Bool, add: fn([u8]) fails E) {
  add("merges: {shortage.merges.size} {if are_accepted { "accepted" } else { "proposed" }}, ")
  add("changing {counted(shortage.changed_crossings, "crossing")} ")
  add("and leaving {counted(shortage.loose_threads, "loose thread")} in each repeat\n")
  var lines = ""
  for batch in shortage.merges.chunks(512) {
    lines.clear()
    for merge in batch { describe_merge(merge, edit lines) }
    add(lines)
  }
}

fn describe_merge(merge: Merge, edit lines: Text) {
  lines.add("merge shaft {merge.from + 1} into shaft {merge.into + 1}: moves {merge.ends} end")
  if merge.ends != 1 { lines.push('s') }
  lines.add(", changes {merge.changed_crossings} crossing")
  if merge.changed_crossings != 1 { lines.push('s') }
  lines.push('\n')
}

fn write_loose_threads<E>(plan: Plan, add: fn([u8]) fails E) {
  limit = plan.settings.max_float
  add("loose threads: {plan.loose.total} longer than {limit} in each repeat\n")
  var line = ""
  floats.each_loose(plan.cloth(), plan.loose, float => {
    line.clear()
    describe_float(float, edit line)
    add(line)
  })
}

fn describe_float(float: Float, edit line: Text) {
  (along, across) = match float.direction {
    :warp => ("end", "row")
    :weft => ("row", "end")
  }

  line.add("loose {float.direction.name}, {along} {float.thread + 1}: ")
  side = float.side.name
  match float.reach {
    :inside(length) => line.add("{length} long on the {side} from {across} {float.start + 1}\n")
    :across_edge(length) =>
      line.add("{length} long on the {side} from {across} {float.start + 1}, across the edge\n")
    :endless => line.add("never leaves the {side}\n")
  }
}

fn write_draft<E>(drawn: Pattern, draft: Draft, add: fn([u8]) fails E) {
  var text = concat(["threading:"])
  for shaft in draft.threading {
    text.push(' ')
    text.extend_number(shaft + 1, 10)
  }

  text.push('\n')
  add(text)
  for band in 0..drawn.band_count() {
    text.clear()
    lifts.add_lines(edit text, draft.lifts(drawn, band), 64 * band)
    add(text)
  }
}
