// Writes a plan as lines of text, in which ends, rows and shafts count from 1.
import codec
import ./draft { Draft }
import ./floats { Float }
import ./pattern { Pattern }
import ./plan { Plan, Shortage }

pub fn write<E>(plan: Plan, add: fn([u8]) fails E) {
  add("pattern: {dimensions(plan.pattern.width, plan.pattern.height)}\n")
  add("repeat: {dimensions(plan.repeat.ends, plan.repeat.rows)}\n")
  add("shafts: {plan.shafts_needed} needed")
  if plan.settings.loom is some(loom) { add(", and the loom has {loom}") }
  add("\n")
  if plan.shortage is some(shortage) { write_merges(shortage, plan.settings.accepts_merges, add) }
  write_loose_threads(plan, add)
  write_draft(plan.pattern, plan.draft, add)
}

// Unlike `with_noun`, this puts no commas in the number, so that a script can read it.
fn counted(n: Int, noun: Str) -> Text {
  if n == 1 { "1 {noun}" } else { "{n} {noun}s" }
}

fn dimensions(ends: Int, rows: Int) -> Text { "{counted(ends, "end")}, {counted(rows, "row")}" }

fn write_merges<E>(shortage: Shortage, are_accepted: Bool, add: fn([u8]) fails E) {
  add("merges: {shortage.merges.size} {if are_accepted { "accepted" } else { "proposed" }}, ")
  add("changing {counted(shortage.changed_crossings, "crossing")} ")
  add("and leaving {counted(shortage.loose_threads, "loose thread")} in each repeat\n")
  for merge in shortage.merges {
    add("merge shaft {merge.from + 1} into shaft {merge.into + 1}: ")
    add("moves {counted(merge.ends, "end")}, ")
    add("changes {counted(merge.changed_crossings, "crossing")}\n")
  }
}

fn write_loose_threads<E>(plan: Plan, add: fn([u8]) fails E) {
  limit = plan.settings.max_float
  add("loose threads: {plan.loose.total} longer than {limit} in each repeat\n")
  var line = ""
  floats.each_loose(plan.cloth(), plan.loose, float => {
    line.clear()
    describe_float(float, edit line)
    add(line)
  })
}

fn describe_float(float: Float, edit line: Text) {
  (along, across) = match float.direction {
    :warp => ("end", "row")
    :weft => ("row", "end")
  }

  line.add("loose {float.direction.name}, {along} {float.thread + 1}: ")
  side = float.side.name
  match float.reach {
    :inside(length) => line.add("{length} long on the {side} from {across} {float.start + 1}\n")
    :across_edge(length) =>
      line.add("{length} long on the {side} from {across} {float.start + 1}, across the edge\n")
    :endless => line.add("never leaves the {side}\n")
  }
}

fn write_draft<E>(drawn: Pattern, draft: Draft, add: fn([u8]) fails E) {
  var threading = "threading:"
  for shaft in draft.threading { threading.add(" {shaft + 1}") }
  add("{threading}\n")
  for band in 0..drawn.band_count() {
    lifts = draft.lifts(drawn, band)
    for y in 0..lifts.height {
      add("lift {64 * band + y + 1}: 0x{lift_word(lifts.row(y), draft.shaft_count())}\n")
    }
  }
}

// Returns a hexadecimal digit for every four shafts. The first shaft is the lowest bit.
fn lift_word(raised: [u64], shaft_count: Size) -> Text {
  var bytes = List<u8>()
  bytes.put_le64s(raised, word => word)
  bytes.reverse()
  codec.hex(bytes).last_bytes(shaft_count.ceil_div(4))
}

expect lift_word([0b10011], 5) == "13"
expect lift_word([0b1], 9) == "001"
expect lift_word([0x0123_4567_89ab_cdef], 64) == "0123456789abcdef"
expect lift_word([0xf, 0b1], 65) == "1000000000000000f"
