// Why the lift lines can be written a band at a time.
part of report

proof fn lifts_text_splits(draft: Draft, drawn: Pattern, from: Int, middle: Int, to: Int) {
  require from <= middle <= to
  decreases to - middle
  claim lifts_text(draft, drawn, from, to)
    == lifts_text(draft, drawn, from, middle) + lifts_text(draft, drawn, middle, to)

  if middle < to { lifts_text_splits(draft, drawn, from, middle, to - 1) }
}
