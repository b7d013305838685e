// Why cutting a ring open finds a row's long stretches, and why the ones left out are the copies.
part of across

// How many ends a row stays on one side for, from this one on.
spec fn length_from(row: [Bool], start: Size, width: Size) -> Size {
  decreases width - start
  claim result <= max(width - start, 0)
  claim if start < width and width == row.size {
    result >= 1
      and (every end in start..start + result { row[end] == row[start] })
      and (start + result == width or row[start + result] != row[start])
  }

  if start >= width { return 0 }
  if row.get(start + 1) == row.get(start) { 1 + length_from(row, start + 1, width) } else { 1 }
}

spec fn Towel.starts_listed(self, row: [Bool], limit: Int, start: Size) -> Bool {
  length = length_from(row, start, @width)
  length > limit and is_stretch(row, start, length) and not @is_copy(row, start, length)
}

spec fn Towel.run_at(self, row: [Bool], start: Size) -> Run {
  Run { start, reach: @reach(Stretch { start, length: length_from(row, start, @width) }) }
}

spec fn Towel.listed_before(self, row: [Bool], limit: Int, end: Size) -> [Run] {
  if end == 0 { return [] }
  @listed_before(row, limit, end - 1)
    + if @starts_listed(row, limit, end - 1) { [@run_at(row, end - 1)] } else { [] }
}

// Cutting the ring open

spec fn span(run: Run) -> Int {
  match run.reach {
    :inside(length) | :across_edge(length) | :at_selvedge(length) | :across_join(length) => length
    :endless => 0
  }
}

spec fn head_of(ring_runs: [Run], width: Size, limit: Limit) -> [Stretch] {
  last = ring_runs.last() else return []
  overhang = last.start + span(last) - width
  if limit < overhang <= 1 << 56 { [Stretch { start: 0, length: overhang }] } else { [] }
}

spec fn clipped(ring_runs: [Run], width: Size, limit: Limit) -> [Stretch] {
  run = ring_runs.last() else return []
  length = min(span(run), width - run.start)
  clipped(ring_runs[..ring_runs.size - 1], width, limit)
    + if length > limit { [Stretch { start: run.start, length }] } else { [] }
}

spec fn are_in_order(stretches: [Stretch]) -> Bool {
  every b in 0..stretches.size {
    every a in 0..b { stretches[a].start < stretches[b].start }
  }
}

spec fn are_long_stretches(stretches: [Stretch], row: [Bool], limit: Int) -> Bool {
  are_in_order(stretches) and every stretch: Stretch {
    stretches.has(stretch)
      == (stretch.length > limit and is_stretch(row, stretch.start, stretch.length))
  }
}

spec fn changes(row: [Bool]) -> Bool {
  not every cell in row { cell == row[0] }
}

proof fn endless_if_unchanging(towel: Towel, row: [Bool], limit: Limit) {
  ring_runs = long_runs(row, limit)

  require row.size == towel.width

  claim if changes(row) {
    towel.listed_runs(row, limit) == towel.listed_before(row, limit, towel.width)
      and every run in ring_runs { run.reach is not :endless }
  } else {
    ring_runs == [Run { start: 0, reach: :endless }] and towel.listed_runs(row, limit) == ring_runs
  }
}

proof fn cell_of_row(row: [Bool], place: Int) {
  require row.size >= 1, -1 <= place < 2 * row.size
  claim cell_at(row, place)
    == row[
      if place < 0 { row.size - 1 } else if place < row.size { place } else { place - row.size }
    ]
}

// Whether a ring has a run here, which is one stretch of the row or else its last and its first.
spec fn is_ring_run(row: [Bool], start: Int, length: Int) -> Bool {
  0 <= start < row.size
    and row[start] != row[if start == 0 { row.size - 1 } else { start - 1 }]
    and if start + length <= row.size {
      is_stretch(row, start, length) and (start + length < row.size or row[0] != row[start])
    } else {
      is_stretch(row, start, row.size - start)
        and is_stretch(row, 0, start + length - row.size)
        and row[0] == row[start]
    }
}

proof fn long_run_in_row(row: [Bool], limit: Limit, run: Run) {
  require changes(row), is_long_run(row, limit, run)
  claim span(run) > limit and is_ring_run(row, run.start, span(run))

  cell_of_row(row, run.start + row.size - 1)

  prove every end in 0..run.start + span(run) - row.size { row[end] == row[run.start] } by {
    cell_of_row(row, end + row.size)
  }
}

proof fn run_is_found(row: [Bool], limit: Limit, start: Size, length: Size) {
  run = Run {
    start,
    reach: if start + length > row.size { :across_edge(length) } else { :inside(length) },
  }

  require row.size <= 1 << 56, length > limit, is_ring_run(row, start, length)

  claim long_runs(row, limit).has(run)

  cell_of_row(row, start - 1)

  prove is_long_run(row, limit, run)
  rings.long_runs_are_right(row, limit)
}

spec fn are_ring_runs(ring_runs: [Run], row: [Bool]) -> Bool {
  (every run in ring_runs { is_ring_run(row, run.start, span(run)) })
    and runs_are_in_order(ring_runs)
}

spec fn runs_are_in_order(ring_runs: [Run]) -> Bool {
  every b in 0..ring_runs.size {
    every a in 0..b { ring_runs[a].start < ring_runs[b].start }
  }
}

proof fn found_runs_are_in_row(row: [Bool], limit: Limit) {
  require 1 <= row.size <= 1 << 56, changes(row)
  claim are_ring_runs(long_runs(row, limit), row)

  rings.long_runs_are_right(row, limit)
  prove every run in long_runs(row, limit) { is_ring_run(row, run.start, span(run)) } by {
    long_run_in_row(row, limit, run)
  }
}

proof fn what_is_clipped(ring_runs: [Run], width: Size, limit: Limit, stretch: Stretch) {
  decreases ring_runs.size
  claim clipped(ring_runs, width, limit).has(stretch)
    == (stretch.length > limit and any run in ring_runs {
      run.start == stretch.start and min(span(run), width - run.start) == stretch.length
    })

  if ring_runs.size > 0 {
    what_is_clipped(ring_runs[..ring_runs.size - 1], width, limit, stretch)
  }
}

proof fn clipped_in_order(ring_runs: [Run], width: Size, limit: Limit) {
  require runs_are_in_order(ring_runs)
  decreases ring_runs.size
  claim are_in_order(clipped(ring_runs, width, limit))
  claim every stretch in clipped(ring_runs, width, limit) {
    ring_runs.size > 0
      and ring_runs[0].start <= stretch.start <= ring_runs[ring_runs.size - 1].start
  }

  if ring_runs.size > 0 {
    clipped_in_order(ring_runs[..ring_runs.size - 1], width, limit)
  }
}

// Where the stretch that has this end starts.
spec fn start_before(row: [Bool], end: Size) -> Size {
  decreases end
  claim result <= end
  claim if end < row.size {
    (every x in result..end + 1 { row[x] == row[end] })
      and (result == 0 or row[result - 1] != row[end])
  }

  if end > 0 and row.get(end - 1) == row.get(end) { start_before(row, end - 1) } else { end }
}

// A row's first stretch is the end of the ring's last run, if the row ends on the same side.
proof fn first_stretch_is_head(row: [Bool], limit: Limit, width: Dimension, length: Size) {
  require row.size == width,
    changes(row),
    length > limit,
    is_stretch(row, 0, length),
    row[0] == row[width - 1]
  claim head_of(long_runs(row, limit), width, limit) == [Stretch { start: 0, length }]

  start = start_before(row, width - 1)
  run_is_found(row, limit, start, width - start + length)
  found_runs_are_in_row(row, limit)
}

proof fn long_stretch_is_cut(row: [Bool], limit: Limit, width: Dimension, stretch: Stretch) {
  ring_runs = long_runs(row, limit)

  require row.size == width,
    changes(row),
    stretch.length > limit,
    is_stretch(row, stretch.start, stretch.length)

  claim head_of(ring_runs, width, limit).has(stretch)
    or clipped(ring_runs, width, limit).has(stretch)

  what_is_clipped(ring_runs, width, limit, stretch)
  if row[0] == row[width - 1] and stretch.start == 0 {
    first_stretch_is_head(row, limit, width, stretch.length)
  } else if row[0] == row[width - 1] and stretch.start + stretch.length == width {
    run_is_found(row, limit, stretch.start, stretch.length + length_from(row, 0, width))
  } else {
    run_is_found(row, limit, stretch.start, stretch.length)
  }
}

proof fn cut_is_long_stretch(
  ring_runs: [Run],
  row: [Bool],
  limit: Limit,
  width: Dimension,
  stretch: Stretch,
) {
  require row.size == width, are_ring_runs(ring_runs, row)
  require head_of(ring_runs, width, limit).has(stretch)
    or clipped(ring_runs, width, limit).has(stretch)
  claim stretch.length > limit and is_stretch(row, stretch.start, stretch.length)
}

proof fn cut_in_order(ring_runs: [Run], row: [Bool], limit: Limit, width: Dimension) {
  require row.size == width, are_ring_runs(ring_runs, row)
  claim are_in_order(head_of(ring_runs, width, limit) + clipped(ring_runs, width, limit))

  clipped_in_order(ring_runs, width, limit)
}

proof fn cut_finds_long_stretches(row: [Bool], limit: Limit, stretches: [Stretch]) {
  ring_runs = long_runs(row, limit)

  require 1 <= row.size <= 1 << 56, changes(row)
  require stretches == head_of(ring_runs, row.size, limit) + clipped(ring_runs, row.size, limit)

  claim are_long_stretches(stretches, row, limit)

  found_runs_are_in_row(row, limit)
  cut_in_order(ring_runs, row, limit, row.size)
  prove every stretch: Stretch {
    stretches.has(stretch)
      == (stretch.length > limit and is_stretch(row, stretch.start, stretch.length))
  } by {
    if stretches.has(stretch) {
      cut_is_long_stretch(ring_runs, row, limit, row.size, stretch)
    } else if stretch.length > limit and is_stretch(row, stretch.start, stretch.length) {
      long_stretch_is_cut(row, limit, row.size, stretch)
    }
  }
}

// Leaving out the copies

spec fn start_of(stretches: [Stretch], i: Int, width: Size) -> Size {
  if 0 <= i < stretches.size { stretches[i].start } else { width }
}

proof fn skip_ends(towel: Towel, row: [Bool], limit: Int, from: Size, to: Size) {
  require from <= to, every end in from..to { not towel.starts_listed(row, limit, end) }
  decreases to
  claim towel.listed_before(row, limit, to) == towel.listed_before(row, limit, from)

  if from < to { skip_ends(towel, row, limit, from, to - 1) }
}

// Nothing is listed between the start of one long stretch and that of the next.
proof fn none_listed_between(
  towel: Towel,
  row: [Bool],
  limit: Int,
  stretches: [Stretch],
  next: Size,
) {
  require row.size == towel.width, are_long_stretches(stretches, row, limit), next <= stretches.size
  claim if next > 0 {
    stretches[next - 1].start < start_of(stretches, next, towel.width)
  }

  claim towel.listed_before(row, limit, start_of(stretches, next, towel.width))
    == if next == 0 {
      []
    } else {
      towel.listed_before(row, limit, stretches[next - 1].start + 1)
    }

  from = if next == 0 { 0 } else { stretches[next - 1].start + 1 }
  to = start_of(stretches, next, towel.width)

  skip_ends(towel, row, limit, from, to)
}

proof fn listed_at(towel: Towel, row: [Bool], limit: Int, stretches: [Stretch], i: Size) {
  require row.size == towel.width, are_long_stretches(stretches, row, limit), i < stretches.size
  claim stretches[i].length > limit and stretches[i].start < towel.width
  claim towel.listed_before(row, limit, stretches[i].start + 1)
    == towel.listed_before(row, limit, stretches[i].start)
      + if towel.is_copy(row, stretches[i].start, stretches[i].length) {
        []
      } else {
        [Run { start: stretches[i].start, reach: towel.reach(stretches[i]) }]
      }
}

// If a long stretch starts here, it's the first in the list that doesn't start sooner.
proof fn found_at_start(
  row: [Bool],
  limit: Int,
  stretches: [Stretch],
  at: Size,
  start: Int,
  length: Size,
) {
  require are_long_stretches(stretches, row, limit), at < stretches.size, length > limit
  require start <= stretches[at].start, every passed in 0..at { stretches[passed].start < start }
  claim is_stretch(row, start, length)
    == (stretches[at].start == start and stretches[at].length == length)
}

// What the list means

proof fn listed_in_order(towel: Towel, row: [Bool], limit: Int, end: Size) {
  listed = towel.listed_before(row, limit, end)

  decreases end

  claim every run in listed { run.start < end }
  claim every i in 1..listed.size { listed[i - 1].start < listed[i].start }

  if end > 0 { listed_in_order(towel, row, limit, end - 1) }
}

proof fn listed_at_start(towel: Towel, row: [Bool], limit: Int, end: Size, run: Run) {
  decreases end
  claim towel.listed_before(row, limit, end).has(run)
    == (run.start < end
      and towel.starts_listed(row, limit, run.start)
      and run == towel.run_at(row, run.start))

  if end > 0 { listed_at_start(towel, row, limit, end - 1, run) }
}

proof fn listed_if_due(towel: Towel, row: [Bool], limit: Limit, run: Run) {
  require row.size == towel.width
  claim towel.listed_runs(row, limit).has(run) == towel.is_to_list(row, limit, run)

  listed_at_start(towel, row, limit, towel.width, run)
}
