// Measures a weft thread straight across a towel, from its first end to its last.
import ./pattern { Dimension }
import ./runs { Limit, Reach, Run, long_runs }
import ./selvedges { Selvedges }

// A towel's ends are its selvedges, and between them a body that repeats every `repeat_ends`.
pub data Layout { width: Dimension, sides: Selvedges, repeat_ends: Dimension }

// A thread stays on one side for `length` ends.
data Stretch { start: Size, length: Int }

// The runs to list for a row, in order of their starts.
pub spec fn Layout.listed_runs(self, row: [Bool], limit: Int) -> [Run] {
  opaque
  if every cell in row { cell == row[0] } { return [Run { start: 0, reach: :endless }] }
  @listed_before(row, limit, @width)
}

spec fn Layout.listed_before(self, row: [Bool], limit: Int, end: Size) -> [Run] {
  if end == 0 { return [] }
  stretch = Stretch { start: end - 1, length: length_from(row, end - 1, @width) }
  @listed_before(row, limit, end - 1)
    + if stretch.length > limit and stretch.is_in(row) and not @is_copy(row, stretch) {
      [Run { start: stretch.start, reach: @reach(stretch) }]
    } else {
      []
    }
}

// How many of a row's ends it stays on one side for, from this one on.
spec fn length_from(row: [Bool], start: Size, width: Size) -> Size {
  decreases width - start
  claim result <= max(width - start, 0)

  if start >= width { return 0 }
  if row.get(start + 1) == row.get(start) { 1 + length_from(row, start + 1, width) } else { 1 }
}

// Whether the row really has this stretch, at just this length.
spec fn Stretch.is_in(self, row: [Bool]) -> Bool {
  @start < @start + @length <= row.size
    and row.get(@start - 1) != row[@start]
    and (every end in @start..@start + @length { row[end] == row[@start] })
    and row.get(@start + @length) != row[@start]
}

// Whether it lies wholly in the body, and so does another as long that starts a repeat to its left.
spec fn Layout.is_copy(self, row: [Bool], stretch: Stretch) -> Bool {
  @sides.left + @repeat_ends <= stretch.start
    and stretch.start + stretch.length <= @width - @sides.right
    and Stretch { ..stretch, start: stretch.start - @repeat_ends }.is_in(row)
}

// Returns the runs to list for a row, from the long runs of a ring that's made of all its cells.
pub fn Layout.to_list(self, ring_runs: [Run], limit: Limit) -> List<Run> {
  if ring_runs.first() is some(first) and first.reach is :endless { return [first] }

  stretches = @cut_open(ring_runs, limit)
  var listed = List<Run>(), earlier: Size = 0
  for stretch in stretches {
    original = stretch.start - @repeat_ends
    while stretches[earlier].start < original { earlier += 1 }
    is_copy = stretches[earlier].start == original
      and stretches[earlier].length == stretch.length
      and @is_in_body(stretches[earlier])
      and @is_in_body(stretch)
    if not is_copy {
      listed.push(Run { start: stretch.start, reach: @reach(stretch) })
    }
  }

  listed
}

// Only a ring's last run can go round its edge. In a row that's two stretches, which may be short.
fn Layout.cut_open(self, ring_runs: [Run], limit: Limit) -> List<Stretch> {
  var stretches = List<Stretch>()
  stretches.reserve(ring_runs.size + 1)
  if ring_runs.last() is some(last) {
    overhang = last.start + length_of(last) - @width
    if overhang > limit { stretches.push(Stretch { start: 0, length: overhang }) }
  }

  for run in ring_runs {
    length = min(length_of(run), @width - run.start)
    if length > limit { stretches.push(Stretch { start: run.start, length }) }
  }

  stretches
}

fn length_of(run: Run) -> Int {
  match run.reach {
    :inside(length) | :across_edge(length) | :at_selvedge(length) => length
    :endless => panic("an endless run is its ring's only one")
  }
}

fn Layout.is_in_body(self, stretch: Stretch) -> Bool {
  @sides.left <= stretch.start and stretch.start + stretch.length <= @width - @sides.right
}

fn Layout.reach(self, stretch: Stretch) -> Reach {
  if not @is_in_body(stretch) { return :at_selvedge(stretch.length) }

  place_in_repeat = (stretch.start - @sides.left) % @repeat_ends
  if place_in_repeat + stretch.length > @repeat_ends {
    :across_edge(stretch.length)
  } else {
    :inside(stretch.length)
  }
}
