// Measures a weft thread straight across a towel, from its first end to its last.
import ./pattern { Dimension }
import ./runs { Limit, Reach, Run, long_runs }
import ./selvedges { Selvedges }

// A towel's ends are its selvedges, and between them a body that repeats every `repeat_ends`.
pub data Layout { width: Dimension, sides: Selvedges, repeat_ends: Dimension }

// A thread stays on one side for `length` ends.
data Stretch { start: Size, length: Int }

// Returns the runs to list for a row, from the long runs of a ring that's made of all its cells.
pub fn Layout.to_list(self, ring_runs: [Run], limit: Limit) -> List<Run> {
  if ring_runs.first() is some(first) and first.reach is :endless { return [first] }

  stretches = @cut_open(ring_runs, limit)
  var listed = List<Run>(), earlier: Size = 0
  for stretch in stretches {
    original = stretch.start - @repeat_ends
    while stretches[earlier].start < original { earlier += 1 }
    is_copy = stretches[earlier].start == original
      and stretches[earlier].length == stretch.length
      and @is_in_body(stretches[earlier])
      and @is_in_body(stretch)
    if not is_copy {
      listed.push(Run { start: stretch.start, reach: @reach(stretch) })
    }
  }

  listed
}

// Only a ring's last run can go round its edge. In a row that's two stretches, which may be short.
fn Layout.cut_open(self, ring_runs: [Run], limit: Limit) -> List<Stretch> {
  var stretches = List<Stretch>()
  stretches.reserve(ring_runs.size + 1)
  if ring_runs.last() is some(last) {
    overhang = last.start + length_of(last) - @width
    if overhang > limit { stretches.push(Stretch { start: 0, length: overhang }) }
  }

  for run in ring_runs {
    length = min(length_of(run), @width - run.start)
    if length > limit { stretches.push(Stretch { start: run.start, length }) }
  }

  stretches
}

fn length_of(run: Run) -> Int {
  match run.reach {
    :inside(length) | :across_edge(length) | :at_selvedge(length) => length
    :endless => panic("an endless run is its ring's only one")
  }
}

fn Layout.is_in_body(self, stretch: Stretch) -> Bool {
  @sides.left <= stretch.start and stretch.start + stretch.length <= @width - @sides.right
}

fn Layout.reach(self, stretch: Stretch) -> Reach {
  if not @is_in_body(stretch) { return :at_selvedge(stretch.length) }

  place_in_repeat = (stretch.start - @sides.left) % @repeat_ends
  if place_in_repeat + stretch.length > @repeat_ends {
    :across_edge(stretch.length)
  } else {
    :inside(stretch.length)
  }
}
