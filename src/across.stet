// Measures a weft thread straight across a towel, from its first end to its last.
import ./pattern { Dimension }
import ./rings { Finder, all_start_before, cell_at, is_long_run, long_runs, ring_of }
import ./selvedges { Selvedges }
import ./runs { Limit, Reach, Run }

part proofs/across

// A towel's ends are its selvedges, and between them a body that repeats every `repeat_ends`.
pub data Towel { width: Dimension, selvedges: Selvedges, repeat_ends: Dimension }

// A thread stays on one side for `length` ends.
data Stretch { start: Size, length: Size }

// Whether the row really stays on one side from `start`, for just this length.
spec fn is_stretch(row: [Bool], start: Int, length: Int) -> Bool {
  0 <= start < start + length <= row.size
    and (start == 0 or row[start - 1] != row[start])
    and (every end in start..start + length { row[end] == row[start] })
    and (start + length == row.size or row[start + length] != row[start])
}

// Whether a stretch lies wholly in the body, as does another as long that's one repeat to its left.
spec fn Towel.is_copy(self, row: [Bool], start: Int, length: Int) -> Bool {
  @selvedges.left <= start - @repeat_ends
    and start + length <= @width - @selvedges.right
    and is_stretch(row, start - @repeat_ends, length)
}

// Whether the row has this run, it's loose and no copy, and it says truly where it lies.
spec fn Towel.is_to_list(self, row: [Bool], limit: Int, run: Run) -> Bool {
  match run.reach {
    :endless => run.start == 0 and is_stretch(row, 0, row.size)
    :across_join(_) => false
    :inside(length) | :across_edge(length) | :at_selvedge(length) => {
      (first, last) = (run.start, run.start + length - 1)
      limit < length < row.size
        and is_stretch(row, first, length)
        and not @is_copy(row, first, length)
        and if @selvedges.hold(first, @width) or @selvedges.hold(last, @width) {
          run.reach is :at_selvedge(_)
        } else if (first - @selvedges.left) / @repeat_ends
            < (last - @selvedges.left) / @repeat_ends {
              run.reach is :across_edge(_)
            } else {
              run.reach is :inside(_)
            }
    }
  }
}

// Just those runs are listed, once each.
pub proof fn listed_runs_are_right(towel: Towel, row: [Bool], limit: Limit) {
  listed = towel.listed_runs(row, limit)

  require row.size == towel.width

  claim every run: Run { listed.has(run) == towel.is_to_list(row, limit, run) } by {
    listed_if_due(towel, row, limit, run)
  }

  claim every i in 1..listed.size { listed[i - 1].start < listed[i].start } by {
    listed_in_order(towel, row, limit, towel.width)
  }
}

pub spec fn Towel.repeats_along(self, row: [Bool]) -> Bool {
  row.size == @width and every end in @selvedges.left + @repeat_ends..@width - @selvedges.right {
    row[end] == row[end - @repeat_ends]
  }
}

// The harm would be for a loose thread to go unseen. If it isn't listed, one that's just as long
// and on the same side is, a whole number of repeats to its left.
pub proof fn no_loose_thread_is_lost(
  towel: Towel,
  row: [Bool],
  limit: Limit,
  start: Size,
  length: Int,
) {
  require towel.repeats_along(row), limit < length < row.size, is_stretch(row, start, length)
  decreases start
  claim any run in towel.listed_runs(row, limit) {
    (run.reach is :inside(listed) | :across_edge(listed) | :at_selvedge(listed)
        and listed == length)
      and run.start <= start
      and (start - run.start) % towel.repeat_ends == 0
      and row[run.start] == row[start]
  }

  // Going left from copy to copy ends at a thread that isn't one, and that's listed.
  if towel.is_copy(row, start, length) {
    no_loose_thread_is_lost(towel, row, limit, start - towel.repeat_ends, length)
  } else {
    listed_if_due(towel, row, limit, Run { start, reach: towel.reach(Stretch { start, length }) })
  }
}

// The runs to list for a row, in order of their starts.
pub spec fn Towel.listed_runs(self, row: [Bool], limit: Int) -> [Run] {
  opaque
  if every cell in row { cell == row[0] } { return [Run { start: 0, reach: :endless }] }
  @listed_before(row, limit, @width)
}

// Sets `found` to the runs to list for a row. It's searched as a ring, which is then cut open.
pub fn Towel.search(self, cells: [u64], edit finder: Finder, edit found: List<Run>) {
  spec row = ring_of(cells, @width)
  require finder.period == @width
  claim finder.period == old finder.period and finder.limit == old finder.limit
  claim found == @listed_runs(row, finder.limit)
  claim all_start_before(found, @width) by { listed_runs_are_right(self, row, finder.limit) }

  finder.search(cells, edit found)
  found = @to_list(found, finder.limit, proof_only(row))
}

// Returns the runs to list for a row, from the long runs of a ring that's made of all its cells.
fn Towel.to_list(self, ring_runs: [Run], limit: Limit, row: ProofOnly<List<Bool>>) -> List<Run> {
  proved require row.size == @width, ring_runs == long_runs(row, limit)
  claim result == @listed_runs(row, limit)

  proof endless_if_unchanging(self, row, limit)
  if ring_runs.first() is some(first) and first.reach is :endless { return [first] }

  stretches = @cut_open(ring_runs, limit)
  proof cut_finds_long_stretches(row, limit, stretches)
  proof none_listed_between(self, row, limit, stretches, 0)
  var listed = List<Run>(), earlier: Size = 0
  for i, stretch in stretches {
    invariant listed == @listed_before(row, limit, start_of(stretches, i, @width))
    invariant earlier <= i and every passed in 0..earlier {
      stretches[passed].start < start_of(stretches, i, @width) - @repeat_ends
    }

    original = stretch.start - @repeat_ends
    while stretches[earlier].start < original { earlier += 1 }

    is_copy = stretches[earlier].start == original
      and stretches[earlier].length == stretch.length
      and @is_in_body(stretches[earlier])
      and @is_in_body(stretch)
    prove is_copy == @is_copy(row, stretch.start, stretch.length) by {
      found_at_start(row, limit, stretches, earlier, original, stretch.length)
    }

    proof none_listed_between(self, row, limit, stretches, i + 1)
    proof listed_at(self, row, limit, stretches, i)
    if not is_copy {
      listed.push(Run { start: stretch.start, reach: @reach(stretch) })
    }
  }

  listed
}

// Only a ring's last run can go round its edge. In a row that's two stretches, which may be short.
fn Towel.cut_open(self, ring_runs: [Run], limit: Limit) -> List<Stretch> {
  claim result == head_of(ring_runs, @width, limit) + clipped(ring_runs, @width, limit)

  var stretches = List<Stretch>()
  stretches.reserve(ring_runs.size + 1)
  if ring_runs.last() is some(last) {
    overhang = last.start + length_of(last) - @width
    if overhang > limit { stretches.push(Stretch { start: 0, length: overhang }) }
  }

  for run in ring_runs {
    length = min(length_of(run), @width - run.start)
    if length > limit { stretches.push(Stretch { start: run.start, length }) }
  }

  stretches
}

fn length_of(run: Run) -> Int {
  claim result == span(run)

  match run.reach {
    :inside(length) | :across_edge(length) | :at_selvedge(length) | :across_join(length) => length
    :endless => panic("an endless run is its ring's only one")
  }
}

fn Towel.is_in_body(self, stretch: Stretch) -> Bool {
  @selvedges.left <= stretch.start and stretch.start + stretch.length <= @width - @selvedges.right
}

fn Towel.reach(self, stretch: Stretch) -> Reach {
  if not @is_in_body(stretch) { return :at_selvedge(stretch.length) }

  place_in_repeat = (stretch.start - @selvedges.left) % @repeat_ends
  if place_in_repeat + stretch.length > @repeat_ends {
    :across_edge(stretch.length)
  } else {
    :inside(stretch.length)
  }
}
