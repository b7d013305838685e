// Slow and obvious versions of the rules, which go a cell at a time.
import ./floats { Direction, Float, Side }
import ./repeat { Edges, Repeat }
import ./samples { Cells, columns_of }
import ./selvedges { Selvedges, no_selvedges }
import ./pattern
import ./runs { Reach, Run }

// Tries every rectangle, and keeps the smallest that rebuilds the pattern.
pub fn plain_repeat(cells: Cells, edges: Edges, selvedges: Selvedges = no_selvedges) -> Repeat {
  width = cells[0].size - selvedges.left - selvedges.right
  var best = Repeat { ends: width, rows: cells.size }
  for ends in 1..=width {
    for rows in 1..=cells.size {
      if edges is :whole and (width % ends != 0 or cells.size % rows != 0) { continue }
      if ends * rows < best.ends * best.rows and rebuilt(cells, selvedges, ends, rows) == cells {
        best = Repeat { ends, rows }
      }
    }
  }

  best
}

// Weaves a pattern's first rows again and again, and repeats its body's first ends across the body.
pub fn rebuilt(cells: Cells, selvedges: Selvedges, ends: Int, rows: Int) -> Cells {
  List.filled_by(cells.size, y => {
    row = cells[y % rows]
    body = List.filled_by(
      row.size - selvedges.left - selvedges.right,
      x => row[selvedges.left + x % ends],
    )
    row[..selvedges.left].list() + body + row.last_items(selvedges.right)
  })
}

pub fn tiled(first_repeat: Cells, ends: Int, rows: Int, width: Int, height: Int) -> Cells {
  List.filled_by(height, y => List.filled_by(width, x => first_repeat[y % rows][x % ends]))
}

// Walks along each thread a cell at a time, and on into the next repeat.
pub fn plain_loose(cells: Cells, repeat: Repeat, limit: Int) -> List<Float> {
  first_repeat = cells[..repeat.rows].map(row => row[..repeat.ends].list())
  weft = plain_floats(:weft, weft_on_top(first_repeat), limit)
  with_joins(
    plain_floats(:warp, columns_of(first_repeat), limit),
    :warp,
    columns_of(cells)[..repeat.ends],
    repeat.rows,
    limit,
  ) + with_joins(weft, :weft, weft_on_top(cells[..repeat.rows]), repeat.ends, limit)
}

fn weft_on_top(rows: [List<Bool>]) -> Cells { rows.map(row => row.map(is_warp => not is_warp)) }

// If whole threads stop partway through a repeat, walks each way from their join. A long float
// there goes after the others of its thread.
fn with_joins(
  take found: List<Float>,
  direction: Direction,
  threads: [List<Bool>],
  period: Int,
  limit: Int,
) -> List<Float> {
  for thread, on_top in threads {
    n = on_top.size
    if n % period == 0 or on_top[n - 1] != on_top[0] or not on_top.has(not on_top[0]) { continue }
    var start = n - 1, stop = 1
    while on_top[start - 1] == on_top[0] { start -= 1 }
    while on_top[stop] == on_top[0] { stop += 1 }
    length = n - start + stop
    side: Side = if on_top[0] { :face } else { :back }
    if length > limit {
      found.push(Float { direction, thread, side, start, reach: :across_join(length) })
    }
  }

  found.sorted_by(float => float.thread)
}

// Lists the warp but for the body's later repeats, and the weft across the whole width.
pub fn plain_towel_loose(
  cells: Cells,
  repeat: Repeat,
  limit: Int,
  selvedges: Selvedges,
) -> List<Float> {
  rows = cells[..repeat.rows].list()
  warp = plain_floats(:warp, columns_of(rows), limit)
  var found = with_joins(warp, :warp, columns_of(cells), repeat.rows, limit).filter(
    float => not (selvedges.left + repeat.ends <= float.thread < rows[0].size - selvedges.right)
  )
  for thread, row in rows {
    for run in plain_across(row, selvedges, repeat.ends, limit) {
      side: Side = if row[run.start] { :back } else { :face }
      found.push(Float { direction: :weft, thread, side, start: run.start, reach: run.reach })
    }
  }

  found
}

fn plain_floats(direction: Direction, threads: Cells, limit: Int) -> List<Float> {
  var found = List<Float>()
  for thread, on_top in threads {
    n = on_top.size
    for start in 0..n {
      side: Side = if on_top[start] { :face } else { :back }
      if start == 0 and not on_top.has(not on_top[0]) {
        found.push(Float { direction, thread, side, start, reach: :endless })
      }

      if on_top[start] == on_top[(start + n - 1) % n] { continue }
      var length = 1
      while on_top[(start + length) % n] == on_top[start] { length += 1 }
      reach: Reach = if start + length > n { :across_edge(length) } else { :inside(length) }
      if length > limit { found.push(Float { direction, thread, side, start, reach }) }
    }
  }

  found
}

// Walks along a row of a towel from its first end to its last, and leaves out the copies.
pub fn plain_across(row: [Bool], selvedges: Selvedges, repeat_ends: Int, limit: Int) -> List<Run> {
  if not row.has(not row[0]) { return [Run { start: 0, reach: :endless }] }

  // Each thread is the ends that it passes.
  threads = pattern.numbers(row.size).chunks_by(end => row[end]).map(ends => ends.list())
  in_body =
    threads.filter(ends => ends.all(end => selvedges.left <= end < row.size - selvedges.right))
  var found = List<Run>()
  for ends in threads {
    is_copy = in_body.has(ends)
      and in_body.any(other => other.size == ends.size and other[0] + repeat_ends == ends[0])
    if ends.size <= limit or is_copy { continue }
    reach: Reach = if not in_body.has(ends) {
      :at_selvedge(ends.size)
    } else if Set.of(ends.map(end => (end - selvedges.left) / repeat_ends)).size >= 2 {
      :across_edge(ends.size)
    } else {
      :inside(ends.size)
    }

    found.push(Run { start: ends[0], reach })
  }

  found
}
