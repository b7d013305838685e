// Slow and obvious versions of the rules, which go a cell at a time.
import ./floats { Direction, Float, Side }
import ./repeat { Edges, Repeat }
import ./runs { Reach }
import ./samples { Cells, columns_of }
import ./selvedges { Selvedges }

// Tries every rectangle, and keeps the smallest that rebuilds the pattern.
pub fn plain_repeat(cells: Cells, edges: Edges, sides: Selvedges = selvedges.empty) -> Repeat {
  width = cells[0].size - sides.left - sides.right
  var best = Repeat { ends: width, rows: cells.size }
  for ends in 1..=width {
    for rows in 1..=cells.size {
      if edges is :whole and (width % ends != 0 or cells.size % rows != 0) { continue }
      if ends * rows < best.ends * best.rows and rebuilt(cells, sides, ends, rows) == cells {
        best = Repeat { ends, rows }
      }
    }
  }

  best
}

// Weaves a pattern's first rows again and again, and repeats its body's first ends across the body.
pub fn rebuilt(cells: Cells, sides: Selvedges, ends: Int, rows: Int) -> Cells {
  List.filled_by(cells.size, y => {
    row = cells[y % rows]
    body = List.filled_by(row.size - sides.left - sides.right, x => row[sides.left + x % ends])
    row[..sides.left].list() + body + row.last_items(sides.right)
  })
}

pub fn tiled(tile: Cells, ends: Int, rows: Int, width: Int, height: Int) -> Cells {
  List.filled_by(height, y => List.filled_by(width, x => tile[y % rows][x % ends]))
}

// Walks along each thread a cell at a time, and on into the next repeat.
pub fn plain_loose(cells: Cells, repeat: Repeat, limit: Int) -> List<Float> {
  tile = cells[..repeat.rows].map(row => row[..repeat.ends].list())
  plain_floats(:warp, columns_of(tile), limit)
    + plain_floats(:weft, tile.map(row => row.map(is_warp => not is_warp)), limit)
}

fn plain_floats(direction: Direction, threads: Cells, limit: Int) -> List<Float> {
  var found = List<Float>()
  for thread, on_top in threads {
    n = on_top.size
    for start in 0..n {
      side: Side = if on_top[start] { :face } else { :back }
      if start == 0 and not on_top.has(not on_top[0]) {
        found.push(Float { direction, thread, side, start, reach: :endless })
      }

      if on_top[start] == on_top[(start + n - 1) % n] { continue }
      var length = 1
      while on_top[(start + length) % n] == on_top[start] { length += 1 }
      reach: Reach = if start + length > n { :across_edge(length) } else { :inside(length) }
      if length > limit { found.push(Float { direction, thread, side, start, reach }) }
    }
  }

  found
}
