import random
import ./samples { Cells, cells_of, columns_of, packed }

fn loose(cells: Cells, repeat: Repeat, limit: Limit) -> List<Float> {
  cloth = Cloth { rows: packed(cells), columns: packed(columns_of(cells)) }
  var found = List<Float>()
  each_loose(cloth, repeat, limit, float => found.push(float))
  expect count_loose(cloth, repeat, limit) == found.size
  found
}

// Walks along each thread a cell at a time, and on into the next repeat.
fn plain_loose(cells: Cells, repeat: Repeat, limit: Int) -> List<Float> {
  tile = cells[..repeat.rows].map(row => row[..repeat.ends].list())
  plain_floats(:warp, columns_of(tile), limit)
    + plain_floats(:weft, tile.map(row => row.map(is_warp => not is_warp)), limit)
}

fn plain_floats(direction: Direction, threads: Cells, limit: Int) -> List<Float> {
  var found = List<Float>()
  for thread, on_top in threads {
    n = on_top.size
    for start in 0..n {
      side: Side = if on_top[start] { :face } else { :back }
      if start == 0 and not on_top.has(not on_top[0]) {
        found.push(Float { direction, thread, side, start, reach: :endless })
      }

      if on_top[start] == on_top[(start + n - 1) % n] { continue }
      var length = 1
      while on_top[(start + length) % n] == on_top[start] { length += 1 }
      reach: Reach = if start + length > n { :across_edge(length) } else { :inside(length) }
      if length > limit { found.push(Float { direction, thread, side, start, reach }) }
    }
  }

  found
}

test "two short stretches make a long float across the edge" {
  cells = cells_of("##.#.## ..#.#..")
  expect loose(cells, Repeat { ends: 7, rows: 2 }, 4) == []
  expect loose(cells, Repeat { ends: 7, rows: 2 }, 3) == [
    Float { direction: :weft, thread: 0, side: :back, start: 5, reach: :across_edge(4) },
    Float { direction: :weft, thread: 1, side: :face, start: 5, reach: :across_edge(4) },
  ]
}

test "a thread that never changes sides is loose under any limit" {
  expect loose(cells_of("#"), Repeat { ends: 1, rows: 1 }, Int.max_value()) == [
    Float { direction: :warp, thread: 0, side: :face, start: 0, reach: :endless },
    Float { direction: :weft, thread: 0, side: :back, start: 0, reach: :endless },
  ]
}

test "every pattern of 3 by 3" {
  limit = each(1, 2, 3)
  repeat = Repeat { ends: 3, rows: 3 }
  for bits in 0..1 << 9 {
    cells = List.filled_by(3, y => List.filled_by(3, x => (bits >> (3 * y + x)) & 1 == 1))
    expect loose(cells, repeat, limit) == plain_loose(cells, repeat, limit)
  }
}

// The runs are about as long as the limit, and the grid goes on past the repeat.
test "long runs match a plain version, at the edges of words" {
  period = each(63, 64, 65, 128, 333)
  limit = each(1, 2, 3, 7, 8, 31, 33, 61, 62, 63, 64, 65, 140)
  var rng = random.new(period * limit)
  cells = List.filled_by(12, _ => {
    var row = List<Bool>(), cell = rng.below(2) == 1
    while row.size < 400 {
      row.grow_by(if rng.below(2) == 0 { limit + rng.below(2) } else { 1 + rng.below(3) }, cell)
      cell = not cell
    }

    row[..400].list()
  })

  wide = Repeat { ends: period, rows: 12 }
  expect loose(cells, wide, limit) == plain_loose(cells, wide, limit)
  tall = Repeat { ends: 12, rows: period }
  expect loose(columns_of(cells), tall, limit) == plain_loose(columns_of(cells), tall, limit)
}

test "a single float is measured wherever it lies in the ring" {
  length = each(2, 8, 62, 63, 64, 65, 129)
  for start in 0..130 {
    cells: Cells = [List.filled_by(130, x => (x - start).floor_mod(130) < length)]
    reach: Reach = if start + length > 130 { :across_edge(length) } else { :inside(length) }
    expect loose(cells, Repeat { ends: 130, rows: 1 }, length - 1)
      .has(Float { direction: :weft, thread: 0, side: :back, start, reach })
  }
}
