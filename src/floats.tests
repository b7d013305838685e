import random
import ./listing { each_loose }
import ./plain { plain_loose, plain_towel_loose, rebuilt }
import ./samples { Cells, cells_of, columns_of, pattern_of, random_cells }
import ./tallies { tally }

fn listed(cloth: Cloth, limit: Limit) -> List<Float> {
  tallied = tally(cloth, limit)
  var found = List<Float>()
  _ = each_loose(cloth, tallied, float => found.push(float))
  expect tallied.total == found.size
  found
}

fn loose(cells: Cells, repeat: Repeat, limit: Limit, selvedges: Selvedges? = none) -> List<Float> {
  drawn = pattern_of(cells)
  draft = Draft.of(drawn)
  listed(Cloth { drawn, draft, repeat, selvedges }, limit)
}

test "two short stretches make a long float across the edge" {
  cells = cells_of("##.#.## ..#.#..")
  expect loose(cells, Repeat { ends: 7, rows: 2 }, 4) == []
  expect loose(cells, Repeat { ends: 7, rows: 2 }, 3) == [
    Float { direction: :weft, thread: 0, side: :back, start: 5, reach: :across_edge(4) },
    Float { direction: :weft, thread: 1, side: :face, start: 5, reach: :across_edge(4) },
  ]
}

test "a thread that never changes sides is loose under any limit" {
  expect loose(cells_of("#"), Repeat { ends: 1, rows: 1 }, Int.max_value()) == [
    Float { direction: :warp, thread: 0, side: :face, start: 0, reach: :endless },
    Float { direction: :weft, thread: 0, side: :back, start: 0, reach: :endless },
  ]
}

test "every pattern of 3 by 3" {
  limit = each(1, 2, 3)
  repeat = Repeat { ends: 3, rows: 3 }
  for bits in 0..1 << 9 {
    cells = List.filled_by(3, y => List.filled_by(3, x => (bits >> (3 * y + x)) & 1 == 1))
    expect loose(cells, repeat, limit) == plain_loose(cells, repeat, limit)
  }
}

// The runs are about as long as the limit, and the grid goes on past the repeat.
test "long runs match a plain version, at the edges of words" {
  period = each(63, 64, 65, 128, 333, 512, 590)
  limit = each(1, 2, 3, 7, 8, 31, 33, 61, 62, 63, 64, 65, 140)
  var rng = random.new(period * limit)
  cells = List.filled_by(12, _ => {
    var row = List<Bool>(), cell = rng.below(2) == 1
    while row.size < 600 {
      row.grow_by(if rng.below(2) == 0 { limit + rng.below(2) } else { 1 + rng.below(3) }, cell)
      cell = not cell
    }

    row[..600].list()
  })

  wide = Repeat { ends: period, rows: 12 }
  expect loose(cells, wide, limit) == plain_loose(cells, wide, limit)
  tall = Repeat { ends: 12, rows: period }
  expect loose(columns_of(cells), tall, limit) == plain_loose(columns_of(cells), tall, limit)
}

test "a single float is measured wherever it lies in the ring" {
  length = each(2, 8, 62, 63, 64, 65, 129)
  for start in 0..130 {
    cells: Cells = [List.filled_by(130, x => (x - start).floor_mod(130) < length)]
    reach: Reach = if start + length > 130 { :across_edge(length) } else { :inside(length) }
    expect loose(cells, Repeat { ends: 130, rows: 1 }, length - 1)
      .has(Float { direction: :weft, thread: 0, side: :back, start, reach })
  }
}

type Width = Int where 1 <= it <= 300
type Height = Int where 1 <= it <= 70

test "the loose threads of a merged cloth match a plain version" (
  width: Width,
  height: Height,
  limit: Height,
  seed: u16,
) {
  cells = random_cells(width, height, seed)
  var rng = random.new(seed)
  models = List.filled_by(1 + rng.below(width), _ => Size(rng.below(width)))
  draft = Draft { threading: List.filled_by(width, _ => Size(rng.below(models.size))), models }
  drawn = pattern_of(cells)
  cloth = Cloth { drawn, draft, repeat: Repeat { ends: width, rows: height } }
  woven = cells.map(row => draft.threading.map(shaft => row[models[shaft]]))
  expect listed(cloth, limit) == plain_loose(woven, cloth.repeat, limit)
}

test "the warp is listed for both selvedges and the body's first repeat" {
  selvedges = Selvedges { left: 1, right: 1 }
  found = loose(cells_of("#.#.#. ###### #.#.#."), Repeat { ends: 2, rows: 3 }, 1, selvedges)
  expect found.filter(float => float.direction is :warp).map(float => Int(float.thread))
    == [0, 1, 2, 5]
}

// A small limit gives a band too many floats to keep, so it's woven again to list them.
test "a towel's loose threads match a plain version, at the edges of words and bands" {
  (width, ends) = each((64, 1), (65, 7), (128, 50), (200, 64), (530, 200))
  selvedges = Selvedges { left: each(0, 5), right: each(0, 3) }
  limit = each(2, 9)
  cells = rebuilt(random_cells(width, 66, width), selvedges, ends, 66)
  repeat = Repeat { ends, rows: 66 }
  expect loose(cells, repeat, limit, selvedges)
    == plain_towel_loose(cells, repeat, limit, selvedges)
}

// The runs are about as long as a word. With `is_busy`, a band has too many floats to keep.
test "floats at a join match a plain version, at the edges of words and bands" {
  (period, size) = each((50, 64), (64, 65), (100, 128), (129, 200), (300, 577))
  (limit, is_busy) = each((2, true), (2, false), (64, false))
  var rng = random.new(size)
  cells = List.filled_by(66, _ => {
    (turn, length) = (rng.below(period), if is_busy { 3 } else { 1 + rng.below(period) })
    List.filled_by(size, x => (x + turn) % period / length % 2 == 0)
  })

  wide = Repeat { ends: period, rows: 66 }
  expect loose(cells, wide, limit) == plain_loose(cells, wide, limit)
  tall = Repeat { ends: 66, rows: period }
  expect loose(columns_of(cells), tall, limit) == plain_loose(columns_of(cells), tall, limit)
}
