// Finds loose threads. A float is a stretch of thread that stays on one side of the cloth, and its
// length is the number of threads that it passes. The repeat's last cell is followed by its first.
import parallel
import ./draft { Draft }
import ./grid { is_set, words_for }
import ./pattern { Pattern }
import ./repeat { Repeat }
import ./runs { Finder, Limit, Reach }

pub type Direction = warp | weft
pub type Side = face | back

// `thread` is an end for the warp and a row for the weft, and `start` is the other of the two.
pub data Float { direction: Direction, thread: Size, side: Side, start: Size, reach: Reach }

// The first repeat of what a draft weaves. It's never held whole, but woven a piece at a time.
pub data Cloth { drawn: read Pattern, draft: read Draft, repeat: Repeat }

// How many floats are longer than the limit, and roughly where. There can be too many to keep.
pub type Tally {
  pub readonly total: Int,
  limit: Limit,
  on_shaft: List<Int>,  // in each of the shaft's ends
  in_band: List<BandTally>,
}

// `first` has all of a band's floats if they take less room than the band does, which saves weaving
// it again to list them.
type BandTally { count: Int = 0, first: List<Float> = [] }

const shafts_per_job = 128

pub fn tally(cloth: Cloth, limit: Limit) -> Tally {
  models = cloth.draft.models
  var on_shaft = List.filled(models.size, 0)
  on_shaft.parallel_chunks(shafts_per_job, (first, edit counts) => {
    columns = cloth.drawn.columns(models[first..first + counts.size])
    var finder = Finder(cloth.repeat.rows, limit)
    for i in 0..counts.size {
      finder.search(columns.row(i))
      counts[i] = finder.found.size
    }
  })

  sources = cloth.sources()
  in_band = parallel.filled_by(words_for(cloth.repeat.rows), band => {
    var counted = BandTally {}
    cloth.each_in_band(band, sources, limit, float => {
      counted.count += 1
      if counted.count <= sources.size / 8 { counted.first.push(float) }
    })

    counted
  })

  in_warp = cloth.draft.threading[..cloth.repeat.ends].sum(shaft => on_shaft[shaft])
  Tally { total: in_warp + in_band.sum(band => band.count), limit, on_shaft, in_band }
}

// Visits the floats that were tallied: the warp's and then the weft's, by thread and then by start.
pub fn each_loose<E>(cloth: Cloth, tallied: Tally, visit: fn(Float) fails E) {
  if tallied.total == 0 { return }

  sources = cloth.sources()
  var finder = Finder(cloth.repeat.rows, tallied.limit)
  for end, source in sources {
    if tallied.on_shaft[cloth.draft.threading[end]] > 0 {
      each_on_thread(:warp, end, cloth.drawn.columns([source]).row(0), edit finder, visit)
    }
  }

  for band, counted in tallied.in_band {
    if counted.first.size == counted.count {
      for float in counted.first { visit(float) }
    } else {
      cloth.each_in_band(band, sources, tallied.limit, visit)
    }
  }
}

fn Cloth.sources(self) -> List<Size> {
  @draft.threading[..@repeat.ends].map(shaft => @draft.models[shaft])
}

fn Cloth.each_in_band<E>(
  self,
  band: Size,
  sources: [Size],
  limit: Limit,
  visit: fn(Float) fails E,
) {
  rows = @drawn.rows(band, 1, sources)
  var finder = Finder(@repeat.ends, limit)
  for y in 0..min(64, @repeat.rows - 64 * band) {
    each_on_thread(:weft, 64 * band + y, rows.row(y), edit finder, visit)
  }
}

fn each_on_thread<E>(
  direction: Direction,
  thread: Size,
  cells: [u64],
  edit finder: Finder,
  visit: fn(Float) fails E,
) {
  finder.search(cells)
  for run in finder.found {
    side: Side = if is_set(cells, run.start) == (direction is :warp) { :face } else { :back }
    visit(Float { direction, thread, side, start: run.start, reach: run.reach })
  }
}
