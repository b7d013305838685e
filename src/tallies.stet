// Counts a cloth's loose threads on all cores: the warp's by shaft, and the weft's by band.
import parallel
import ./floats { Cloth, Float }
import ./grid { words_for }
import ./measuring { Measurer }
import ./rings { long_runs }
import ./runs { Limit }

part proofs/tallies

// How many floats are longer than the limit, and roughly where. There can be too many to keep.
pub type Tally {
  pub readonly total: Int,
  pub readonly limit: Limit,
  pub readonly on_shaft: List<Int>,  // in each of the shaft's ends
  pub readonly in_band: List<BandTally>,
}

// `first` has all of a band's floats if they take less room than the band does, which saves weaving
// it again to list them.
pub data BandTally { count: Int, first: List<Float> }

const shafts_per_job = 128

// A band has a word for each end, and a float takes less room than this many words.
const ends_per_kept_float = 8

pub fn tally(cloth: Cloth, limit: Limit) -> Tally {
  proved require cloth.is_valid()
  claim result.limit == limit and result.is_of(cloth)
  claim result.total == cloth.loose_floats(limit).size

  models = cloth.draft.models
  var on_shaft = List.filled(models.size, 0)
  on_shaft.parallel_chunks(shafts_per_job, (first, edit counts) => {
    invariant on_shaft.size == models.size
    invariant every shaft in 0..min(first, models.size) {
      on_shaft[shaft] == count_on_column(cloth, models[shaft], limit)
    }

    count_on_columns(cloth, models[first..first + counts.size], limit, edit counts)
  })

  sources = measuring.sources(cloth)
  in_band = parallel.filled_by(
    words_for(cloth.repeat.rows),
    band => tally_band(cloth, band, sources, limit),
  )
  threading = cloth.draft.threading[..]
  in_warp = threading[..measuring.first_repeat_stop(cloth)].sum(shaft => on_shaft[shaft])
    + threading[measuring.body_stop(cloth)..].sum(shaft => on_shaft[shaft])
  proof warp_adds_up(cloth, on_shaft, 0, measuring.first_repeat_stop(cloth), limit)
  proof warp_adds_up(cloth, on_shaft, measuring.body_stop(cloth), threading.size, limit)
  proof weft_adds_up(cloth, in_band, in_band.size, limit)
  Tally { total: in_warp + in_band.sum(band => band.count), limit, on_shaft, in_band }
}

fn count_on_columns(cloth: Cloth, ends: [Size], limit: Limit, edit counts: [Int]) {
  proved require cloth.is_valid(), counts.size == ends.size
  claim every i, end in ends { counts[i] == count_on_column(cloth, end, limit) }

  columns = cloth.drawn.columns(ends)
  var measurer = Measurer(cloth, :warp, limit)
  for i in 0..ends.size {
    measurer.measure(columns.row(i))
    counts[i] = measurer.found.size
  }
}

fn tally_band(cloth: Cloth, band: Size, sources: [Size], limit: Limit) -> BandTally {
  proved require cloth.is_valid(),
    measuring.are_sources_of(cloth, sources),
    64 * band < cloth.repeat.rows
  claim result.is_of(cloth, band, limit)

  room = sources.size / ends_per_kept_float
  var count = 0, first = List<Float>()
  spec var done = 0
  measuring.each_row(cloth, band, sources, limit, row => {
    invariant 0 <= done <= 64
    invariant count == cloth.floats_on(:weft, 64 * band, 64 * band + done, limit).size
      and first.size <= count
    invariant if first.size == count {
      first == cloth.floats_on(:weft, 64 * band, 64 * band + done, limit)
    }

    // Without this, the proof needs a long search.
    prove row.number == 64 * band + done
    count += row.runs.size
    if count <= room { row.add_floats(edit first) }
    spec done += 1
  })

  BandTally { count, first }
}
