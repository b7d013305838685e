// Counts the rows in which each of a few shafts differs from each of many, on all cores.
//
// The many seldom fit in a core's cache, so each is fetched once and compared with all the few.
// Those are a batch at most, which stays in the cache.
import parallel
import cpu/simd512
import ../grid { Grid, count_differences, words_for }
import ./policy { batch_size }

// A smaller job isn't worth handing to a core, and more jobs are slow to put together.
const min_words_per_job = 1 << 15
const max_jobs = 32

// Each job took some of the many, and has their distances from one of the few after another.
pub type Comparison { few: Size, many: Size, jobs: List<List<Int>> }

// `shafts` has a row for each shaft.
pub fn Comparison.new(shafts: Grid, few: [Size], many: [Size]) -> Comparison {
  require 1 <= few.size <= batch_size

  words_each = few.size * words_for(shafts.width)
  per_job = max(min_words_per_job.ceil_div(words_each), many.size.ceil_div(max_jobs))
  jobs = parallel.filled_by(many.size.ceil_div(per_job), job => {
    compare(shafts, few, many[job * per_job..].first_items(per_job))
  })

  Comparison { few: few.size, many: many.size, jobs }
}

// Returns the distance of each of the many from one of the few, by its place among those.
pub fn Comparison.distances(self, place: Size) -> List<Int> {
  var distances = List<Int>()
  distances.reserve_exact(@many)
  for job in @jobs { distances.extend(job.chunk(place, job.size / @few)) }
  distances
}

simd fn compare(shafts: Grid, few: [Size], many: [Size]) -> List<Int> {
  simd512.enable()
  var distances = List.filled(few.size * many.size, 0)
  for i, shaft in many {
    words = shafts.row(shaft)
    for place, other in few {
      distances[place * many.size + i] = count_differences(words, shafts.row(other))
    }
  }

  distances
}
