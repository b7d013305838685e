// A draft tells a loom how to weave: which shaft holds each end, and which shafts each row raises.
// An end is one lengthwise thread. Ends, rows and shafts count from 0 everywhere but in the report.
import parallel
import cpu/simd512
import ./grid { Grid }
import ./groups
import ./pattern { Pattern, numbers }

part proofs/draft

// Every shaft is lifted just as some end of the pattern is, so a draft has no copy of its lifts.
pub data Draft {
  threading: List<Size>,  // the shaft of each end
  models: List<Size>,     // for each shaft, the end that it's lifted like
}

pub spec fn Draft.is_for(self, drawn: Pattern) -> Bool {
  @threading.size == drawn.width
    and (every shaft in @threading { shaft < @models.size })
    and every model in @models { model < drawn.width }
}

// The end of the pattern that an end of the cloth comes out like.
pub spec fn Draft.source(self, end: Int) -> Int { @models.get(@threading.get(end) else 0) else 0 }

// Whether every crossing comes out as it was drawn.
pub spec fn Draft.weaves(self, drawn: Pattern) -> Bool {
  @is_for(drawn) and every end in 0..drawn.width { drawn.are_alike(end, @source(end)) }
}

// The number of crossings that don't.
pub spec fn Draft.wrong_crossings(self, drawn: Pattern) -> Int {
  range_list(0, drawn.width).sum(end => drawn.distance(end, @source(end)))
}

// Any way at all to set up a loom. `lifts` has a row for each row, with an item for each shaft.
pub spec data Setup { shafts: Int, threading: List<Int>, lifts: List<List<Bool>> }

pub spec fn Setup.weaves(self, drawn: Pattern) -> Bool {
  @threading.size == drawn.width
    and (every shaft in @threading { 0 <= shaft < @shafts })
    and @lifts.size == drawn.height
    and every row, raised in @lifts {
      raised.size == @shafts
        and every end, shaft in @threading { raised[shaft] == drawn.is_up(end, row) }
    }
}

// Whether the pattern can be woven on this many shafts, and on no fewer.
pub spec fn is_fewest_shafts(drawn: Pattern, count: Int) -> Bool {
  (any draft: Draft { draft.weaves(drawn) and draft.models.size == count }) and every setup: Setup {
    if setup.weaves(drawn) { setup.shafts >= count }
  }
}

// Whether identical columns are all on one shaft.
pub spec fn Draft.groups_alike_ends(self, drawn: Pattern) -> Bool {
  @is_for(drawn) and every a in 0..drawn.width {
    every b in 0..drawn.width {
      if drawn.are_alike(a, b) { @threading[a] == @threading[b] }
    }
  }
}

// Whether they are, and each shaft holds its model.
pub spec fn Draft.wastes_no_shaft(self, drawn: Pattern) -> Bool {
  @groups_alike_ends(drawn) and every shaft, model in @models { @threading[model] == shaft }
}

// Returns the draft that weaves a pattern on the fewest shafts.
pub fn Draft.of(drawn: Pattern) -> Draft {
  claim result.weaves(drawn) and result.wastes_no_shaft(drawn)
  claim is_fewest_shafts(drawn, result.models.size) by { none_has_fewer_shafts(result, drawn) }

  // Identical columns have the same hash, so the guess can only be wrong by having too few shafts.
  guess = group_by_hash(hash_columns(drawn))
  prove every a in 0..drawn.width {
    every b in 0..drawn.width {
      if drawn.are_alike(a, b) { guess.threading[a] == guess.threading[b] }
    }
  } by {
    alike_ends_hash_alike(drawn, a, b, drawn.band_count())
  }

  proof exact_if_nothing_changes(guess, drawn)
  if guess.changes(drawn) == 0 { guess } else { plain_draft(drawn) }
}

fn plain_draft(drawn: Pattern) -> Draft {
  claim result.weaves(drawn) and result.wastes_no_shaft(drawn)

  columns = drawn.columns(numbers(drawn.width))
  prove every a in 0..drawn.width {
    every b in 0..drawn.width { columns.are_alike(a, b) == drawn.are_alike(a, b) }
  }

  shafts = groups.of_rows(columns)
  Draft { threading: take shafts.group_of_row, models: take shafts.first_rows }
}

fn hash_columns(drawn: Pattern) -> List<u64> {
  claim result.size == drawn.width
  claim every end, hash in result { hash == hash_of(drawn, end, drawn.band_count()) }

  var hashes = List.filled(drawn.width, u64(0))
  hashes.parallel_chunks(1024, (first, edit some_hashes) => {
    invariant every end, hash in hashes {
      hash == if end < first { hash_of(drawn, end, drawn.band_count()) } else { 0 }
    }

    hash_ends(drawn, first, edit some_hashes)
  })

  hashes
}

fn hash_ends(drawn: Pattern, first: Int, edit hashes: [u64]) {
  claim every i, hash in hashes {
    if (old hashes)[i] == 0 { hash == hash_of(drawn, first + i, drawn.band_count()) }
  }

  for number in 0..drawn.band_count() {
    invariant every i, hash in hashes {
      if (old hashes)[i] == 0 { hash == hash_of(drawn, first + i, number) }
    }

    mix_in(edit hashes, drawn.band(number)[first..])
  }
}

simd fn mix_in(edit hashes: [u64], words: [u64]) {
  require hashes.size <= words.size
  claim every i in 0..hashes.size { hashes[i] == mix((old hashes)[i] ^ words[i]) }

  simd512.enable()
  for i in 0..hashes.size { hashes[i] = mix(hashes[i] ^ words[i]) }
}

inline fn mix(bits: u64) -> u64 {
  product = (bits ^ (bits >> 29)) *% 0x9e37_79b9_7f4a_7c15
  product ^ (product >> 32)
}

// Puts ends that have the same hash on one shaft.
fn group_by_hash(hashes: [u64]) -> Draft {
  claim is_grouped(hashes, result.threading, result.models) and result.threading.size == hashes.size
  claim every a, hash in hashes {
    every b, other in hashes {
      if hash == other { result.threading[a] == result.threading[b] }
    }
  }

  var shaft_of = Map<u64, Size>(), threading = List<Size>(), models = List<Size>()
  threading.reserve_exact(hashes.size)
  for end, hash in hashes {
    // The ends so far are grouped, and the map has just their shafts.
    invariant threading.size == end and is_grouped(hashes, threading, models)
    invariant every shaft, model in models { shaft_of.get(hashes[model]) == shaft }
    invariant every seen, shaft in shaft_of {
      shaft < models.size and hashes[models[shaft]] == seen
    }

    shaft: Size = shaft_of.get_or_insert(hash, models.size)
    if shaft == models.size { models.push(end) }
    threading.push(shaft)
  }

  Draft { threading, models }
}

pub fn Draft.shaft_count(self) -> Size { @models.size }

// For each end of the cloth, the end of the pattern that it comes out like.
pub fn Draft.sources(self) -> List<Size> { @threading.map(shaft => @models[shaft]) }

// Has a row for each row in a band of the cloth, with a bit for each shaft.
pub fn Draft.lifts(self, drawn: Pattern, band: Size) -> Grid {
  claim result.width == @models.size and result.height == min(64, drawn.height - 64 * band)
  claim every y in 0..result.height {
    every shaft, model in @models { result.cell(shaft, y) == drawn.is_up(model, 64 * band + y) }
  }

  drawn.rows(band, 1, @models)
}

// Does what the loom would, and returns the number of crossings that aren't as they were drawn.
pub fn Draft.changes(self, drawn: Pattern) -> Int {
  require @threading.size == drawn.width
  claim if @is_for(drawn) { result == @wrong_crossings(drawn) }

  sources = @sources()
  counts = parallel.filled_by(drawn.band_count(), number => changes_in(drawn, number, sources))
  proof if @is_for(drawn) { bands_add_up(self, drawn, sources, counts) }
  counts.sum()
}

simd fn changes_in(drawn: Pattern, number: Int, sources: [Size]) -> Int {
  require sources.size == drawn.width
  claim result == changes_in_first(drawn, number, sources, drawn.width)

  band = drawn.band(number)
  var count = 0
  for end, word in band {
    invariant count == changes_in_first(drawn, number, sources, end)

    count += (word ^ band[sources[end]]).count_ones()
  }

  count
}
