// A draft tells a loom how to weave: which shaft holds each end, and which shafts each row raises.
// An end is one lengthwise thread. Ends, rows and shafts count from 0 everywhere but in the report.
import parallel
import cpu/simd512
import ./grid { Grid }
import ./groups
import ./pattern { Pattern, numbers }

part proofs/draft

// Every shaft is lifted just as some end of the pattern is, so a draft has no copy of its lifts.
pub data Draft {
  threading: List<Size>,  // the shaft of each end
  models: List<Size>,     // for each shaft, the end that it's lifted like
}

pub spec fn Draft.is_for(self, drawn: Pattern) -> Bool {
  @threading.size == drawn.width
    and (every shaft in @threading { shaft < @models.size })
    and every model in @models { model < drawn.width }
}

// The end of the pattern that an end of the cloth comes out like.
pub spec fn Draft.source(self, end: Int) -> Int { @models.get(@threading.get(end) else 0) else 0 }

// Whether every crossing comes out as it was drawn.
pub spec fn Draft.weaves(self, drawn: Pattern) -> Bool {
  @is_for(drawn) and every end in 0..drawn.width { drawn.are_alike(end, @source(end)) }
}

// The number of crossings that don't.
pub spec fn Draft.wrong_crossings(self, drawn: Pattern) -> Int {
  range_list(0, drawn.width).sum(end => drawn.distance(end, @source(end)))
}

// Returns the draft that weaves a pattern on the fewest shafts.
pub fn Draft.of(drawn: Pattern) -> Draft {
  // This holds because it's tested on every run.
  claim result.changes(drawn) == 0

  // Identical columns have the same hash, so the guess can only be wrong by having too few shafts.
  guess = group_by_hash(hash_columns(drawn))
  if guess.changes(drawn) == 0 { return guess }

  draft = plain_draft(drawn)
  draft.check(drawn, 0)
  draft
}

fn plain_draft(drawn: Pattern) -> Draft {
  shafts = groups.of_rows(drawn.columns(numbers(drawn.width)))
  Draft { threading: take shafts.group_of_row, models: take shafts.first_rows }
}

fn hash_columns(drawn: Pattern) -> List<u64> {
  var hashes = List.filled(drawn.width, u64(0))
  hashes.parallel_chunks(1024, (first, edit some_hashes) => {
    for number in 0..drawn.band_count() { mix_in(edit some_hashes, drawn.band(number)[first..]) }
  })

  hashes
}

simd fn mix_in(edit hashes: [u64], words: [u64]) {
  require hashes.size <= words.size

  simd512.enable()
  for i in 0..hashes.size { hashes[i] = mix(hashes[i] ^ words[i]) }
}

inline fn mix(bits: u64) -> u64 {
  product = (bits ^ (bits >> 29)) *% 0x9e37_79b9_7f4a_7c15
  product ^ (product >> 32)
}

// Puts ends that have the same hash on one shaft.
fn group_by_hash(hashes: [u64]) -> Draft {
  // Each place in this table has a shaft's number plus one, or 0 if it's free.
  place_bits = u64(hashes.size + hashes.size / 2).bit_width()
  var table = List.filled(1 << place_bits, Size(0)), models = List<Size>()
  threading = List.filled_by(hashes.size, end => {
    var place = Int(hashes[end] >> (64 - place_bits))
    while table[place] != 0 and hashes[models[table[place] - 1]] != hashes[end] {
      place = (place + 1) & (table.size - 1)
    }

    if table[place] == 0 {
      models.push(end)
      table[place] = models.size
    }

    Size(table[place] - 1)
  })

  Draft { threading, models }
}

pub fn Draft.shaft_count(self) -> Size { @models.size }

// For each end of the cloth, the end of the pattern that it comes out like.
pub fn Draft.sources(self) -> List<Size> { @threading.map(shaft => @models[shaft]) }

// Has a row for each row in a band of the cloth, with a bit for each shaft.
pub fn Draft.lifts(self, drawn: Pattern, band: Size) -> Grid {
  claim result.width == @models.size and result.height == min(64, drawn.height - 64 * band)
  claim every y in 0..result.height {
    every shaft, model in @models { result.cell(shaft, y) == drawn.is_up(model, 64 * band + y) }
  }

  drawn.rows(band, 1, @models)
}

// Does what the loom would, and returns the number of crossings that aren't as they were drawn.
pub fn Draft.changes(self, drawn: Pattern) -> Int {
  require @threading.size == drawn.width
  claim if @is_for(drawn) { result == @wrong_crossings(drawn) }

  sources = @sources()
  counts = parallel.filled_by(drawn.band_count(), number => changes_in(drawn, number, sources))
  proof if @is_for(drawn) { bands_add_up(self, drawn, sources, counts) }
  counts.sum()
}

simd fn changes_in(drawn: Pattern, number: Int, sources: [Size]) -> Int {
  require sources.size == drawn.width
  claim result == changes_in_first(drawn, number, sources, drawn.width)

  band = drawn.band(number)
  var count = 0
  for end, word in band {
    invariant count == changes_in_first(drawn, number, sources, end)

    count += (word ^ band[sources[end]]).count_ones()
  }

  count
}

// A wrong draft would waste a warp, so each one is woven before anybody sees it.
pub fn Draft.check(self, drawn: Pattern, promised_changes: Int) {
  changed = @changes(drawn)
  if changed != promised_changes {
    panic("the draft changes {changed} crossings, and should change {promised_changes}")
  }
}
