// Lemmas about drafts.
part of draft

spec fn changes_in_first(drawn: Pattern, band: Int, sources: [Size], ends: Int) -> Int {
  range_list(0, ends).sum(end => drawn.distance_in(band, end, sources.get(end) else 0))
}

// Counting band by band gives the same total as counting end by end.
proof fn bands_add_up(draft: Draft, drawn: Pattern, sources: [Size], counts: [Int]) {
  require draft.is_for(drawn), sources.size == drawn.width, counts.size == drawn.band_count()
  require every end in 0..drawn.width { sources[end] == draft.source(end) }
  require every band, count in counts {
    count == changes_in_first(drawn, band, sources, drawn.width)
  }

  claim counts.sum() == draft.wrong_crossings(drawn)

  (bands, ends) = (range_list(0, counts.size), range_list(0, drawn.width))
  prove every end in ends {
    drawn.distance(end, draft.source(end))
      == bands.sum(band => drawn.distance_in(band, end, sources.get(end) else 0))
  } by {
    pattern.distance_by_bands(drawn, end, draft.source(end))
  }

  sum_by_rows_or_columns(
    bands,
    ends,
    (band, end) => drawn.distance_in(band, end, sources.get(end) else 0),
    band => changes_in_first(drawn, band, sources, drawn.width),
    end => drawn.distance(end, draft.source(end)),
  )
}

pub proof fn exact_if_nothing_changes(draft: Draft, drawn: Pattern) {
  require draft.is_for(drawn)
  claim (draft.wrong_crossings(drawn) == 0) == draft.weaves(drawn)

  first_ends_are_exact(draft, drawn, drawn.width)
}

proof fn first_ends_are_exact(draft: Draft, drawn: Pattern, count: Int) {
  total = range_list(0, count).sum(end => drawn.distance(end, draft.source(end)))

  require 0 <= count
  decreases count

  claim total >= 0
    and (total == 0) == every end in 0..count { drawn.are_alike(end, draft.source(end)) }

  if count > 0 {
    first_ends_are_exact(draft, drawn, count - 1)
    pattern.alike_at_no_distance(drawn, count - 1, draft.source(count - 1))
  }
}

spec fn hash_of(drawn: Pattern, end: Int, bands: Int) -> u64 {
  if bands <= 0 {
    0
  } else {
    mix(hash_of(drawn, end, bands - 1) ^ drawn.word(bands - 1, end))
  }
}

proof fn alike_ends_hash_alike(drawn: Pattern, a: Int, b: Int, bands: Int) {
  require 0 <= a < drawn.width, 0 <= b < drawn.width, 0 <= bands <= drawn.band_count()
  decreases bands
  claim if drawn.are_alike(a, b) { hash_of(drawn, a, bands) == hash_of(drawn, b, bands) }

  if bands > 0 and drawn.are_alike(a, b) {
    alike_ends_hash_alike(drawn, a, b, bands - 1)
    pattern.alike_ends_have_equal_words(drawn, a, b, bands - 1)
  }
}

// Whether the ends that are threaded so far are on one shaft for each different hash.
spec fn is_grouped(hashes: [u64], threading: [Size], models: [Size]) -> Bool {
  threading.size <= hashes.size
    and (every shaft, model in models { model < threading.size and threading[model] == shaft })
    and (every end, shaft in threading {
      shaft < models.size and hashes[models[shaft]] == hashes[end]
    })
    and every a, model in models {
      every b, other in models { a == b or hashes[model] != hashes[other] }
    }
}

// The models' columns all differ, so any setup has each of them on a shaft of its own.
proof fn none_has_fewer_shafts(draft: Draft, drawn: Pattern) {
  require draft.weaves(drawn), draft.wastes_no_shaft(drawn)
  claim is_fewest_shafts(drawn, draft.models.size)

  prove every setup: Setup {
    if setup.weaves(drawn) { setup.shafts >= draft.models.size }
  } by {
    prove every a in 0..draft.models.size {
      every b in 0..a {
        setup.threading[draft.models[a]] != setup.threading[draft.models[b]]
      }
    }

    pigeonhole_in_range(draft.models, model => setup.threading.get(model) else 0, 0, setup.shafts)
  }
}
