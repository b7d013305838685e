// Lemmas about drafts.
part of draft

spec fn changes_in_first(drawn: Pattern, band: Int, sources: [Size], ends: Int) -> Int {
  range_list(0, ends).sum(end => drawn.distance_in(band, end, sources.get(end) else 0))
}

// Counting band by band gives the same total as counting end by end.
proof fn bands_add_up(draft: Draft, drawn: Pattern, sources: [Size], counts: [Int]) {
  require draft.is_for(drawn), sources.size == drawn.width, counts.size == drawn.band_count()
  require every end in 0..drawn.width { sources[end] == draft.source(end) }
  require every band, count in counts {
    count == changes_in_first(drawn, band, sources, drawn.width)
  }

  claim counts.sum() == draft.wrong_crossings(drawn)

  (bands, ends) = (range_list(0, counts.size), range_list(0, drawn.width))
  prove counts == bands.map(band => changes_in_first(drawn, band, sources, drawn.width))
  prove every end in ends {
    drawn.distance(end, draft.source(end))
      == bands.sum(band => drawn.distance_in(band, end, sources.get(end) else 0))
  } by {
    pattern.distance_by_bands(drawn, end, draft.source(end))
  }

  sum_by_rows_or_columns(
    bands,
    ends,
    (band, end) => drawn.distance_in(band, end, sources.get(end) else 0),
    band => changes_in_first(drawn, band, sources, drawn.width),
    end => drawn.distance(end, draft.source(end)),
  )
}

pub proof fn exact_if_nothing_changes(draft: Draft, drawn: Pattern) {
  require draft.is_for(drawn)
  claim (draft.wrong_crossings(drawn) == 0) == draft.weaves(drawn)

  first_ends_are_exact(draft, drawn, drawn.width)
}

proof fn first_ends_are_exact(draft: Draft, drawn: Pattern, count: Int) {
  total = range_list(0, count).sum(end => drawn.distance(end, draft.source(end)))

  require 0 <= count
  decreases count

  claim total >= 0
    and (total == 0) == every end in 0..count { drawn.are_alike(end, draft.source(end)) }

  if count > 0 {
    first_ends_are_exact(draft, drawn, count - 1)
    pattern.alike_at_no_distance(drawn, count - 1, draft.source(count - 1))
  }
}
