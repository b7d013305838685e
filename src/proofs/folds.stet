// Why a draft can be shortened by its pattern's repeat.
part of folds

// A merge treats every repeat alike, so this holds for a merged draft too.
pub proof fn repeats_lose_nothing(
  folded: Folds,
  draft: Draft,
  drawn: Pattern,
  sides: Selvedges,
  edges: Edges,
  tile: Repeat,
) {
  require draft.groups_alike_ends(drawn), tile.rebuilds(drawn, sides, edges)
  require folded.are_by(drawn, sides, tile)
  claim folded.lose_nothing(draft, drawn)

  prove every i in 0..drawn.width - sides.left - sides.right {
    draft.threading[sides.left + i] == draft.threading[sides.left + i % tile.ends]
  } by {
    repeat.end_of_first_repeat(drawn, sides, edges, tile, sides.left + i)
  }
}
