// Why a draft can be shortened by its pattern's repeat.
part of folds

// A merge treats every repeat alike, so this holds for a merged draft too.
pub proof fn repeats_lose_nothing(
  folded: Folds,
  draft: Draft,
  drawn: Pattern,
  selvedges: Selvedges,
  edges: Edges,
  repeat: Repeat,
) {
  require draft.groups_alike_ends(drawn), repeat.rebuilds(drawn, selvedges, edges)
  require folded.are_by(drawn, selvedges, repeat)
  claim folded.lose_nothing(draft, drawn)

  prove every i in 0..drawn.width - selvedges.left - selvedges.right {
    draft.threading[selvedges.left + i] == draft.threading[selvedges.left + i % repeat.ends]
  } by {
    end_of_first_repeat(drawn, selvedges, edges, repeat, selvedges.left + i)
  }
}
