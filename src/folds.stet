// Says which parts of a draft are written once and then counted.
import ./draft { Draft }
import ./pattern { Dimension, Pattern }
import ./repeat { Edges, Repeat, end_of_first_repeat }
import ./selvedges { Selvedges }

part proofs/folds

// From `start`, the same `size` ends or rows come this many times in all.
pub data Fold { start: Size, size: Dimension, times: Size }

// Where the last of them stops.
pub fn Fold.stop(self) -> Size { @start + @size * @times }

// With no fold, everything is written out.
pub data Folds { ends: Fold? = none, rows: Fold? = none }

// Whether just the whole repeats are folded, in the body and down the rows.
pub spec fn Folds.are_by(self, drawn: Pattern, selvedges: Selvedges, repeat: Repeat) -> Bool {
  has_whole_repeats(@ends, selvedges.left, drawn.width - selvedges.right, repeat.ends)
    and has_whole_repeats(@rows, 0, drawn.height, repeat.rows)
}

// Whether the fold has all the whole repeats in this range, or there's none for want of two.
spec fn has_whole_repeats(folded: Fold?, from: Int, to: Int, size: Int) -> Bool {
  fold = folded else return to - from < 2 * size
  fold.start == from
    and fold.size == size
    and fold.times >= 2
    and 0 <= to - from - size * fold.times < size
}

// The harm would be for a weaver who counts out the repeats to get another draft. This is whether
// every end and row that isn't written is just like the written one that stands for it.
pub spec fn Folds.lose_nothing(self, draft: Draft, drawn: Pattern) -> Bool {
  (if @ends is some(fold) {
    fold.start + fold.size * fold.times <= draft.threading.size
      and every i in 0..fold.size * fold.times {
        draft.threading[fold.start + i] == draft.threading[fold.start + i % fold.size]
      }
  })
    and if @rows is some(fold) {
      fold.start + fold.size * fold.times <= drawn.height and every i in 0..fold.size * fold.times {
        every model in draft.models {
          drawn.is_up(model, fold.start + i) == drawn.is_up(model, fold.start + i % fold.size)
        }
      }
    }
}

pub fn by_repeat(drawn: Pattern, selvedges: Selvedges, repeat: Repeat) -> Folds {
  claim result.are_by(drawn, selvedges, repeat)

  Folds {
    ends: whole_repeats(selvedges.left, drawn.width - selvedges.right, repeat.ends),
    rows: whole_repeats(0, drawn.height, repeat.rows),
  }
}

// A cropped grid's last, partial repeat is left out of the fold.
fn whole_repeats(from: Size, to: Int, size: Dimension) -> Fold? {
  claim has_whole_repeats(result, from, to, size)

  times = (to - from) / size
  if times < 2 { none } else { Fold { start: from, size, times } }
}
