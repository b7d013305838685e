// Says which parts of a draft are written once and then counted.
import ./pattern { Dimension, Pattern }
import ./repeat { Repeat }
import ./selvedges { Selvedges }

// From `start`, the same `size` ends or rows come this many times in all.
pub data Fold { start: Size, size: Dimension, times: Size }

// Where the last of them stops.
pub fn Fold.stop(self) -> Size { @start + @size * @times }

// With no fold, everything is written out.
pub data Folds { ends: Fold? = none, rows: Fold? = none }

pub fn by_repeat(drawn: Pattern, sides: Selvedges, tile: Repeat) -> Folds {
  Folds {
    ends: whole_repeats(sides.left, drawn.width - sides.right, tile.ends),
    rows: whole_repeats(0, drawn.height, tile.rows),
  }
}

// A cropped grid's last, partial repeat is left out of the fold.
fn whole_repeats(from: Size, to: Int, size: Dimension) -> Fold? {
  times = (to - from) / size
  if times < 2 { none } else { Fold { start: from, size, times } }
}
