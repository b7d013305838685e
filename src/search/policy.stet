// What the steps of the search have to agree on: how hard to try, which shafts to draw, and when to
// stop. A change to any of it may change which merges are chosen.
import random
import ../grid { words_for }

// Shafts are tried in turn until about this many words have been compared, which takes a tenth of a
// second or so. Counting work instead of time gives a pattern the same merges on every machine.
pub const default_effort = 1 << 28

// Besides its words, each comparison has bookkeeping that takes about as long as eight more.
pub fn comparisons_for(effort: Int, rows: Size) -> Int { effort / (words_for(rows) + 8) }

// Shafts are drawn and measured in batches of this many, so a draw always fits one measurement.
// `distances` has a bit of a u32 for each shaft of a batch.
pub const batch_size = 32

// On a loom with no more shafts than this, even the worst swap is quick.
const small_loom = 32

// Once the effort is spent, shafts are drawn in rounds. A swap mends about one shaft's share of the
// damage, and a round is judged by the share that it saves. So it has a draw for every two shafts
// that could be swapped.
pub fn batches_per_round(shaft_count: Size, keep: Size) -> Int {
  min(keep, shaft_count - keep).ceil_div(2 * batch_size)
}

// A swap displaces the shafts that had its slot as a choice, and each of those is then compared
// with every kept shaft. That's usually a few, but one slot after another may be a choice of nearly
// all. So each draw earns the right to displace this many, and a slot waits until that's saved up.
pub fn displaced_per_draw(shaft_count: Size, keep: Size) -> Int {
  if keep <= small_loom { return shaft_count }

  // A round earns enough for the worst swap, so no slot waits for ever.
  shaft_count.ceil_div(batch_size * batches_per_round(shaft_count, keep))
}

// Whether a step saves more than one crossing in a hundred, of the damage that there was before it.
pub fn saves_enough(saving: Int, damage: Int) -> Bool { saving > damage / 100 }

// Draws a batch of shafts, each as likely as its share of the crossings that would change. So if
// much of the damage is to shafts that are nearly alike, one of them is all but sure to come up.
pub fn draw_newcomers(costs: [Int], edit rng: random.Rng) -> List<Size> {
  var total = 0
  totals = costs.map(cost => {
    total += cost
    total
  })

  List.filled_by(batch_size, _ => {
    crossing = rng.below(total)
    Size(totals.partition_point(so_far => so_far <= crossing))
  })
}
