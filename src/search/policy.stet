// What the steps of the search have to agree on: how hard to try, which shafts to draw, and when to
// stop. A change to any of it may change which merges are chosen.
import random
import ../grid { words_for }

// Shafts are tried in turn until about this many words have been compared, which takes a tenth of a
// second or so. Counting work instead of time gives a pattern the same merges on every machine.
pub const default_effort = 1 << 28

// Besides its words, each comparison has bookkeeping that takes about as long as eight more.
pub fn comparisons_for(effort: Int, rows: Size) -> Int { effort / (words_for(rows) + 8) }

// Once the effort is spent, shafts are drawn in rounds, this many at a time, which has to fit in
// one of `batch_search`'s batches.
const draws_per_batch = 32

// A swap mends about one shaft's share of the damage, and a round is judged by the share that it
// saves. So it has a draw for every two shafts that could be swapped.
pub fn batches_per_round(shaft_count: Size, keep: Size) -> Int {
  min(keep, shaft_count - keep).ceil_div(2 * draws_per_batch)
}

// A swap displaces the shafts that had its slot as a choice, and each of those is then compared
// with every kept shaft. That's usually a few, but one slot after another may be a choice of nearly
// all. So each draw earns the right to displace this many, and a slot waits until that's saved up.
pub fn displaced_per_draw(shaft_count: Size, keep: Size) -> Int {
  // On a small loom even the worst swap is quick.
  if keep <= draws_per_batch { return shaft_count }

  // A round earns enough for the worst swap, so no slot waits for ever.
  shaft_count.ceil_div(draws_per_batch * batches_per_round(shaft_count, keep))
}

// The rounds go on while each saves more than one crossing in a hundred.
pub fn is_worth_another_round(damage_before: Int, damage: Int) -> Bool {
  damage_before - damage > damage_before / 100
}

// Draws a batch of shafts, each as likely as its share of the crossings that would change. So if
// much of the damage is to shafts that are nearly alike, one of them is all but sure to come up.
pub fn draw_newcomers(costs: [Int], edit rng: random.Rng) -> List<Size> {
  var total = 0
  totals = costs.map(cost => {
    total += cost
    total
  })

  List.filled_by(draws_per_batch, _ => {
    crossing = rng.below(total)
    Size(totals.partition_point(so_far => so_far <= crossing))
  })
}
