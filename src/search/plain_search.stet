// Makes a first choice of shafts and improves it by swaps, one newcomer at a time. It keeps no
// table of distances between shafts, so it can take a request of any size.
//
// This defines those two steps. `batch_search` is tested against it, and does most of the real
// work, so a change here needs the same change there.
import random
import ../grid { Grid }
import ../pattern { numbers }
import ./comparing { Comparison }
import ./policy
import ./request { Request }

// Returns each shaft's home, which is itself if it's kept.
pub fn homes(request: Request) -> List<Size> {
  shafts = request.drawn.columns(request.models)
  var search = Search(shafts, request.ends_on)
  for shaft in request.pinned { search.pin(shaft) }
  for _ in request.pinned.size..request.keep { search.keep_costliest() }
  if request.pinned.size < request.keep { search.improve(request.effort) }
  search.choices.map(choices => search.kept[choices.best.slot])
}

// A kept shaft, by its place in `Search.kept`, and how many rows it differs in from some shaft.
type Candidate { slot: Size, distance: Int }

// The two kept shafts that are most like some shaft. The second says what losing the best would
// cost.
type Choices { best: Candidate, second: Candidate }

// These are further than any real shaft, so the first offers replace them.
fn Choices.new(rows: Size) -> Choices {
  nobody = Candidate { slot: 0, distance: rows + 1 }
  Choices { best: nobody, second: nobody }
}

fn Choices.offer(edit self, candidate: Candidate) {
  if candidate.distance < @best.distance {
    @second = @best
    @best = candidate
  } else if candidate.distance < @second.distance {
    @second = candidate
  }
}

type Search {
  shafts: read Grid,  // a row for each shaft
  ends_on: [Size],
  kept: List<Size> = [],
  pinned_slots: Size = 0,  // the first slots, which are never given up
  choices: List<Choices>,  // for each shaft
  all: List<Size>,         // every shaft's number
  comparisons: Int = 0,    // of one shaft with another

  // Once the first choice is made, these have for each slot the crossings that giving it up would
  // cost with no newcomer, and how many shafts have it as a choice.
  losses: List<Int> = [],
  choosers: List<Int> = [],
}

fn Search.new(shafts: Grid, ends_on: [Size]) -> Search {
  Search {
    shafts,
    ends_on,
    choices: List.filled(shafts.height, Choices(shafts.width)),
    all: numbers(shafts.height),
  }
}

fn Search.measure(self, newcomers: [Size]) -> Comparison { Comparison(@shafts, newcomers, @all) }

fn Search.is_kept(self, shaft: Size) -> Bool { @choices[shaft].best.distance == 0 }

fn Search.pin(edit self, shaft: Size) {
  @keep(shaft)
  @pinned_slots += 1
}

// Keeps the shaft whose ends would suffer most from being moved, which at first is the fullest.
fn Search.keep_costliest(edit self) {
  var costliest: Size = 0, highest_cost = 0
  for shaft, choices in @choices {
    cost = @ends_on[shaft] * choices.best.distance
    if cost > highest_cost { (costliest, highest_cost) = (shaft, cost) }
  }

  @keep(costliest)
}

fn Search.keep(edit self, newcomer: Size) {
  distances = @measure([newcomer]).distances(0)
  @comparisons += distances.size
  for shaft in 0..@choices.size {
    @choices[shaft].offer(Candidate { slot: @kept.size, distance: distances[shaft] })
  }

  @kept.push(newcomer)
}

// Swaps shafts until no swap helps. If the effort is spent first, it mends just the worst damage.
fn Search.improve(edit self, effort: Int) {
  (@losses, @choosers) = (List.filled(@kept.size, 0), List.filled(@kept.size, 0))
  for shaft in 0..@choices.size { @count_choices(shaft, 1) }

  // The order is shuffled so that a search that's cut short has looked all across the pattern.
  var order = List.filled_by(@shafts.height, shaft => Size(shaft)), rng = random.new(0)
  rng.shuffle(edit order)

  give_up_at = @comparisons + policy.comparisons_for(effort, @shafts.width)
  var next = 0, tried_in_vain = 0
  while tried_in_vain < order.size and @comparisons < give_up_at {
    newcomer = order[next]
    is_swapped = not @is_kept(newcomer)
      and @try_swap(newcomer, @measure([newcomer]).distances(0), order.size) is not none
    tried_in_vain = if is_swapped { 0 } else { tried_in_vain + 1 }
    next = (next + 1) % order.size
  }

  if tried_in_vain < order.size { @mend_worst(edit rng) }
}

// The first choice favors strays that are like no other shaft. It may have kept one in place of a
// whole family of shafts that are nearly alike, none of which has been tried since.
fn Search.mend_worst(edit self, edit rng: random.Rng) {
  var costs = @costs(), may_displace = 0
  while costs.sum() > 0 {
    damage_before = costs.sum()
    for _ in 0..policy.batches_per_round(@shafts.height, @kept.size) {
      newcomers = policy.draw_newcomers(costs, edit rng)
      measured = @measure(newcomers)
      for place, newcomer in newcomers {
        may_displace += policy.displaced_per_draw(@shafts.height, @kept.size)
        if @is_kept(newcomer) { continue }
        displaced = @try_swap(newcomer, measured.distances(place), may_displace) else continue
        may_displace -= displaced
      }

      costs = @costs()
    }

    if not policy.saves_enough(damage_before - costs.sum(), damage_before) { return }
  }
}

// The crossings that would change on each shaft.
fn Search.costs(self) -> List<Int> {
  List.filled_by(@choices.size, shaft => @ends_on[shaft] * @choices[shaft].best.distance)
}

// Keeps this shaft in place of the one that's then missed least, of those that displace few enough,
// if that changes fewer crossings. Returns how many shafts it displaced.
fn Search.try_swap(edit self, newcomer: Size, distances: [Int], may_displace: Int) -> Int? {
  @comparisons += distances.size
  var gain = 0, losses = copy @losses
  for shaft, choices in @choices {
    // Few shafts are nearer to the newcomer than to their second choice, and only they notice it.
    if distances[shaft] >= choices.second.distance { continue }
    gain += @ends_on[shaft] * max(choices.best.distance - distances[shaft], 0)
    without_best = max(distances[shaft], choices.best.distance)
    losses[choices.best.slot] -= @ends_on[shaft] * (choices.second.distance - without_best)
  }

  var least = gain, found: Size? = none
  for slot in @pinned_slots..@kept.size {
    if losses[slot] < least and @choosers[slot] <= may_displace {
      (least, found) = (losses[slot], slot)
    }
  }

  slot = try found
  @kept[slot] = newcomer
  var displaced = List<Size>()
  for shaft in 0..@choices.size {
    if @choices[shaft].best.slot == slot or @choices[shaft].second.slot == slot {
      displaced.push(shaft)
    } else if distances[shaft] < @choices[shaft].second.distance {
      var choices = copy @choices[shaft]
      choices.offer(Candidate { slot, distance: distances[shaft] })
      @set_choices(shaft, choices)
    }
  }

  for some_shafts in displaced.chunks(policy.batch_size) { @choose_again(some_shafts) }
  displaced.size
}

fn Search.choose_again(edit self, displaced: [Size]) {
  to_kept = Comparison(@shafts, displaced, @kept)
  for place, shaft in displaced {
    var choices = Choices(@shafts.width)
    for slot, distance in to_kept.distances(place) { choices.offer(Candidate { slot, distance }) }
    @set_choices(shaft, choices)
  }

  @comparisons += displaced.size * @kept.size
}

fn Search.set_choices(edit self, shaft: Size, choices: Choices) {
  @count_choices(shaft, -1)
  @choices[shaft] = choices
  @count_choices(shaft, 1)
}

// Adds a shaft's part to `losses` and `choosers`, or with a sign of -1 takes it away.
fn Search.count_choices(edit self, shaft: Size, sign: Int) {
  Choices { best, second } = @choices[shaft]
  @losses[best.slot] += sign * @ends_on[shaft] * (second.distance - best.distance)
  @choosers[best.slot] += sign
  if second.slot != best.slot { @choosers[second.slot] += sign }
}
