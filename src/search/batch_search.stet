// Makes the very same choice of shafts as `plain_search`, but tries a batch of newcomers at once.
import parallel
import random
import ../pattern { Pattern, numbers }
import ./distances { Batch, lanes, max_chain_size, max_height }
import ./first_choice
import ./policy
import ./request { Request }
import ./swaps { Part }

// This search counts in narrow numbers, and has a table of the distance from every shaft to every
// kept one. It can't take a request if those wouldn't fit, or the table would pass 32 MB.
const max_crossings = (1 << 31) - 1
const max_ends_on_shaft = (1 << 16) - 1
const max_table_size = 1 << 24

const default_part_size = 1024
const deals_per_part = 16

pub fn can_take(request: Request) -> Bool {
  request.drawn.height <= max_height
    and request.ends_on.sum() <= max_crossings / request.drawn.height
    and request.ends_on.all(ends => ends <= max_ends_on_shaft)
    and request.keep <= max_table_size / request.models.size
}

// Returns each shaft's home, which is itself if it's kept.
pub fn homes(request: Request, part_size: Size = default_part_size) -> List<Size> {
  require can_take(request), 1 <= part_size <= max_chain_size / 2

  // The first choice looks at every end, so leave out the repeated ones if they're the most.
  count = request.models.size
  if count < request.drawn.width / 2 {
    (drawn, models) = (request.drawn.select(request.models), numbers(count))
    return homes(Request { ..request, drawn, models }, part_size)
  }

  var search = Search(request, part_size)
  if request.pinned.size < request.keep { search.improve(request.effort) }
  var found = List.filled(count, Size(0))
  for part in search.parts {
    for index, shaft in part.shafts { found[shaft] = search.kept[part.best_slot(index)] }
  }

  found
}

// Each core looks after some of the parts.
type Search {
  drawn: read Pattern,
  models: [Size],
  kept: List<Size>,
  pinned_slots: Size,  // the first slots, which are never given up
  parts: List<Part>,
}

fn Search.new(request: Request, part_size: Size) -> Search {
  (drawn, models) = (request.drawn, request.models)
  first = first_choice.make(request)

  // Neighbors that share a home tend to be nearly alike, which makes them quick to measure.
  var alike = numbers(models.size)
  alike.sort_by_int(shaft => first.nearest[shaft])
  kept = first.kept.chunks(lanes).map(shafts => Batch(drawn, shafts.map(shaft => models[shaft])))

  // A swap mostly concerns the shafts of a few homes, so these are dealt out to spread its work.
  part_count = models.size.ceil_div(part_size)
  deal_size = part_size.ceil_div(deals_per_part)
  parts = parallel.filled_by(part_count, number => {
    var shafts = List<Size>()
    for start in number * deal_size..alike.size by part_count * deal_size {
      shafts.extend(alike[start..].first_items(deal_size))
    }

    Part(request, shafts, kept)
  })

  Search { drawn, models, kept: take first.kept, pinned_slots: request.pinned.size, parts }
}

// Swaps shafts until no swap helps. If the plain search would have spent its effort first, it mends
// just the worst damage.
fn Search.improve(edit self, effort: Int) {
  count = @models.size
  var order = numbers(count), rng = random.new(0)
  rng.shuffle(edit order)

  var comparisons_left = policy.comparisons_for(effort, @drawn.height), tried = 0, tried_in_vain = 0
  while tried_in_vain < count and comparisons_left > 0 {
    lane = tried % lanes
    if lane == 0 {
      @consider(List.filled_by(lanes, ahead => order[(tried + ahead) % count]))
    }

    newcomer = order[tried % count]
    tried += 1
    tried_in_vain += 1
    if @kept.has(newcomer) { continue }

    comparisons_left -= count
    displaced = @try_swap(newcomer, lane, count) else continue
    comparisons_left -= @kept.size * displaced
    tried_in_vain = 0
  }

  if tried_in_vain < count { @mend_worst(edit rng) }
}

fn Search.mend_worst(edit self, edit rng: random.Rng) {
  var costs = @costs(), may_displace = 0
  while costs.sum() > 0 {
    damage_before = costs.sum()
    for _ in 0..policy.batches_per_round(@models.size, @kept.size) {
      newcomers = policy.draw_newcomers(costs, edit rng)
      @consider(newcomers)
      for lane, newcomer in newcomers {
        may_displace += policy.displaced_per_draw(@models.size, @kept.size)
        if @kept.has(newcomer) { continue }
        displaced = @try_swap(newcomer, lane, may_displace) else continue
        may_displace -= displaced
      }

      costs = @costs()
    }

    if not policy.saves_enough(damage_before - costs.sum(), damage_before) { return }
  }
}

// The crossings that would change on each shaft.
fn Search.costs(self) -> List<Int> {
  var costs = List.filled(@models.size, 0)
  for part in @parts {
    for index, shaft in part.shafts { costs[shaft] = part.cost(index) }
  }

  costs
}

// Starts on a batch of newcomers, which are one to a lane.
fn Search.consider(edit self, newcomers: [Size]) {
  batch = Batch(@drawn, newcomers.map(shaft => @models[shaft]))
  @parts.parallel_each((_, edit part) => part.consider(batch))
}

// Keeps the newcomer that's in this lane, if that changes fewer crossings. Returns how many shafts
// it displaced.
fn Search.try_swap(edit self, newcomer: Size, lane: Int, may_displace: Int) -> Int? {
  var slot = try @slot_to_give_up(lane, _ => true)

  // Counting who chose each slot is slow, so it's only done where it could matter.
  if may_displace < @models.size {
    var choosers = List.filled(@kept.size, 0)
    for part in @parts { part.count_choosers(edit choosers) }
    slot = try @slot_to_give_up(lane, other => choosers[other] <= may_displace)
  }

  @kept[slot] = newcomer
  @parts.parallel_each((_, edit part) => part.swap(lane, u16(slot)))
  @parts.sum(part => part.displaced)
}

// The slot that's missed least once a newcomer is kept, if swapping them changes fewer crossings.
fn Search.slot_to_give_up(self, lane: Int, is_allowed: fn(Size) -> Bool) -> Size? {
  var least = @parts.sum(part => Int(part.gains[lane])), found: Size? = none
  for slot in @pinned_slots..@kept.size {
    loss = @parts.sum(part => Int(part.losses[slot][lane]))
    if loss < least and is_allowed(slot) { (least, found) = (loss, slot) }
  }

  found
}
