// Works out, for some of the shafts, what each swap of a kept shaft for a newcomer would cost them.
// A slot is a place in the list of kept shafts.
import masks
import cpu/simd512
import ./distances { Batch, Chain, Distances, lanes }
import ./request { Request }

// A number of crossings for each newcomer in the batch.
type Costs = [u32; lanes]

// The two kept shafts that are most like each of a block of shafts, which are one to a lane.
type Choices {
  best: Distances,
  best_slot: [u16; lanes],
  second: Distances,
  second_slot: [u16; lanes],
}

pub type Part {
  pub readonly shafts: List<Size>,
  ends_on: List<u16>,
  chain: Chain,
  keep: Size,
  to_kept: List<Distances>,       // for each block, from its shafts to each slot
  choices: List<Choices>,         // for each block
  to_newcomers: List<Distances>,  // for each shaft, up to a whole number of blocks

  // What these shafts would gain by a newcomer, and what they'd then lose without each slot.
  pub readonly gains: Costs = [0; lanes],
  pub readonly losses: List<Costs>,

  // How many of the shafts had the last slot to be swapped as one of their choices.
  pub readonly displaced: Int = 0,
}

// `kept` has the kept shafts in batches, by slot.
pub fn Part.new(request: Request, shafts: [Size], kept: [Batch]) -> Part {
  (keep, blocks) = (request.keep, shafts.size.ceil_div(lanes))
  chain = Chain(request.drawn, shafts.map(shaft => request.models[shaft]))
  var measured = List.filled(blocks * lanes, [u16(0); lanes])
  var to_kept = List.filled(blocks * keep, [u16(0); lanes])
  for number, batch in kept {
    chain.measure(batch, edit measured)
    for block in 0..blocks {
      for lane in 0..min(lanes, keep - lanes * number) {
        to_kept[block * keep + lanes * number + lane] = lane_of(measured.chunk(block, lanes), lane)
      }
    }
  }

  Part {
    shafts,
    ends_on: shafts.map(shaft => u16(request.ends_on[shaft])),
    chain,
    keep,
    choices: List.filled_by(blocks, block => choose(to_kept.chunk(block, keep))),
    to_kept,
    to_newcomers: measured,
    losses: List.filled(keep, [u32(0); lanes]),
  }
}

inline fn lane_of(block: [Distances], lane: Int) -> Distances {
  require block.size == lanes, 0 <= lane < lanes

  var distances: Distances = [0; lanes]
  for i in 0..lanes { distances[i] = block[i][lane] }
  distances
}

simd fn choose(to_kept: [Distances]) -> Choices {
  simd512.enable()

  // This is further than any real shaft, so the first offers replace it.
  far = [u16.max_value(); lanes]
  var choices = Choices { best: far, best_slot: [0; lanes], second: far, second_slot: [0; lanes] }
  for slot, distances in to_kept { choices = choices.offered(distances, u16(slot)) }
  choices
}

inline fn Choices.offered(self, distances: Distances, slot: u16) -> Choices {
  var best = @best, best_slot = @best_slot, second = @second, second_slot = @second_slot
  for i in 0..lanes {
    runner_up = if distances[i] < second[i] { slot } else { second_slot[i] }
    second_slot[i] = if distances[i] < best[i] { best_slot[i] } else { runner_up }
    best_slot[i] = if distances[i] < best[i] { slot } else { best_slot[i] }
    second[i] = min(second[i], max(best[i], distances[i]))
    best[i] = min(best[i], distances[i])
  }

  Choices { best, best_slot, second, second_slot }
}

// Returns the slot of the kept shaft that's most like one of this part's.
pub fn Part.best_slot(self, index: Size) -> Size {
  Size(@choices[index / lanes].best_slot[index % lanes])
}

// Returns the crossings that change if it's moved there.
pub fn Part.cost(self, index: Size) -> Int {
  Int(@ends_on[index]) * Int(@choices[index / lanes].best[index % lanes])
}

// Adds to each slot's count the shafts that have it as one of their two choices.
pub fn Part.count_choosers(self, edit counts: [Int]) {
  require @keep >= 2

  for index in 0..@shafts.size {
    counts[@choices[index / lanes].best_slot[index % lanes]] += 1
    counts[@choices[index / lanes].second_slot[index % lanes]] += 1
  }
}

// Starts on another batch of newcomers.
pub simd fn Part.consider(edit self, newcomers: Batch) {
  simd512.enable()
  @chain.measure(newcomers, edit @to_newcomers)
  @losses.fill([0; lanes])
  var gains: Costs = [0; lanes]
  for index, ends in @ends_on {
    (choices, lane) = (@choices[index / lanes], index % lanes)
    add(edit gains, choices.gain(lane, @to_newcomers[index], ends))
    add(edit @losses[choices.best_slot[lane]], choices.loss(lane, @to_newcomers[index], ends))
  }

  @gains = gains
}

// What the shaft in this lane would gain by each newcomer.
inline fn Choices.gain(self, lane: Int, to_newcomers: Distances, ends: u16) -> Costs {
  best = @best[lane]
  var rows: Distances = [0; lanes]
  for i in 0..lanes { rows[i] = best - min(to_newcomers[i], best) }
  crossings(rows, ends)
}

// What it would then lose without its best choice.
inline fn Choices.loss(self, lane: Int, to_newcomers: Distances, ends: u16) -> Costs {
  (best, second) = (@best[lane], @second[lane])
  var rows: Distances = [0; lanes]
  for i in 0..lanes { rows[i] = max(min(to_newcomers[i], second), best) - best }
  crossings(rows, ends)
}

inline fn crossings(rows: Distances, ends: u16) -> Costs {
  var costs: Costs = [0; lanes]
  for i in 0..lanes { costs[i] = u32(rows[i]) }

  // Where there are many shafts most have one end, and multiplying is slow.
  if ends != 1 {
    for i in 0..lanes { costs[i] = u32(rows[i]) * u32(ends) }
  }

  costs
}

inline fn add(edit total: Costs, costs: Costs) {
  for i in 0..lanes { total[i] += costs[i] }
}

inline fn subtract(edit total: Costs, costs: Costs) {
  for i in 0..lanes { total[i] -= costs[i] }
}

// Puts the newcomer that's in this lane of the batch into a slot.
pub simd fn Part.swap(edit self, newcomer: Int, slot: u16) {
  simd512.enable()
  var gains = @gains, displaced = 0
  for block in 0..@choices.size {
    to_newcomers = @to_newcomers.chunk(block, lanes)
    distances = lane_of(to_newcomers, newcomer)
    @to_kept[block * @keep + slot] = distances
    before = @choices[block]
    in_use = u32.max_value() >> max(lanes * (block + 1) - @shafts.size, 0)
    lost = in_use
      & masks.bitmask_x32(i => (before.best_slot[i] == slot) | (before.second_slot[i] == slot))
    displaced += lost.count_ones()

    // Only the shafts that lost a choice start afresh, since that settles their ties another way.
    var after = before.offered(distances, slot)
    if lost != 0 {
      after = after.mixed(choose(@to_kept.chunk(block, @keep)), before, slot)
    }

    @choices[block] = after

    var changed = u64(
      in_use & masks.bitmask_x32(i => {
        (before.best[i] != after.best[i])
          | (before.second[i] != after.second[i])
          | (before.best_slot[i] != after.best_slot[i])
      })
    )
    while changed != 0 {
      lane = masks.first_set_bit(changed)
      changed = masks.clear_first_set_bit(changed)
      (to_each, ends) = (to_newcomers[lane], @ends_on[lanes * block + lane])
      subtract(edit gains, before.gain(lane, to_each, ends))
      add(edit gains, after.gain(lane, to_each, ends))
      subtract(edit @losses[before.best_slot[lane]], before.loss(lane, to_each, ends))
      add(edit @losses[after.best_slot[lane]], after.loss(lane, to_each, ends))
    }
  }

  (@gains, @displaced) = (gains, displaced)
}

// Takes the lanes of `afresh` for the shafts that had this slot as a choice before.
inline fn Choices.mixed(self, afresh: Choices, before: Choices, slot: u16) -> Choices {
  var mixed = self
  for i in 0..lanes {
    lost = (before.best_slot[i] == slot) | (before.second_slot[i] == slot)
    mixed.best[i] = if lost { afresh.best[i] } else { @best[i] }
    mixed.best_slot[i] = if lost { afresh.best_slot[i] } else { @best_slot[i] }
    mixed.second[i] = if lost { afresh.second[i] } else { @second[i] }
    mixed.second_slot[i] = if lost { afresh.second_slot[i] } else { @second_slot[i] }
  }

  mixed
}
