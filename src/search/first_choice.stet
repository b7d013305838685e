// Makes the batch search's first, greedy choice of shafts to keep, straight from the pattern's
// bands.
import parallel
import cpu/simd512
import ../pattern { Pattern }
import ./request { Request }

// `nearest` has a place in `kept` for each shaft.
pub data FirstChoice { kept: List<Size>, nearest: List<Size> }

// What's known of the ends in one strip of the pattern. Only a shaft's model has any weight.
type Strip { first: Size, weights: List<u16>, distances: List<u16>, nearest: List<u16> }

const ends_per_strip = 1024

// Keeps the pinned shafts, and then the one whose ends would suffer most from being moved, again
// and again. The models have to be in order, and `batch_search` has to be able to take the request.
pub fn make(request: Request) -> FirstChoice {
  (drawn, models) = (request.drawn, request.models)
  var strips = List.filled_by(drawn.width.ceil_div(ends_per_strip), number => {
    first = number * ends_per_strip
    size = min(ends_per_strip, drawn.width - first)
    Strip {
      first,
      weights: List.filled(size, u16(0)),
      distances: List.filled(size, u16(drawn.height + 1)),
      nearest: List.filled(size, u16(0)),
    }
  })

  for shaft, end in models {
    strips[end / ends_per_strip].weights[end % ends_per_strip] = u16(request.ends_on[shaft])
  }

  var kept = List<Size>(), bids = strips.map(strip => strip.costliest())
  for slot in 0..request.keep {
    costliest = (bids.min_by(bid => -bid.cost) else panic("a pattern has ends")).end
    shaft = request.pinned.get(slot) else models.partition_point(end => end < costliest)
    kept.push(shaft)
    column = drawn.columns([models[shaft]])
    parallel.each_index(strips.size, number => {
      strips[number].offer(drawn, column.row(0), u16(slot))
      bids[number] = strips[number].costliest()
    })
  }

  nearest = models.map(end => {
    Size(strips[end / ends_per_strip].nearest[end % ends_per_strip])
  })

  FirstChoice { kept, nearest }
}

type Bid { end: Size, cost: Int }

simd fn Strip.costliest(self) -> Bid {
  simd512.enable()
  (weights, distances) = (@weights[..], @distances[..@weights.size])
  var highest: u32 = 0
  for i in 0..weights.size { highest = max(highest, u32(weights[i]) * u32(distances[i])) }
  for i in 0..weights.size {
    if u32(weights[i]) * u32(distances[i]) == highest {
      return Bid { end: @first + i, cost: Int(highest) }
    }
  }

  panic("some end has the highest cost")
}

simd fn Strip.offer(edit self, drawn: Pattern, column: [u64], slot: u16) {
  simd512.enable()
  size = @weights.size
  var all_counts = [u64(0); ends_per_strip]
  edit counts = all_counts[..size]
  for number, word in column {
    band = drawn.band(number)[@first..@first + size]
    for i in 0..size { counts[i] += u64((band[i] ^ word).count_ones()) }
  }

  edit distances = @distances[..size]
  edit nearest = @nearest[..size]
  for i in 0..size {
    distance = u16(counts[i])
    nearest[i] = if distance < distances[i] { slot } else { nearest[i] }
    distances[i] = min(distances[i], distance)
  }
}
