// Makes the batch search's first, greedy choice of shafts to keep, straight from the pattern's
// bands.
import parallel
import cpu/simd512
import ../pattern { Pattern }
import ./request { Request }

// `nearest` has a place in `kept` for each shaft.
pub data FirstChoice { kept: List<Size>, nearest: List<Size> }

// What's known of the ends in one stretch of the pattern. Only a shaft's model has any weight.
type Stretch { first: Size, weights: List<u16>, distances: List<u16>, nearest: List<u16> }

const ends_per_stretch = 1024

// Keeps the pinned shafts, and then the one whose ends would suffer most from being moved, again
// and again. The models have to be in order, and `batch_search` has to be able to take the request.
pub fn make(request: Request) -> FirstChoice {
  (drawn, models) = (request.drawn, request.models)
  var stretches = List.filled_by(drawn.width.ceil_div(ends_per_stretch), number => {
    first = number * ends_per_stretch
    size = min(ends_per_stretch, drawn.width - first)
    Stretch {
      first,
      weights: List.filled(size, u16(0)),
      distances: List.filled(size, u16(drawn.height + 1)),
      nearest: List.filled(size, u16(0)),
    }
  })

  for shaft, end in models {
    stretches[end / ends_per_stretch].weights[end % ends_per_stretch] = u16(request.ends_on[shaft])
  }

  var kept = List<Size>(), bids = stretches.map(stretch => stretch.costliest())
  for slot in 0..request.keep {
    costliest = (bids.min_by(bid => -bid.cost) else panic("a pattern has ends")).end
    shaft = request.pinned.get(slot) else models.partition_point(end => end < costliest)
    kept.push(shaft)
    column = drawn.columns([models[shaft]])
    parallel.each_index(stretches.size, number => {
      stretches[number].offer(drawn, column.row(0), u16(slot))
      bids[number] = stretches[number].costliest()
    })
  }

  nearest = models.map(end => {
    Size(stretches[end / ends_per_stretch].nearest[end % ends_per_stretch])
  })

  FirstChoice { kept, nearest }
}

type Bid { end: Size, cost: Int }

simd fn Stretch.costliest(self) -> Bid {
  simd512.enable()
  (weights, distances) = (@weights[..], @distances[..@weights.size])
  var highest: u32 = 0
  for i in 0..weights.size { highest = max(highest, u32(weights[i]) * u32(distances[i])) }
  for i in 0..weights.size {
    if u32(weights[i]) * u32(distances[i]) == highest {
      return Bid { end: @first + i, cost: Int(highest) }
    }
  }

  panic("some end has the highest cost")
}

simd fn Stretch.offer(edit self, drawn: Pattern, column: [u64], slot: u16) {
  simd512.enable()
  size = @weights.size
  var all_counts = [u64(0); ends_per_stretch]
  edit counts = all_counts[..size]
  for number, word in column {
    band = drawn.band(number)[@first..@first + size]
    for i in 0..size { counts[i] += u64((band[i] ^ word).count_ones()) }
  }

  edit distances = @distances[..size]
  edit nearest = @nearest[..size]
  for i in 0..size {
    distance = u16(counts[i])
    nearest[i] = if distance < distances[i] { slot } else { nearest[i] }
    distances[i] = min(distances[i], distance)
  }
}
