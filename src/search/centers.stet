// Moves each kept shaft to the center of the shafts that share it.
//
// In a large family of nearly alike shafts, keeping almost any but the center does twice the
// damage. The search tries shafts at random, so on a large design it seldom comes on that one.
import masks
import parallel
import ../grid { Grid }
import ../pattern { numbers }
import ./comparing { Comparison }
import ./policy
import ./request { Request }

// If the search could try this many shafts for each that's kept, it has found a good one for each.
const enough_tries = 8

// Shafts aren't nearly alike if they differ from their homes in more than one of this many rows.
const rows_per_difference = 16

// Takes and returns each shaft's home, which is itself if it's kept.
pub fn improve(request: Request, take homes: List<Size>) -> List<Size> {
  require homes.size == request.models.size
  proved require every model in request.models { model < request.drawn.width }

  (drawn, models, ends_on) = (request.drawn, request.models, request.ends_on)
  tries = policy.comparisons_for(request.effort, drawn.height) / models.size
  if tries >= enough_tries * request.keep { return homes }

  distances = drawn.distances(models, homes.map(home => models[home]))
  damage = numbers(models.size).sum(shaft => ends_on[shaft] * distances[shaft])
  if damage / ends_on.sum() > drawn.height / rows_per_difference { return homes }

  shafts = drawn.columns(models)
  families = numbers(models.size).group_by(shaft => homes[shaft]).values()
  centers = parallel.map(families, family => {
    home = homes[family[0]]
    if request.pinned.has(home) {
      Center { shaft: home }
    } else {
      center(shafts, ends_on, family, home)
    }
  })

  if not policy.saves_enough(centers.sum(found => found.saving), damage) { return homes }

  nearest_homes(shafts, centers.map(found => found.shaft))
}

// `saving` is how many fewer crossings its family would have changed than at their old home.
type Center { shaft: Size, saving: Int = 0 }

// Returns the shaft of a family that it would do least damage to move them all to.
fn center(shafts: Grid, ends_on: [Size], family: [Size], home: Size) -> Center {
  // Flipping a row of the home would mend the ends that differ there, and damage all the others.
  var savings = List.filled(shafts.width, -family.sum(shaft => ends_on[shaft]))
  for shaft in family {
    each_difference(shafts.row(shaft), shafts.row(home), row => savings[row] += 2 * ends_on[shaft])
  }

  var best = Center { shaft: home }
  for shaft in family {
    var saving = 0
    each_difference(shafts.row(shaft), shafts.row(home), row => saving += savings[row])
    if saving > best.saving { best = Center { shaft, saving } }
  }

  best
}

fn each_difference(a: [u64], b: [u64], visit: fn(Int)) {
  for at, word in a {
    var bits = word ^ b[at]
    while bits != 0 {
      visit(64 * at + masks.first_set_bit(bits))
      bits = masks.clear_first_set_bit(bits)
    }
  }
}

fn nearest_homes(shafts: Grid, kept: [Size]) -> List<Size> {
  all = numbers(shafts.height)
  var homes = List.filled(all.size, kept[0]), least = List.filled(all.size, shafts.width + 1)
  for batch in kept.chunks(policy.batch_size) {
    measured = Comparison(shafts, batch, all)
    for place, home in batch {
      for shaft, distance in measured.distances(place) {
        if distance < least[shaft] { (homes[shaft], least[shaft]) = (home, distance) }
      }
    }
  }

  homes
}
