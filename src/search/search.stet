// Chooses which shafts to keep when a loom has too few, so that moving every other shaft's ends to
// the most similar kept one changes few crossings. That kept shaft is the other's home.
//
// This is the weighted k-medoids problem, whose best answer is too slow to find. So the search has
// three steps, which all work from one `Request` and follow the rules in `policy`.
//
// 1. It picks shafts greedily, which is its first choice.
// 2. It swaps a kept shaft for a dropped one for as long as that helps, in the manner of Schubert
//    and Rousseeuw's FasterPAM. If there are too many to try them all, it ends by trying those that
//    are damaged most.
// 3. If step 2 had few tries, `centers` may move each kept shaft to the center of its family.
//
// Steps 1 and 2 are written twice, and both versions have to give the very same homes.
// - `plain_search` defines them. It takes a request of any size, and measures with `comparing`, as
//   `centers` does.
// - `batch_search` is much faster, and does the work wherever its narrow numbers and its table fit.
//   `first_choice` is its step 1. In step 2 it measures with `distances`, and `swaps` keeps count
//   of what each swap would cost.
//
// None of this is proved. `merges.propose` checks the homes, and counts what they change itself.
import ./batch_search
import ./centers
import ./plain_search
import ./request { Request }

// Returns each shaft's home, which is itself if it's kept.
pub fn homes(request: Request) -> List<Size> {
  proved require every model in request.models { model < request.drawn.width }

  centers.improve(request, choose_and_swap(request))
}

fn choose_and_swap(request: Request) -> List<Size> {
  if batch_search.can_take(request) {
    batch_search.homes(request)
  } else {
    plain_search.homes(request)
  }
}
