// Fits a segment by adding a reach wherever the fit is poor, for as long as that saves bits.

import ../reach { Reach, can_be_stored, max_reaches }
import ../segment { Plan, Segment }
import ../witness { Witness }
import ./motion { Draft, Motion }
import ./refine { max_group, refine }
import ./search { Search }

// `left` is the motion that the drafts don't explain.
data Fit { drafts: List<Draft>, left: Motion }

// Returns reaches in order of their middles. A later one may have made an earlier one useless.
pub fn grow(segment: Segment, witness: Witness) -> List<Reach> {
  claim can_be_stored(result) and witness.saw_all(result)

  var fit = Fit { drafts: [], left: Motion.of(segment) }
  var search = Search(fit.left), cost = price(segment, fit)

  // Each pass adds a draft or gives up at least one probe, so this many are always enough.
  for _ in 0..max_reaches + search.probe_count() {
    invariant witness.saw_all(fit.reaches())

    if fit.drafts.size == max_reaches { break }
    guess = search.best(fit.left) else break
    var larger = copy fit
    larger.add(guess)

    // Adding a reach adjusts its neighbors, so the witness has to have seen those again too.
    // Dropping the unseen ones at the end would leave the others fitted to cancel them.
    if not larger.reaches().all(reach => witness.saw(reach)) {
      search.give_up_near(guess)
      continue
    }

    larger_cost = price(segment, larger)
    if larger_cost < cost or is_headway(fit.left, larger.left, guess) {
      (fit, cost) = (larger, larger_cost)
    } else {
      search.give_up_near(guess)
    }
  }

  fit.reaches()
}

const headway_share = 0.3
const headway_gain = 10.0

// A large stroke that takes two reaches saves few bits until it has both. So a reach is let in on
// trust if it removes most of a large error, and the planner drops it later if it still doesn't
// pay.
fn is_headway(before: Motion, after: Motion, guess: Draft) -> Bool {
  require after.across.size == before.across.size

  span = before.span(guess.start(), guess.end())
  (was, now) = (before.energy(span), after.energy(span))
  now < headway_share * was and was - now > headway_gain
}

// With momentum, a half-fitted segment can cost more than a bare one, and the fit would never get
// started. So it's judged without.
fn price(segment: Segment, fit: Fit) -> Int {
  proved require fit.drafts.size <= max_reaches

  segment.cost(Plan { reaches: fit.reaches(), momentum: :hold })
}

fn Fit.reaches(self) -> List<Reach> {
  claim if @drafts.size <= max_reaches { can_be_stored(result) }

  var reaches = @drafts.filter_map(draft => draft.rounded())
  reaches.sort_by(reach => reach.middle)
  reaches
}

// Adds a reach, and adjusts it together with those that overlap it most.
fn Fit.add(edit self, guess: Draft) {
  claim @drafts.size == old @drafts.size + 1, @left.across.size == old @left.across.size

  @drafts.sort_by(draft => -separation(draft, guess))

  var group: List<Draft> = [guess]
  while group.size < max_group
      and @drafts.last() is some(nearest)
      and separation(nearest, guess) < 1.0 {
    group.push(nearest)
    _ = @drafts.pop()
  }

  @left.subtract(guess)
  refine(edit group, edit @left)
  @drafts.extend(group)
}

// This is 0 for reaches that peak together, and 1 for reaches that just touch.
fn separation(a: Draft, b: Draft) -> F32 {
  2.0 * (a.middle - b.middle).abs() / (a.duration + b.duration)
}
