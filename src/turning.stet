// Finds where the pointer turned back. Each axis is followed by itself, and is named by its forward
// heading, which is :right or :down.

import ./swings {
  are_legs, comes_next, extends_alike, far_point, is_leg_kept, is_outermost, is_under_way,
  never_goes_back,
}
import ./promises {
  Course, course_of, extent, keeps_turns, keeps_turns_along, opposite_of, turns_of,
}
import ./trace { Heading, Sample, Turn }

pub type TurnSize = u16 where it > 0

pub fn turns(samples: [Sample], size: u16) -> List<Turn> {
  claim result == turns_of(samples, size)

  if size == 0 { return [] }

  // The sort is stable, so x stays before y.
  both = turns_along(samples, :right, size) + turns_along(samples, :down, size)
  both.sorted_by(turn => turn.sample)
}

fn turns_along(samples: [Sample], forward: Heading, size: TurnSize) -> List<Turn> {
  claim result == course_of(samples, samples.size, forward, size).turns

  if samples.size == 0 { return [] }
  legs(samples, forward, size)[1..].map(leg => Turn { sample: leg.start, heading: leg.heading })
}

// The samples from one turn to the next, with both ends. The first leg starts at the first sample,
// and the last ends at the last.
pub data Leg { start: Size, end: Size, heading: Heading }

// Cuts a trace at its turns along one axis. If no heading is ever set, the one leg goes forward.
pub fn legs(samples: [Sample], forward: Heading, size: TurnSize) -> List<Leg> {
  require samples.size > 0
  claim result.size > 0
  claim result.all(leg => leg.start <= leg.end < samples.size)
  claim begins_at_turns(result, course_of(samples, samples.size, forward, size).turns)
  claim are_legs(result, samples, forward, size) and result[result.size - 1].end == samples.size - 1

  last = samples.size - 1
  (first, set_at) =
    set_off(samples, forward, size) else return [Leg { start: 0, end: last, heading: forward }]

  // The leg that's under way ends at its far point so far.
  var found = List<Leg>(), leg = Leg { start: 0, end: set_at, heading: first }
  for at in set_at + 1..samples.size {
    invariant leg.start <= leg.end < at
    invariant course_of(samples, at, forward, size).way
      == :set(leg.heading, leg.end, extent(leg.heading, samples[leg.end]))
    invariant begins_at_turns(found + [leg], course_of(samples, at, forward, size).turns)
    invariant are_legs(found, samples, forward, size) and comes_next(leg, found, forward)
    invariant is_under_way(leg, at, samples, size)

    gain = leg.heading.extent(samples[at]) - leg.heading.extent(samples[leg.end])
    if gain > 0 {
      leg.end = at
    } else if -gain >= size {
      found.push(leg)
      leg = Leg { start: leg.end, end: at, heading: leg.heading.opposite() }
    }
  }

  found.push(Leg { ..leg, end: last })
  found
}

spec fn begins_at_turns(legs: [Leg], turns: [Turn]) -> Bool {
  legs.size == turns.size + 1 and every i in 0..turns.size {
    turns[i].sample == legs[i + 1].start and turns[i].heading == legs[i + 1].heading
  }
}

// Returns the first heading, and the sample that sets it.
fn set_off(samples: [Sample], forward: Heading, size: TurnSize) -> (Heading, Size)? {
  claim if result is some((heading, at)) {
    0 < at < samples.size
      and course_of(samples, at + 1, forward, size)
        == Course { turns: [], way: :set(heading, at, extent(heading, samples[at])) }
  } else {
    course = course_of(samples, samples.size, forward, size)
    course.turns.size == 0 and course.way is :unset(_, _)
  }

  claim if result is some((heading, at)) {
    is_under_way(Leg { start: 0, end: at, heading }, at + 1, samples, size)
  } else {
    never_goes_back(samples, 0, samples.size, forward, size)
  }

  claim if result is some((heading, _)) { heading == forward or heading == opposite_of(forward) }

  var low = forward.extent(try samples.first()), high = low
  for at in 1..samples.size {
    invariant course_of(samples, at, forward, size) == Course { turns: [], way: :unset(low, high) }
    invariant high - low < size and every k in 0..at { low <= extent(forward, samples[k]) <= high }

    here = forward.extent(samples[at])
    if here - low >= size { return (forward, at) }
    if high - here >= size { return (forward.opposite(), at) }
    (low, high) = (min(low, here), max(high, here))
  }

  none
}

// Whether two traces have the same turns, each at the same position, at a size and every larger
// one.
pub fn are_kept(samples: [Sample], moved: [Sample], size: TurnSize) -> Bool {
  require 0 < samples.size == moved.size
  claim if result { keeps_turns(samples, moved, size) }

  are_kept_along(samples, moved, :right, size) and are_kept_along(samples, moved, :down, size)
}

fn are_kept_along(samples: [Sample], moved: [Sample], forward: Heading, size: TurnSize) -> Bool {
  require 0 < samples.size == moved.size
  claim if result { keeps_turns_along(samples, moved, forward, size) }

  if legs_are_kept(samples, moved, forward, size) { return true }

  // The ends may have traded places, as in 1, 3, 0 and 0, 3, 1. Then they're changed one at a time.
  cut = legs(samples, forward, size)[0].end
  for halfway in [moved[..cut] + samples[cut..], samples[..cut] + moved[cut..]] {
    if legs_are_kept(samples, halfway, forward, size)
        and legs_are_kept(halfway, moved, forward, size) {
      return true
    }
  }

  false
}

fn legs_are_kept(samples: [Sample], moved: [Sample], forward: Heading, size: TurnSize) -> Bool {
  require 0 < samples.size == moved.size
  claim if result { keeps_turns_along(samples, moved, forward, size) }

  (was, now) = (legs(samples, forward, size), legs(moved, forward, size))
  if was.size == 1 and now.size == 1 {
    proof swings.no_turns_are_kept(samples, moved, was[0], now[0], forward, size)
    return true
  }

  // The turns settle how far the legs extend, apart from the outer ends of the first and the last.
  (first, last) = (was[0], was[was.size - 1])
  is_alike = now == was
    and was[1..].all(leg => moved[leg.start].point() == samples[leg.start].point())
    and ends_alike(samples, moved, first, first.heading.opposite())
    and ends_alike(samples, moved, last, last.heading)

  prove if is_alike { keeps_turns_along(samples, moved, forward, size) } by {
    prove every i in 0..was.size { is_leg_kept(samples, moved, was[i], size) }
    swings.kept_legs_keep_an_axis(samples, moved, was, forward, size)
  }

  is_alike
}

// A turn needs a swing on each side. So how far an outer leg goes doesn't matter, if in both traces
// it goes as far as any sample outside it.
fn ends_alike(samples: [Sample], moved: [Sample], leg: Leg, heading: Heading) -> Bool {
  require leg.start <= leg.end < samples.size == moved.size
  claim result
    == (extends_alike(samples, moved, leg, heading) or is_outermost(samples, moved, leg, heading))

  (was, now) = (farthest(samples, leg, heading), farthest(moved, leg, heading))
  if was == now { return true }

  for at in 0..samples.size {
    if leg.start <= at <= leg.end { continue }
    if max(heading.extent(samples[at]), heading.extent(moved[at])) > min(was, now) { return false }
  }

  true
}

fn farthest(samples: [Sample], leg: Leg, heading: Heading) -> Int {
  require leg.start <= leg.end < samples.size
  claim result == extent(heading, samples[far_point(samples, leg.start, leg.end, heading)])

  var most = heading.extent(samples[leg.start])
  for at in leg.start + 1..leg.end + 1 { most = max(most, heading.extent(samples[at])) }

  most
}
