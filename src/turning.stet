// Finds where the pointer turned back. Each axis is followed by itself, and is named by its forward
// heading, which is :right or :down.

import ./promises { Course, course_of, extent, opposite_of, turns_of }
import ./trace { Heading, Sample, Turn }

pub type TurnSize = u16 where it > 0

pub fn turns(samples: [Sample], size: u16) -> List<Turn> {
  claim result == turns_of(samples, size)

  if size == 0 { return [] }

  // The sort is stable, so x stays before y.
  both = follow(samples, :right, size).turns + follow(samples, :down, size).turns
  both.sorted_by(turn => turn.sample)
}

// The turns along one axis, and the heading at the end. That's forward if none was ever set.
pub data Route { turns: List<Turn>, heading: Heading }

pub fn follow(samples: [Sample], forward: Heading, size: TurnSize) -> Route {
  spec course = course_of(samples, samples.size, forward, size)

  claim result.turns == course.turns
  claim result.heading == if course.way is :set(heading, _, _) { heading } else { forward }

  (first, start) = set_off(samples, forward, size) else return Route { turns: [], heading: forward }
  var found = List<Turn>(), heading = first, far = start
  for at in start + 1..samples.size {
    invariant far < at
      and course_of(samples, at, forward, size)
        == Course { turns: found, way: :set(heading, far, extent(heading, samples[far])) }

    gain = heading.extent(samples[at]) - heading.extent(samples[far])
    if gain > 0 {
      far = at
    } else if -gain >= size {
      heading = heading.opposite()
      found.push(Turn { sample: far, heading })
      far = at
    }
  }

  Route { turns: found, heading }
}

// Returns the first heading, and the sample that sets it.
fn set_off(samples: [Sample], forward: Heading, size: TurnSize) -> (Heading, Size)? {
  claim if result is some((heading, at)) {
    at < samples.size
      and course_of(samples, at + 1, forward, size)
        == Course { turns: [], way: :set(heading, at, extent(heading, samples[at])) }
  } else {
    course = course_of(samples, samples.size, forward, size)
    course.turns.size == 0 and course.way is :unset(_, _)
  }

  var low = forward.extent(try samples.first()), high = low
  for at in 1..samples.size {
    invariant course_of(samples, at, forward, size) == Course { turns: [], way: :unset(low, high) }

    here = forward.extent(samples[at])
    if here - low >= size { return (forward, at) }
    if high - here >= size { return (forward.opposite(), at) }
    (low, high) = (min(low, here), max(high, here))
  }

  none
}
