// Why two traces whose legs are alike have the same turns, at the legs' size and any larger. Only
// proofs use this.

import ./promises { Course, course_of, extent, opposite_of }
import ./trace { Heading, Sample }
import ./turning { Leg }

// Whether no sample in `from..to` is as much as the size behind an earlier one.
pub spec fn never_goes_back(
  samples: [Sample],
  from: Int,
  to: Int,
  heading: Heading,
  size: Int,
) -> Bool {
  0 <= from and to <= samples.size and every k in from..to {
    every j in from..k {
      extent(heading, samples[j]) - extent(heading, samples[k]) < size
    }
  }
}

// A leg never goes back by the size. If it starts at a turn, it never gets behind that, and if it
// ends at one, it gets that far only there.
pub spec fn is_leg(leg: Leg, samples: [Sample], size: Int) -> Bool {
  Leg { start, end, heading } = leg
  start <= end < samples.size
    and never_goes_back(samples, start, end + 1, heading, size)
    and (start == 0 or every k in start..end + 1 {
      extent(heading, samples[k]) >= extent(heading, samples[start])
    })
    and (end == samples.size - 1
      or every k in start..end { extent(heading, samples[k]) < extent(heading, samples[end]) })
}

// Whether these are a trace's first few legs along an axis.
pub spec fn are_legs(legs: [Leg], samples: [Sample], forward: Heading, size: Int) -> Bool {
  every i in 0..legs.size {
    is_leg(legs[i], samples, size)
      and is_along(legs[i].heading, forward)
      and legs[i].start == (if i == 0 { 0 } else { legs[i - 1].end })
      and (i == 0 or legs[i].start < samples.size - 1)
  }
}

pub spec fn comes_next(leg: Leg, legs: [Leg], forward: Heading) -> Bool {
  is_along(leg.heading, forward)
    and leg.start == (if legs.size == 0 { 0 } else { legs[legs.size - 1].end })
    and (legs.size == 0 or leg.start < leg.end)
}

pub spec fn is_along(heading: Heading, forward: Heading) -> Bool {
  heading == forward or heading == opposite_of(forward)
}

// Whether a leg has had no turn in the first `count` samples, and ends at its far point.
pub spec fn is_under_way(leg: Leg, count: Int, samples: [Sample], size: Int) -> Bool {
  Leg { start, end, heading } = leg
  start <= end < count <= samples.size
    and never_goes_back(samples, start, count, heading, size)
    and (every k in start..end { extent(heading, samples[k]) < extent(heading, samples[end]) })
    and (every k in end..count { extent(heading, samples[k]) <= extent(heading, samples[end]) })
    and (start == 0
      or (extent(heading, samples[end]) >= extent(heading, samples[start]) + size
        and every k in start..count {
          extent(heading, samples[k]) >= extent(heading, samples[start])
        }))
}
