// Why two traces whose legs are alike have the same turns, at the legs' size and any larger. Only
// claims and proofs use this.

import ./promises { Course, course_of, extent, is_exact, keeps_turns_along, opposite_of }
import ./trace { Heading, Sample }
import ./turning { Leg }

// Whether no sample in `from..to` is as much as the size behind an earlier one.
pub spec fn never_goes_back(
  samples: [Sample],
  from: Int,
  to: Int,
  heading: Heading,
  size: Int,
) -> Bool {
  0 <= from and to <= samples.size and every k in from..to {
    every j in from..k {
      extent(heading, samples[j]) - extent(heading, samples[k]) < size
    }
  }
}

// A leg never goes back by the size. If it starts at a turn, it never gets behind that, and if it
// ends at one, it gets that far only there.
pub spec fn is_leg(leg: Leg, samples: [Sample], size: Int) -> Bool {
  Leg { start, end, heading } = leg
  start <= end < samples.size
    and never_goes_back(samples, start, end + 1, heading, size)
    and (start == 0 or every k in start..end + 1 {
      extent(heading, samples[k]) >= extent(heading, samples[start])
    })
    and (end == samples.size - 1
      or every k in start..end { extent(heading, samples[k]) < extent(heading, samples[end]) })
}

// Whether these are a trace's first few legs along an axis.
pub spec fn are_legs(legs: [Leg], samples: [Sample], forward: Heading, size: Int) -> Bool {
  every i in 0..legs.size {
    is_leg(legs[i], samples, size)
      and is_along(legs[i].heading, forward)
      and legs[i].start == (if i == 0 { 0 } else { legs[i - 1].end })
      and (i == 0 or 0 < legs[i].start < samples.size - 1)
  }
}

pub spec fn comes_next(leg: Leg, legs: [Leg], forward: Heading) -> Bool {
  is_along(leg.heading, forward)
    and leg.start == (if legs.size == 0 { 0 } else { legs[legs.size - 1].end })
    and leg.start < leg.end
}

pub spec fn is_along(heading: Heading, forward: Heading) -> Bool {
  heading == forward or heading == opposite_of(forward)
}

// Whether a leg has had no turn in the first `count` samples, and ends at its far point.
pub spec fn is_under_way(leg: Leg, count: Int, samples: [Sample], size: Int) -> Bool {
  Leg { start, end, heading } = leg
  start <= end < count <= samples.size
    and never_goes_back(samples, start, count, heading, size)
    and (every k in start..end { extent(heading, samples[k]) < extent(heading, samples[end]) })
    and (every k in end..count { extent(heading, samples[k]) <= extent(heading, samples[end]) })
    and (start == 0
      or (extent(heading, samples[end]) >= extent(heading, samples[start]) + size
        and every k in start..count {
          extent(heading, samples[k]) >= extent(heading, samples[start])
        }))
}

// The earliest sample from `start` to `end` that goes as far in a heading as any.
pub spec fn far_point(samples: [Sample], start: Size, end: Size, heading: Heading) -> Size {
  require start <= end < samples.size
  claim start <= result <= end
  claim every k in start..end + 1 {
    extent(heading, samples[k]) <= extent(heading, samples[result])
  }

  claim every k in start..result {
    extent(heading, samples[k]) < extent(heading, samples[result])
  }

  decreases end

  if end == start { return start }
  before = far_point(samples, start, end - 1, heading)
  if extent(heading, samples[end]) > extent(heading, samples[before]) { end } else { before }
}

// Whether a leg goes just as far in a heading in both traces.
pub spec fn extends_alike(
  samples: [Sample],
  restored: [Sample],
  leg: Leg,
  heading: Heading,
) -> Bool {
  leg.start <= leg.end < samples.size == restored.size
    and extent(heading, restored[far_point(restored, leg.start, leg.end, heading)])
      == extent(heading, samples[far_point(samples, leg.start, leg.end, heading)])
}

// How far a leg goes in a heading, in the trace where that's less.
pub spec fn shared_extent(
  samples: [Sample],
  restored: [Sample],
  leg: Leg,
  heading: Heading,
) -> Int {
  require leg.start <= leg.end < samples.size == restored.size

  min(
    extent(heading, samples[far_point(samples, leg.start, leg.end, heading)]),
    extent(heading, restored[far_point(restored, leg.start, leg.end, heading)]),
  )
}

// Whether, in both traces, a leg goes as far in a heading as any sample of either outside it.
pub spec fn is_outermost(
  samples: [Sample],
  restored: [Sample],
  leg: Leg,
  heading: Heading,
) -> Bool {
  leg.start <= leg.end < samples.size == restored.size and every k in 0..samples.size {
    leg.start <= k <= leg.end
      or max(extent(heading, samples[k]), extent(heading, restored[k]))
        <= shared_extent(samples, restored, leg, heading)
  }
}

// All that a restored trace has to keep of a leg.
pub spec fn is_leg_kept(samples: [Sample], restored: [Sample], leg: Leg, size: Int) -> Bool {
  (is_first, is_last) = (leg.start == 0, leg.end == samples.size - 1)
  (ahead, behind) = (leg.heading, opposite_of(leg.heading))
  is_leg(leg, restored, size)
    and (is_first or is_exact(samples, restored, leg.start))
    and (is_last or is_exact(samples, restored, leg.end))
    and (extends_alike(samples, restored, leg, ahead)
      or (is_last and is_outermost(samples, restored, leg, ahead)))
    and (extends_alike(samples, restored, leg, behind)
      or (is_first and is_outermost(samples, restored, leg, behind)))
}

// Whether a course has taken in a sample's position, so that meeting it again would change nothing.
spec fn has_seen(course: Course, sample: Sample, forward: Heading, size: Int) -> Bool {
  match course.way {
    :unset(low, high) => low <= extent(forward, sample) <= high and high - low < size
    :set(heading, _, farthest) =>
      is_along(heading, forward) and farthest - size < extent(heading, sample) <= farthest
  }
}

proof fn the_last_sample_is_seen(samples: [Sample], at: Size, forward: Heading, size: Int) {
  require at < samples.size <= 1 << 48, size > 0
  claim has_seen(course_of(samples, at + 1, forward, size), samples[at], forward, size)
  decreases at

  if at > 0 { the_last_sample_is_seen(samples, at - 1, forward, size) }
}

// The course after two jumps: to a leg's rearmost sample up to `at`, and then to its farthest.
spec fn jumped(samples: [Sample], leg: Leg, at: Size, forward: Heading, size: Int) -> Course {
  require leg.start <= at < samples.size <= 1 << 48

  rear = far_point(samples, leg.start, at, opposite_of(leg.heading))
  far = far_point(samples, leg.start, at, leg.heading)
  course_of(samples, leg.start + 1, forward, size)
    .after(rear, samples[rear], forward, size)
    .after(far, samples[far], forward, size)
}

proof fn a_leg_acts_as_a_jump(samples: [Sample], leg: Leg, at: Size, forward: Heading, size: Int) {
  require is_leg(leg, samples, size), is_along(leg.heading, forward), size > 0
  require leg.start <= at <= leg.end, samples.size <= 1 << 48
  claim course_of(samples, at + 1, forward, size) == jumped(samples, leg, at, forward, size)
  decreases at

  the_last_sample_is_seen(samples, leg.start, forward, size)
  if at > leg.start { a_leg_acts_as_a_jump(samples, leg, at - 1, forward, size) }
}

// Whether both traces have the same turns along an axis so far, each at its exact position.
spec fn turn_alike(
  samples: [Sample],
  restored: [Sample],
  count: Int,
  forward: Heading,
  size: Int,
) -> Bool {
  require 0 <= count <= samples.size <= 1 << 48, restored.size == samples.size

  turns = course_of(samples, count, forward, size).turns
  course_of(restored, count, forward, size).turns == turns
    and every turn in turns { is_exact(samples, restored, turn.sample) }
}

// Whether they also have the same heading and the same far point, which is exact.
spec fn are_in_step(
  samples: [Sample],
  restored: [Sample],
  count: Int,
  forward: Heading,
  size: Int,
) -> Bool {
  require 0 <= count <= samples.size <= 1 << 48, restored.size == samples.size

  way = course_of(samples, count, forward, size).way
  turn_alike(samples, restored, count, forward, size)
    and course_of(restored, count, forward, size).way == way
    and if way is :set(_, far, _) { is_exact(samples, restored, far) }
}

// Whether a course has gone as far as `top` in a heading, from `floor` or behind it, with no turn.
spec fn is_rising(
  course: Course,
  heading: Heading,
  forward: Heading,
  floor: Int,
  top: Int,
) -> Bool {
  course.turns.size == 0 and match course.way {
    :unset(low, high) => if heading == forward {
      high == top and low <= floor
    } else {
      -low == top and -high <= floor
    }
    :set(set_to, _, farthest) => set_to == heading and farthest == top
  }
}

// If the first leg starts from farther back in one trace, that one may get its heading sooner.
// Until the other does, nothing can go back far enough to turn.
spec fn are_poised(
  samples: [Sample],
  restored: [Sample],
  first: Leg,
  count: Int,
  forward: Heading,
  size: Int,
) -> Bool {
  require first.start <= first.end < count <= samples.size <= 1 << 48, restored.size == samples.size

  (was, now) = (course_of(samples, count, forward, size), course_of(restored, count, forward, size))
  floor = -shared_extent(samples, restored, first, opposite_of(first.heading))
  top = match was.way {
    :unset(low, high) => if first.heading == forward { high } else { -low }
    :set(_, _, farthest) => farthest
  }

  top - floor < size
    and is_rising(was, first.heading, forward, floor, top)
    and is_rising(now, first.heading, forward, floor, top)
    and every k in first.end..samples.size {
      min(extent(first.heading, samples[k]), extent(first.heading, restored[k])) >= floor
    }
}

proof fn the_first_leg_sets_off(
  samples: [Sample],
  restored: [Sample],
  first: Leg,
  forward: Heading,
  size: Int,
) {
  require restored.size == samples.size <= 1 << 48, size > 0, is_along(first.heading, forward)
  require is_leg(first, samples, size), is_leg_kept(samples, restored, first, size)
  require first.start == 0, 0 < first.end < samples.size - 1
  claim are_in_step(samples, restored, first.end + 1, forward, size)
    or are_poised(samples, restored, first, first.end + 1, forward, size)

  a_leg_acts_as_a_jump(samples, first, first.end, forward, size)
  a_leg_acts_as_a_jump(restored, first, first.end, forward, size)
}

proof fn a_poised_leg_has_no_turn(
  samples: [Sample],
  restored: [Sample],
  first: Leg,
  leg: Leg,
  forward: Heading,
  size: Int,
) {
  require restored.size == samples.size <= 1 << 48, size > 0
  require is_along(first.heading, forward), is_along(leg.heading, forward)
  require is_leg(leg, samples, size), is_leg_kept(samples, restored, leg, size)
  require first.start < first.end <= leg.start
  require are_poised(samples, restored, first, leg.start + 1, forward, size)
  claim turn_alike(samples, restored, leg.end + 1, forward, size)
  claim if leg.end < samples.size - 1 {
    are_in_step(samples, restored, leg.end + 1, forward, size)
      or are_poised(samples, restored, first, leg.end + 1, forward, size)
  }

  a_leg_acts_as_a_jump(samples, leg, leg.end, forward, size)
  a_leg_acts_as_a_jump(restored, leg, leg.end, forward, size)
  the_last_sample_is_seen(samples, leg.start, forward, size)
  the_last_sample_is_seen(restored, leg.start, forward, size)
}

proof fn a_heading_has_a_run_up(samples: [Sample], count: Int, forward: Heading, size: Int) {
  require 0 < count <= samples.size <= 1 << 48, size > 0
  claim match course_of(samples, count, forward, size).way {
    :unset(low, high) => (any k in 0..count { extent(forward, samples[k]) == low })
      and any k in 0..count { extent(forward, samples[k]) == high }
    :set(heading, far, farthest) => far < count
      and extent(heading, samples[far]) == farthest
      and any k in 0..count { extent(heading, samples[k]) <= farthest - size }
  }

  decreases count

  if count > 1 { a_heading_has_a_run_up(samples, count - 1, forward, size) }
}

proof fn a_kept_leg_keeps_its_turns(
  samples: [Sample],
  restored: [Sample],
  leg: Leg,
  forward: Heading,
  size: Int,
) {
  require restored.size == samples.size <= 1 << 48, size > 0, is_along(leg.heading, forward)
  require is_leg(leg, samples, size), is_leg_kept(samples, restored, leg, size)
  require leg.start > 0, are_in_step(samples, restored, leg.start + 1, forward, size)
  claim turn_alike(samples, restored, leg.end + 1, forward, size)
  claim if leg.end < samples.size - 1 { are_in_step(samples, restored, leg.end + 1, forward, size) }

  a_leg_acts_as_a_jump(samples, leg, leg.end, forward, size)
  a_leg_acts_as_a_jump(restored, leg, leg.end, forward, size)
  the_last_sample_is_seen(samples, leg.start, forward, size)
  a_heading_has_a_run_up(samples, leg.start + 1, forward, size)
}

proof fn kept_legs_keep_their_turns(
  samples: [Sample],
  restored: [Sample],
  legs: [Leg],
  at: Int,
  forward: Heading,
  size: Int,
  larger: Int,
) {
  require restored.size == samples.size <= 1 << 48, 0 < size <= larger, 0 <= at < legs.size
  require are_legs(legs, samples, forward, size), legs.size > 1
  require every leg in legs { is_leg_kept(samples, restored, leg, size) }
  claim legs[0].end <= legs[at].end
  claim turn_alike(samples, restored, legs[at].end + 1, forward, larger)
  claim if legs[at].end < samples.size - 1 {
    are_in_step(samples, restored, legs[at].end + 1, forward, larger)
      or are_poised(samples, restored, legs[0], legs[at].end + 1, forward, larger)
  }

  decreases at

  if at == 0 {
    the_first_leg_sets_off(samples, restored, legs[0], forward, larger)
  } else {
    kept_legs_keep_their_turns(samples, restored, legs, at - 1, forward, size, larger)
    if are_in_step(samples, restored, legs[at].start + 1, forward, larger) {
      a_kept_leg_keeps_its_turns(samples, restored, legs[at], forward, larger)
    } else {
      a_poised_leg_has_no_turn(samples, restored, legs[0], legs[at], forward, larger)
    }
  }
}

proof fn one_way_has_no_turns(samples: [Sample], leg: Leg, forward: Heading, size: Int) {
  require leg.start == 0, leg.end == samples.size - 1, samples.size <= 1 << 48
  require is_leg(leg, samples, size), is_along(leg.heading, forward), size > 0
  claim course_of(samples, samples.size, forward, size).turns.size == 0

  a_leg_acts_as_a_jump(samples, leg, leg.end, forward, size)
}

pub proof fn no_turns_are_kept(
  samples: [Sample],
  restored: [Sample],
  was: Leg,
  now: Leg,
  forward: Heading,
  size: Int,
) {
  require restored.size == samples.size <= 1 << 48, size > 0
  require are_legs([was], samples, forward, size), was.end == samples.size - 1
  require are_legs([now], restored, forward, size), now.end == samples.size - 1
  claim keeps_turns_along(samples, restored, forward, size)

  prove every larger: Int {
    if larger >= size { turn_alike(samples, restored, samples.size, forward, larger) }
  } by {
    // Neither trace has a turn.
    one_way_has_no_turns(samples, was, forward, larger)
    one_way_has_no_turns(restored, now, forward, larger)
  }
}

pub proof fn kept_legs_keep_an_axis(
  samples: [Sample],
  restored: [Sample],
  legs: [Leg],
  forward: Heading,
  size: Int,
) {
  require restored.size == samples.size <= 1 << 48, size > 0, legs.size > 0
  require are_legs(legs, samples, forward, size), legs[legs.size - 1].end == samples.size - 1
  require if legs.size == 1 {
    is_leg(legs[0], restored, size)
  } else {
    every leg in legs { is_leg_kept(samples, restored, leg, size) }
  }

  claim keeps_turns_along(samples, restored, forward, size)

  if legs.size == 1 {
    no_turns_are_kept(samples, restored, legs[0], legs[0], forward, size)
  } else {
    prove every larger: Int {
      if larger >= size { turn_alike(samples, restored, samples.size, forward, larger) }
    } by {
      kept_legs_keep_their_turns(samples, restored, legs, legs.size - 1, forward, size, larger)
    }
  }
}
