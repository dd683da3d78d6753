// What the package promises, in the words of NOTES.md. Only claims use this, and it calls none of
// the package's code, so a slip in the code can't change it too.

import ./format { Movement }
import ./trace { Entry, Heading, Pause, Point, Rectangle, Region, Sample, Turn }

// Rules 1 to 4, and the part of rule 10 that no sample strays off the screen.
pub spec fn keeps_promises(
  original: [Sample],
  restored: [Sample],
  error_limit: u16,
  regions: [Region],
  screen: Rectangle?,
) -> Bool {
  restored.size == original.size and every i in 0..original.size {
    keeps_promises_at(i, original, restored, error_limit, regions, screen)
  }
}

pub spec fn keeps_promises_at(
  i: Int,
  original: [Sample],
  restored: [Sample],
  error_limit: u16,
  regions: [Region],
  screen: Rectangle?,
) -> Bool {
  require 0 <= i < original.size, restored.size == original.size

  (was, now) = (original[i], restored[i])
  now.time == was.time
    and now.is_click == was.is_click
    and (if was.is_click { now == was })
    and (if (i == 0 or i == original.size - 1) and not is_off(screen, was.x, was.y) { now == was })
    and strays_no_farther(screen, was, now)
    and is_no_longer(now.x - was.x, now.y - was.y, error_limit)
    and (every region in regions { holds(region, now.x, now.y) == holds(region, was.x, was.y) })
    and (if rests(original, i) { rests(restored, i) })
}

// Rule 10, for the samples that were off the screen. Each comes back on it, unless a click was
// recorded at its position or the screen has no point that will do for it.
pub spec fn lands_on_screen(
  original: [Sample],
  restored: [Sample],
  error_limit: u16,
  regions: [Region],
  screen: Rectangle?,
) -> Bool {
  restored.size == original.size and every i in 0..original.size {
    if is_off(screen, restored[i].x, restored[i].y) {
      has_click_at(original, original[i].x, original[i].y) or every to: Point {
        is_off(screen, to.x, to.y) or not will_do(to, original[i], error_limit, regions)
      }
    }
  }
}

pub spec fn has_click_at(samples: [Sample], x: Int, y: Int) -> Bool {
  any sample in samples { sample.is_click and sample.x == x and sample.y == y }
}

// Whether a point is within the limit of a sample, and in the same regions.
pub spec fn will_do(to: Point, was: Sample, error_limit: u16, regions: [Region]) -> Bool {
  is_no_longer(to.x - was.x, to.y - was.y, error_limit)
    and every region in regions { holds(region, to.x, to.y) == holds(region, was.x, was.y) }
}

// Nothing is off a screen that has no width or no height.
pub spec fn is_off(screen: Rectangle?, x: Int, y: Int) -> Bool {
  screen is some(box) and box.width > 0 and box.height > 0 and not holds(:rectangle(box), x, y)
}

// Whether a sample is past no edge of the screen, except as far as it already was.
pub spec fn strays_no_farther(screen: Rectangle?, was: Sample, now: Sample) -> Bool {
  if screen is some(box) and box.width > 0 and box.height > 0 {
    min(box.left, was.x) <= now.x <= max(box.left + box.width - 1, was.x)
      and min(box.top, was.y) <= now.y <= max(box.top + box.height - 1, was.y)
  } else {
    true
  }
}

pub spec fn is_no_longer(across: Int, down: Int, length: Int) -> Bool {
  across * across + down * down <= length * length
}

pub spec fn holds(region: Region, x: Int, y: Int) -> Bool {
  match region {
    :rectangle(box) => box.left <= x < box.left + box.width and box.top <= y < box.top + box.height
    :circle(circle) => is_no_longer(x - circle.center.x, y - circle.center.y, circle.radius)
  }
}

pub spec fn rests(samples: [Sample], at: Int) -> Bool {
  0 < at < samples.size
    and samples[at].x == samples[at - 1].x
    and samples[at].y == samples[at - 1].y
}

// Whether every rest is marked, and nothing else, so that no hesitation is lost, added or
// lengthened.
pub spec fn marks_rests(is_rest: [Bool], original: [Sample]) -> Bool {
  is_rest.size == original.size and every i in 0..original.size { is_rest[i] == rests(original, i) }
}

// Whether `listed` has each entry into a region once, and nothing else, in order.
pub spec fn lists_entries(listed: [Entry], samples: [Sample], regions: [Region]) -> Bool {
  (every entry: Entry { listed.has(entry) == is_entry(entry, samples, regions) })
    and entries_are_in_order(listed)
}

pub spec fn entries_are_in_order(listed: [Entry]) -> Bool {
  every j in 0..listed.size {
    every i in 0..j { is_before(listed[i], listed[j].sample, listed[j].region) }
  }
}

pub spec fn is_entry(entry: Entry, samples: [Sample], regions: [Region]) -> Bool {
  at = entry.sample
  if at >= samples.size or entry.region >= regions.size { return false }

  region = regions[entry.region]
  holds(region, samples[at].x, samples[at].y)
    and (at == 0 or not holds(region, samples[at - 1].x, samples[at - 1].y))
}

pub spec fn is_before(entry: Entry, sample: Int, region: Int) -> Bool {
  entry.sample < sample or (entry.sample == sample and entry.region < region)
}

// Whether `listed` has each pause once, and nothing else, in order.
pub spec fn lists_pauses(
  listed: [Pause],
  samples: [Sample],
  is_rest: [Bool],
  shortest: Int,
) -> Bool {
  (every pause: Pause {
    listed.has(pause) == is_pause(pause, samples, is_rest, shortest)
  })
    and every j in 0..listed.size {
      every i in 0..j { listed[i].end <= listed[j].start }
    }
}

// A stay begins at a sample that isn't a rest, and ends at the next such sample or else at the last
// one. It's a pause if it's long enough.
pub spec fn is_pause(pause: Pause, samples: [Sample], is_rest: [Bool], shortest: Int) -> Bool {
  Pause { start, end } = pause
  if not (start < end < samples.size and is_rest.size == samples.size) { return false }

  length = samples[end].time - samples[start].time
  not is_rest[start]
    and (every i in start + 1..end { is_rest[i] })
    and (not is_rest[end] or end == samples.size - 1)
    and length >= shortest
    and length > 0
}

// Rule 9. A turn size of 0 promises nothing.
pub spec fn keeps_turns(original: [Sample], restored: [Sample], turn_size: Int) -> Bool {
  turn_size == 0
    or (keeps_turns_along(original, restored, :right, turn_size)
      and keeps_turns_along(original, restored, :down, turn_size))
}

pub spec fn keeps_turns_along(
  original: [Sample],
  restored: [Sample],
  forward: Heading,
  turn_size: Int,
) -> Bool {
  restored.size == original.size <= 1 << 48 and every size: Int {
    if size >= turn_size {
      turns = course_of(original, original.size, forward, size).turns
      course_of(restored, restored.size, forward, size).turns == turns
        and every turn in turns { is_exact(original, restored, turn.sample) }
    }
  }
}

pub spec fn is_exact(original: [Sample], restored: [Sample], at: Int) -> Bool {
  0 <= at < original.size == restored.size
    and restored[at].x == original[at].x
    and restored[at].y == original[at].y
}

// The turns of both axes by sample, with x before y at the same one.
pub spec fn turns_of(samples: [Sample], size: Int) -> [Turn] {
  require samples.size <= 1 << 48

  if size <= 0 { return [] }
  along_x = course_of(samples, samples.size, :right, size).turns
  along_y = course_of(samples, samples.size, :down, size).turns
  (along_x + along_y).sorted_by(turn => turn.sample)
}

// What's known of one axis after some of the samples.
pub spec data Course { turns: [Turn], way: Way }

// Until there's a heading, it has the least and the greatest position so far. Then it has the
// heading, the far point, and how far that is in the heading.
pub spec type Way = unset(Int, Int) | set(Heading, Size, Int)

// Follows the first `count` samples along the axis of `forward`.
pub spec fn course_of(samples: [Sample], count: Int, forward: Heading, size: Int) -> Course {
  require 0 <= count <= samples.size, count <= 1 << 48

  if count <= 1 {
    first = if count == 0 { 0 } else { extent(forward, samples[0]) }
    return Course { turns: [], way: :unset(first, first) }
  }

  course_of(samples, count - 1, forward, size).after(count - 1, samples[count - 1], forward, size)
}

pub spec fn Course.after(self, at: Size, sample: Sample, forward: Heading, size: Int) -> Course {
  match @way {
    :unset(low, high) => {
      here = extent(forward, sample)
      if here >= low + size { return Course { ..self, way: :set(forward, at, here) } }
      if here <= high - size {
        return Course { ..self, way: :set(opposite_of(forward), at, -here) }
      }

      Course { ..self, way: :unset(min(low, here), max(high, here)) }
    }
    :set(heading, far, farthest) => {
      (here, back) = (extent(heading, sample), opposite_of(heading))
      if here > farthest { return Course { ..self, way: :set(heading, at, here) } }
      if here > farthest - size { return self }
      Course { turns: @turns + [Turn { sample: far, heading: back }], way: :set(back, at, -here) }
    }
  }
}

// How far a sample is in a heading.
pub spec fn extent(heading: Heading, sample: Sample) -> Int {
  position = if heading is :left | :right { sample.x } else { sample.y }
  if heading is :right | :down { position } else { -position }
}

pub spec fn opposite_of(heading: Heading) -> Heading {
  match heading {
    :left => :right
    :right => :left
    :up => :down
    :down => :up
  }
}

// Rule 11. From some sample in a movement's time to a later one, the pointer advances in its
// direction by at least a tenth of its length.
//
// Its time runs from the last sample at or before its start to the first at or after its end, or
// else to the trace's own ends. The times are in order, so each sample's neighbor settles that.
pub spec fn is_seen(movement: Movement, samples: [Sample]) -> Bool {
  Movement { start, duration, across, down, .. } = movement
  any later in 0..samples.size {
    any earlier in 0..later {
      F64(samples[earlier + 1].time) > start
        and F64(samples[later - 1].time) < start + duration
        and 10 * (gone_with(movement, samples[later]) - gone_with(movement, samples[earlier]))
          >= across * across + down * down
    }
  }
}

// How far a sample is in a movement's direction, times the movement's length.
pub spec fn gone_with(movement: Movement, sample: Sample) -> Int {
  sample.x * movement.across + sample.y * movement.down
}
