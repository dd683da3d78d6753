// The terms that landing.stet's claims use.

part of landing

import ./promises { has_click_at, rests }

// Whether each sample is as it was recorded or has landed well, and each rest is still one.
pub spec fn are_moved_well(
  samples: [Sample],
  moved: [Sample],
  screen: Patch,
  tolerance: Tolerance,
) -> Bool {
  moved.size == samples.size and every at in 0..samples.size {
    (was, now) = (samples[at], moved[at])
    (if rests(samples, at) { rests(moved, at) })
      and (now == was
        or (now == Sample { ..was, x: now.x, y: now.y }
          and not was.is_click
          and not screen.has(was.point())
          and screen.has(now.point())
          and will_do(now.point(), was, tolerance.error_limit, tolerance.regions)))
  }
}

// Whether each of the first few samples is on the screen, unless it has to stay off though it has
// all the leeway that there is.
pub spec fn have_landed(
  count: Int,
  samples: [Sample],
  moved: [Sample],
  screen: Patch,
  tolerance: Tolerance,
) -> Bool {
  count <= samples.size == moved.size and every at in 0..count {
    screen.has(moved[at].point())
      or has_click_at(samples, samples[at].x, samples[at].y)
      or has_no_landing(samples[at], screen, tolerance)
  }
}

spec fn has_no_landing(sample: Sample, screen: Patch, tolerance: Tolerance) -> Bool {
  every to: Point {
    not (screen.has(to) and will_do(to, sample, tolerance.error_limit, tolerance.regions))
  }
}

spec fn Lander.may_land(self, stay: Stay, to: Point) -> Bool {
  require stay.sample < @samples.size

  was = @samples[stay.sample]
  not stay.has_click
    and not @screen.has(was.point())
    and @screen.has(to)
    and will_do(to, was, @tolerance.error_limit, @tolerance.regions)
}
