// The terms that leeway.stet's claims use.

part of leeway

import ./promises { rests }

pub spec fn all_fit(samples: [Sample], restored: [Sample], leeways: [Leeway]) -> Bool {
  restored.size == samples.size == leeways.size
    and every at in 0..samples.size { leeways[at].fits(samples[at], restored[at]) }
}

pub spec fn Leeway.fits(self, was: Sample, now: Sample) -> Bool {
  @allows(now.x - was.x, now.y - was.y)
}

pub spec fn Leeway.is_clear_for(self, distance: u16) -> Bool {
  every across: Int {
    every down: Int {
      if is_no_longer(across, down, distance) { @allows(across, down) }
    }
  }
}

pub spec fn Leeway.is_within(self, other: Leeway) -> Bool {
  @left <= other.left and @right <= other.right and @up <= other.up and @down <= other.down
}

spec fn is_narrower(leeways: [Leeway], before: [Leeway]) -> Bool {
  leeways.size == before.size and every at in 0..leeways.size { leeways[at].is_within(before[at]) }
}

// How much farther one sample is in a heading than another.
spec fn gain(samples: [Sample], from: Int, to: Int, heading: Heading) -> Int {
  require 0 <= from < samples.size, 0 <= to < samples.size

  extent(heading, samples[to]) - extent(heading, samples[from])
}

// Whether each rest from `first` on has all the leeway of the sample before it.
pub spec fn covers_rests(leeways: [Leeway], samples: [Sample], first: Int) -> Bool {
  leeways.size == samples.size and every at in first..samples.size {
    if rests(samples, at) { leeways[at - 1].is_within(leeways[at]) }
  }
}
