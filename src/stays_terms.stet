// The terms that stays.stet's claims use.

part of stays

import ./promises { has_click_at, rests }

pub spec fn stays_for(beats: [Beat]) -> [Stay] {
  require beats.size <= 1 << 48
  claim are_stays_of(result, beats)

  last = beats.last() else return []
  before = stays_for(beats[..beats.size - 1])
  if last.is_rest and before.last() is some(held) {
    return before[..before.size - 1] + [Stay { ..held, has_click: held.has_click or last.is_click }]
  }

  before + [Stay { sample: beats.size - 1, time: last.time, has_click: last.is_click }]
}

// Each stay begins with a sample that isn't a rest, and its others are rests.
pub spec fn are_stays_of(stays: [Stay], beats: [Beat]) -> Bool {
  (if beats.size == 0 { stays.size == 0 } else { stays.size > 0 and stays[0].sample == 0 })
    and every k in 0..stays.size { is_stay_of(stays[k], end_of(stays, k, beats.size), beats) }
}

pub spec fn is_stay_of(stay: Stay, end: Int, beats: [Beat]) -> Bool {
  stay.sample < end <= beats.size
    and (stay.sample == 0 or not beats[stay.sample].is_rest)
    and every i in stay.sample..end {
      (i == stay.sample or beats[i].is_rest) and if beats[i].is_click { stay.has_click }
    }
}

pub spec fn end_of(stays: [Stay], at: Int, count: Int) -> Int {
  if 0 <= at and at + 1 < stays.size { stays[at + 1].sample } else { count }
}

pub spec fn start_of(stays: [Stay], at: Int, count: Int) -> Int {
  if 0 <= at < stays.size { stays[at].sample } else { count }
}

// What the stays say of the samples' positions and clicks.
pub spec fn groups(stays: [Stay], samples: [Sample]) -> Bool {
  start_of(stays, 0, samples.size) == 0
    and every k in 0..stays.size { is_held(stays[k], end_of(stays, k, samples.size), samples) }
}

pub spec fn is_held(stay: Stay, end: Int, samples: [Sample]) -> Bool {
  if not (stay.sample < end <= samples.size) { return false }

  Sample { x, y, .. } = samples[stay.sample]
  not rests(samples, stay.sample)
    and not rests(samples, end)
    and (if stay.has_click { has_click_at(samples, x, y) })
    and every i in stay.sample..end {
      samples[i].x == x and samples[i].y == y and if samples[i].is_click { stay.has_click }
    }
}

pub proof fn stays_group_the_samples(samples: [Sample]) {
  require samples.size <= 1 << 48
  claim groups(stays_for(beats_of(samples)), samples)
  decreases samples.size

  if samples.size > 0 {
    spec before = samples[..samples.size - 1]
    stays_group_the_samples(before)
    prove beats_of(before) == beats_of(samples)[..samples.size - 1]
  }
}
