// With a turn size, which samples are held off the screen?

import random { Rng }
import reach_coder { Pause, Point, Rectangle, Region, Sample, decode, encode, pauses, turns }
import ./edges { is_on }
import ./helpers { expect_turns_kept, listed, monitor, positions, restored_on, through }

fn restored_with_turns(samples: [Sample], turn_size: u16) -> List<Sample> {
  back = restored_on(monitor, samples, 2, [], turn_size)
  expect_turns_kept(samples, back, turn_size)
  back
}

test "the first sample lands, though a turn and the last one have to stay off" {
  back = restored_with_turns(through([(-1, 20), (100, -1), (200, 300), (300, -1)]), 10)
  expect positions(back) == [(0, 20), (100, -1), (200, 300), (300, -1)]
}

const along_top = [(0, 300), (10, -2), (20, -2), (30, -2), (40, -2), (50, -2)].list()

test "a slide lands from its end back to the turn, though the last sample has to stay off" {
  back = restored_with_turns(through(along_top + [(60, 300), (70, -1)]), 3)
  expect positions(back)[2..6] == [(20, 0), (30, 0), (40, 0), (50, 0)]
  expect back[1].y < 0 and back[7].y < 0
}

test "a click in a slide holds only the samples before it" {
  var samples = through(along_top + [(60, -2), (70, 300)])
  samples[3].is_click = true
  back = restored_with_turns(samples, 2)
  expect positions(back)[4..7] == [(40, 0), (50, 0), (60, 0)]
  expect back[1..4].all(sample => sample.y < 0) and listed(back, 2) == "1 down"
}

test "a rest in a slide lands as one, and is still the only pause" {
  samples = through([(0, 300), (10, -2), (20, -2), (20, -2), (30, -2), (60, 300), (70, -1)])
  trial = decode(encode(samples, 2, [], 3, monitor))
  expect positions(trial.samples)
    == [(0, 300), (10, -2), (20, 0), (20, 0), (30, 0), (60, 300), (70, -1)]
  expect trial.is_rest == [false, false, false, true, false, false, false]
  expect pauses(trial, 20_000) == [Pause { start: 2, end: 4 }]
}

test "a turn of a size above 65,535 holds the ends off the screen" {
  samples = through([(10, -1), (20, 100_000), (30, -1)])
  tall = Rectangle { ..monitor, height: 200_000 }
  expect restored_on(tall, samples, 2, [], 10) == samples
}

// The tests below check rule 10 of NOTES.md, by trying every point and every size.

const small = Rectangle { left: 0, top: 0, width: 8, height: 6 }

fn nearest_allowed(from: Point, limit: u16, regions: [Region]) -> List<Point> {
  allowed = List
    .filled_by(8 * 6, i => Point { x: i32(i % 8), y: i32(i / 8) })
    .filter(
      to => to.is_within(limit, from) and regions.all(region => region.has(to) == region.has(from))
    )

  least = allowed.map(to => to.squared_distance(from)).min()
  allowed.filter(to => to.squared_distance(from) == least)
}

fn has_same_turns(samples: [Sample], moved: [Sample], turn_size: u16) -> Bool {
  var size = turn_size
  loop {
    found = turns(samples, size)
    if turns(moved, size) != found
        or found.any(turn => moved[turn.sample] != samples[turn.sample]) {
      return false
    }

    if found.is_empty() { return true }
    size += 1
  }
}

fn expect_none_held_needlessly(samples: [Sample], limit: u16, regions: [Region], turn_size: u16) {
  back = restored_on(small, samples, limit, regions, turn_size)
  expect has_same_turns(samples, back, turn_size)

  landed = List.filled_by(samples.size, i => {
    if is_on(small, back[i]) and not is_on(small, samples[i]) { back[i] } else { samples[i] }
  })

  var start = 0
  for stay in samples.chunks_by(sample => sample.point()) {
    if not is_on(small, back[start]) and not stay.any(sample => sample.is_click) {
      for to in nearest_allowed(stay[0].point(), limit, regions) {
        var tried = copy landed
        for edit sample in tried[start..start + stay.size] { (sample.x, sample.y) = (to.x, to.y) }
        expect not has_same_turns(samples, tried, turn_size)
      }
    }

    start += stay.size
  }
}

// A walk around the small screen, which rests, jumps, clicks and slides along its edges.
fn wander(edit rng: Rng) -> List<Sample> {
  var samples = List<Sample>(), x = 0, y = 0
  (stride, jumps) = (1 + rng.below(3), 0.5 * rng.float())
  for i in 0..2 + rng.below(2 << rng.below(5)) {
    if i == 0 or rng.chance(jumps) { x = rng.below(14) - 3 }
    if i == 0 or rng.chance(jumps) { y = rng.below(12) - 3 }
    if rng.chance(0.6) { x = (x + rng.below(2 * stride + 1) - stride).clamp(-4, 11) }
    if rng.chance(0.6) { y = (y + rng.below(2 * stride + 1) - stride).clamp(-4, 9) }
    samples.push(Sample { time: i * 10_000, x: i32(x), y: i32(y), is_click: rng.chance(0.04) })
  }

  samples
}

test "a sample stays off the screen only if landing it too would change the turns" (seed: u32) {
  set_time_limit(120s)
  var rng = random.new(seed)
  for _ in 0..100 {
    regions = List.filled_by(rng.below(3), _ => Region.rectangle(Rectangle {
      left: i32(rng.below(8) - 1),
      top: i32(rng.below(3) * 2),
      width: u32(1 + rng.below(5)),
      height: u32(1 + rng.below(4)),
    }))

    (limit, turn_size) = (u16(1 + rng.below(6)), u16(1 + rng.below(7)))
    expect_none_held_needlessly(wander(edit rng), limit, regions, turn_size)
  }
}

// Sample 1 may not go to (7, 2), but its error limit could take it to (6, 5), and free sample 2.
test "a sample that's held doesn't drift onto the screen, and leave another held for nothing" {
  answer = Region.rectangle(Rectangle { left: 7, top: 3, width: 2, height: 3 })
  expect_none_held_needlessly(through([(7, 6), (9, 4), (9, 5)]), 4, [answer], 3)
}
