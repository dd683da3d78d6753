// Which movements are listed for a trace, and how each one progresses.

import math { tau }
import random
import reach_coder { Movement, Rectangle, Sample, decode, encode, progress }
import ../demo/participant { Behavior, Recorder, answers, whole }
import ./helpers { at, expect_rules, goes_its_way, monitor }

fn smooth(phase: F64) -> F64 {
  u = phase.clamp(0.0, 1.0)
  10.0 * u.powi(3) - 15.0 * u.powi(4) + 6.0 * u.powi(5)
}

fn frame(i: Int, x: F64, y: F64) -> Sample {
  Sample { time: i * 16_667, x: i32(whole(x)), y: i32(whole(y)) }
}

fn listed_for(samples: [Sample]) -> List<Movement> { decode(encode(samples, 2, [])).movements }

test "a stroke to the right that speeds up faster than it slows down has no movement to the left" {
  samples = List.filled_by(69, i => {
    frame(i, 100.0 + 800.0 * smooth((F64(max(i - 10, 0)) / 48.0).pow(0.8)), 300.0)
  })

  expect samples[11..16].map(sample => sample.x) == [101, 103, 109, 117, 127]
  found = listed_for(samples)
  expect found.filter(movement => movement.across < 0).map(movement => movement.across) == []
  expect found.size >= 1
}

test "a real change of mind is listed as its two movements" {
  found = listed_for(List.filled_by(80, i => {
    (a, b) = (smooth(F64(i - 12) / 30.0), smooth(F64(i - 33) / 36.0))
    frame(i, 960.0 - 300.0 * a + 900.0 * b, 1000.0 - 400.0 * a - 200.0 * b)
  }))

  expect found.size == 2
  for i, (across, down) in [(-300, -400), (900, -200)] {
    expect F64(found[i].across - across).hypot(F64(found[i].down - down)) <= 10.0
  }
}

// Samples these movements exactly, at 125 Hz.
fn trace_of(movements: [Movement], ms: Int) -> List<Sample> {
  List.filled_by(ms / 8, i => {
    var x = 0.0, y = 0.0
    for movement in movements {
      x += F64(movement.across) * progress(movement, i * 8000)
      y += F64(movement.down) * progress(movement, i * 8000)
    }

    at(i * 8, whole(x), whole(y))
  })
}

fn expect_recovered(made: [Movement], ms: Int) {
  found = expect_rules(trace_of(made, ms), 2, []).movements
  expect found.size == made.size
  for i, truth in made {
    expect found[i].start.is_near(truth.start, 15_000.0)
    expect found[i].duration.is_near(truth.duration, 25_000.0)
    expect (found[i].across - truth.across).abs() <= 12 and (found[i].down - truth.down).abs() <= 12
  }
}

test "the movements of a change of mind are recovered, though they overlap" {
  expect_recovered(
    [
      Movement { start: 200_000.0, duration: 600_000.0, across: -400, down: -450 },
      Movement { start: 550_000.0, duration: 700_000.0, across: 850, down: -100 },
    ],
    1500,
  )
}

// One long reach explains more of these than either stroke does, and doesn't pay.
test "two movements that overlap and go much the same way are both recovered" {
  made = [
    Movement { start: 100_000.0, duration: 870_000.0, across: 270, down: 75 },
    Movement { start: 790_000.0, duration: 800_000.0, across: 260, down: -200 },
  ]

  samples = trace_of(made, 1800)
  found = expect_rules(samples, 2, []).movements
  expect found.size == 2 and largest_miss(found, samples) < 12.0
  for i, truth in made {
    expect (found[i].across - truth.across).abs() <= 12 and (found[i].down - truth.down).abs() <= 12
  }
}

test "the movements of a long session are recovered, across its segments" {
  made = List.filled_by(12, i => Movement {
    start: 100_000.0 + 1_300_000.0 * F64(i),
    duration: 500_000.0 + 20_000.0 * F64(i),
    across: if i % 2 == 0 { 700 } else { -650 },
    down: 300 - 50 * i,
  })

  expect_recovered(made, 16_000)
}

// This trace is cut while its last movement is under way.
test "a movement that's under way at a cut isn't counted twice" {
  samples = trace_of(
    [
      Movement { start: 100_000.0, duration: 600_000.0, across: 500, down: 0 },
      Movement { start: 2_000_000.0, duration: 3_000_000.0, across: 900, down: 0 },
      Movement { start: 3_500_000.0, duration: 3_500_000.0, across: 0, down: 900 },
    ],
    7500,
  )

  expect largest_miss(expect_rules(samples, 2, []).movements, samples) < 12.0
}

// Strokes of 200 to 800 pixels, in any direction. Each starts while the last is under way, or soon
// after it.
fn draw_strokes(seed: Int, count: Int) -> List<Movement> {
  var rng = random.new(seed), strokes = List<Movement>(), start = 100_000.0
  for _ in 0..count {
    (length, angle) = (200.0 + 600.0 * rng.float(), tau * rng.float())
    duration = 500_000.0 + 400_000.0 * rng.float()
    (across, down) = (whole(length * angle.cos()), whole(length * angle.sin()))
    strokes.push(Movement { start, duration, across, down })
    start += duration * (0.4 + 0.8 * rng.float())
  }

  strokes
}

// The farthest that the movements, added up, are from a trace that `trace_of` made.
fn largest_miss(movements: [Movement], samples: [Sample]) -> F64 {
  var largest = 0.0
  for i, fitted in trace_of(movements, 8 * samples.size) {
    largest = max(largest, F64(fitted.x - samples[i].x).hypot(F64(fitted.y - samples[i].y)))
  }

  largest
}

// The fitter is a search that can miss, so the seeds are fixed.
test "no clean stroke is left out of the fit, whichever way it goes" {
  set_time_limit(120s)
  samples = trace_of(draw_strokes(each(0..200), each(2, 3)), 3200)
  expect largest_miss(decode(encode(samples, 2, [])).movements, samples) < 100.0
}

test "a steady glide and pure noise get no movements" {
  expect expect_rules(List.filled_by(100, i => at(i * 16, i * 7, 0)), 2, []).movements.is_empty()

  var rng = random.new(1)
  noise = List.filled_by(100, i => at(i * 16, rng.below(500), rng.below(500)))
  expect expect_rules(noise, 2, []).movements.is_empty()
}

// The second stroke here saves nothing until a third reach has mended its shape.
test "a large lopsided stroke isn't left out of the fit" {
  movements = expect_rules(participant.trial(2, :changes_mind), 5, answers).movements
  expect movements.any(movement => movement.across < -300)
    and movements.any(movement => movement.across > 500)
}

// Straight strokes that go any way and are lopsided either way, with waits between them. The clock
// has ties, and the recording may begin or end in the middle of one.
fn lopsided_strokes(seed: u16) -> List<Sample> {
  var rng = random.new(seed), samples = List<Sample>(), x = 400.0, y = 300.0
  tick = if rng.chance(0.3) { 25_000 } else { 1 }
  for _ in 0..1 + rng.below(8) {
    (length, angle) = (50.0 + 800.0 * rng.float(), tau * rng.float())
    (count, skew) = (20 + rng.below(50), 0.6 + 0.8 * rng.float())
    (across, down) = (length * angle.cos(), length * angle.sin())
    for i in 0..count + rng.below(30) {
      share = smooth((F64(i) / F64(count)).pow(skew))
      sample = frame(samples.size, x + across * share, y + down * share)
      samples.push(Sample { ..sample, time: sample.time / tick * tick })
    }

    (x, y) = (x + across, y + down)
  }

  copy samples[rng.below(10)..samples.size - rng.below(10)]
}

type Limit = u16 where it <= 8

test "the pointer was seen to go the way of each movement of lopsided strokes" (
  seed: u16,
  limit: Limit,
  turn_size: Limit,
  has_screen: Bool,
) {
  set_time_limit(120s)
  samples = lopsided_strokes(seed)
  screen = if has_screen { monitor } else { Rectangle { ..monitor, width: 0 } }
  for movement in decode(encode(samples, limit, [], turn_size, screen)).movements {
    expect goes_its_way(samples, movement)
  }
}

test "the pointer was seen to go the way of each movement of a participant's trial" (
  seed: u16,
  behavior: Behavior,
  limit: Limit,
) {
  set_time_limit(120s)
  samples = participant.trial(seed, behavior, Recorder { reports_rests: seed % 2 == 0 })
  for movement in decode(encode(samples, limit, answers)).movements {
    expect goes_its_way(samples, movement)
  }
}

test "a movement's progress counts only the part between its cuts" {
  movement = Movement { start: 0.0, duration: 1000.0, across: 30, down: 0 }
  times = [250, 500, 750, 1000]
  expect times.map(time => progress(Movement { ..movement, cut_before: 500 }, time))
    == [0.0, 0.0, 0.396484375, 0.5]
  expect times.map(time => progress(Movement { ..movement, cut_after: 500 }, time))
    == [0.103515625, 0.5, 0.5, 0.5]
}

test "a movement's progress is on the samples' clock" {
  movement = Movement { start: 1000.0, duration: 400.0, across: 30, down: 0 }
  expect [0, 1200, 1400].map(time => progress(movement, time)) == [0.0, 0.5, 1.0]
}

test "a movement's progress is from 0 to 1, just before its end and if it takes no time" {
  movement = Movement { start: 0.0, duration: 1e6, across: 30, down: 0 }
  expect progress(movement, each(999_990..1_000_000)) <= 1.0
  expect [-1, 0, 1].map(time => progress(Movement { ..movement, duration: 0.0 }, time))
    == [0.0, 1.0, 1.0]
}
