import math { tau }
import random
import reach_coder { Movement, Rectangle, Sample, decode, encode }
import ../demo/participant { Behavior, Recorder, answers, whole }
import ./helpers { goes_its_way, monitor }

fn smooth(phase: F64) -> F64 {
  u = phase.clamp(0.0, 1.0)
  10.0 * u.powi(3) - 15.0 * u.powi(4) + 6.0 * u.powi(5)
}

fn frame(i: Int, x: F64, y: F64) -> Sample {
  Sample { time: i * 16_667, x: i32(whole(x)), y: i32(whole(y)) }
}

fn listed_for(samples: [Sample]) -> List<Movement> { decode(encode(samples, 2, [])).movements }

test "a stroke to the right that speeds up faster than it slows down has no movement to the left" {
  samples = List.filled_by(69, i => {
    frame(i, 100.0 + 800.0 * smooth((F64(max(i - 10, 0)) / 48.0).pow(0.8)), 300.0)
  })

  expect samples[11..16].map(sample => sample.x) == [101, 103, 109, 117, 127]
  found = listed_for(samples)
  expect found.filter(movement => movement.across < 0).map(movement => movement.across) == []
  expect found.size >= 1
}

test "a real change of mind is listed as its two movements" {
  found = listed_for(List.filled_by(80, i => {
    (a, b) = (smooth(F64(i - 12) / 30.0), smooth(F64(i - 33) / 36.0))
    frame(i, 960.0 - 300.0 * a + 900.0 * b, 1000.0 - 400.0 * a - 200.0 * b)
  }))

  expect found.size == 2
  for i, (across, down) in [(-300, -400), (900, -200)] {
    expect F64(found[i].across - across).hypot(F64(found[i].down - down)) <= 10.0
  }
}

// Straight strokes that go any way and are lopsided either way, with waits between them. The clock
// has ties, and the recording may begin or end in the middle of one.
fn lopsided_strokes(seed: u16) -> List<Sample> {
  var rng = random.new(seed), samples = List<Sample>(), x = 400.0, y = 300.0
  tick = if rng.chance(0.3) { 25_000 } else { 1 }
  for _ in 0..1 + rng.below(8) {
    (length, angle) = (50.0 + 800.0 * rng.float(), tau * rng.float())
    (count, skew) = (20 + rng.below(50), 0.6 + 0.8 * rng.float())
    (across, down) = (length * angle.cos(), length * angle.sin())
    for i in 0..count + rng.below(30) {
      share = smooth((F64(i) / F64(count)).pow(skew))
      sample = frame(samples.size, x + across * share, y + down * share)
      samples.push(Sample { ..sample, time: sample.time / tick * tick })
    }

    (x, y) = (x + across, y + down)
  }

  copy samples[rng.below(10)..samples.size - rng.below(10)]
}

type Limit = u16 where it <= 8

test "the pointer was seen to go the way of each movement of lopsided strokes" (
  seed: u16,
  limit: Limit,
  turn_size: Limit,
  has_screen: Bool,
) {
  set_time_limit(120s)
  samples = lopsided_strokes(seed)
  screen = if has_screen { monitor } else { Rectangle { ..monitor, width: 0 } }
  for movement in decode(encode(samples, limit, [], turn_size, screen)).movements {
    expect goes_its_way(samples, movement)
  }
}

test "and of each of a participant's" (seed: u16, behavior: Behavior, limit: Limit) {
  set_time_limit(120s)
  samples = participant.trial(seed, behavior, Recorder { reports_rests: seed % 2 == 0 })
  for movement in decode(encode(samples, limit, answers)).movements {
    expect goes_its_way(samples, movement)
  }
}
