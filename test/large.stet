// Runs long and hostile traces through the package, which are too slow for the ordinary tests.

import random { Rng }
import reach_coder { Rectangle, Region, Sample }
import ../demo/participant { Recorder, answers, at_60_hz }
import ../tests/edges { is_on }

// Returns the number of bytes that were stored.
fn round_trip(
  name: Str,
  samples: [Sample],
  error_limit: u16,
  regions: [Region],
  turn_size: u16,
  screen: Rectangle? = none,
) -> Int {
  bytes = reach_coder.encode(samples, error_limit, regions, turn_size, screen)
  trial = reach_coder.decode(bytes)
  restored = trial.samples
  if restored.size != samples.size { panic("{name}: samples were lost") }
  for i, was in samples {
    now = restored[i]
    error = (F64(now.x) - F64(was.x)).hypot(F64(now.y) - F64(was.y))
    limit = if was.is_click { 0.0 } else { F64(error_limit) }
    if now.time != was.time or now.is_click != was.is_click or error > limit {
      panic("{name}: sample {i} came back wrong")
    }

    if screen is some(box) and is_on(box, was) and not is_on(box, now) {
      panic("{name}: sample {i} left the screen")
    }
  }

  if reach_coder.entries(restored, regions) != reach_coder.entries(samples, regions) {
    panic("{name}: the regions were entered differently")
  }

  if turn_size > 0 { check_turns(name, samples, restored, turn_size) }

  // Every stay is a pause at this length, unless it takes no time.
  paused =
    reach_coder.pauses(trial, 0).sum(pause => samples[pause.end].time - samples[pause.start].time)
  if samples.last() is some(last) and paused != last.time - samples[0].time {
    panic("{name}: the stays don't add up to the trace")
  }

  bytes.size
}

fn check_turns(name: Str, samples: [Sample], restored: [Sample], turn_size: u16) {
  for times in [1, 2, 7, 100] {
    size = u16.of(Int(turn_size) * times) else return
    found = reach_coder.turns(samples, size)
    if reach_coder.turns(restored, size) != found
        or found.any(turn => restored[turn.sample] != samples[turn.sample]) {
      panic("{name}: the turns changed at size {size}")
    }
  }
}

fn report(
  name: Str,
  samples: [Sample],
  max_bytes: Int,
  turn_size: u16 = 0,
  screen: Rectangle? = none,
) {
  start = Clock.monotonic()
  size = round_trip(name, samples, 2, answers, turn_size, screen)
  Console.print("{name}: {samples.size} samples in {size} bytes, {Clock.monotonic() - start}")
  if size > max_bytes { panic("{name}: that's more than {max_bytes} bytes") }
}

// Trials one after another, as a single trace.
fn session(recorder: Recorder, minutes: Int) -> List<Sample> {
  var samples = List<Sample>(), start = 0, seed = 0
  while start < minutes * 60_000_000 {
    for sample in participant.nth_trial(seed, recorder) {
      samples.push(Sample { ..sample, time: start + sample.time })
    }

    start = samples[samples.size - 1].time + 500_000
    seed += 1
  }

  samples
}

// Swings of any size and speed, on a clock with ties and gaps, stopped by the ends of the range.
fn odd_trace(edit rng: Rng) -> List<Sample> {
  size = 2.0.pow(33.0 * rng.float())
  noise = size * 0.5.pow(20.0 * rng.float())
  rate = 0.3 * rng.float()
  interval = 1 << rng.below(22)
  var time = rng.between(-(1 << 61), 1 << 61), samples = List<Sample>()
  for i in 0..rng.below(300) {
    time += if rng.chance(0.02) { rng.below(1 << rng.below(50)) } else { interval * rng.below(3) }
    x = size * (rate * F64(i)).sin() + noise * rng.normal()
    y = size * (0.7 * rate * F64(i)).cos() + noise * rng.normal()
    samples.push(Sample { time, x: clamped(x), y: clamped(y), is_click: rng.chance(0.02) })
  }

  samples
}

fn clamped(value: F64) -> i32 { i32(value.to_int_clamped(i32.min_value(), i32.max_value())) }

fn main() {
  report("an hour at 60 Hz", session(at_60_hz, 60), 100_000)
  fast = session(Recorder { interval: 1000.0, lag: 100.0 }, 60)
  report("an hour at 1000 Hz", fast, 350_000)
  report("an hour at 1000 Hz, with its turns", fast, 350_000, turn_size: 10)

  // The top edge runs through the answers, so samples are off it by every distance.
  screen = Rectangle { left: 0, top: 100, width: 1280, height: 620 }
  report("an hour at 1000 Hz, on a screen", fast, 400_000, turn_size: 10, screen: screen)

  // It's one leg along each axis, so any work that's quadratic in a leg would show.
  drift = List.filled_by(1_000_000, i => Sample { time: i * 1000, x: i32(i / 10), y: i32(i / 70) })
  report("a long drift, with its turns", drift, 200_000, turn_size: 1)

  var rng = random.new(1)
  noise = List.filled_by(200_000, i => Sample {
    time: i * 8000,
    x: i32(rng.below(1280)),
    y: i32(rng.below(720)),
  })

  report("noise", noise, 3 * noise.size)
  report("noise, with its turns", noise, 3 * noise.size, turn_size: 1)
  report("noise at one instant", noise.map(sample => Sample { ..sample, time: 0 }), 3 * noise.size)
  report("a pointer at rest", noise.map(sample => Sample { ..sample, x: 1, y: 1 }), 500)
  off_screen = noise.map(sample => Sample { ..sample, x: 1, y: 99 })
  report("a pointer at rest off the screen", off_screen, 500, screen: screen)

  // Each sample is just above an answer at the edge, so it's searched for in vain.
  blocked = noise.map(sample => Sample { ..sample, x: 100 + sample.x % 100, y: 39 })
  report("noise above an answer", blocked, 2 * noise.size, 10, Rectangle { ..screen, top: 40 })

  // The slide starts with a turn, so each of its samples can land only after all the later ones.
  slide = List.filled_by(1_000_000, i => Sample {
    time: i * 1000,
    x: i32(400 + i % 2),
    y: if i % 999_998 == 0 { 400 } else if i < 999_998 { 98 } else { 99 },
  })

  restored = reach_coder.decode(reach_coder.encode(slide, 2, [], 2, screen)).samples
  if restored.count(sample => not is_on(screen, sample)) != 2 { panic("the slide didn't land") }

  for i in 0..3000 {
    (samples, error_limit) = (odd_trace(edit rng), u16(rng.below(1 << rng.below(17))))
    for turn_size in [0, u16(1 << (i % 16))] {
      _ = round_trip("odd trace {i}", samples, error_limit, answers, turn_size)
    }

    _ = round_trip("odd trace {i} on a screen", samples, error_limit, answers, u16(i % 4), screen)
  }
}
