// Runs long and hostile traces through the package, which are too slow for the ordinary tests.

import random { Rng }
import reach_coder { Region, Sample }
import ../demo/participant { Behavior, Recorder, answers }

// Returns the number of bytes that were stored.
fn round_trip(name: Str, samples: [Sample], error_limit: u16, regions: [Region]) -> Int {
  bytes = reach_coder.encode(samples, error_limit, regions)
  restored = reach_coder.decode(bytes).samples
  if restored.size != samples.size { panic("{name}: samples were lost") }
  for i, was in samples {
    now = restored[i]
    error = (F64(now.x) - F64(was.x)).hypot(F64(now.y) - F64(was.y))
    limit = if was.is_click { 0.0 } else { F64(error_limit) }
    if now.time != was.time or now.is_click != was.is_click or error > limit {
      panic("{name}: sample {i} came back wrong")
    }
  }

  if reach_coder.entries(restored, regions) != reach_coder.entries(samples, regions) {
    panic("{name}: the regions were entered differently")
  }

  bytes.size
}

fn report(name: Str, samples: [Sample], max_bytes: Int) {
  start = Clock.monotonic()
  size = round_trip(name, samples, 2, answers)
  Console.print("{name}: {samples.size} samples in {size} bytes, {Clock.monotonic() - start}")
  if size > max_bytes { panic("{name}: that's more than {max_bytes} bytes") }
}

// Trials one after another, as a single trace.
fn session(recorder: Recorder, minutes: Int) -> List<Sample> {
  var samples = List<Sample>(), start = 0, seed = 0
  while start < minutes * 60_000_000 {
    for sample in participant.trial(seed, Behavior.all[seed % 3], recorder) {
      samples.push(Sample { ..sample, time: start + sample.time })
    }

    start = samples[samples.size - 1].time + 500_000
    seed += 1
  }

  samples
}

// Swings of any size and speed, on a clock with ties and gaps, stopped by the ends of the range.
fn odd_trace(edit rng: Rng) -> List<Sample> {
  size = 2.0.pow(33.0 * rng.float())
  noise = size * 0.5.pow(20.0 * rng.float())
  rate = 0.3 * rng.float()
  interval = 1 << rng.below(22)
  var time = rng.between(-(1 << 61), 1 << 61), samples = List<Sample>()
  for i in 0..rng.below(300) {
    time += if rng.chance(0.02) { rng.below(1 << rng.below(50)) } else { interval * rng.below(3) }
    x = size * (rate * F64(i)).sin() + noise * rng.normal()
    y = size * (0.7 * rate * F64(i)).cos() + noise * rng.normal()
    samples.push(Sample { time, x: on_screen(x), y: on_screen(y), is_click: rng.chance(0.02) })
  }

  samples
}

fn on_screen(value: F64) -> i32 { i32(value.to_int_clamped(i32.min_value(), i32.max_value())) }

fn main() {
  report("an hour at 60 Hz", session(Recorder {}, 60), 100_000)
  report("an hour at 1000 Hz", session(Recorder { interval: 1000.0, lag: 100.0 }, 60), 350_000)

  var rng = random.new(1)
  noise = List.filled_by(200_000, i => Sample {
    time: i * 8000,
    x: i32(rng.below(1280)),
    y: i32(rng.below(720)),
  })

  report("noise", noise, 3 * noise.size)
  report("noise at one instant", noise.map(sample => Sample { ..sample, time: 0 }), 3 * noise.size)
  report("a pointer at rest", noise.map(sample => Sample { ..sample, x: 1, y: 1 }), 500)

  for i in 0..3000 {
    _ = round_trip(
      "odd trace {i}",
      odd_trace(edit rng),
      u16(rng.below(1 << rng.below(17))),
      answers,
    )
  }
}
