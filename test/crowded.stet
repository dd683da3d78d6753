// Times samples that are off a screen which is full of regions, with a limit that reaches far.

import reach_coder { Rectangle, Region, Sample }

// Stores the samples in under 3 seconds, and returns them as they're restored.
fn timed(
  name: Str,
  samples: [Sample],
  error_limit: u16,
  regions: [Region],
  screen: Rectangle,
) -> List<Sample> {
  start = Clock.monotonic()
  bytes = reach_coder.encode(samples, error_limit, regions, screen: screen)
  taken = Clock.monotonic() - start
  Console.print("{name}: {regions.size} regions, {taken}")
  if taken >= 3s { panic("{name}: storing took {taken}") }

  restored = reach_coder.decode(bytes).samples
  if reach_coder.entries(restored, regions) != reach_coder.entries(samples, regions) {
    panic("{name}: the regions were entered differently")
  }

  restored
}

fn rating_scale() {
  screen = Rectangle { left: 0, top: 0, width: 1919, height: 1080 }
  columns =
    List.filled_by(101, k => Region.rectangle(Rectangle { ..screen, left: i32(19 * k), width: 19 }))
  samples = List.filled_by(1000, i => Sample { time: i * 10_000, x: i32(i), y: -1 })
  restored = timed("a rating scale", samples, 1000, columns, screen)
  if restored.any(sample => sample.y >= 0) { panic("a sample was moved onto the scale") }
}

fn main() { rating_scale() }
