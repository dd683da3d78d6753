// Times samples that are off a screen which is full of regions, with a limit that reaches far.

import random { Rng }
import reach_coder { Circle, Point, Rectangle, Region, Sample }

// Stores the samples in under 3 seconds, and returns them as they're restored.
fn timed(
  name: Str,
  samples: [Sample],
  error_limit: u16,
  regions: [Region],
  screen: Rectangle,
) -> List<Sample> {
  start = Clock.monotonic()
  bytes = reach_coder.encode(samples, error_limit, regions, screen: screen)
  taken = Clock.monotonic() - start
  Console.print("{name}: {regions.size} regions, {taken}")
  if taken >= 3s { panic("{name}: storing took {taken}") }

  restored = reach_coder.decode(bytes).samples
  if reach_coder.entries(restored, regions) != reach_coder.entries(samples, regions) {
    panic("{name}: the regions were entered differently")
  }

  restored
}

fn rating_scale() {
  screen = Rectangle { left: 0, top: 0, width: 1919, height: 1080 }
  columns =
    List.filled_by(101, k => Region.rectangle(Rectangle { ..screen, left: i32(19 * k), width: 19 }))
  samples = List.filled_by(1000, i => Sample { time: i * 10_000, x: i32(i), y: -1 })
  restored = timed("a rating scale", samples, 1000, columns, screen)
  if restored.any(sample => sample.y >= 0) { panic("a sample was moved onto the scale") }
}

// Covers a screen with a grid of regions, in any order. A circle spills over its cell, and one cell
// may be left out, so that there's somewhere far off to land.
fn tiles(screen: Rectangle, columns: Int, rows: Int, edit rng: Rng) -> List<Region> {
  (width, height) = (Int(screen.width).ceil_div(columns), Int(screen.height).ceil_div(rows))
  round_share = [0.0, 0.05, 1.0][rng.below(3)]
  var regions = List<Region>()
  for i in 0..columns * rows {
    (left, top) = (i32(i % columns * width), i32(i / columns * height))
    center = Point { x: left + i32(width / 2), y: top + i32(height / 2) }
    radius = u32((width * width + height * height).isqrt() / 2 + 2)
    regions.push(
      if rng.chance(round_share) {
        :circle(Circle { center, radius })
      } else {
        :rectangle(Rectangle { left, top, width: u32(width), height: u32(height) })
      }
    )
  }

  if rng.chance(0.5) { rng.shuffle(edit regions) }
  if rng.chance(0.5) { _ = regions.pop() }
  regions
}

// The samples go along an edge, in pixels or in a finer unit.
fn drawn_layout(seed: Int) {
  var rng = random.new(seed)
  scale = [1, 30][rng.below(2)]
  screen = Rectangle { left: 0, top: 0, width: u32(1920 * scale), height: u32(1080 * scale) }
  (columns, rows) = [(200, 1), (1, 200), (10, 10), (16, 9), (50, 3)][seed % 5]
  (edge, gap) = (rng.below(4), 1 + rng.below(40 * scale))
  samples = List.filled_by(250, i => {
    along = 4 * i * scale
    (x, y) =
      [(along, -gap), (-gap, along), (along, 1080 * scale + gap), (1920 * scale + gap, along)][edge]

    Sample { time: i * 10_000, x: i32(x), y: i32(y) }
  })

  error_limit = u16([1000 * scale, 65_535][rng.below(2)])
  _ = timed("layout {seed}", samples, error_limit, tiles(screen, columns, rows, edit rng), screen)
}

fn main() {
  for seed in 0..60 { drawn_layout(seed) }
  rating_scale()
}
