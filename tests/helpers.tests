import reach_coder { Movement, Rectangle, Region, Sample, Trial, decode, encode, entries, turns }

pub fn at(ms: Int, x: Int, y: Int, is_click: Bool = false) -> Sample {
  Sample { time: ms * 1000, x: i32(x), y: i32(y), is_click }
}

// Samples that are 10 ms apart.
pub fn through(positions: [(Int, Int)]) -> List<Sample> {
  List.filled_by(positions.size, i => Sample {
    time: i * 10_000,
    x: i32(positions[i].0),
    y: i32(positions[i].1),
  })
}

pub fn along_x(xs: [Int]) -> List<Sample> { through(xs.map(x => (x, 0))) }

pub fn positions(samples: [Sample]) -> List<(Int, Int)> {
  samples.map(sample => (Int(sample.x), Int(sample.y)))
}

pub type Nudge = Int where -4 <= it <= 4

// Small steps, so that there are many ties, rests and near misses.
pub fn walk(steps: [(Nudge, Nudge)]) -> List<Sample> {
  var positions = List<(Int, Int)>(), x = 0, y = 0
  for (across, down) in steps {
    (x, y) = (x + across, y + down)
    positions.push((x, y))
  }

  through(positions)
}

pub const monitor = Rectangle { left: 0, top: 0, width: 800, height: 600 }

pub fn restored_on(
  screen: Rectangle,
  samples: [Sample],
  error_limit: u16,
  regions: [Region] = [],
  turn_size: u16 = 0,
) -> List<Sample> {
  decode(encode(samples, error_limit, regions, turn_size, screen)).samples
}

// The turns in short, such as "1 left, 4 right".
pub fn listed(samples: [Sample], size: u16) -> Text {
  turns(samples, size).map(turn => "{turn.sample} {turn.heading.name}").join(", ")
}

// Tries the turn size, and the sizes on both sides of each at which a turn drops out.
pub fn expect_turns_kept(original: [Sample], restored: [Sample], turn_size: u16) {
  var size = turn_size
  loop {
    found = turns(original, size)
    expect turns(restored, size) == found
    expect found.all(turn => restored[turn.sample] == original[turn.sample])

    var same = size, step = 1 << 15
    while step > 0 {
      if u16.of(Int(same) + step) is some(larger) and turns(original, larger) == found {
        same = larger
      }

      step /= 2
    }

    expect turns(restored, same) == found
    size = same.checked_add(1) else break
  }
}

// Rule 11, in the words of NOTES.md.
pub fn goes_its_way(samples: [Sample], movement: Movement) -> Bool {
  Movement { start, duration, across, down, .. } = movement
  first = samples.find_last_where(sample => F64(sample.time) <= start) else 0
  last = samples.find_where(sample => F64(sample.time) >= start + duration) else (samples.size - 1)
  for later in first..last + 1 {
    for from in samples[first..later] {
      advance = (samples[later].x - from.x) * across + (samples[later].y - from.y) * down
      if 10 * advance >= across * across + down * down { return true }
    }
  }

  false
}

// The rules in the words of SPEC.md and NOTES.md. This shares nothing with the encoder's own check.
pub fn expect_rules(
  original: [Sample],
  error_limit: u16,
  regions: [Region],
  turn_size: u16 = 0,
  screen: Rectangle? = none,
) -> Trial {
  trial = decode(encode(original, error_limit, regions, turn_size, screen))
  restored = trial.samples
  expect trial.error_limit == error_limit and trial.turn_size == turn_size
  expect restored.map(sample => sample.time) == original.map(sample => sample.time)
  expect restored.filter(sample => sample.is_click) == original.filter(sample => sample.is_click)
  expect entries(restored, regions) == entries(original, regions)
  for i, was in original {
    now = restored[i]
    (was_past, now_past) = (past_edges(screen, was), past_edges(screen, now))
    for edge in 0..4 { expect now_past[edge] <= was_past[edge] }
    if (i == 0 or i == original.size - 1) and was_past == [0; 4] { expect now == was }
    expect (F64(now.x) - F64(was.x)).hypot(F64(now.y) - F64(was.y)) <= F64(error_limit)
    expect regions.all(region => region.has(now.point()) == region.has(was.point()))
    expect trial.is_rest[i] == (i > 0 and was.point() == original[i - 1].point())
    if i > 0 and (was.x, was.y) == (original[i - 1].x, original[i - 1].y) {
      expect (now.x, now.y) == (restored[i - 1].x, restored[i - 1].y)
    }
  }

  if turn_size > 0 { expect_turns_kept(original, restored, turn_size) }
  trial
}

// How far a sample is past each edge of the screen.
fn past_edges(screen: Rectangle?, sample: Sample) -> [Int; 4] {
  box = screen else return [0; 4]
  if box.width == 0 or box.height == 0 { return [0; 4] }
  (x, y) = (Int(sample.x) - box.left, Int(sample.y) - box.top)
  [max(-x, 0), max(x + 1 - box.width, 0), max(-y, 0), max(y + 1 - box.height, 0)]
}
