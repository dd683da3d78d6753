import codec
import crc
import math { tau }
import random
import ./demo/participant { Behavior, Recorder, answers, whole }
import ./tests/helpers { Nudge, at, expect_turns_kept, through }

// The rules in the spec's words. This shares nothing with the encoder's own check.
fn expect_rules(
  original: [Sample],
  error_limit: u16,
  regions: [Region],
  turn_size: u16 = 0,
  screen: Rectangle? = none,
) -> Trial {
  trial = decode(encode(original, error_limit, regions, turn_size, screen))
  restored = trial.samples
  expect trial.error_limit == error_limit and trial.turn_size == turn_size
  expect restored.map(sample => sample.time) == original.map(sample => sample.time)
  expect restored.filter(sample => sample.is_click) == original.filter(sample => sample.is_click)
  expect entries(restored, regions) == entries(original, regions)
  for i, was in original {
    now = restored[i]
    (was_past, now_past) = (past_edges(screen, was), past_edges(screen, now))
    for edge in 0..4 { expect now_past[edge] <= was_past[edge] }
    if (i == 0 or i == original.size - 1) and was_past == [0; 4] { expect now == was }
    expect (F64(now.x) - F64(was.x)).hypot(F64(now.y) - F64(was.y)) <= F64(error_limit)
    expect regions.all(region => region.has(now.point()) == region.has(was.point()))
    expect trial.is_rest[i] == (i > 0 and was.point() == original[i - 1].point())
    if i > 0 and (was.x, was.y) == (original[i - 1].x, original[i - 1].y) {
      expect (now.x, now.y) == (restored[i - 1].x, restored[i - 1].y)
    }
  }

  if turn_size > 0 { expect_turns_kept(original, restored, turn_size) }
  trial
}

// How far a sample is past each edge of the screen.
fn past_edges(screen: Rectangle?, sample: Sample) -> [Int; 4] {
  box = screen else return [0; 4]
  if box.width == 0 or box.height == 0 { return [0; 4] }
  (x, y) = (Int(sample.x) - box.left, Int(sample.y) - box.top)
  [max(-x, 0), max(x + 1 - box.width, 0), max(-y, 0), max(y + 1 - box.height, 0)]
}

test "any samples in order keep the rules" (
  samples: List<Sample>,
  limit: u16,
  regions: List<Region>,
  turn_size: u16,
  screen: Rectangle,
) {
  sorted = samples.sorted_by(sample => sample.time)
  _ = expect_rules(sorted, limit, regions, each(0, turn_size), each(none, screen))
}

type SmallLimit = u16 where it <= 9

// Small steps among small regions, so that most samples are near an edge.
test "a walk along the edges of regions keeps the rules" (
  steps: List<(u8, Nudge, Nudge)>,
  limit: SmallLimit,
  turn_size: SmallLimit,
) {
  regions: List<Region> = [
    :rectangle(Rectangle { left: 0, top: -9, width: 1, height: 18 }),
    :rectangle(Rectangle { left: 1, top: 0, width: 6, height: 6 }),
    :circle(Circle { center: Point { x: -2, y: 2 }, radius: 4 }),
  ]

  var samples = List<Sample>(), ms = 0, x = 0, y = 0
  for (wait, across, down) in steps {
    (ms, x, y) = (ms + wait, x + across, y + down)
    samples.push(at(ms, x, y, wait % 8 == 7))
  }

  screen = Rectangle { left: -5, top: -3, width: 11, height: 8 }
  _ = expect_rules(samples, limit, regions, each(0, turn_size), each(none, screen))
}

test "an empty trial, a lone click and a pointer that never moves" {
  expect expect_rules([], 2, []).samples.is_empty()
  _ = expect_rules([at(5, -3, 4, true)], 2, [])
  _ = expect_rules(List.filled_by(50, i => at(i, 7, 7, i == 20)), 2, [])
}

test "the ends of every range" {
  (low, high) = (i32.min_value(), i32.max_value())
  samples = List.filled_by(40, i => Sample {
    time: if i < 20 { Int.min_value() + i * 16_000 } else { Int.max_value() - (39 - i) * 16_000 },
    x: if i % 3 == 0 { low } else { high },
    y: if i % 8 < 4 { high - i32(i) } else { low + i32(i) },
  })

  // Each screen leaves out a row and a column of samples, and the second goes past the range's end.
  most = u32.max_value()
  screen: Rectangle? = each(
    none,
    Rectangle { left: low, top: low, width: most, height: most },
    Rectangle { left: low + 2, top: high - 1, width: most, height: most },
  )

  _ = expect_rules(samples, u16(each(0, 3, 65535)), [], u16(each(0, 1, 65535)), screen)
}

test "samples may share a time, and may not go back in time" {
  _ = expect_rules(List.filled_by(50, i => at(0, i * i, i)), 2, [])
  expect encode([at(0, 0, 0), at(9, 1, 1), at(8, 2, 2)], 2, []) fails OutOfOrder { sample: 2 }
}

const short_trial = [
  at(0, 5, 5),
  at(17, 9, 4),
  at(33, 40, -8),
  at(50, 44, -9),
  at(90, 44, -9, true),
]

test "a trial that's cut short, extended or changed in any bit is refused" {
  bytes = encode(short_trial, 2, [], u16(each(0, 3)))
  for size in 0..bytes.size { expect decode(bytes[..size]) fails :damaged }
  expect decode(bytes + [0]) fails :damaged
  for bit in 0..bytes.size * 8 {
    var changed = copy bytes
    changed[bit / 8] ^= u8(1) << (bit % 8)
    expect decode(changed) fails :damaged
  }
}

// README.md gives this limit.
test "a trial that's extended by its own checksum may be read as another" {
  samples = through([(302, 285), (293, 305), (288, 323), (289, 320), (304, 320)])
  bytes = encode(samples, 0, [])
  added = crc.crc32(0, bytes).le_bytes()
  expect codec.hex(added) == "1cdf4421"
  expect decode(bytes + added).samples[4] == at(40, 305, 238_678)
}

test "a trial with more samples than the caller allows is refused" {
  bytes = encode(short_trial, 2, [])
  expect decode(bytes, max_samples: 5).samples.size == 5
  expect decode(bytes, max_samples: 4) fails :too_many_samples(5)
}

fn refusal_of(bytes: [u8], max_samples: Size = 100) -> Text {
  _ = decode(bytes, max_samples) catch e { return "{e}" }
  "accepted"
}

test "a trial that can't be read says why" {
  var later: List<u8> = [3, 0, 0]
  later.put_le32(crc.crc32(0, later))
  expect refusal_of([0]) == "the trial is damaged or incomplete"
  expect refusal_of(later) == "the trial has format version 3, and this reads up to 2"
  expect refusal_of(encode(short_trial, 2, []), max_samples: 4)
    == "the trial has 5 samples, which is more than max_samples"
}

test "a trace that can't be stored names the first sample that goes back in time" {
  _ = encode([at(0, 0, 0), at(-10, 0, 0), at(-20, 0, 0)], 2, []) catch e {
    expect "{e}" == "sample 1 is earlier than the one before it"
    return
  }

  panic("it was stored")
}

test "a movement's progress counts only the part between its cuts" {
  movement = Movement { start: 0.0, duration: 1000.0, across: 30, down: 0 }
  times = [250, 500, 750, 1000]
  expect times.map(time => progress(Movement { ..movement, cut_before: 500 }, time))
    == [0.0, 0.0, 0.396484375, 0.5]
  expect times.map(time => progress(Movement { ..movement, cut_after: 500 }, time))
    == [0.103515625, 0.5, 0.5, 0.5]
}

test "a movement's progress is on the samples' clock" {
  movement = Movement { start: 1000.0, duration: 400.0, across: 30, down: 0 }
  expect [0, 1200, 1400].map(time => progress(movement, time)) == [0.0, 0.5, 1.0]
}

test "a movement's progress is from 0 to 1, just before its end and if it takes no time" {
  movement = Movement { start: 0.0, duration: 1e6, across: 30, down: 0 }
  expect progress(movement, each(999_990..1_000_000)) <= 1.0
  expect [-1, 0, 1].map(time => progress(Movement { ..movement, duration: 0.0 }, time))
    == [0.0, 1.0, 1.0]
}

test "a participant's trial keeps the rules" (
  seed: u16,
  behavior: Behavior,
  limit: SmallLimit,
  is_shaky: Bool,
  reports_rests: Bool,
  turn_size: SmallLimit,
) {
  recorder = Recorder { tremor: if is_shaky { 3.0 } else { 0.3 }, reports_rests }
  _ = expect_rules(participant.trial(seed, behavior, recorder), limit, answers, each(0, turn_size))
}

test "a change of mind comes back as the right answer and then the left" {
  samples = participant.trial(1, :changes_mind)
  restored = expect_rules(samples, u16(each(2, 40, 500)), answers).samples
  expect entries(restored, answers).map(entry => entry.region) == [1, 0]
}

// The pointer creeps for 200 ms, hesitates for 100 ms and then sets off.
test "a slow start isn't taken for a hesitation, and a real one keeps its length" {
  xs = [0, 1, 2, 3, 4, 4, 4, 30, 90]
  samples = List.filled_by(xs.size, i => at(i * 50, xs[i], 0))
  expect decode(encode(samples, 2, [])).is_rest
    == [false, false, false, false, false, true, true, false, false]
}

// Samples these movements exactly, at 125 Hz.
fn trace_of(movements: [Movement], ms: Int) -> List<Sample> {
  List.filled_by(ms / 8, i => {
    var x = 0.0, y = 0.0
    for movement in movements {
      x += F64(movement.across) * progress(movement, i * 8000)
      y += F64(movement.down) * progress(movement, i * 8000)
    }

    at(i * 8, whole(x), whole(y))
  })
}

fn expect_recovered(made: [Movement], ms: Int) {
  found = expect_rules(trace_of(made, ms), 2, []).movements
  expect found.size == made.size
  for i, truth in made {
    expect found[i].start.is_near(truth.start, 15_000.0)
    expect found[i].duration.is_near(truth.duration, 25_000.0)
    expect (found[i].across - truth.across).abs() <= 12 and (found[i].down - truth.down).abs() <= 12
  }
}

test "the movements of a change of mind are recovered, though they overlap" {
  expect_recovered(
    [
      Movement { start: 200_000.0, duration: 600_000.0, across: -400, down: -450 },
      Movement { start: 550_000.0, duration: 700_000.0, across: 850, down: -100 },
    ],
    1500,
  )
}

// One long reach explains more of these than either stroke does, and doesn't pay.
test "two movements that overlap and go much the same way are both recovered" {
  made = [
    Movement { start: 100_000.0, duration: 870_000.0, across: 270, down: 75 },
    Movement { start: 790_000.0, duration: 800_000.0, across: 260, down: -200 },
  ]

  samples = trace_of(made, 1800)
  found = expect_rules(samples, 2, []).movements
  expect found.size == 2 and largest_miss(found, samples) < 12.0
  for i, truth in made {
    expect (found[i].across - truth.across).abs() <= 12 and (found[i].down - truth.down).abs() <= 12
  }
}

test "the movements of a long session are recovered, across its segments" {
  made = List.filled_by(12, i => Movement {
    start: 100_000.0 + 1_300_000.0 * F64(i),
    duration: 500_000.0 + 20_000.0 * F64(i),
    across: if i % 2 == 0 { 700 } else { -650 },
    down: 300 - 50 * i,
  })

  expect_recovered(made, 16_000)
}

// This trace is cut while its last movement is under way.
test "a movement that's under way at a cut isn't counted twice" {
  samples = trace_of(
    [
      Movement { start: 100_000.0, duration: 600_000.0, across: 500, down: 0 },
      Movement { start: 2_000_000.0, duration: 3_000_000.0, across: 900, down: 0 },
      Movement { start: 3_500_000.0, duration: 3_500_000.0, across: 0, down: 900 },
    ],
    7500,
  )

  expect largest_miss(expect_rules(samples, 2, []).movements, samples) < 12.0
}

// Strokes of 200 to 800 pixels, in any direction. Each starts while the last is under way, or soon
// after it.
fn draw_strokes(seed: Int, count: Int) -> List<Movement> {
  var rng = random.new(seed), strokes = List<Movement>(), start = 100_000.0
  for _ in 0..count {
    (length, angle) = (200.0 + 600.0 * rng.float(), tau * rng.float())
    duration = 500_000.0 + 400_000.0 * rng.float()
    (across, down) = (whole(length * angle.cos()), whole(length * angle.sin()))
    strokes.push(Movement { start, duration, across, down })
    start += duration * (0.4 + 0.8 * rng.float())
  }

  strokes
}

// The farthest that the movements, added up, are from a trace that `trace_of` made.
fn largest_miss(movements: [Movement], samples: [Sample]) -> F64 {
  var largest = 0.0
  for i, fitted in trace_of(movements, 8 * samples.size) {
    largest = max(largest, F64(fitted.x - samples[i].x).hypot(F64(fitted.y - samples[i].y)))
  }

  largest
}

// The fitter is a search that can miss, so the seeds are fixed.
test "no clean stroke is left out of the fit, whichever way it goes" {
  set_time_limit(120s)
  samples = trace_of(draw_strokes(each(0..200), each(2, 3)), 3200)
  expect largest_miss(decode(encode(samples, 2, [])).movements, samples) < 100.0
}

test "a steady glide and pure noise get no movements" {
  expect expect_rules(List.filled_by(100, i => at(i * 16, i * 7, 0)), 2, []).movements.is_empty()

  var rng = random.new(1)
  noise = List.filled_by(100, i => at(i * 16, rng.below(500), rng.below(500)))
  expect expect_rules(noise, 2, []).movements.is_empty()
}

// The second stroke here saves nothing until a third reach has mended its shape.
test "a large lopsided stroke isn't left out of the fit" {
  movements = expect_rules(participant.trial(2, :changes_mind), 5, answers).movements
  expect movements.any(movement => movement.across < -300)
    and movements.any(movement => movement.across > 500)
}

// A round trip still passes if the writer and the reader change together, and then trials that were
// stored earlier can't be read. If this fails, the format needs a new version.
test "a trial that was stored by version 1 reads as it always did" {
  stored = "01adde3cf748cb46015a25b47b7f400e20ecf6e053ff45c099ead6cabb8a3ea105c8"
  trial = decode(codec.from_hex(stored) else panic("it's hex"))
  expect trial.movements == [
    Movement { start: 3712.0, duration: 589_824.0, across: -294, down: -492 },
    Movement { start: 233_088.0, duration: 466_944.0, across: 492, down: -9 },
  ]

  expect trial.samples.size == 45 and trial.samples[33] == at(550, 745, 182)
  expect trial.samples[44] == at(813, 840, 180, true)
  expect trial.samples.sum(sample => 7 * Int(sample.x) + sample.y) == 221_116
}
