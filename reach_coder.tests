import codec
import crc
import ./demo/participant { Behavior, Recorder, answers }
import ./tests/helpers { Nudge, at, expect_rules, through }

test "any samples in order keep the rules" (
  samples: List<Sample>,
  limit: u16,
  regions: List<Region>,
  turn_size: u16,
  screen: Rectangle,
) {
  sorted = samples.sorted_by(sample => sample.time)
  _ = expect_rules(sorted, limit, regions, each(0, turn_size), each(none, screen))
}

type SmallLimit = u16 where it <= 9

// Small steps among small regions, so that most samples are near an edge.
test "a walk along the edges of regions keeps the rules" (
  steps: List<(u8, Nudge, Nudge)>,
  limit: SmallLimit,
  turn_size: SmallLimit,
) {
  regions: List<Region> = [
    :rectangle(Rectangle { left: 0, top: -9, width: 1, height: 18 }),
    :rectangle(Rectangle { left: 1, top: 0, width: 6, height: 6 }),
    :circle(Circle { center: Point { x: -2, y: 2 }, radius: 4 }),
  ]

  var samples = List<Sample>(), ms = 0, x = 0, y = 0
  for (wait, across, down) in steps {
    (ms, x, y) = (ms + wait, x + across, y + down)
    samples.push(at(ms, x, y, wait % 8 == 7))
  }

  screen = Rectangle { left: -5, top: -3, width: 11, height: 8 }
  _ = expect_rules(samples, limit, regions, each(0, turn_size), each(none, screen))
}

test "an empty trial, a lone click and a pointer that never moves keep the rules" {
  expect expect_rules([], 2, []).samples.is_empty()
  _ = expect_rules([at(5, -3, 4, true)], 2, [])
  _ = expect_rules(List.filled_by(50, i => at(i, 7, 7, i == 20)), 2, [])
}

test "times, positions and settings at the ends of their ranges keep the rules" {
  (low, high) = (i32.min_value(), i32.max_value())
  samples = List.filled_by(40, i => Sample {
    time: if i < 20 { Int.min_value() + i * 16_000 } else { Int.max_value() - (39 - i) * 16_000 },
    x: if i % 3 == 0 { low } else { high },
    y: if i % 8 < 4 { high - i32(i) } else { low + i32(i) },
  })

  // Each screen leaves out a row and a column of samples, and the second goes past the range's end.
  most = u32.max_value()
  screen: Rectangle? = each(
    none,
    Rectangle { left: low, top: low, width: most, height: most },
    Rectangle { left: low + 2, top: high - 1, width: most, height: most },
  )

  _ = expect_rules(samples, u16(each(0, 3, 65535)), [], u16(each(0, 1, 65535)), screen)
}

test "samples may share a time, and may not go back in time" {
  _ = expect_rules(List.filled_by(50, i => at(0, i * i, i)), 2, [])
  expect encode([at(0, 0, 0), at(9, 1, 1), at(8, 2, 2)], 2, []) fails OutOfOrder { sample: 2 }
}

const short_trial = [
  at(0, 5, 5),
  at(17, 9, 4),
  at(33, 40, -8),
  at(50, 44, -9),
  at(90, 44, -9, true),
]

test "a trial that's cut short, extended or changed in any bit is refused" {
  bytes = encode(short_trial, 2, [], u16(each(0, 3)))
  for size in 0..bytes.size { expect decode(bytes[..size]) fails :damaged }
  expect decode(bytes + [0]) fails :damaged
  for bit in 0..bytes.size * 8 {
    var changed = copy bytes
    changed[bit / 8] ^= u8(1) << (bit % 8)
    expect decode(changed) fails :damaged
  }
}

// README.md gives this limit.
test "a trial that's extended by its own checksum may be read as another" {
  samples = through([(302, 285), (293, 305), (288, 323), (289, 320), (304, 320)])
  bytes = encode(samples, 0, [])
  added = crc.crc32(0, bytes).le_bytes()
  expect codec.hex(added) == "1cdf4421"
  expect decode(bytes + added).samples[4] == at(40, 305, 238_678)
}

test "a trial with more samples than the caller allows is refused" {
  bytes = encode(short_trial, 2, [])
  expect decode(bytes, max_samples: 5).samples.size == 5
  expect decode(bytes, max_samples: 4) fails :too_many_samples(5)
}

fn refusal_of(bytes: [u8], max_samples: Size = 100) -> Text {
  _ = decode(bytes, max_samples) catch e { return "{e}" }
  "accepted"
}

test "a trial that can't be read says why" {
  var later: List<u8> = [3, 0, 0]
  later.put_le32(crc.crc32(0, later))
  expect refusal_of([0]) == "the trial is damaged or incomplete"
  expect refusal_of(later) == "the trial has format version 3, and this reads up to 2"
  expect refusal_of(encode(short_trial, 2, []), max_samples: 4)
    == "the trial has 5 samples, which is more than max_samples"
}

test "a trace that can't be stored names the first sample that goes back in time" {
  _ = encode([at(0, 0, 0), at(-10, 0, 0), at(-20, 0, 0)], 2, []) catch e {
    expect "{e}" == "sample 1 is earlier than the one before it"
    return
  }

  panic("it was stored")
}

test "a participant's trial keeps the rules" (
  seed: u16,
  behavior: Behavior,
  limit: SmallLimit,
  is_shaky: Bool,
  reports_rests: Bool,
  turn_size: SmallLimit,
) {
  recorder = Recorder { tremor: if is_shaky { 3.0 } else { 0.3 }, reports_rests }
  _ = expect_rules(participant.trial(seed, behavior, recorder), limit, answers, each(0, turn_size))
}

test "a change of mind comes back as the right answer and then the left" {
  samples = participant.trial(1, :changes_mind)
  restored = expect_rules(samples, u16(each(2, 40, 500)), answers).samples
  expect entries(restored, answers).map(entry => entry.region) == [1, 0]
}
