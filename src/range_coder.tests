type Step = likely(Bool) | unlikely(Bool) | raw(u16, RawWidth)

fn put_steps(edit sink: any Sink, steps: [Step]) {
  var likely = Odds(99), unlikely = Odds(1)
  for step in steps {
    match step {
      :likely(choice) => sink.put(edit likely, choice)
      :unlikely(choice) => sink.put(edit unlikely, choice)
      :raw(value, width) => sink.put_raw(value, width)
    }
  }
}

fn expect_round_trip(steps: [Step]) {
  var writer = Writer(), meter = Meter()
  put_steps(edit writer, steps)
  put_steps(edit meter, steps)
  bytes = writer.finish()

  // The meter is right to within a hundredth of a bit, which the last byte then rounds up.
  spare = bytes.size * 8 * bit_cost - meter.cost
  expect -bit_cost / 100 <= spare <= 8 * bit_cost + bit_cost / 100

  var reader = Reader(bytes), likely = Odds(99), unlikely = Odds(1)
  for step in steps {
    match step {
      :likely(choice) => expect reader.get(edit likely) == choice
      :unlikely(choice) => expect reader.get(edit unlikely) == choice
      :raw(value, width) => expect Int(reader.get_raw(width)) == Int(value) % (1 << width)
    }
  }

  expect reader.is_finished()
}

test "choices read back, and take the room that the meter says" (steps: List<Step>) {
  expect_round_trip(steps)
}

test "a long stream reads back, through many carries" {
  expect_round_trip(List.filled_by(6000, i => match i % 3 {
    0 => Step.likely(i % 7 != 0)
    1 => :unlikely(i % 11 == 0)
    else => :raw(if i % 5 == 0 { u16.wrap(i * i) } else { 65535 }, i % 17)
  }))
}

test "a thousand choices that are all alike take a few bytes" {
  var writer = Writer(), odds = Odds(50)
  for _ in 0..1000 { writer.put(edit odds, true) }
  expect writer.finish().size <= 2
}

test "reading past the end fails" {
  expect Reader([]) fails Malformed {}
  var reader = Reader([7])
  expect reader.get_raw(16) fails Malformed {}
}

// Too few streams depend on this for any stored trial to pin it.
test "the bytes that the writer leaves out read as zeros" { expect Reader([7]).code == 7 << 32 }
