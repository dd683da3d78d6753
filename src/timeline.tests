// Returns the size in bytes.
fn round_trip(samples: [Sample]) -> Int {
  var writer = Writer()
  put(edit writer, samples, Cadence.of(samples))
  bytes = writer.finish()

  var reader = Reader(bytes)
  beats = get(edit reader, samples.size)
  expect reader.is_finished() and beats.size == samples.size
  for i, beat in beats {
    expect beat.time == samples[i].time and beat.is_click == samples[i].is_click
    expect beat.is_rest == (i > 0 and samples[i].x == samples[i - 1].x)
  }

  bytes.size
}

fn moving_at(times: [Int]) -> List<Sample> {
  List.filled_by(times.size, i => Sample { time: times[i], x: i32(i), y: 0 })
}

test "times, clicks and rests read back" (first: Int, rest: List<(Int, Bool, Bool)>) {
  samples = [Sample { time: first, x: 0, y: 0 }].list()
    + rest.map(((time, is_right, is_click)) => Sample { time, x: i32(is_right), y: 0, is_click })
  _ = round_trip(samples.sorted_by(sample => sample.time))
}

test "ties and the longest possible gap read back" {
  _ = round_trip(moving_at([5, 5, 5]))
  _ = round_trip(moving_at([Int.min_value(), Int.max_value()]))
  _ = round_trip(moving_at([
    Int.min_value(),
    1 + Int.min_value(),
    Int.max_value(),
    Int.max_value(),
  ]))
}

test "ten seconds of a steady clock take a few bytes, even if it's rounded to milliseconds" {
  expect round_trip(moving_at(List.filled_by(600, i => i * 16_667))) <= 12
  expect round_trip(moving_at(List.filled_by(600, i => i * 1000 / 60 * 1000))) <= 14
}

test "skipped frames cost a few bits each" {
  frames = List.filled_by(600, i => i).filter(frame => frame % 20 != 7)
  expect round_trip(moving_at(frames.map(frame => frame * 16_667 + frame / 599))) <= 40
}

test "a clock whose unit is 0 is refused" {
  var writer = Writer()
  writer.put_raw(0, 1)
  for usual_width in [0, usual_interval_width, 0] { put_once(edit writer, 0, usual_width) }
  bytes = writer.finish()
  var reader = Reader(bytes)
  expect Cadence.get(edit reader) fails Malformed {}
}
