import reach_coder { Sample, Trial, decode, encode, pauses }
import ./helpers { at, monitor }

fn stored(moments: [(Int, i32)], error_limit: u16) -> Trial {
  decode(encode(moments.map(((time, x)) => Sample { time, x, y: 0 }), error_limit, []))
}

fn spans(trial: Trial, shortest: Int) -> List<(Int, Int)> {
  pauses(trial, shortest).map(pause => (Int(pause.start), Int(pause.end)))
}

test "a pause is a stay that's long enough, though the pointer only moves a pixel" {
  (ms, xs) = ([0, 100, 200, 300, 310, 700, 750], [i32(5), 5, 5, 6, 7, 8, 8])
  trial = stored(List.filled_by(7, i => (ms[i] * 1000, xs[i])), 5)
  expect spans(trial, 100_000) == [(0, 3), (4, 5)]
  expect spans(trial, 50_000) == [(0, 3), (4, 5), (5, 6)]
  expect spans(trial, 390_000) == [(4, 5)]
  expect spans(trial, 391_000) == []
}

test "a stay of no time isn't a pause, whatever the shortest length" {
  shortest = each(0, -1)
  expect spans(stored([], 2), shortest) == [] and spans(stored([(5, 1)], 2), shortest) == []
  expect spans(stored([(5, 1), (5, 1), (5, 2), (6, 3)], 2), shortest) == [(2, 3)]
}

test "a pause may be as long as the clock allows" {
  trial = stored([(Int.min_value(), 0), (Int.max_value(), 0)], 2)
  expect spans(trial, Int.max_value()) == [(0, 1)]
}

// The pointer creeps for 200 ms, hesitates for 100 ms and then sets off.
test "a slow start isn't taken for a hesitation, and a real one keeps its length" {
  xs = [0, 1, 2, 3, 4, 4, 4, 30, 90]
  samples = List.filled_by(xs.size, i => at(i * 50, xs[i], 0))
  expect decode(encode(samples, 2, [])).is_rest
    == [false, false, false, false, false, true, true, false, false]
}

fn every_50_ms(positions: [(i32, i32)]) -> List<Sample> {
  List.filled_by(positions.size, i => Sample {
    time: i * 50_000,
    x: positions[i].0,
    y: positions[i].1,
  })
}

// README.md warns of the next two.

test "a restored trial that's stored again has a pause that the recording didn't" {
  trial = decode(encode(every_50_ms(List.filled_by(6, i => (i32(100 + i), i32(300)))), 2, []))
  expect spans(trial, 100_000) == []
  expect trial.samples.map(sample => sample.x) == [100, 100, 100, 103, 104, 105]
  expect spans(decode(encode(trial.samples, u16(each(0, 2)), [])), 100_000) == [(0, 3)]
}

test "moving samples onto the screen by hand makes a pause, and passing the screen doesn't" {
  samples = every_50_ms([20, 0, -1, -2, -1, 0, 20].map(y => (i32(100), i32(y))))
  expect spans(decode(encode(samples, 2, [], screen: monitor)), 100_000) == []

  by_hand = samples.map(sample => Sample { ..sample, y: max(sample.y, 0) })
  expect spans(decode(encode(by_hand, 2, [], screen: monitor)), 100_000) == [(1, 6)]
}

// README.md's definition of a pause, applied to the recording.
fn recorded_pauses(moments: [(Int, i32)], shortest: Int) -> List<(Int, Int)> {
  starts =
    List.filled_by(moments.size, i => i).filter(i => i == 0 or moments[i].1 != moments[i - 1].1)
  starts
    .map(start => (start, starts.first_where(next => next > start) else (moments.size - 1)))
    .filter(((start, end)) => moments[end].0 - moments[start].0 >= max(shortest, 1))
}

type Wait = Int where 0 <= it <= 3
type Twitch = i32 where -1 <= it <= 1
type Shortest = Int where -1 <= it <= 8

test "a trial's pauses are the recording's, whatever the limit" (
  steps: List<(Wait, Twitch)>,
  error_limit: u16,
  shortest: Shortest,
) {
  var moments = List<(Int, i32)>(), time = 0, x = i32(0)
  for (wait, across) in steps {
    (time, x) = (time + wait, x + across)
    moments.push((time, x))
  }

  expect spans(stored(moments, error_limit), shortest) == recorded_pauses(moments, shortest)
}
