import codec
import reach_coder { Sample, Trial, decode, encode, pauses }
import ../demo/participant { answers, at_1000_hz, at_100_hz_with_rests, at_60_hz }
import ./helpers { Nudge, along_x, expect_turns_kept, listed, walk }

fn stored(samples: [Sample], error_limit: u16, turn_size: u16) -> Trial {
  decode(encode(samples, error_limit, [], turn_size))
}

test "a zigzag far below the limit comes back exact" {
  samples = along_x([0, 3, 0, 3, 0, 3, 0])
  trial = stored(samples, 50, 3)
  expect trial.samples == samples and trial.turn_size == 3
}

test "a zigzag with no turn size, or a size of 0, is stored in version 1 of the format" {
  samples = along_x([0, 3, 0, 3, 0, 3, 0])
  bytes = each(encode(samples, 50, []), encode(samples, 50, [], 0))
  expect codec.hex(bytes) == "01870ca001d4014b8556419c201d969f5891"
  expect decode(bytes).turn_size == 0
}

test "a size above the stored one finds the original's turns" {
  restored = stored(along_x([0, -4, 30, 60, 26, 26, 70, 66]), 20, 10).samples
  expect listed(restored, u16(each(10, 34))) == "3 left, 4 right"
  expect restored[3].x == 60 and restored[4].x == 26
  expect listed(restored, 35) == ""
}

// Neither the lowest point before the turn nor the lowest after it is a turn or an end.
test "a first or last turn drops out at the same size as the original's" {
  (before, after) = each((-4, -8), (-8, -4))
  restored = stored(along_x([0, before, 0, 30, 0, after, 0]), 20, 10).samples
  expect listed(restored, 34) == "3 left" and listed(restored, 35) == ""
}

test "a long slow drift gets no turns" {
  samples = List.filled_by(20_000, i => Sample { time: i * 1000, x: i32(i / 10), y: i32(i / 70) })
  expect listed(stored(samples, 5, 1).samples, 1) == ""
}

test "a trace of no samples, or of one, says its turn size" {
  trial = stored(each(along_x([]), along_x([4])), 2, 7)
  expect trial.turn_size == 7 and listed(trial.samples, 7) == "" and pauses(trial, 0).is_empty()
}

test "the largest turn size is kept" {
  samples = along_x([0, 40_000, 65_535, 65_535, 65_534, 0, 9])
  trial = stored(samples, 65_535, 65_535)
  expect trial.turn_size == 65_535 and listed(trial.samples, 65_535) == "2 left"
}

type SmallSize = u16 where 1 <= it <= 12
type Limit = u16 where it <= 30

// A second between samples makes a piece of every few.
test "a walk keeps its turns, in one piece or in many" (
  steps: List<(Nudge, Nudge)>,
  limit: Limit,
  size: SmallSize,
) {
  pace = each(1, 100)
  samples = walk(steps).map(sample => Sample { ..sample, time: sample.time * pace })
  expect_turns_kept(samples, stored(samples, limit, size).samples, size)
}

test "a turn size of 10 takes at most 15% more bytes, with a limit of 2" {
  set_time_limit(120s)
  recorder = each(at_60_hz, at_100_hz_with_rests, at_1000_hz)
  trials = List.filled_by(90, seed => participant.nth_trial(seed, recorder))
  plain = trials.sum(samples => encode(samples, 2, answers).size)
  expect 100 * trials.sum(samples => encode(samples, 2, answers, 10).size) <= 115 * plain
}
