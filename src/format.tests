import random
import ../demo/participant { Behavior, Recorder, answers, at_1000_hz, at_60_hz }
import ../reach_coder
import ./corrections { Momentum }
import ./planner

test "a later version is named, and not misread" {
  var bytes: List<u8> = [3, 0, 0]
  bytes.put_le32(crc.crc32(0, bytes))
  expect read(bytes, 100) fails :unknown_version(3)
}

test "a huge count with nothing behind it is refused" {
  var writer = Writer()
  put_once(edit writer, 1 << 50, usual_count_width)
  put_once(edit writer, 2, usual_limit_width)
  expect read(seal(writer.finish(), plain_version), 1 << 50) fails :damaged
}

test "a turn size that's too large is refused" {
  var writer = Writer()
  put_once(edit writer, 0, usual_count_width)
  put_once(edit writer, 2, usual_limit_width)
  put_once(edit writer, each(u64(65_535), u64.max_value()), usual_turn_width)
  expect read(seal(writer.finish(), turns_version), 0) fails :damaged
}

test "a stream that's too long or too short is refused, even with a right checksum" {
  bytes = reach_coder.encode(participant.trial(1, :decides), 2, answers, u16(each(0, 10)))
  body = bytes[1..bytes.size - checksum_size]
  expect read(seal(body, bytes[0]), 1000) succeeds
  expect read(seal(body + [0], bytes[0]), 1000) fails :damaged
  expect read(seal(body[..body.size - 1], bytes[0]), 1000) fails :damaged
}

// Someone who forges a trial can give it a right checksum, so the reader can't rely on that.
test "a forged trial is refused, or is in order and within the limit" (changes: List<(u8, u8)>) {
  samples = List.filled_by(30, i => Sample { time: i * 400_000, x: i32(i * i), y: i32(i / 2) })
  reaches = [Reach.rounded(900_000.0, 2_000_000.0, 9.0, 1.0) else panic("it's in range")].list()
  plan = Plan { reaches, momentum: :coast }
  settings = Settings { error_limit: 2, regions: [], turn_size: u16(each(0, 10)) }
  var contents = planner.plan_trial(samples, settings)
  for edit each_plan in contents.plans { each_plan = plan }
  bytes = write(contents)

  var body = copy bytes[1..bytes.size - checksum_size]
  for (at, byte) in changes { body[Int(at) % body.size] = byte }
  trial = read(seal(body, bytes[0]), 40) catch _ { return }
  expect trial.samples.size <= 40 and trial.samples.map(sample => sample.time).is_sorted()
}

type Middle = Int where -100_000 <= it <= 8_000_000
type Length = Int where 50_000 <= it <= 4_000_000
type Drafts = List<(Middle, Length, i8, i8)> where it.size <= 8

// How far the movements carry the pointer between two times, as a caller would add them up.
fn carried(movements: [Movement], from: Int, to: Int) -> (F64, F64) {
  var across = 0.0, down = 0.0
  for listed in movements {
    share = reach_coder.progress(listed, to) - reach_coder.progress(listed, from)
    across += F64(listed.across) * share
    down += F64(listed.down) * share
  }

  (across, down)
}

// Any reaches will do here, so this doesn't depend on what the fitter finds.
test "the listed movements add up to what the trial was restored with" (drafts: Drafts, seed: u16) {
  var rng = random.new(seed)
  samples = List.filled_by(100, i => Sample { time: i * 150_000, x: i32(rng.below(9)), y: i32(i) })
  var contents = planner.plan_trial(samples, Settings { error_limit: 2, regions: [] })
  for edit plan in contents.plans {
    plan.reaches = drafts
      .filter_map(draft => Reach.rounded(F64(draft.0), F64(draft.1), F64(draft.2), F64(draft.3)))
      .sorted_by(reach => reach.middle)
  }

  listed = read(write(contents), samples.size).movements
  var at = 0
  for i, piece in contents.segments {
    for shift in reach.shifts(contents.plans[i].reaches, piece.times, piece.grid().step()) {
      (across, down) = carried(listed, samples[at].time, samples[at + 1].time)
      expect across.is_near(F64(shift.x), 1.001) and down.is_near(F64(shift.y), 1.001)
      at += 1
    }
  }

  expect contents.segments.size >= 3 and at == samples.size - 1
}

// The length of a trial's stream in whole bits, by the real coder. It's how many bytes the stream
// takes in all, with each of 0 to 7 more bits after it.
fn bits_of(contents: Contents) -> Int {
  var writer = Writer(), bits = 0
  put_body(edit writer, contents)
  for _ in 0..8 {
    bits += writer.finish().size
    writer.put_raw(0, 1)
  }

  bits - 7
}

// Returns how many movements and how many segments the trial has.
fn expect_movements_pay(samples: [Sample], error_limit: u16, turn_size: u16 = 0) -> (Int, Int) {
  stored = reach_coder.encode(samples, error_limit, answers, turn_size)
  listed = reach_coder.decode(stored).movements
  contents = planner.plan_trial(samples, Settings { error_limit, regions: answers, turn_size })
  bits = bits_of(contents)
  expect write(contents) == stored
  expect stored.size == 1 + bits.ceil_div(8) + checksum_size
  expect listed.size == contents.plans.sum(plan => plan.reaches.size)

  var dropped = 0
  for at, plan in contents.plans {
    for i in 0..plan.reaches.size {
      var others = copy contents
      _ = others.plans[at].reaches.remove(i)
      expect read(write(others), samples.size).movements
        == listed[..dropped] + listed[dropped + 1..]
      dropped += 1

      for momentum in Momentum.all {
        others.plans[at].momentum = momentum
        expect bits_of(others) > bits
      }
    }

    for momentum in Momentum.all {
      var bare = copy contents
      bare.plans[at] = Plan { reaches: [], momentum }
      expect bits_of(bare) >= bits + min(plan.reaches.size, 1)
    }
  }

  (listed.size, contents.segments.size)
}

// Three trials as one trace, with a pause after each.
fn session(seed: Int, recorder: Recorder) -> List<Sample> {
  Behavior.all.flat_map(behavior => {
    start = Int(behavior) * 4_000_000
    participant.trial(seed, behavior, recorder)
      .map(sample => Sample { ..sample, time: start + sample.time })
  })
}

type SmallLimit = u16 where it <= 8

test "a stored trial takes more bits without any movement that it lists" (
  seed: u16,
  behavior: Behavior,
  limit: SmallLimit,
  reports_rests: Bool,
) {
  set_time_limit(120s)
  _ = expect_movements_pay(participant.trial(seed, behavior, Recorder { reports_rests }), limit)
}

test "a trial with a turn size takes more bits without any movement that it lists" (
  seed: u16,
  behavior: Behavior,
  limit: SmallLimit,
) {
  set_time_limit(120s)
  _ = expect_movements_pay(participant.trial(seed, behavior), limit, seed % 12 + 1)
}

test "a trace of several segments takes more bits without any movement, at 60 or 1000 Hz" {
  set_time_limit(120s)
  recorder = each(at_60_hz, at_1000_hz)
  (limit, turn_size) = (u16(each(2, 5)), u16(each(0, 3)))
  (movements, segments) = expect_movements_pay(session(3, recorder), limit, turn_size)
  expect movements >= 5 and segments >= 2
}
