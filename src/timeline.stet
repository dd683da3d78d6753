// Codes, without loss, when each sample was taken, and whether it was a click or a rest.
//
// Intervals are counted in the clock's unit, which is their greatest common divisor. Each is coded
// as a number of usual intervals, or frames, and its difference from that. A browser skips the
// frames in which nothing moved. The difference's odds depend on the two before it, since a 60 Hz
// screen on a millisecond clock gives a pattern such as 17, 17, 16.

import leb128
import ./numbers { Magnitudes, get_once, put_once }
import ./range_coder { Malformed, Odds, Reader, Sink, Writer }
import ./trace { Sample }

const millisecond = 1000
const usual_interval_width = 5

// The usual interval and its jitter are estimated from about this many intervals.
const surveyed_intervals = 64

// A sample without its position. A rest is at the same position as the sample before it.
pub data Beat { time: Int, is_click: Bool, is_rest: Bool }

pub fn beat_at(samples: [Sample], at: Size) -> Beat {
  require at < samples.size

  sample = samples[at]
  is_rest = at > 0 and sample.point() == samples[at - 1].point()
  Beat { time: sample.time, is_click: sample.is_click, is_rest }
}

pub spec fn is_in_order(samples: [Sample]) -> Bool {
  every i in 1..samples.size { samples[i - 1].time <= samples[i].time }
}

pub fn put(edit writer: Writer, samples: [Sample]) {
  require samples.size > 0
  proved require is_in_order(samples)

  var intervals =
    List.filled_by(samples.size - 1, i => interval(samples[i].time, samples[i + 1].time))
  var unit = u64(0)
  for each_interval in intervals {
    if unit == 0 or each_interval % unit != 0 { unit = unit.gcd(each_interval) }
  }

  unit = max(unit, 1)
  for edit each_interval in intervals { each_interval /= unit }

  put_once(edit writer, leb128.zigzag(samples[0].time), 0)
  writer.put_raw(u64(unit == millisecond), 1)
  if unit != millisecond { put_once(edit writer, unit, 0) }

  var pace = Pace.of(intervals), marks = Marks()
  put_once(edit writer, pace.usual, usual_interval_width)
  put_once(edit writer, u64(pace.jitter_width), 0)
  for i in 0..samples.size {
    if i > 0 { pace.put(edit writer, intervals[i - 1]) }
    marks.put(edit writer, beat_at(samples, i), is_end: i == 0 or i == samples.size - 1)
  }
}

pub fn get(edit reader: Reader, count: Size) -> List<Beat> fails Malformed {
  claim if succeeds { result.size == count }

  var time = leb128.from_zigzag(get_once(edit reader, 0))
  unit = if reader.get_raw(1) == 1 { u64(millisecond) } else { get_once(edit reader, 0) }
  usual = get_once(edit reader, usual_interval_width)
  jitter_width = JitterWidth.of(get_once(edit reader, 0)) else fail Malformed {}

  // The list grows as it's read, so that a false count can't reserve memory.
  var pace = Pace { usual, jitter_width }, marks = Marks(), beats = List<Beat>()
  for i in 0..count {
    if i > 0 {
      elapsed = pace.get(edit reader).checked_mul(unit) else fail Malformed {}
      time = Int.of(i128(time) + i128(elapsed)) else fail Malformed {}
    }

    beats.push(marks.get(edit reader, time, is_end: i == 0 or i == count - 1))
  }

  beats
}

// Any two times are less than 2^64 apart.
fn interval(from: Int, to: Int) -> u64 {
  require from <= to

  u64(i128(to) - i128(from))
}

type JitterWidth = Int where 0 <= it < 64
type Deviation = usual | longer | shorter

type Pace {
  usual: u64,
  jitter_width: JitterWidth,
  last: Deviation = :usual,
  before_last: Deviation = :usual,
  has_skipped: Bool = false,
  is_skip_after: [Odds; 2] = [Odds(5, 8), Odds(30)],
  skips: Magnitudes = Magnitudes(55),
  is_unusual: [Odds; 9] = [Odds(50, 2); 9],
  is_longer: [Odds; 9] = [Odds(50, 2); 9],
  excess: [Magnitudes; 2] = [Magnitudes(25), Magnitudes(45)],
}

fn Pace.of(intervals: [u64]) -> Pace {
  var survey = List<u64>()
  for i in 0..intervals.size by intervals.size / surveyed_intervals + 1 {
    survey.push(intervals[i])
  }

  if survey.is_empty() { return Pace { usual: 0, jitter_width: 0 } }

  survey.sort()
  usual = survey[survey.size / 2]
  jitter = (survey[survey.size * 3 / 4] - survey[survey.size / 4]) / 2
  Pace { usual, jitter_width: jitter.bit_width() }
}

fn Pace.context(self) -> Int { Int(@last) * 3 + Int(@before_last) }

fn Pace.record(edit self, deviation: Deviation) {
  @before_last = @last
  @last = deviation
}

fn Pace.put(edit self, edit writer: Writer, units: u64) {
  is_skip = @usual > 0 and units > @usual and units - @usual > @usual / 2
  writer.put(edit @is_skip_after[Int(@has_skipped)], is_skip)
  @has_skipped = is_skip

  var frames = i128(1)
  if is_skip {
    frames = (i128(units) + i128(@usual / 2)) / i128(@usual)
    @skips.put(edit writer, u64(frames - 2))
  }

  @put_difference(edit writer, i128(units) - frames * i128(@usual))
}

fn Pace.get(edit self, edit reader: Reader) -> u64 fails Malformed {
  @has_skipped = reader.get(edit @is_skip_after[Int(@has_skipped)])

  var whole = i128(@usual)
  if @has_skipped {
    extra = @skips.get(edit reader).checked_mul(@usual) else fail Malformed {}
    whole = 2 * i128(@usual) + i128(extra)
  }

  u64.of(whole + @get_difference(edit reader)) else fail Malformed {}
}

fn Pace.put_difference(edit self, edit writer: Writer, difference: i128) {
  require -(1 << 64) <= difference <= 1 << 64

  context = @context()
  writer.put(edit @is_unusual[context], difference != 0)
  if difference == 0 { return @record(:usual) }

  is_longer = difference > 0
  writer.put(edit @is_longer[context], is_longer)
  size = if is_longer { difference } else { -difference }
  @excess[Int(@has_skipped)].put(edit writer, u64(size - 1), @jitter_width)
  @record(if is_longer { :longer } else { :shorter })
}

fn Pace.get_difference(edit self, edit reader: Reader) -> i128 fails Malformed {
  claim if succeeds { -(1 << 64) <= result <= 1 << 64 }

  context = @context()
  if not reader.get(edit @is_unusual[context]) {
    @record(:usual)
    return 0
  }

  is_longer = reader.get(edit @is_longer[context])
  size = i128(@excess[Int(@has_skipped)].get(edit reader, @jitter_width)) + 1
  @record(if is_longer { :longer } else { :shorter })
  if is_longer { size } else { -size }
}

// A trial often starts and ends with a click, and a click is usually where the pointer already was.
type Marks {
  was_rest: Bool = false,
  is_click: Odds = Odds(1, 40),
  is_click_at_end: Odds = Odds(60),
  is_click_at_rest: Odds = Odds(75),
  is_rest_after: [Odds; 2] = [Odds(3, 8), Odds(75)],
}

fn Marks.new() -> Marks { Marks {} }

fn Marks.click_odds(self, is_end: Bool) -> edit Odds {
  if is_end { @is_click_at_end } else { @is_click }
}

fn Marks.rest_odds(self, is_click: Bool) -> edit Odds {
  if is_click { @is_click_at_rest } else { @is_rest_after[Int(@was_rest)] }
}

fn Marks.put(edit self, edit writer: Writer, beat: Beat, is_end: Bool) {
  writer.put(edit @click_odds(is_end), beat.is_click)
  writer.put(edit @rest_odds(beat.is_click), beat.is_rest)
  @was_rest = beat.is_rest
}

fn Marks.get(edit self, edit reader: Reader, time: Int, is_end: Bool) -> Beat fails Malformed {
  is_click = reader.get(edit @click_odds(is_end))
  is_rest = reader.get(edit @rest_odds(is_click))
  @was_rest = is_rest
  Beat { time, is_click, is_rest }
}
