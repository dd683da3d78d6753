// Codes, without loss, when each sample was taken, and whether it was a click or a rest.
//
// Intervals are counted in the clock's unit, which is their greatest common divisor. Each is coded
// as a number of usual intervals, or frames, and its difference from that. A browser skips the
// frames in which nothing moved. The difference's odds depend on the two before it, since a 60 Hz
// screen on a millisecond clock gives a pattern such as 17, 17, 16.

import leb128
import ./numbers { Magnitudes, get_once, put_once }
import ./range_coder { Malformed, Odds, Reader, Writer, choice_symbol }
import ./trace { Sample }

part layout/timeline

const millisecond = 1000
const usual_interval_width = 5

// The usual interval and its jitter are estimated from about this many intervals.
const surveyed_intervals = 64

// A sample without its position.
pub data Beat { time: Int, is_click: Bool, is_rest: Bool }

pub fn beat_at(samples: [Sample], at: Size) -> Beat {
  require at < samples.size
  claim result == beat_of(samples, at)

  sample = samples[at]
  Beat { time: sample.time, is_click: sample.is_click, is_rest: trace.is_rest(samples, at) }
}

pub spec fn times_are_in_order(samples: [Sample]) -> Bool {
  every i in 1..samples.size { samples[i - 1].time <= samples[i].time }
}

// What the encoder notices about a trace's clock. `usual` is a number of units.
pub data Cadence { unit: Unit, usual: u64, jitter_width: JitterWidth }

internal fn Cadence.of(samples: [Sample]) -> Cadence {
  proved require times_are_in_order(samples)
  claim result.suits(samples)

  unit = unit_of(samples)
  var survey = List<u64>()
  for i in 1..samples.size by max(samples.size - 1, 0) / surveyed_intervals + 1 {
    survey.push(interval(samples[i - 1].time, samples[i].time) / unit)
  }

  if survey.is_empty() { return Cadence { unit, usual: 0, jitter_width: 0 } }

  survey.sort()
  (short, long) = (survey[survey.size / 4], survey[survey.size * 3 / 4])
  jitter = (max(short, long) - min(short, long)) / 2
  Cadence { unit, usual: survey[survey.size / 2], jitter_width: jitter.bit_width() }
}

fn unit_of(samples: [Sample]) -> Unit {
  proved require times_are_in_order(samples)
  claim result > 0 and every i in 1..samples.size { gap_before(samples, i) % result == 0 }

  var unit = u64(0)
  for i in 1..samples.size {
    invariant every k in 1..i {
      if unit == 0 { gap_before(samples, k) == 0 } else { gap_before(samples, k) % unit == 0 }
    }

    gap = interval(samples[i - 1].time, samples[i].time)
    if unit == 0 or gap % unit != 0 { unit = gcd(unit, gap) }
  }

  max(unit, 1)
}

// std's doesn't claim that its result divides both.
fn gcd(a: u64, b: u64) -> u64 {
  claim if result == 0 { a == 0 and b == 0 } else { a % result == 0 and b % result == 0 }

  var x = a, y = b
  while y != 0 {
    invariant every d: u64 {
      if d > 0 and x % d == 0 and y % d == 0 { a % d == 0 and b % d == 0 }
    }

    decreases y

    (x, y) = (y, x % y)
  }

  x
}

fn Cadence.pace(self) -> Pace { Pace { usual: @usual, jitter_width: @jitter_width } }

fn Cadence.put(self, edit writer: Writer) {
  claim writer.symbols() == old writer.symbols() + @symbols()

  writer.put_raw(u64(@unit == millisecond), 1)
  if @unit != millisecond { put_once(edit writer, @unit, 0) }
  put_once(edit writer, @usual, usual_interval_width)
  put_once(edit writer, u64(@jitter_width), 0)
}

fn Cadence.get(edit reader: Reader) -> Cadence fails Malformed {
  spec start = (old reader).cursor()

  claim every sent: Cadence {
    if start.reads(sent.symbols()) {
      succeeds and result == sent and reader.cursor() == start.after(sent.symbols())
    }
  }

  unit = if reader.get_raw(1) == 1 { u64(millisecond) } else { get_once(edit reader, 0) }
  usual = get_once(edit reader, usual_interval_width)
  jitter_width = JitterWidth.of(get_once(edit reader, 0)) else fail Malformed {}
  Cadence { unit: Unit.of(unit) else fail Malformed {}, usual, jitter_width }
}

internal fn put(edit writer: Writer, samples: [Sample], cadence: Cadence) {
  require samples.size > 0
  proved require cadence.suits(samples)
  claim writer.symbols() == old writer.symbols() + symbols(samples, cadence)

  put_once(edit writer, leb128.zigzag(samples[0].time), 0)
  cadence.put(edit writer)

  var pace = cadence.pace(), marks = Marks()
  for i in 0..samples.size {
    invariant writer.symbols() + beats_from(i, samples, cadence.unit, pace, marks)
      == old writer.symbols() + symbols(samples, cadence)

    if i > 0 {
      pace.put(edit writer, interval(samples[i - 1].time, samples[i].time) / cadence.unit)
    }

    marks.put(edit writer, beat_at(samples, i), is_end: i == 0 or i == samples.size - 1)
  }
}

pub fn get(edit reader: Reader, count: Size) -> List<Beat> fails Malformed {
  spec start = (old reader).cursor()

  claim if succeeds { result.size == count }
  claim every sent: List<Sample> {
    every cadence: Cadence {
      if sent.size == count > 0 and cadence.suits(sent) and start.reads(symbols(sent, cadence)) {
        succeeds
          and are_beats_of(result, sent)
          and reader.cursor() == start.after(symbols(sent, cadence))
      }
    }
  }

  first_time = leb128.from_zigzag(get_once(edit reader, 0))
  cadence = Cadence.get(edit reader)
  get_beats(edit reader, count, first_time, cadence)
}

fn get_beats(edit reader: Reader, count: Size, first_time: Int, cadence: Cadence) -> List<Beat>
    fails Malformed {
  spec start = (old reader).cursor()

  claim if succeeds { result.size == count }
  claim every sent: List<Sample> {
    if sent.size == count > 0
        and sent[0].time == first_time
        and cadence.suits(sent)
        and start.reads(beats_from(0, sent, cadence.unit, cadence.pace(), Marks {})) {
      succeeds
        and are_beats_of(result, sent)
        and reader.cursor()
          == start.after(beats_from(0, sent, cadence.unit, cadence.pace(), Marks {}))
    }
  }

  // The list grows as it's read, so that a false count can't reserve memory.
  var time = first_time, pace = cadence.pace(), marks = Marks(), beats = List<Beat>()
  for i in 0..count {
    invariant beats.size == i
    invariant every sent: List<Sample> {
      if sent.size == count > 0
          and sent[0].time == first_time
          and cadence.suits(sent)
          and start.reads(beats_from(0, sent, cadence.unit, cadence.pace(), Marks {})) {
        time == sent[max(i - 1, 0)].time
          and (every k in 0..i { beats[k] == beat_of(sent, k) })
          and reader.cursor().reads(beats_from(i, sent, cadence.unit, pace, marks))
          and reader.cursor().after(beats_from(i, sent, cadence.unit, pace, marks))
            == start.after(beats_from(0, sent, cadence.unit, cadence.pace(), Marks {}))
      }
    }

    if i > 0 {
      elapsed = pace.get(edit reader).checked_mul(cadence.unit) else fail Malformed {}
      time = Int.of(i128(time) + i128(elapsed)) else fail Malformed {}
    }

    beats.push(marks.get(edit reader, time, is_end: i == 0 or i == count - 1))
  }

  beats
}

// Any two times are less than 2^64 apart.
fn interval(from: Int, to: Int) -> u64 {
  proved require from <= to
  claim result == to - from

  u64.wrap(to -% from)
}

type Unit = u64 where it > 0
type JitterWidth = Int where 0 <= it < 64
type Difference = i128 where -(1 << 64) <= it <= 1 << 64
type Deviation = usual | longer | shorter

type Pace {
  usual: u64,
  jitter_width: JitterWidth,
  last: Deviation = :usual,
  before_last: Deviation = :usual,
  has_skipped: Bool = false,
  is_skip_after: [Odds; 2] = [Odds(5, 8), Odds(30)],
  skips: Magnitudes = Magnitudes(55),
  is_unusual: [Odds; 9] = [Odds(50, 2); 9],
  is_longer: [Odds; 9] = [Odds(50, 2); 9],
  excess: [Magnitudes; 2] = [Magnitudes(25), Magnitudes(45)],
}

fn Pace.context(self) -> Int { Int(@last) * 3 + Int(@before_last) }

fn Pace.record(edit self, deviation: Deviation) {
  @before_last = @last
  @last = deviation
}

// An interval is one frame, unless it's more than one and a half.
fn Pace.frames_in(self, units: u64) -> u64 {
  claim result >= 1 and -@usual <= units - result * @usual <= units

  if @usual == 0 or units <= @usual or units - @usual <= @usual / 2 { return 1 }
  u64((i128(units) + i128(@usual / 2)) / i128(@usual))
}

fn Pace.put(edit self, edit writer: Writer, units: u64) {
  claim writer.symbols() == old writer.symbols() + (old self).symbols(units)
  claim self == (old self).after(units)

  frames = @frames_in(units)
  writer.put(edit @is_skip_after[Int(@has_skipped)], frames > 1)
  @has_skipped = frames > 1
  if frames > 1 { @skips.put(edit writer, frames - 2) }
  @put_difference(edit writer, i128(units) - i128(frames) * i128(@usual))
}

fn Pace.get(edit self, edit reader: Reader) -> u64 fails Malformed {
  spec start = (old reader).cursor()

  claim every sent: u64 {
    if start.reads((old self).symbols(sent)) {
      succeeds
        and result == sent
        and self == (old self).after(sent)
        and reader.cursor() == start.after((old self).symbols(sent))
    }
  }

  prove every sent: u64 {
    if start.reads(@symbols(sent)) {
      start.reads(choice_symbol(@is_skip_after[Int(@has_skipped)], @frames_in(sent) > 1))
    }
  }

  @has_skipped = reader.get(edit @is_skip_after[Int(@has_skipped)])

  var whole = i128(@usual)
  if @has_skipped {
    extra = @skips.get(edit reader).checked_mul(@usual) else fail Malformed {}
    whole = 2 * i128(@usual) + i128(extra)
  }

  prove every sent: u64 {
    if start.reads((old self).symbols(sent)) {
      self == (old self).after_frames(@frames_in(sent))
        and whole == @frames_in(sent) * @usual
        and reader.cursor().reads(@difference_symbols((old self).difference(sent)))
        and reader.cursor().after(@difference_symbols((old self).difference(sent)))
          == start.after((old self).symbols(sent))
    }
  }

  u64.of(whole + @get_difference(edit reader)) else fail Malformed {}
}

fn Pace.put_difference(edit self, edit writer: Writer, difference: Difference) {
  claim writer.symbols() == old writer.symbols() + (old self).difference_symbols(difference)
  claim self == (old self).after_difference(difference)

  context = @context()
  writer.put(edit @is_unusual[context], difference != 0)
  if difference == 0 { return @record(:usual) }

  is_longer = difference > 0
  writer.put(edit @is_longer[context], is_longer)
  size = if is_longer { difference } else { -difference }
  @excess[Int(@has_skipped)].put(edit writer, u64(size - 1), @jitter_width)
  @record(if is_longer { :longer } else { :shorter })
}

fn Pace.get_difference(edit self, edit reader: Reader) -> Difference fails Malformed {
  spec start = (old reader).cursor()

  claim every sent: Difference {
    if start.reads((old self).difference_symbols(sent)) {
      succeeds
        and result == sent
        and self == (old self).after_difference(sent)
        and reader.cursor() == start.after((old self).difference_symbols(sent))
    }
  }

  context = @context()
  if not reader.get(edit @is_unusual[context]) {
    @record(:usual)
    return 0
  }

  is_longer = reader.get(edit @is_longer[context])
  size = i128(@excess[Int(@has_skipped)].get(edit reader, @jitter_width)) + 1
  @record(if is_longer { :longer } else { :shorter })
  if is_longer { size } else { -size }
}

// A trial often starts and ends with a click, and a click is usually where the pointer already was.
type Marks {
  was_rest: Bool = false,
  is_click: Odds = Odds(1, 40),
  is_click_at_end: Odds = Odds(60),
  is_click_at_rest: Odds = Odds(75),
  is_rest_after: [Odds; 2] = [Odds(3, 8), Odds(75)],
}

fn Marks.new() -> Marks { Marks {} }

fn Marks.click_odds(self, is_end: Bool) -> edit Odds {
  if is_end { @is_click_at_end } else { @is_click }
}

fn Marks.rest_odds(self, is_click: Bool) -> edit Odds {
  if is_click { @is_click_at_rest } else { @is_rest_after[Int(@was_rest)] }
}

fn Marks.put(edit self, edit writer: Writer, beat: Beat, is_end: Bool) {
  claim writer.symbols() == old writer.symbols() + (old self).symbols(beat, is_end)
  claim self == (old self).after(beat, is_end)

  writer.put(edit @click_odds(is_end), beat.is_click)
  writer.put(edit @rest_odds(beat.is_click), beat.is_rest)
  @was_rest = beat.is_rest
}

fn Marks.get(edit self, edit reader: Reader, time: Int, is_end: Bool) -> Beat fails Malformed {
  spec start = (old reader).cursor()

  claim every sent: Beat {
    if start.reads((old self).symbols(sent, is_end)) {
      succeeds
        and result == Beat { ..sent, time }
        and self == (old self).after(sent, is_end)
        and reader.cursor() == start.after((old self).symbols(sent, is_end))
    }
  }

  is_click = reader.get(edit @click_odds(is_end))
  is_rest = reader.get(edit @rest_odds(is_click))
  @was_rest = is_rest
  Beat { time, is_click, is_rest }
}
