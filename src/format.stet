// The layout of a stored trial:
//
//   1 byte    the format's version
//   ...       one range-coded stream (range_coder.stet), which holds
//               the number of samples and the error limit, and unless there are no samples,
//               the times, clicks and rests (timeline.stet),
//               the first position,
//               and each segment (segment.stet): whether it's the last, and if not how many
//               moves it has, then its momentum, its reaches and its corrections
//   4 bytes   the CRC-32 of all the rest, low byte first
//
// The odds and rounding rules in those modules are part of the format. A change to any of them
// needs a new version.

import crc
import leb128
import ./corrections { Grid, Step }
import ./numbers { get_once, put_once }
import ./range_coder { Malformed, Reader, Sink, Writer }
import ./reach { Reach, can_be_stored }
import ./segment { Plan, Segment }
import ./timeline
import ./trace { Point, Sample }

const version = 1
const checksum_size = 4

const usual_count_width = 7
const usual_limit_width = 2
const usual_position_width = 11

// A fitted movement. It carries the pointer by (across, down) between `start` and
// `start + duration`, which are in microseconds on the samples' clock.
pub data Movement { start: F64, duration: F64, across: Int, down: Int }

// A restored trial. The movements are in order of their peaks, within each few seconds.
pub data Trial { samples: List<Sample>, movements: List<Movement>, error_limit: u16 }

pub type DecodeError = damaged | unknown_version(u8) | too_many_samples(u64)

pub DecodeError is Shown {
  fn text(self) -> Text {
    match self {
      :damaged => "the trial is damaged or incomplete"
      :unknown_version(found) => "the trial has format version {found}, and this reads {version}"
      :too_many_samples(count) => "the trial has {count} samples, which is more than max_samples"
    }
  }
}

// The times have to be in order, and the segments have to be the samples'. The result meets their
// tolerance whatever the plans are.
pub fn write(samples: [Sample], error_limit: u16, segments: [Segment], plans: [Plan]) -> List<u8> {
  require plans.size == segments.size
  proved require timeline.is_in_order(samples), every plan in plans { can_be_stored(plan.reaches) }

  var writer = Writer()
  put_body(edit writer, samples, error_limit, segments, plans)
  seal(writer.finish())
}

fn put_body(
  edit writer: Writer,
  samples: [Sample],
  error_limit: u16,
  segments: [Segment],
  plans: [Plan],
) {
  require plans.size == segments.size
  proved require timeline.is_in_order(samples), every plan in plans { can_be_stored(plan.reaches) }

  put_once(edit writer, u64(samples.size), usual_count_width)
  put_once(edit writer, error_limit, usual_limit_width)
  if samples.size > 0 {
    timeline.put(edit writer, samples, timeline.Cadence.of(samples))
    put_once(edit writer, leb128.zigzag(samples[0].x), usual_position_width)
    put_once(edit writer, leb128.zigzag(samples[0].y), usual_position_width)
  }

  for i, next in segments {
    is_last = i == segments.size - 1
    writer.put_raw(u64(is_last), 1)
    if not is_last {
      put_once(edit writer, u64(next.targets.size - 1), usual_count_width)
    }

    next.put(edit writer, plans[i])
  }
}

fn seal(body: [u8]) -> List<u8> {
  var bytes: List<u8> = [version]
  bytes.extend(body)
  bytes.put_le32(crc.crc32(0, bytes))
  bytes
}

pub fn read(bytes: [u8], max_samples: Size) -> Trial fails DecodeError {
  claim if succeeds { result.samples.size <= max_samples }

  if bytes.size <= checksum_size { fail :damaged }
  end = bytes.size - checksum_size
  if bytes.load_le32(end) != crc.crc32(0, bytes[..end]) { fail :damaged }
  if bytes[0] != version { fail :unknown_version(bytes[0]) }

  read_body(bytes[1..end], max_samples) catch Malformed(_) { fail DecodeError.damaged }
}

fn read_body(body: [u8], max_samples: Size) -> Trial {
  var reader = Reader(body)
  count = get_once(edit reader, usual_count_width)
  if count > u64(max_samples) { fail DecodeError.too_many_samples(count) }
  error_limit = u16.of(get_once(edit reader, usual_limit_width)) else fail Malformed {}

  var trial = Trial { samples: [], movements: [], error_limit }
  if count > 0 { read_samples(edit reader, Size(count), edit trial) }
  if not reader.is_finished() { fail Malformed {} }
  trial
}

fn read_samples(edit reader: Reader, count: Size, edit trial: Trial) fails Malformed {
  claim if succeeds { trial.samples.size == old trial.samples.size + count }

  beats = timeline.get(edit reader, count)
  stops = segment.stops_in(beats)
  grid = Grid.for_limit(trial.error_limit)

  var points: List<Point> = [Point { x: get_position(edit reader), y: get_position(edit reader) }]
  while points.size < stops.size {
    origin = points.size - 1
    size = get_segment_size(edit reader, stops.size - points.size)
    (reaches, moves) =
      segment.get(edit reader, points[origin], stops[origin..origin + size + 1], grid)
    for reach in reaches {
      trial.movements.push(movement(reach, stops[origin + 1].time, grid.step()))
    }

    points.extend(moves)
  }

  trial.samples.reserve(beats.size)
  var stop = 0
  for i, beat in beats {
    if stop + 1 < stops.size and stops[stop + 1].sample == i { stop += 1 }
    Point { x, y } = points[stop]
    trial.samples.push(Sample { time: beat.time, x, y, is_click: beat.is_click })
  }
}

fn get_position(edit reader: Reader) -> i32 fails Malformed {
  i32.of(leb128.from_zigzag(get_once(edit reader, usual_position_width))) else fail Malformed {}
}

fn get_segment_size(edit reader: Reader, moves_left: Size) -> Size fails Malformed {
  require moves_left >= 1
  claim if succeeds { 1 <= result <= moves_left }

  if reader.get_raw(1) == 1 { return moves_left }
  extra = get_once(edit reader, usual_count_width)
  if extra >= u64(moves_left - 1) { fail Malformed {} }
  Int(extra) + 1
}

fn movement(reach: Reach, segment_time: Int, step: Step) -> Movement {
  Movement {
    start: F64(segment_time) + reach.start(),
    duration: F64(reach.duration),
    across: reach.steps_x * step,
    down: reach.steps_y * step,
  }
}
