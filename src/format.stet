// The layout of a stored trial:
//
//   1 byte    the format's version, which is 2 if the trial has a turn size, and otherwise 1
//   ...       one range-coded stream (range_coder.stet), which holds
//               the number of samples and the error limit,
//               in version 2, the turn size less 1,
//               and unless there are no samples, the times, clicks and rests (timeline.stet),
//               the first position,
//               and each segment (segment.stet): whether it's the last, and if not how many
//               stays it has, then its momentum, its reaches and its corrections
//   4 bytes   the CRC-32 of all the rest, low byte first
//
// The odds and rounding rules in those modules are part of the format. A change to any of them
// needs a new version. layout/ lists each module's symbols exactly, for the proof that they read
// back.

import crc
import leb128
import ./aims { Aims, is_kept }
import ./corrections { Grid, Step }
import ./numbers { get_once, put_once }
import ./range_coder { Malformed, Reader, Writer, spells }
import ./reach { Reach, can_be_stored }
import ./segment { Piece, Plan, Segment, is_at }
import ./settings { Settings }
import ./stays { Stay, stays_for, stays_in }
import ./timeline { Beat, Cadence, beats_of }
import ./trace { Point, Sample }

part layout/format

const plain_version = 1
const turns_version = 2
const checksum_size = 4

const usual_count_width = 7
const usual_limit_width = 2
const usual_turn_width = 4
const usual_position_width = 11

// A fitted movement. It carries the pointer by (across, down) between `start` and
// `start + duration`, which are in microseconds on the samples' clock.
//
// A long trace is fitted in pieces, and a movement only carries the pointer inside its own. The
// cuts are the times at which that piece meets the one before it and the one after it, if there is
// one.
pub data Movement {
  start: F64,
  duration: F64,
  across: Int,
  down: Int,
  cut_before: Int? = none,
  cut_after: Int? = none,
}

// A restored trial. The movements are in order of their peaks, within each few seconds.
//
// `is_rest` says, for each sample, whether it was recorded at the same position as the one before
// it. Measure hesitations by that, since a slow pointer can be restored as still.
//
// The samples have the original's turns at `turn_size` and every larger size, unless it's 0.
pub data Trial {
  samples: List<Sample>,
  movements: List<Movement>,
  error_limit: u16,
  is_rest: List<Bool>,
  turn_size: u16 = 0,
}

pub type DecodeError = damaged | unknown_version(u8) | too_many_samples(u64)

pub DecodeError is Shown {
  fn text(self) -> Text {
    match self {
      :damaged => "the trial is damaged or incomplete"
      :unknown_version(found) =>
        "the trial has format version {found}, and this reads up to {turns_version}"
      :too_many_samples(count) => "the trial has {count} samples, which is more than max_samples"
    }
  }
}

// A trial that's ready to be written, with a plan for each segment.
pub data Contents {
  samples: [Sample],
  settings: Settings,
  aims: Aims,
  cadence: Cadence,
  segments: List<Segment>,
  plans: List<Plan>,
} where aims.samples.size == samples.size and plans.size == segments.size

// The result meets the settings whatever the plans are.
internal fn write(contents: Contents) -> List<u8> {
  proved require contents.is_consistent()
  claim stores(result, contents)

  var writer = Writer()
  put_body(edit writer, contents)
  seal(writer.finish(), version_for(contents.settings.turn_size))
}

fn version_for(turn_size: u16) -> u8 {
  if turn_size == 0 { plain_version } else { turns_version }
}

fn put_body(edit writer: Writer, contents: Contents) {
  proved require contents.is_consistent()
  claim writer.symbols() == old writer.symbols() + contents.symbols()

  samples = contents.samples
  put_once(edit writer, u64(samples.size), usual_count_width)
  put_once(edit writer, contents.settings.error_limit, usual_limit_width)
  put_turn_size(edit writer, contents.settings.turn_size)
  if samples.size == 0 { return }

  timeline.put(edit writer, samples, contents.cadence)
  put_once(edit writer, leb128.zigzag(contents.aims.samples[0].x), usual_position_width)
  put_once(edit writer, leb128.zigzag(contents.aims.samples[0].y), usual_position_width)
  for i, next in contents.segments {
    invariant writer.symbols() + contents.segments_from(i)
      == old writer.symbols() + contents.symbols()

    is_last = i == contents.segments.size - 1
    writer.put_raw(u64(is_last), 1)
    if not is_last {
      put_once(edit writer, u64(next.targets.size - 1), usual_count_width)
    }

    next.put(edit writer, contents.plans[i])
  }
}

fn put_turn_size(edit writer: Writer, turn_size: u16) {
  claim writer.symbols() == old writer.symbols() + turn_size_symbols(turn_size)

  if turn_size > 0 { put_once(edit writer, turn_size - 1, usual_turn_width) }
}

fn seal(body: [u8], version: u8) -> List<u8> {
  require version == plain_version or version == turns_version
  claim is_sealed(result)
    and result[0] == version
    and result[1..result.size - checksum_size] == body

  var bytes: List<u8> = [version]
  bytes.extend(body)
  bytes.put_le32(crc.crc32(0, bytes))
  bytes
}

pub fn read(bytes: [u8], max_samples: Size) -> Trial fails DecodeError {
  claim if succeeds { result.samples.size <= max_samples and is_sealed(bytes) }
  claim every sent: Contents {
    if stores(bytes, sent) and sent.samples.size <= max_samples {
      succeeds and sent.is_restored_by(result)
    }
  }

  if bytes.size <= checksum_size { fail :damaged }
  end = bytes.size - checksum_size
  if bytes.load_le32(end) != crc.crc32(0, bytes[..end]) { fail :damaged }
  version = bytes[0]
  if version != plain_version and version != turns_version { fail :unknown_version(version) }

  read_body(bytes[1..end], version, max_samples) catch Malformed(_) { fail DecodeError.damaged }
}

fn read_body(body: [u8], version: u8, max_samples: Size) -> Trial {
  claim if succeeds { result.samples.size <= max_samples }
  claim every sent: Contents {
    if body.size > 0
        and sent.is_consistent()
        and version == version_for(sent.settings.turn_size)
        and spells(body, sent.symbols())
        and sent.samples.size <= max_samples {
      succeeds and sent.is_restored_by(result)
    }
  }

  var reader = Reader(body)
  count = get_once(edit reader, usual_count_width)
  if count > u64(max_samples) { fail DecodeError.too_many_samples(count) }
  error_limit = u16.of(get_once(edit reader, usual_limit_width)) else fail Malformed {}
  turn_size = get_turn_size(edit reader, version)

  trial = read_samples(edit reader, Size(count), error_limit, turn_size)
  if not reader.is_finished() { fail Malformed {} }
  trial
}

fn get_turn_size(edit reader: Reader, version: u8) -> u16 fails Malformed {
  spec start = (old reader).cursor()

  claim every sent: u16 {
    if version == version_for(sent) and start.reads(turn_size_symbols(sent)) {
      succeeds and result == sent and reader.cursor() == start.after(turn_size_symbols(sent))
    }
  }

  if version == plain_version { return 0 }
  u16.of(i128(get_once(edit reader, usual_turn_width)) + 1) else fail Malformed {}
}

fn read_samples(edit reader: Reader, count: Size, error_limit: u16, turn_size: u16) -> Trial
    fails Malformed {
  spec start = (old reader).cursor()

  claim if succeeds { result.samples.size == count }
  claim every sent: Contents {
    if sent.is_consistent()
        and sent.samples.size == count
        and sent.settings.error_limit == error_limit
        and sent.settings.turn_size == turn_size
        and start.reads(sent.sample_symbols()) {
      succeeds
        and sent.is_restored_by(result)
        and reader.cursor() == start.after(sent.sample_symbols())
    }
  }

  if count == 0 {
    return Trial { samples: [], movements: [], error_limit, is_rest: [], turn_size }
  }

  beats = timeline.get(edit reader, count)
  stays = stays_in(beats)
  first = Point { x: get_position(edit reader), y: get_position(edit reader) }
  prove every sent: Contents {
    if sent.is_consistent() and sent.samples.size == count and start.reads(sent.sample_symbols()) {
      beats == beats_of(sent.samples)
        and stays == sent.stays()
        and is_at(first, stays[0], sent.aims.samples)
        and reader.cursor().reads(sent.segments_from(0))
        and reader.cursor().after(sent.segments_from(0)) == start.after(sent.sample_symbols())
    }
  }

  (points, movements) = read_segments(edit reader, first, stays, Grid.for_limit(error_limit))
  is_rest = beats.map(beat => beat.is_rest)
  Trial { samples: fill_in(beats, stays, points), movements, error_limit, is_rest, turn_size }
}

// Returns a point for each stay, and the movements.
fn read_segments(
  edit reader: Reader,
  first: Point,
  stays: [Stay],
  grid: Grid,
) -> (List<Point>, List<Movement>) fails Malformed {
  require stays.size > 0
  spec start = (old reader).cursor()

  claim if succeeds { result.0.size == stays.size }
  claim every sent: Contents {
    if sent.begins_with(first, stays, grid) and start.reads(sent.segments_from(0)) {
      succeeds
        and (every k in 0..stays.size { sent.allows(k, result.0[k]) })
        and identical(result.1, sent.movements(sent.segments.size))
        and reader.cursor() == start.after(sent.segments_from(0))
    }
  }

  var points: List<Point> = [first], movements = List<Movement>()
  spec var done = 0
  while points.size < stays.size {
    invariant every sent: Contents {
      if sent.begins_with(first, stays, grid) and start.reads(sent.segments_from(0)) {
        sent.is_read_up_to(done, points, movements)
          and reader.cursor().reads(sent.segments_from(done))
          and reader.cursor().after(sent.segments_from(done)) == start.after(sent.segments_from(0))
      }
    }

    read_segment(edit reader, stays, grid, edit points, edit movements, proof_only(done))
    spec done += 1
  }

  (points, movements)
}

// Reads the segment that starts at the last of the points. `done` have been read before it.
fn read_segment(
  edit reader: Reader,
  stays: [Stay],
  grid: Grid,
  edit points: List<Point>,
  edit movements: List<Movement>,
  done: ProofOnly<Int>,
) fails Malformed {
  require 1 <= points.size < stays.size
  proved require done >= 0
  spec start = (old reader).cursor()

  claim if succeeds { old points.size < points.size <= stays.size }
  claim every sent: Contents {
    if sent.is_over(stays, grid)
        and sent.is_read_up_to(done, old points, old movements)
        and start.reads(sent.segments_from(done)) {
      succeeds
        and sent.is_read_up_to(done + 1, points, movements)
        and reader.cursor().reads(sent.segments_from(done + 1))
        and reader.cursor().after(sent.segments_from(done + 1))
          == start.after(sent.segments_from(done))
    }
  }

  origin = points.size - 1
  prove every sent: Contents {
    if sent.is_over(stays, grid) and sent.is_read_up_to(done, points, movements) {
      done < sent.segments.size
        and origin + sent.segments[done].targets.size < stays.size
        and (origin + sent.segments[done].targets.size + 1 == stays.size)
          == (done == sent.segments.size - 1)
        and sent.segments[done].is_timed_by(
          stays[origin..origin + sent.segments[done].targets.size + 1]
        )
        and sent.segments[done].piece == Piece.of(stays, origin, sent.segments[done].targets.size)
        and sent.segments[done].origin == points[origin]
        and sent.segments[done].tolerance == sent.settings.tolerance()
        and can_be_stored(sent.plans[done].reaches)
    }
  } by {
    next_segment(sent, done)
  }

  size = get_segment_size(edit reader, stays.size - points.size)
  (reaches, restored) =
    segment.get(edit reader, points[origin], stays[origin..origin + size + 1], grid)
  prove every sent: Contents {
    if sent.is_over(stays, grid)
        and sent.is_read_up_to(done, points, movements)
        and start.reads(sent.segments_from(done)) {
      size == sent.segments[done].targets.size
        and reaches == sent.plans[done].reaches
        and (every k in 0..restored.size {
          sent.settings.tolerance().is_met(sent.segments[done].targets[k], restored[k])
        })
        and reader.cursor().reads(sent.segments_from(done + 1))
        and reader.cursor().after(sent.segments_from(done + 1))
          == start.after(sent.segments_from(done))
    }
  }

  added = movements_of(reaches, Piece.of(stays, origin, size), grid.step())
  prove every sent: Contents {
    if sent.is_over(stays, grid)
        and sent.is_read_up_to(done, points, movements)
        and start.reads(sent.segments_from(done)) {
      sent.is_read_up_to(done + 1, points + restored, movements + added)
    }
  } by {
    targets_stand_for_stays(sent, done, restored)
  }

  movements.append(added)
  points.extend(restored)
}

// Gives each beat the point of its stay.
fn fill_in(beats: [Beat], stays: [Stay], points: [Point]) -> List<Sample> {
  require 0 < points.size == stays.size
  proved require stays == stays_for(beats)
  claim result.size == beats.size
  claim every sent: Contents {
    if sent.is_consistent()
        and beats == beats_of(sent.samples)
        and every k in 0..points.size { sent.allows(k, points[k]) } {
      is_kept(sent.samples, result, sent.settings)
    }
  }

  var samples = List<Sample>(), stay = 0
  samples.reserve(beats.size)
  spec var held: [Int] = []
  for i, beat in beats {
    invariant samples.size == i and is_filled_in(samples, beats, stays, points, held)
    invariant stay == if i == 0 { 0 } else { held[i - 1] }

    if stay + 1 < stays.size and stays[stay + 1].sample == i { stay += 1 }
    Point { x, y } = points[stay]
    samples.push(Sample { time: beat.time, x, y, is_click: beat.is_click })
    spec held = held + [stay]
  }

  prove every sent: Contents {
    if sent.is_consistent()
        and beats == beats_of(sent.samples)
        and every k in 0..points.size { sent.allows(k, points[k]) } {
      is_kept(sent.samples, samples, sent.settings)
    }
  } by {
    stays_stand_for_samples(sent, samples, points, held)
  }

  samples
}

fn get_position(edit reader: Reader) -> i32 fails Malformed {
  spec start = (old reader).cursor()

  claim every sent: i32 {
    if start.reads(position_symbols(sent)) {
      succeeds and result == sent and reader.cursor() == start.after(position_symbols(sent))
    }
  }

  i32.of(leb128.from_zigzag(get_once(edit reader, usual_position_width))) else fail Malformed {}
}

fn get_segment_size(edit reader: Reader, stays_left: Size) -> Size fails Malformed {
  require stays_left >= 1
  spec start = (old reader).cursor()

  claim if succeeds { 1 <= result <= stays_left }
  claim every sent: Size {
    every is_last: Bool {
      if 1 <= sent <= stays_left
          and is_last == (sent == stays_left)
          and start.reads(size_symbols(sent, is_last)) {
        succeeds and result == sent and reader.cursor() == start.after(size_symbols(sent, is_last))
      }
    }
  }

  if reader.get_raw(1) == 1 { return stays_left }
  extra = get_once(edit reader, usual_count_width)
  if extra >= u64(stays_left - 1) { fail Malformed {} }
  Int(extra) + 1
}

fn movements_of(reaches: [Reach], piece: Piece, step: Step) -> List<Movement> {
  reaches.map(reach => movement_of(reach, piece, step))
}

pub fn movement_of(reach: Reach, piece: Piece, step: Step) -> Movement {
  claim result.across.abs() < 1 << 49 and result.down.abs() < 1 << 49

  Movement {
    start: F64(piece.start) + reach.start(),
    duration: F64(reach.duration),
    across: reach.steps_x * step,
    down: reach.steps_y * step,
    cut_before: piece.cut_before,
    cut_after: piece.cut_after,
  }
}
