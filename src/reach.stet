// A reach is a straight movement that speeds up and slows down as smoothly as one can (minimum
// jerk). Reaches that overlap in time add up, which bends the path.
//
// Its distance is rounded to the grid. Its timing is rounded more finely the farther it goes,
// because a fast pointer shows a small error in time as a large one in position.

import ./corrections { Shift, Step }
import ./numbers { Magnitudes, Width, get_bits, get_once, put_bits, put_once }
import ./range_coder { Malformed, Odds, Reader, Sink }

part layout/reach

// This bounds the work that each sample takes to decode.
pub const max_reaches = 64

// Times are in microseconds from the segment's first target. Durations go from 16 ms to 8 s.
const first_octave = 14
const last_octave = 22
const earliest_middle = -(1 << 17)
const latest_middle = 1 << 23

// The gap between two reaches is usually about 2^18 microseconds.
const usual_gap_width = 18
const max_distance_width = 32

type Octave = Int where first_octave <= it <= last_octave
type Grain = Int where 2 <= it <= last_octave
type DistanceWidth = Int where 1 <= it <= max_distance_width
type Distance = Int where -(1 << max_distance_width) <= it <= 1 << max_distance_width
type Middle = Int where earliest_middle <= it <= latest_middle
type Length = Int where 1 << first_octave <= it < 2 << last_octave

// `width` is how many bits the distances are stored in, apart from their signs.
pub type Reach {
  pub readonly middle: Middle,
  pub readonly duration: Length,
  pub readonly steps_x: Distance,
  pub readonly steps_y: Distance,
  width: DistanceWidth,
}
  // Storing it loses nothing.
  claim fits_in(@steps_x, @width) and fits_in(@steps_y, @width)
  claim is_rounded(@duration, duration_grain(octave_of(@duration), @width))
  claim is_rounded(@middle, middle_grain(octave_of(@duration), @width))

// What a segment can store.
pub spec fn can_be_stored(reaches: [Reach]) -> Bool {
  reaches.size <= max_reaches
    and every i in 1..reaches.size { reaches[i - 1].middle <= reaches[i].middle }
}

// The share of its distance that a reach has covered at a phase from 0 to 1.
pub inline fn progress(phase: F64) -> F64 {
  u = if phase < 0.0 { 0.0 } else if phase > 1.0 { 1.0 } else { phase }
  u * u * u * (10.0 + u * (6.0 * u - 15.0))
}

pub fn Reach.start(self) -> F64 { F64(@middle) - F64(@duration) / 2.0 }

// Returns the nearest reach that can be stored, or none if it would go nowhere or is out of range.
// The distances are in steps of the grid.
pub fn Reach.rounded(middle: F64, duration: F64, across: F64, down: F64) -> Reach? {
  farthest = (1 << max_distance_width) - 1
  steps_x = try across.round().to_int(-farthest, farthest)
  steps_y = try down.round().to_int(-farthest, farthest)
  if steps_x == 0 and steps_y == 0 { return none }

  width = max(steps_x.abs(), steps_y.abs()).bit_width()
  rough = try duration.round().to_int(1 << first_octave, 1 << last_octave)
  stored_duration = nearest_multiple(rough, duration_grain(octave_of(rough), width))
  grain = middle_grain(octave_of(stored_duration), width)
  rough_middle = try middle.round().to_int(earliest_middle, latest_middle)
  stored_middle = try Middle.of(nearest_multiple(rough_middle, grain))
  Reach { middle: stored_middle, duration: stored_duration, steps_x, steps_y, width }
}

inline fn nearest_multiple(value: Int, grain: Grain) -> Int {
  ((value + (1 << grain) / 2) >> grain) << grain
}

fn octave_of(duration: Length) -> Octave { duration.bit_width() - 1 }

// A time is a multiple of 2^grain.
fn middle_grain(octave: Octave, width: DistanceWidth) -> Grain { octave - (width - 1).clamp(2, 12) }

fn Reach.grain(self) -> Grain { middle_grain(octave_of(@duration), @width) }

fn gap_width(grain: Grain) -> Width { max(usual_gap_width - grain, 0) }

// An error in the duration moves the pointer about a quarter as far as one in the middle does.
fn duration_grain(octave: Octave, width: DistanceWidth) -> Grain { middle_grain(octave, width) + 1 }

// Returns how far the reaches move between each time and the next. It uses only arithmetic that
// IEEE 754 defines exactly, so that every machine restores the same positions.
pub simd fn shifts(reaches: [Reach], times: [F64], step: Step) -> List<Shift> {
  require times.size > 0
  claim result.size == times.size - 1

  var xs = List.filled(times.size, 0.0), ys = List.filled(times.size, 0.0)
  for reach in reaches {
    start = reach.start()
    rate = 1.0 / F64(reach.duration)
    across = F64(reach.steps_x * step)
    down = F64(reach.steps_y * step)
    for i in 0..times.size {
      share = progress((times[i] - start) * rate)
      xs[i] += across * share
      ys[i] += down * share
    }
  }

  List.filled_by(times.size - 1, i => Shift {
    x: between(xs[i], xs[i + 1]),
    y: between(ys[i], ys[i + 1]),
  })
}

// Positions are rounded before they're subtracted, so that errors don't add up. A shift is only a
// prediction, so the format caps it.
inline fn between(from: F64, to: F64) -> i32 {
  i32(
    (to.round_half_even() - from.round_half_even()).to_int_clamped(i32.min_value(), i32.max_value())
  )
}

internal fn put(edit sink: any Sink, reaches: [Reach]) {
  proved require can_be_stored(reaches)
  claim sink.symbols() == old sink.symbols() + symbols(reaches)

  var model = Model {}
  for i, reach in reaches {
    invariant model.last_middle == if i == 0 { earliest_middle } else { reaches[i - 1].middle }
    invariant sink.symbols() + reaches_from(i, reaches, model)
      == old sink.symbols() + symbols(reaches)

    sink.put(edit model.has_another, true)
    model.put(edit sink, reach)
  }

  sink.put(edit model.has_another, false)
}

pub fn get(edit reader: Reader) -> List<Reach> fails Malformed {
  spec start = (old reader).cursor()

  claim every sent: List<Reach> {
    if can_be_stored(sent) and start.reads(symbols(sent)) {
      succeeds and result == sent and reader.cursor() == start.after(symbols(sent))
    }
  }

  var model = Model {}, reaches = List<Reach>()
  loop {
    spec done = reaches.size

    invariant model.last_middle
      == if done == 0 { earliest_middle } else { reaches[done - 1].middle }
    invariant every sent: List<Reach> {
      if can_be_stored(sent) and start.reads(symbols(sent)) {
        done <= sent.size
          and (every k in 0..done { reaches[k] == sent[k] })
          and reader.cursor().reads(reaches_from(done, sent, model))
          and reader.cursor().after(reaches_from(done, sent, model)) == start.after(symbols(sent))
      }
    }

    spec before = model
    has_another = reader.get(edit model.has_another)
    prove every sent: List<Reach> {
      if can_be_stored(sent) and start.reads(symbols(sent)) {
        has_another == (done < sent.size)
          and model == Model { ..before, has_another: before.has_another.after(has_another) }
          and if has_another {
            model.last_middle <= sent[done].middle
              and reader.cursor().reads(model.symbols(sent[done]))
              and reader.cursor()
                .after(model.symbols(sent[done]))
                .reads(reaches_from(done + 1, sent, model.after(sent[done])))
              and reader.cursor()
                  .after(model.symbols(sent[done]))
                  .after(reaches_from(done + 1, sent, model.after(sent[done])))
                == start.after(symbols(sent))
          } else {
            reader.cursor() == start.after(symbols(sent)) and reaches == sent
          }
      }
    }

    if not has_another { return reaches }
    if reaches.size >= max_reaches { fail Malformed {} }
    reaches.push(model.get(edit reader))
  }
}

type Model {
  has_another: Odds = Odds(70, 8),
  octaves: Magnitudes = Magnitudes(25),
  gaps: Magnitudes = Magnitudes(45),
  last_middle: Middle = earliest_middle,
}

fn Model.put(edit self, edit sink: any Sink, reach: Reach) {
  proved require @last_middle <= reach.middle
  claim sink.symbols() == old sink.symbols() + (old self).symbols(reach)
  claim self == (old self).after(reach) and @last_middle == reach.middle

  width = reach.width
  put_once(edit sink, u64(width - 1), 3)
  put_distance(edit sink, reach.steps_x, width)
  put_distance(edit sink, reach.steps_y, width)

  octave = octave_of(reach.duration)
  @octaves.put(edit sink, rank_of(octave), 1)
  fine = duration_grain(octave, width)
  put_bits(edit sink, u64(reach.duration >> fine), octave - fine)

  grain = reach.grain()
  gap = u64.wrap((reach.middle >> grain) - (@last_middle >> grain))

  // The reaches are in order, so that didn't wrap.
  prove gap == (old self).gap_to(reach)
  @gaps.put(edit sink, gap, gap_width(grain))
  @last_middle = reach.middle
}

fn Model.get(edit self, edit reader: Reader) -> Reach fails Malformed {
  spec start = (old reader).cursor()

  claim if succeeds { @last_middle == result.middle }
  claim every sent: Reach {
    if old @last_middle <= sent.middle and start.reads((old self).symbols(sent)) {
      succeeds
        and result == sent
        and self == (old self).after(sent)
        and reader.cursor() == start.after((old self).symbols(sent))
    }
  }

  width = DistanceWidth.of(i128(get_once(edit reader, 3)) + 1) else fail Malformed {}
  steps_x = get_distance(edit reader, width)
  steps_y = get_distance(edit reader, width)

  rank = @octaves.get(edit reader, 1)
  if rank >= octaves_by_use.size { fail Malformed {} }
  octave = octaves_by_use[Int(rank)]
  duration = get_duration(edit reader, octave, width)

  grain = middle_grain(octave, width)
  gap = u32.of(@gaps.get(edit reader, gap_width(grain))) else fail Malformed {}
  @last_middle = Middle.of(((@last_middle >> grain) + gap) << grain) else fail Malformed {}
  Reach { middle: @last_middle, duration, steps_x, steps_y, width }
}

fn put_distance(edit sink: any Sink, steps: Distance, width: DistanceWidth) {
  proved require fits_in(steps, width)
  claim sink.symbols() == old sink.symbols() + steps_symbols(steps, width)

  // Nothing wraps here, or the claim would be false.
  put_bits(edit sink, u64.wrap(steps + (1 << width)), width + 1)
}

fn get_distance(edit reader: Reader, width: DistanceWidth) -> Distance fails Malformed {
  spec start = (old reader).cursor()

  claim if succeeds { -(1 << width) <= result < 1 << width }
  claim every sent: Distance {
    if fits_in(sent, width) and start.reads(steps_symbols(sent, width)) {
      succeeds and result == sent and reader.cursor() == start.after(steps_symbols(sent, width))
    }
  }

  Distance.of(i128(get_bits(edit reader, width + 1)) - (1 << width)) else fail Malformed {}
}

fn get_duration(edit reader: Reader, octave: Octave, width: DistanceWidth) -> Length
    fails Malformed {
  spec start = (old reader).cursor()

  claim if succeeds {
    octave_of(result) == octave and is_rounded(result, duration_grain(octave, width))
  }

  claim every sent: Length {
    if octave_of(sent) == octave
        and is_rounded(sent, duration_grain(octave, width))
        and start.reads(duration_symbols(sent, width)) {
      succeeds and result == sent and reader.cursor() == start.after(duration_symbols(sent, width))
    }
  }

  fine = duration_grain(octave, width)
  (1 << octave) + (Int(get_bits(edit reader, octave - fine)) << fine)
}

// Most reaches take between an eighth of a second and a second.
const octaves_by_use: [Octave; 9] = [18, 17, 19, 16, 20, 15, 21, 14, 22]
const octave_ranks: [u8; 9] = [7, 5, 3, 1, 0, 2, 4, 6, 8]

fn rank_of(octave: Octave) -> u64 {
  claim result < octaves_by_use.size and octaves_by_use[Int(result)] == octave

  octave_ranks[octave - first_octave]
}
