// Codes where the pointer went, as corrections to a prediction.
//
// Each position is predicted from the restored one before it, plus how far the reaches moved in
// between. A prediction that's good enough is left alone. Any other is moved by whole steps of a
// grid, the coarsest that meets the error limit. Where even that won't do, at a click, near
// a turn or at the edge of a region or the screen, the remainder follows and makes it exact.

import ./leeway { Leeway }
import ./numbers { Magnitudes, get_bits, put_bits }
import ./range_coder { Malformed, Odds, Reader, Sink }
import ./trace { Point, Region, are_in_same_regions }

part layout/corrections

// A step is 2 * slack + 1, so every position is within `slack` of a whole number of them.
pub data Spacing { slack: u16 }

pub type Step = Int where 1 <= it < 1 << 17

pub fn Spacing.step(self) -> Step { 2 * Int(@slack) + 1 }

// Returns the whole number of steps that's nearest to a distance.
inline fn Spacing.steps_in(self, distance: Int) -> Int {
  require -max_steps < distance < max_steps
  claim @covers(distance - result * @step()) and result.abs() <= distance.abs()

  steps = (distance.abs() + @slack) / @step()
  if distance < 0 { -steps } else { steps }
}

inline fn Spacing.remainder_width(self) -> Int { (@step() - 1).bit_width() }

pub data Grid { across: Spacing, down: Spacing }

// A cell is as wide as the largest square that fits inside the limit, and then as tall as it can
// be. Answers usually differ from left to right, so that's the axis that stays finer.
pub fn Grid.for_limit(error_limit: u16) -> Grid {
  claim result.across.slack <= result.down.slack

  squared = Int(error_limit) * error_limit
  across = (squared / 2).isqrt()
  down = (squared - across * across).isqrt()
  Grid { across: Spacing { slack: u16(across) }, down: Spacing { slack: u16(down) } }
}

// The unit of a reach's distance, along both axes.
pub fn Grid.step(self) -> Step { @across.step() }

fn Grid.is_lossless(self) -> Bool { @down.slack == 0 }

// How far the reaches moved between two samples.
pub data Shift { x: i32, y: i32 }

// How the motion that the reaches don't explain is expected to go on. At each sample, this drift
// keeps a share of itself and gains a share of the correction, both in sixteenths. It bounces back
// after a tremor, and carries on in a stroke that has no reach.
pub table Momentum | keeps: Int | gains: Int {
  bounce           | 0          | -5
  hold             | 0          | 0
  coast            | 16         | 6
  carry            | 16         | 16
}

// A position to restore. The decoder knows whether it has to be exact, so that isn't coded. It's
// near an edge if the error limit alone could take it across a region's, or out of its leeway.
pub data Target {
  point: Point,
  must_be_exact: Bool,
  is_near_edge: Bool,
  leeway: Leeway = Leeway {},
}

// How far a restored point may be from its target, and the regions whose edges it may not cross.
pub data Tolerance { error_limit: u16, regions: [Region] }

// Returns the position as a point, if it's within the limit and the leeway, and in the same
// regions.
inline fn Tolerance.allowed(self, target: Target, x: Int, y: Int) -> Point? {
  claim if result is some(point) {
    point.x == x and point.y == y and (target.must_be_exact or @is_met(target, point))
  }

  limit = Int(@error_limit)

  // Anything past the limit is too far, so capping it there keeps the squares small with no branch.
  across = min((x - target.point.x).abs(), limit + 1)
  down = min((y - target.point.y).abs(), limit + 1)
  if across * across + down * down > limit * limit { return none }

  point = Point { x: try i32.of(x), y: try i32.of(y) }
  if not target.is_near_edge { return point }
  if not target.leeway.allows(x - target.point.x, y - target.point.y) { return none }
  if not are_in_same_regions(point, target.point, @regions) { return none }
  point
}

internal simd fn put(
  edit sink: any Sink,
  origin: Point,
  targets: [Target],
  shifts: [Shift],
  momentum: Momentum,
  tolerance: Tolerance,
) {
  require shifts.size == targets.size
  spec all = symbols(origin, targets, shifts, momentum, tolerance)

  claim sink.symbols() == old sink.symbols() + all

  var tracker = Tracker(origin, Grid.for_limit(tolerance.error_limit), momentum)
  for i, target in targets {
    invariant tracker.grid() == Grid.for_limit(tolerance.error_limit)
    invariant sink.symbols() + targets_from(i, tracker, targets, shifts, tolerance)
      == old sink.symbols() + all

    correction = tracker.correct(shifts[i], target, tolerance)
    tracker.put(edit sink, shifts[i], target.must_be_exact, correction)
  }
}

// Returns a position for each shift. `must_be_exact` is asked about each one's index.
pub inline fn get(
  edit reader: Reader,
  origin: Point,
  shifts: [Shift],
  momentum: Momentum,
  grid: Grid,
  must_be_exact: fn(Int) -> Bool,
) -> List<Point> fails Malformed {
  spec start = (old reader).cursor()

  claim if succeeds { result.size == shifts.size }
  claim every targets: List<Target> {
    every tolerance: Tolerance {
      if targets.size == shifts.size
          and grid == Grid.for_limit(tolerance.error_limit)
          and (every k in 0..targets.size { must_be_exact(k) == targets[k].must_be_exact })
          and start.reads(symbols(origin, targets, shifts, momentum, tolerance)) {
        succeeds
          and (every k in 0..targets.size { tolerance.is_met(targets[k], result[k]) })
          and reader.cursor() == start.after(symbols(origin, targets, shifts, momentum, tolerance))
      }
    }
  }

  var tracker = Tracker(origin, grid, momentum), points = List<Point>()
  for i, shift in shifts {
    invariant points.size == i and tracker.grid() == grid
    invariant every targets: List<Target> {
      every tolerance: Tolerance {
        if targets.size == shifts.size
            and grid == Grid.for_limit(tolerance.error_limit)
            and (every k in 0..targets.size { must_be_exact(k) == targets[k].must_be_exact })
            and start.reads(symbols(origin, targets, shifts, momentum, tolerance)) {
          (every k in 0..i { tolerance.is_met(targets[k], points[k]) })
            and reader.cursor().reads(targets_from(i, tracker, targets, shifts, tolerance))
            and reader.cursor().after(targets_from(i, tracker, targets, shifts, tolerance))
              == start.after(symbols(origin, targets, shifts, momentum, tolerance))
        }
      }
    }

    points.push(tracker.get(edit reader, shift, must_be_exact(i)))
  }

  points
}

// How a prediction is moved, and the point that's restored.
data Correction { steps_x: Steps, steps_y: Steps, has_remainder: Bool, point: Point }

// What the writer and the reader both know, part of the way through a segment.
type Tracker { across: Axis, down: Axis, momentum: Momentum, model: Model, is_exact: Odds }

inline fn Tracker.new(origin: Point, grid: Grid, momentum: Momentum) -> Tracker {
  Tracker {
    across: Axis { spacing: grid.across, position: origin.x },
    down: Axis { spacing: grid.down, position: origin.y },
    momentum,
    model: first_model,
    is_exact: Odds(1, 30),
  }
}

inline fn Tracker.grid(self) -> Grid { Grid { across: @across.spacing, down: @down.spacing } }

inline fn Tracker.correct(self, shift: Shift, target: Target, tolerance: Tolerance) -> Correction {
  claim tolerance.is_met(target, result.point)
  claim if @across.spacing.slack <= @down.spacing.slack {
    @can_code(shift, target.must_be_exact, result)
  }

  (x, y) = (@across.predict(shift.x), @down.predict(shift.y))
  if not target.must_be_exact and tolerance.allowed(target, x, y) is some(point) {
    return Correction { steps_x: 0, steps_y: 0, has_remainder: false, point }
  }

  steps_x = @across.spacing.steps_in(target.point.x - x)
  steps_y = @down.spacing.steps_in(target.point.y - y)
  if not target.must_be_exact
      and tolerance.allowed(
        target,
        @across.stepped(shift.x, steps_x),
        @down.stepped(shift.y, steps_y),
      ) is some(point) {
    return Correction { steps_x, steps_y, has_remainder: false, point }
  }

  Correction { steps_x, steps_y, has_remainder: not @grid().is_lossless(), point: target.point }
}

inline fn Tracker.put(
  edit self,
  edit sink: any Sink,
  shift: Shift,
  must_be_exact: Bool,
  correction: Correction,
) {
  proved require @can_code(shift, must_be_exact, correction)
  claim sink.symbols() == old sink.symbols() + (old self).symbols(shift, must_be_exact, correction)
  claim self == (old self).after(shift, must_be_exact, correction)

  Correction { steps_x, steps_y, has_remainder, point } = correction
  @model.put_steps(edit sink, @across.context(shift.x), steps_x)
  @model.put_steps(edit sink, @down.context(shift.y), steps_y)
  if not @grid().is_lossless() and not must_be_exact { sink.put(edit @is_exact, has_remainder) }
  if has_remainder {
    put_remainder(edit sink, @across.spacing, point.x - @across.stepped(shift.x, steps_x))
    put_remainder(edit sink, @down.spacing, point.y - @down.stepped(shift.y, steps_y))
  }

  @across = @across.after(point.x, shift.x, steps_x, @momentum)
  @down = @down.after(point.y, shift.y, steps_y, @momentum)
}

inline fn Tracker.get(edit self, edit reader: Reader, shift: Shift, must_be_exact: Bool) -> Point
    fails Malformed {
  spec start = (old reader).cursor()

  claim @grid() == (old self).grid()
  claim every sent: Correction {
    if (old self).can_code(shift, must_be_exact, sent)
        and start.reads((old self).symbols(shift, must_be_exact, sent)) {
      succeeds
        and result == sent.point
        and self == (old self).after(shift, must_be_exact, sent)
        and reader.cursor() == start.after((old self).symbols(shift, must_be_exact, sent))
    }
  }

  steps_x = @model.get_steps(edit reader, @across.context(shift.x))
  steps_y = @model.get_steps(edit reader, @down.context(shift.y))
  var x = @across.stepped(shift.x, steps_x), y = @down.stepped(shift.y, steps_y)
  if not @grid().is_lossless() and (must_be_exact or reader.get(edit @is_exact)) {
    x += get_remainder(edit reader, @across.spacing)
    y += get_remainder(edit reader, @down.spacing)
  }

  point = Point { x: i32.of(x) else fail Malformed {}, y: i32.of(y) else fail Malformed {} }
  @across = @across.after(point.x, shift.x, steps_x, @momentum)
  @down = @down.after(point.y, shift.y, steps_y, @momentum)
  point
}

fn put_remainder(edit sink: any Sink, spacing: Spacing, remainder: Int) {
  proved require spacing.covers(remainder)
  claim sink.symbols() == old sink.symbols() + remainder_symbols(spacing, remainder)

  // Nothing wraps here, or the claim would be false.
  put_bits(edit sink, u64.wrap(remainder +% Int(spacing.slack)), spacing.remainder_width())
}

fn get_remainder(edit reader: Reader, spacing: Spacing) -> i32 fails Malformed {
  spec start = (old reader).cursor()

  claim every sent: Int {
    if spacing.covers(sent) and start.reads(remainder_symbols(spacing, sent)) {
      succeeds
        and result == sent
        and reader.cursor() == start.after(remainder_symbols(spacing, sent))
    }
  }

  code = get_bits(edit reader, spacing.remainder_width())
  if code >= u64(spacing.step()) { fail Malformed {} }
  i32(Int(code) - spacing.slack)
}

// Drift and the part of a position below a pixel are kept in 256ths of one.
const fraction_bits = 8
const half_pixel = 1 << (fraction_bits - 1)

// Drift is only a prediction, so the format caps it, at the width of all positions.
const max_drift = 1 << (32 + fraction_bits)

// A position, a shift and the drift are all that a correction can have to undo.
const max_steps = 1 << 35

type Steps = Int where -max_steps <= it <= max_steps

// What's remembered of the samples so far, along x or y.
type Axis {
  spacing: Spacing,
  position: i32,
  fraction: Int where 0 <= it < 1 << fraction_bits = half_pixel,
  drift: Int where -max_drift <= it <= max_drift = 0,

  // A moving average of the size of corrections, in sixteenths of a step.
  activity: Int where 0 <= it <= 16 * max_steps = 0,
  was_negative: Bool = false,
}

inline fn Axis.predict(self, shift: i32) -> Int {
  Int(@position) + shift + ((@fraction + @drift) >> fraction_bits)
}

inline fn Axis.stepped(self, shift: i32, steps: Steps) -> Int {
  @predict(shift) + steps * @spacing.step()
}

inline fn Axis.after(self, position: i32, shift: i32, steps: Steps, momentum: Momentum) -> Axis {
  correction = (position - @predict(shift)) * (1 << fraction_bits)
  Axis {
    spacing: @spacing,
    position,
    fraction: (@fraction + @drift) & ((1 << fraction_bits) - 1),
    drift: ((momentum.keeps * @drift + momentum.gains * correction) >> 4).clamp(
      -max_drift,
      max_drift,
    ),
    activity: (3 * @activity + 16 * steps.abs()) >> 2,
    was_negative: (steps < 0) | ((steps == 0) & @was_negative),
  }
}

// `level` is the bit width of the correction that's expected, in sixteenths of a step.
data Context { level: Int where 0 <= it <= 41, was_negative: Bool }

// Uneven sampling shows most at speed, so a larger correction is expected there.
inline fn Axis.context(self, shift: i32) -> Context {
  speed = ((@drift >> fraction_bits) + shift).abs()
  expected = @activity + (speed >> @spacing.step().bit_width())
  Context { level: expected.bit_width(), was_negative: @was_negative }
}

const levels = 8

type Model {
  // Whether a correction isn't zero, at each level.
  is_needed: [Odds; levels],
  is_reversal: [Odds; 2],
  sizes: [Magnitudes; 3],
}

// The odds that a segment starts with.
const first_model = Model {
  is_needed: [
    Odds(12, 8),
    Odds(18, 8),
    Odds(25, 8),
    Odds(35, 8),
    Odds(50, 8),
    Odds(70, 8),
    Odds(85, 8),
    Odds(93, 8),
  ],
  is_reversal: [Odds(50); 2],
  sizes: [Magnitudes(15), Magnitudes(45), Magnitudes(60)],
}

inline fn Context.need_class(self) -> Int { min(@level, levels - 1) }

inline fn Context.reversal_class(self) -> Int { Int(@level >= 5) }

inline fn Context.size_class(self) -> Int { Int(@level >= 5) + Int(@level >= 6) }

inline fn Context.raw_width(self) -> Int { max(@level - 6, 0) }

inline fn Model.put_steps(edit self, edit sink: any Sink, context: Context, steps: Steps) {
  claim sink.symbols() == old sink.symbols() + (old self).symbols(context, steps)
  claim self == (old self).after(context, steps)

  sink.put(edit @is_needed[context.need_class()], steps != 0)
  if steps == 0 { return }

  sink.put(edit @is_reversal[context.reversal_class()], (steps < 0) != context.was_negative)
  @sizes[context.size_class()].put(edit sink, u64(steps.abs() - 1), context.raw_width())
}

inline fn Model.get_steps(edit self, edit reader: Reader, context: Context) -> Steps
    fails Malformed {
  spec start = (old reader).cursor()

  claim every sent: Steps {
    if start.reads((old self).symbols(context, sent)) {
      succeeds
        and result == sent
        and self == (old self).after(context, sent)
        and reader.cursor() == start.after((old self).symbols(context, sent))
    }
  }

  if not reader.get(edit @is_needed[context.need_class()]) { return 0 }

  is_negative = reader.get(edit @is_reversal[context.reversal_class()]) != context.was_negative
  excess = @sizes[context.size_class()].get(edit reader, context.raw_width())
  if excess >= max_steps { fail Malformed {} }
  if is_negative { -1 - Int(excess) } else { 1 + Int(excess) }
}
