// Codes where the pointer went, as corrections to a prediction.
//
// Each position is predicted from the restored one before it, plus how far the reaches moved in
// between. A prediction that's good enough is left alone. Any other is moved by whole steps of a
// grid, the coarsest that meets the error limit. Where even that won't do, at a click or at a
// region's edge, the remainder follows and makes the position exact.

import ./numbers { Magnitudes, get_bits, put_bits }
import ./range_coder { Malformed, Odds, Reader, Sink }
import ./trace { Point, Region, are_in_same_regions }

// A step is 2 * slack + 1, so every position is within `slack` of a whole number of them.
pub data Spacing { slack: u16 }

pub type Step = Int where 1 <= it < 1 << 17

pub fn Spacing.step(self) -> Step { 2 * Int(@slack) + 1 }

// Returns the whole number of steps that's nearest to a distance.
inline fn Spacing.steps_in(self, distance: Int) -> Int {
  steps = (distance.abs() + @slack) / @step()
  if distance < 0 { -steps } else { steps }
}

inline fn Spacing.remainder_width(self) -> Int { (@step() - 1).bit_width() }

pub data Grid { across: Spacing, down: Spacing }

// A cell is as wide as the largest square that fits inside the limit, and then as tall as it can
// be. Answers usually differ from left to right, so that's the axis that stays finer.
pub fn Grid.for_limit(error_limit: u16) -> Grid {
  squared = Int(error_limit) * error_limit
  across = (squared / 2).isqrt()
  down = (squared - across * across).isqrt()
  Grid { across: Spacing { slack: u16(across) }, down: Spacing { slack: u16(down) } }
}

// The unit of a reach's distance, along both axes.
pub fn Grid.step(self) -> Step { @across.step() }

fn Grid.is_lossless(self) -> Bool { @down.slack == 0 }

// How far the reaches moved between two samples.
pub data Shift { x: i32, y: i32 }

// How the movement that the reaches don't explain is expected to go on. At each sample, this drift
// keeps a share of itself and gains a share of the correction, both in sixteenths. It bounces back
// after a tremor, and carries on in a movement that has no reach.
pub table Momentum | keeps: Int | gains: Int {
  bounce           | 0          | -5
  hold             | 0          | 0
  coast            | 16         | 6
  carry            | 16         | 16
}

// A position to restore. The decoder knows whether it has to be exact, so that isn't coded.
pub data Target { point: Point, must_be_exact: Bool, is_near_edge: Bool }

pub data Tolerance { error_limit: u16, regions: [Region] }

inline fn Tolerance.allows(self, target: Target, x: Int, y: Int) -> Bool {
  limit = Int(@error_limit)

  // Anything past the limit is too far, so capping it there keeps the squares small with no branch.
  across = min((x - target.point.x).abs(), limit + 1)
  down = min((y - target.point.y).abs(), limit + 1)
  if across * across + down * down > limit * limit { return false }

  point = Point { x: i32.of(x) else return false, y: i32.of(y) else return false }
  not target.is_near_edge or are_in_same_regions(point, target.point, @regions)
}

pub simd fn put(
  edit sink: any Sink,
  origin: Point,
  targets: [Target],
  shifts: [Shift],
  momentum: Momentum,
  tolerance: Tolerance,
) {
  require shifts.size == targets.size

  grid = Grid.for_limit(tolerance.error_limit)
  var across = Axis { spacing: grid.across, position: origin.x }
  var down = Axis { spacing: grid.down, position: origin.y }
  var model = Model()
  for i, target in targets {
    shift = shifts[i]
    var x = across.predict(shift.x), y = down.predict(shift.y)
    var steps_x = 0, steps_y = 0, is_exact = target.must_be_exact
    if is_exact or not tolerance.allows(target, x, y) {
      steps_x = grid.across.steps_in(target.point.x - x)
      steps_y = grid.down.steps_in(target.point.y - y)
      x += steps_x * grid.across.step()
      y += steps_y * grid.down.step()
      is_exact = is_exact or not tolerance.allows(target, x, y)
    }

    model.put_steps(edit sink, across.context(shift.x), steps_x)
    model.put_steps(edit sink, down.context(shift.y), steps_y)
    if not grid.is_lossless() {
      if not target.must_be_exact { sink.put(edit model.is_exact, is_exact) }
      if is_exact {
        put_remainder(edit sink, grid.across, target.point.x - x)
        put_remainder(edit sink, grid.down, target.point.y - y)
        x = target.point.x
        y = target.point.y
      }
    }

    across.advance(i32(x), shift.x, steps_x, momentum)
    down.advance(i32(y), shift.y, steps_y, momentum)
  }
}

// Returns a position for each shift. `must_be_exact` is asked about each one's index.
pub inline fn get(
  edit reader: Reader,
  origin: Point,
  shifts: [Shift],
  momentum: Momentum,
  grid: Grid,
  must_be_exact: fn(Int) -> Bool,
) -> List<Point> fails Malformed {
  claim if succeeds { result.size == shifts.size }

  var across = Axis { spacing: grid.across, position: origin.x }
  var down = Axis { spacing: grid.down, position: origin.y }
  var model = Model(), points = List<Point>()
  for i, shift in shifts {
    steps_x = model.get_steps(edit reader, across.context(shift.x))
    steps_y = model.get_steps(edit reader, down.context(shift.y))
    var x = across.predict(shift.x) + steps_x * grid.across.step()
    var y = down.predict(shift.y) + steps_y * grid.down.step()
    if not grid.is_lossless() and (must_be_exact(i) or reader.get(edit model.is_exact)) {
      x += get_remainder(edit reader, grid.across)
      y += get_remainder(edit reader, grid.down)
    }

    point = Point { x: i32.of(x) else fail Malformed {}, y: i32.of(y) else fail Malformed {} }
    across.advance(point.x, shift.x, steps_x, momentum)
    down.advance(point.y, shift.y, steps_y, momentum)
    points.push(point)
  }

  points
}

inline fn put_remainder(edit sink: any Sink, spacing: Spacing, remainder: Int) {
  put_bits(edit sink, u64(remainder + spacing.slack), spacing.remainder_width())
}

fn get_remainder(edit reader: Reader, spacing: Spacing) -> i32 fails Malformed {
  code = get_bits(edit reader, spacing.remainder_width())
  if code >= u64(spacing.step()) { fail Malformed {} }
  i32(Int(code) - spacing.slack)
}

// Drift and the part of a position below a pixel are kept in 256ths of one.
const fraction_bits = 8
const half_pixel = 1 << (fraction_bits - 1)

// Drift is only a prediction, so the format caps it, at the width of all positions.
const max_drift = 1 << (32 + fraction_bits)

// A position, a shift and the drift are all that a correction can have to undo.
const max_steps = 1 << 35

type Steps = Int where -max_steps <= it <= max_steps

// What's remembered of the samples so far, along x or y.
type Axis {
  spacing: Spacing,
  position: i32,
  fraction: Int where 0 <= it < 1 << fraction_bits = half_pixel,
  drift: Int where -max_drift <= it <= max_drift = 0,

  // A moving average of the size of corrections, in sixteenths of a step.
  activity: Int where 0 <= it <= 16 * max_steps = 0,
  was_negative: Bool = false,
}

inline fn Axis.predict(self, shift: i32) -> Int {
  Int(@position) + shift + ((@fraction + @drift) >> fraction_bits)
}

inline fn Axis.advance(edit self, position: i32, shift: i32, steps: Steps, momentum: Momentum) {
  correction = (position - @predict(shift)) * (1 << fraction_bits)
  @position = position
  @fraction = (@fraction + @drift) & ((1 << fraction_bits) - 1)
  @drift =
    ((momentum.keeps * @drift + momentum.gains * correction) >> 4).clamp(-max_drift, max_drift)
  @activity = (3 * @activity + 16 * steps.abs()) >> 2
  @was_negative = (steps < 0) | ((steps == 0) & @was_negative)
}

// `level` is the bit width of the correction that's expected, in sixteenths of a step.
data Context { level: Int where 0 <= it <= 41, was_negative: Bool }

// Uneven sampling shows most at speed, so a larger correction is expected there.
inline fn Axis.context(self, shift: i32) -> Context {
  speed = ((@drift >> fraction_bits) + shift).abs()
  expected = @activity + (speed >> @spacing.step().bit_width())
  Context { level: expected.bit_width(), was_negative: @was_negative }
}

const levels = 8

type Model {
  // Whether a correction isn't zero, at each level.
  is_needed: [Odds; levels],
  is_reversal: [Odds; 2],
  sizes: [Magnitudes; 3],
  is_exact: Odds,
}

// The odds that a segment starts with.
const first_model = Model {
  is_needed: [
    Odds(12, 8),
    Odds(18, 8),
    Odds(25, 8),
    Odds(35, 8),
    Odds(50, 8),
    Odds(70, 8),
    Odds(85, 8),
    Odds(93, 8),
  ],
  is_reversal: [Odds(50); 2],
  sizes: [Magnitudes(15), Magnitudes(45), Magnitudes(60)],
  is_exact: Odds(1, 30),
}

fn Model.new() -> Model { first_model }

inline fn Context.size_class(self) -> Int { Int(@level >= 5) + Int(@level >= 6) }

inline fn Context.raw_width(self) -> Int { max(@level - 6, 0) }

inline fn Model.put_steps(edit self, edit sink: any Sink, context: Context, steps: Steps) {
  sink.put(edit @is_needed[min(context.level, levels - 1)], steps != 0)
  if steps == 0 { return }

  sink.put(edit @is_reversal[Int(context.level >= 5)], (steps < 0) != context.was_negative)
  @sizes[context.size_class()].put(edit sink, u64(steps.abs() - 1), context.raw_width())
}

inline fn Model.get_steps(edit self, edit reader: Reader, context: Context) -> Steps
    fails Malformed {
  if not reader.get(edit @is_needed[min(context.level, levels - 1)]) { return 0 }

  is_negative = reader.get(edit @is_reversal[Int(context.level >= 5)]) != context.was_negative
  excess = @sizes[context.size_class()].get(edit reader, context.raw_width())
  if excess >= max_steps { fail Malformed {} }
  if is_negative { -1 - Int(excess) } else { 1 + Int(excess) }
}
