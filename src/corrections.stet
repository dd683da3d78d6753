// Codes where the pointer went, as corrections to a prediction.
//
// Each position is predicted from the restored one before it, plus how far the reaches moved in
// between. A prediction that's good enough is left alone. Any other is moved by whole steps of a
// grid, the coarsest that meets the error limit. Where even that won't do, at a click or at a
// region's edge, the remainder follows and makes the position exact.

import arrays
import ./numbers { Magnitudes, get_bits, put_bits }
import ./range_coder { Malformed, Odds, Reader, Sink }
import ./trace { Point, Region, are_in_same_regions }

// A grid's step is 2 * slack + 1, so every position is within `slack` of it on each axis.
pub data Grid { slack: u16 }

pub type Step = Int where 1 <= it < 1 << 17

pub fn Grid.for_limit(error_limit: u16) -> Grid {
  Grid { slack: u16((Int(error_limit) * error_limit / 2).isqrt()) }
}

pub fn Grid.step(self) -> Step { 2 * Int(@slack) + 1 }

// Returns the whole number of steps that's nearest to a distance.
fn Grid.steps_in(self, distance: Int) -> Int {
  steps = (distance.abs() + @slack) / @step()
  if distance < 0 { -steps } else { steps }
}

fn Grid.remainder_width(self) -> Int { (@step() - 1).bit_width() }

// How far the reaches moved between two samples.
pub data Shift { x: i32, y: i32 }

// How much of the last movement that the reaches didn't explain is expected again, in halves. It
// bounces back after a tremor, and carries on in a movement that has no reach.
pub table Momentum | halves: Int {
  bounce           | -1
  hold             | 0
  coast            | 1
  carry            | 2
}

// A position to restore. The decoder knows whether it has to be exact, so that isn't coded.
pub data Target { point: Point, must_be_exact: Bool, is_near_edge: Bool }

pub data Tolerance { error_limit: u16, regions: [Region] }

inline fn Tolerance.allows(self, target: Target, x: Int, y: Int) -> Bool {
  limit = Int(@error_limit)
  across = x - target.point.x
  down = y - target.point.y
  if across.abs() > limit or down.abs() > limit { return false }
  if across * across + down * down > limit * limit { return false }

  point = Point { x: i32.of(x) else return false, y: i32.of(y) else return false }
  not target.is_near_edge or are_in_same_regions(point, target.point, @regions)
}

pub fn put(
  edit sink: any Sink,
  origin: Point,
  targets: [Target],
  shifts: [Shift],
  momentum: Momentum,
  tolerance: Tolerance,
) {
  require shifts.size == targets.size

  grid = Grid.for_limit(tolerance.error_limit)
  step = grid.step()
  var model = Model(), across = Axis { position: origin.x }, down = Axis { position: origin.y }
  for i, target in targets {
    shift = shifts[i]
    var x = across.predict(shift.x, momentum), y = down.predict(shift.y, momentum)
    var steps_x = 0, steps_y = 0, is_exact = target.must_be_exact
    if is_exact or not tolerance.allows(target, x, y) {
      steps_x = grid.steps_in(target.point.x - x)
      steps_y = grid.steps_in(target.point.y - y)
      x += steps_x * step
      y += steps_y * step
      is_exact = is_exact or not tolerance.allows(target, x, y)
    }

    model.put_steps(edit sink, across.context(shift.x, step, false), steps_x)
    model.put_steps(edit sink, down.context(shift.y, step, steps_x != 0), steps_y)
    if grid.slack > 0 {
      if not target.must_be_exact { sink.put(edit model.is_exact, is_exact) }
      if is_exact {
        put_bits(edit sink, u64(target.point.x - x + grid.slack), grid.remainder_width())
        put_bits(edit sink, u64(target.point.y - y + grid.slack), grid.remainder_width())
        x = target.point.x
        y = target.point.y
      }
    }

    across.advance(i32(x), shift.x, steps_x)
    down.advance(i32(y), shift.y, steps_y)
  }
}

// Returns a position for each shift. `must_be_exact` is asked about each one's index.
pub inline fn get(
  edit reader: Reader,
  origin: Point,
  shifts: [Shift],
  momentum: Momentum,
  grid: Grid,
  must_be_exact: fn(Int) -> Bool,
) -> List<Point> fails Malformed {
  claim if succeeds { result.size == shifts.size }

  step = grid.step()
  var model = Model(), across = Axis { position: origin.x }, down = Axis { position: origin.y }
  var points = List<Point>()
  for i, shift in shifts {
    steps_x = model.get_steps(edit reader, across.context(shift.x, step, false))
    steps_y = model.get_steps(edit reader, down.context(shift.y, step, steps_x != 0))
    var x = across.predict(shift.x, momentum) + steps_x * step
    var y = down.predict(shift.y, momentum) + steps_y * step
    if grid.slack > 0 and (must_be_exact(i) or reader.get(edit model.is_exact)) {
      x += get_remainder(edit reader, grid)
      y += get_remainder(edit reader, grid)
    }

    point = Point { x: i32.of(x) else fail Malformed {}, y: i32.of(y) else fail Malformed {} }
    across.advance(point.x, shift.x, steps_x)
    down.advance(point.y, shift.y, steps_y)
    points.push(point)
  }

  points
}

fn get_remainder(edit reader: Reader, grid: Grid) -> i32 fails Malformed {
  code = get_bits(edit reader, grid.remainder_width())
  if code >= u64(grid.step()) { fail Malformed {} }
  i32(Int(code) - grid.slack)
}

// A position, two shifts and an earlier movement are all that a correction can have to undo.
const max_steps = 1 << 35

type Steps = Int where -max_steps <= it <= max_steps

// What's remembered of the samples so far, along x or y.
type Axis {
  position: i32,

  // The part of the last movement that the reaches didn't explain.
  drift: Int where -(1 << 33) <= it <= 1 << 33 = 0,

  // A moving average of the size of corrections, in sixteenths of a step.
  activity: Int where 0 <= it <= 16 * max_steps = 0,
  last_sign: Int where -1 <= it <= 1 = 0,
}

inline fn Axis.predict(self, shift: i32, momentum: Momentum) -> Int {
  Int(@position) + shift + @drift * momentum.halves / 2
}

inline fn Axis.advance(edit self, position: i32, shift: i32, steps: Steps) {
  @drift = Int(position) - @position - shift
  @position = position
  @activity = (@activity + 16 * steps.abs()) >> 1
  if steps != 0 { @last_sign = steps.sign() }
}

// `level` is the bit width of the correction that's expected, in sixteenths of a step.
data Context { level: Int where 0 <= it <= 41, is_after_other: Bool, was_negative: Bool }

// Uneven sampling shows most at speed, so a larger correction is expected there.
inline fn Axis.context(self, shift: i32, step: Step, is_after_other: Bool) -> Context {
  expected = @activity + Int(shift).abs() / step
  Context { level: expected.bit_width(), is_after_other, was_negative: @last_sign < 0 }
}

const levels = 8

// The percentage of corrections that aren't zero at each level, until the trial shows otherwise.
const usually_needed = [12, 18, 25, 35, 50, 70, 85, 93]

type Model {
  is_needed: [[Odds; 2]; levels],
  is_reversal: [Odds; 2],
  sizes: [Magnitudes; 3],
  is_exact: Odds,
}

const first_model = Model {
  is_needed: arrays.map(usually_needed, percent => [Odds(percent, 8), Odds(percent, 8)]),
  is_reversal: [Odds(50); 2],
  sizes: [Magnitudes(20), Magnitudes(45), Magnitudes(55)],
  is_exact: Odds(1, 30),
}

fn Model.new() -> Model { first_model }

inline fn Context.size_class(self) -> Int { Int(@level >= 4) + Int(@level >= 6) }

inline fn Context.raw_width(self) -> Int { max(@level - 6, 0) }

inline fn Model.put_steps(edit self, edit sink: any Sink, context: Context, steps: Steps) {
  sink.put(edit @is_needed[min(context.level, levels - 1)][Int(context.is_after_other)], steps != 0)
  if steps == 0 { return }

  sink.put(edit @is_reversal[Int(context.level >= 4)], (steps < 0) != context.was_negative)
  @sizes[context.size_class()].put(edit sink, u64(steps.abs() - 1), context.raw_width())
}

inline fn Model.get_steps(edit self, edit reader: Reader, context: Context) -> Steps
    fails Malformed {
  if not reader.get(edit @is_needed[min(context.level, levels - 1)][Int(context.is_after_other)]) {
    return 0
  }

  is_negative = reader.get(edit @is_reversal[Int(context.level >= 4)]) != context.was_negative
  excess = @sizes[context.size_class()].get(edit reader, context.raw_width())
  if excess >= max_steps { fail Malformed {} }
  if is_negative { -1 - Int(excess) } else { 1 + Int(excess) }
}
