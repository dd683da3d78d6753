// The symbols that stand for a segment's corrections.

part of corrections

import ../numbers { bit_symbols }
import ../promises { holds, is_no_longer }
import ../range_coder { Symbol, choice_symbol }

pub spec fn symbols(
  origin: Point,
  targets: [Target],
  shifts: [Shift],
  momentum: Momentum,
  tolerance: Tolerance,
) -> [Symbol] {
  opaque
  targets_from(
    0,
    Tracker(origin, Grid.for_limit(tolerance.error_limit), momentum),
    targets,
    shifts,
    tolerance,
  )
}

// Whether a point will do for a target.
pub spec fn Tolerance.is_met(self, target: Target, point: Point) -> Bool {
  is_no_longer(point.x - target.point.x, point.y - target.point.y, @error_limit)
    and (if target.must_be_exact { point == target.point })
    and (if target.is_near_edge {
      target.leeway.allows(point.x - target.point.x, point.y - target.point.y)
        and every region in @regions {
          holds(region, point.x, point.y) == holds(region, target.point.x, target.point.y)
        }
    })
}

spec fn targets_from(
  at: Int,
  tracker: Tracker,
  targets: [Target],
  shifts: [Shift],
  tolerance: Tolerance,
) -> [Symbol] {
  require at >= 0
  decreases max(targets.size - at, 0)

  if at >= targets.size or at >= shifts.size { return [] }
  (shift, must_be_exact) = (shifts[at], targets[at].must_be_exact)
  correction = tracker.correct(shift, targets[at], tolerance)
  tracker.symbols(shift, must_be_exact, correction) + targets_from(
    at + 1,
    tracker.after(shift, must_be_exact, correction),
    targets,
    shifts,
    tolerance,
  )
}

spec fn Tracker.symbols(
  self,
  shift: Shift,
  must_be_exact: Bool,
  correction: Correction,
) -> [Symbol] {
  opaque
  (across, down) = (@across.context(shift.x), @down.context(shift.y))
  is_choice = not @grid().is_lossless() and not must_be_exact
  @model.symbols(across, correction.steps_x) + (
    @model.after(across, correction.steps_x).symbols(down, correction.steps_y) + (
      (if is_choice { choice_symbol(@is_exact, correction.has_remainder) } else { [] })
        + if correction.has_remainder {
          remainder_symbols(
            @across.spacing,
            correction.point.x - @across.stepped(shift.x, correction.steps_x),
          )
            + remainder_symbols(
              @down.spacing,
              correction.point.y - @down.stepped(shift.y, correction.steps_y),
            )
        } else {
          []
        }
    )
  )
}

spec fn Tracker.after(self, shift: Shift, must_be_exact: Bool, correction: Correction) -> Tracker {
  opaque

  claim result.grid() == @grid()

  is_choice = not @grid().is_lossless() and not must_be_exact
  Tracker {
    across: @across.after(correction.point.x, shift.x, correction.steps_x, @momentum),
    down: @down.after(correction.point.y, shift.y, correction.steps_y, @momentum),
    momentum: @momentum,
    model: @model
      .after(@across.context(shift.x), correction.steps_x)
      .after(@down.context(shift.y), correction.steps_y),
    is_exact: if is_choice { @is_exact.after(correction.has_remainder) } else { @is_exact },
  }
}

// Whether a correction's steps and remainder lead to its point.
spec fn Tracker.can_code(self, shift: Shift, must_be_exact: Bool, correction: Correction) -> Bool {
  left_x = correction.point.x - @across.stepped(shift.x, correction.steps_x)
  left_y = correction.point.y - @down.stepped(shift.y, correction.steps_y)
  if correction.has_remainder {
    not @grid().is_lossless() and @across.spacing.covers(left_x) and @down.spacing.covers(left_y)
  } else {
    left_x == 0 and left_y == 0 and (@grid().is_lossless() or not must_be_exact)
  }
}

spec fn Spacing.covers(self, remainder: Int) -> Bool { -Int(@slack) <= remainder <= @slack }

spec fn remainder_symbols(spacing: Spacing, remainder: Int) -> [Symbol] {
  opaque
  if not spacing.covers(remainder) { return [] }
  bit_symbols(u64(remainder + spacing.slack), spacing.remainder_width())
}

spec fn Model.symbols(self, context: Context, steps: Steps) -> [Symbol] {
  opaque
  if steps == 0 {
    return choice_symbol(@is_needed[context.need_class()], false)
  }

  choice_symbol(@is_needed[context.need_class()], true) + (
    choice_symbol(@is_reversal[context.reversal_class()], (steps < 0) != context.was_negative)
      + @sizes[context.size_class()].symbols(u64(steps.abs() - 1), context.raw_width())
  )
}

spec fn Model.after(self, context: Context, steps: Steps) -> Model {
  opaque
  var next = self
  next.is_needed[context.need_class()] = @is_needed[context.need_class()].after(steps != 0)
  if steps == 0 { return next }

  next.is_reversal[context.reversal_class()] =
    @is_reversal[context.reversal_class()].after((steps < 0) != context.was_negative)
  next.sizes[context.size_class()] =
    @sizes[context.size_class()].after(u64(steps.abs() - 1), context.raw_width())
  next
}
