// How a trace is cut into segments, and the symbols that stand for a segment.

part of segment

import ../range_coder { Symbol, raw_symbol }
import ../trace { is_clear_of }

// Whether the segments cover the stays after the first, in turn.
pub spec fn is_split(
  segments: [Segment],
  stays: [Stay],
  samples: [Sample],
  leeways: [Leeway],
  tolerance: Tolerance,
) -> Bool {
  targets_in(segments, segments.size) == max(stays.size - 1, 0) and every at in 0..segments.size {
    segments[at].is_cut_at(targets_in(segments, at), stays, samples, leeways, tolerance)
  }
}

// The number of targets in the first few segments.
pub spec fn targets_in(segments: [Segment], count: Int) -> Int {
  require 0 <= count <= segments.size
  claim result >= count

  if count == 0 {
    0
  } else {
    targets_in(segments, count - 1) + segments[count - 1].targets.size
  }
}

pub spec fn Segment.is_cut_at(
  self,
  origin: Int,
  stays: [Stay],
  samples: [Sample],
  leeways: [Leeway],
  tolerance: Tolerance,
) -> Bool {
  opaque
  0 <= origin
    and origin + @targets.size < stays.size
    and @piece == Piece.of(stays, origin, @targets.size)
    and @is_of(stays[origin..origin + @targets.size + 1], samples, leeways, tolerance)
}

pub spec fn Segment.is_of(
  self,
  stays: [Stay],
  samples: [Sample],
  leeways: [Leeway],
  tolerance: Tolerance,
) -> Bool {
  @is_timed_by(stays)
    and leeways.size == samples.size
    and @tolerance == tolerance
    and is_at(@origin, stays[0], samples)
    and every k in 0..@targets.size {
      is_at(@targets[k].point, stays[k + 1], samples)
        and @targets[k].leeway == leeways[stays[k + 1].sample]
        and (@targets[k].is_near_edge
          or (@targets[k].leeway.is_clear_for(tolerance.error_limit)
            and every region in tolerance.regions {
              is_clear_of(region, @targets[k].point, tolerance.error_limit)
            }))
    }
}

// Whether it agrees with all that the reader works out from the stays.
pub spec fn Segment.is_timed_by(self, stays: [Stay]) -> Bool {
  stays.size == @targets.size + 1
    and (every k in 0..stays.size { identical(@times[k], elapsed(stays[1], stays[k])) })
    and every k in 0..@targets.size {
      @targets[k].must_be_exact == (stays[k + 1].has_click or k == @targets.size - 1)
    }
}

pub spec fn is_at(point: Point, stay: Stay, samples: [Sample]) -> Bool {
  stay.sample < samples.size
    and point.x == samples[stay.sample].x
    and point.y == samples[stay.sample].y
}

pub spec fn Segment.symbols(self, plan: Plan) -> [Symbol] {
  opaque
  shifts = reach.shifts(plan.reaches, @times, @grid().step())
  raw_symbol(2, u64(Int(plan.momentum))) + (
    reach.symbols(plan.reaches)
      + corrections.symbols(@origin, @targets, shifts, plan.momentum, @tolerance)
  )
}
