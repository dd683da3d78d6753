// How a trace is made of stops and segments, and the symbols that stand for a segment.

part of segment

pub spec fn stops_for(beats: [Beat]) -> [Stop] {
  require beats.size <= 1 << 48
  claim are_stops_of(result, beats)

  last = beats.last() else return []
  before = stops_for(beats[..beats.size - 1])
  if last.is_rest and before.last() is some(held) {
    return before[..before.size - 1] + [Stop { ..held, has_click: held.has_click or last.is_click }]
  }

  before + [Stop { sample: beats.size - 1, time: last.time, has_click: last.is_click }]
}

// Each stop begins with a move, and the rest of its samples are rests.
pub spec fn are_stops_of(stops: [Stop], beats: [Beat]) -> Bool {
  (if beats.size == 0 { stops.size == 0 } else { stops.size > 0 and stops[0].sample == 0 })
    and every k in 0..stops.size { is_stop_of(stops[k], end_of(stops, k, beats.size), beats) }
}

pub spec fn is_stop_of(stop: Stop, end: Int, beats: [Beat]) -> Bool {
  stop.sample < end <= beats.size
    and (stop.sample == 0 or not beats[stop.sample].is_rest)
    and every i in stop.sample..end {
      (i == stop.sample or beats[i].is_rest) and if beats[i].is_click { stop.has_click }
    }
}

pub spec fn end_of(stops: [Stop], at: Int, count: Int) -> Int {
  if 0 <= at and at + 1 < stops.size { stops[at + 1].sample } else { count }
}

// Whether the segments cover the stops after the first, in turn.
pub spec fn is_split(
  segments: [Segment],
  stops: [Stop],
  samples: [Sample],
  leeways: [Leeway],
  tolerance: Tolerance,
) -> Bool {
  moves_in(segments, segments.size) == max(stops.size - 1, 0) and every at in 0..segments.size {
    segments[at].is_cut_at(moves_in(segments, at), stops, samples, leeways, tolerance)
  }
}

// The number of moves in the first few segments.
pub spec fn moves_in(segments: [Segment], count: Int) -> Int {
  require 0 <= count <= segments.size
  claim result >= count

  if count == 0 {
    0
  } else {
    moves_in(segments, count - 1) + segments[count - 1].targets.size
  }
}

pub spec fn Segment.is_cut_at(
  self,
  origin: Int,
  stops: [Stop],
  samples: [Sample],
  leeways: [Leeway],
  tolerance: Tolerance,
) -> Bool {
  opaque
  0 <= origin
    and origin + @targets.size < stops.size
    and @is_of(stops[origin..origin + @targets.size + 1], samples, leeways, tolerance)
}

pub spec fn Segment.is_of(
  self,
  stops: [Stop],
  samples: [Sample],
  leeways: [Leeway],
  tolerance: Tolerance,
) -> Bool {
  @is_timed_by(stops)
    and leeways.size == samples.size
    and @tolerance == tolerance
    and @start == stops[1].time
    and is_at(@origin, stops[0], samples)
    and every k in 0..@targets.size {
      is_at(@targets[k].point, stops[k + 1], samples)
        and @targets[k].leeway == leeways[stops[k + 1].sample]
        and (@targets[k].is_near_edge
          or (@targets[k].leeway.is_clear_for(tolerance.error_limit)
            and every region in tolerance.regions {
              is_clear_of(region, @targets[k].point, tolerance.error_limit)
            }))
    }
}

// Whether it agrees with all that the reader works out from the stops.
pub spec fn Segment.is_timed_by(self, stops: [Stop]) -> Bool {
  stops.size == @targets.size + 1
    and (every k in 0..stops.size { identical(@times[k], elapsed(stops[1], stops[k])) })
    and every k in 0..@targets.size {
      @targets[k].must_be_exact == (stops[k + 1].has_click or k == @targets.size - 1)
    }
}

pub spec fn is_at(point: Point, stop: Stop, samples: [Sample]) -> Bool {
  stop.sample < samples.size
    and point.x == samples[stop.sample].x
    and point.y == samples[stop.sample].y
}

pub spec fn Segment.symbols(self, plan: Plan) -> [Symbol] {
  opaque
  shifts = reach.shifts(plan.reaches, @times, @grid().step())
  raw_symbol(2, u64(Int(plan.momentum))) + (
    reach.symbols(plan.reaches)
      + corrections.symbols(@origin, @targets, shifts, plan.momentum, @tolerance)
  )
}
