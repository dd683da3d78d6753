// A segment is a few seconds of a trace, with a target for each stay and the reaches that describe
// the way between them. Most trials are one segment.
//
// A segment ends on an exact position and learns its own odds, so a change to its reaches alters
// the size of no other segment. That's what lets the encoder price a reach exactly.

import ./aims { Aims }
import ./corrections { Grid, Momentum, Target, Tolerance }
import ./leeway { Leeway }
import ./range_coder { Cost, Malformed, Meter, Reader, Sink, cost_in, max_cost }
import ./reach { Reach, can_be_stored }
import ./stays { Stay }
import ./trace { Point, Sample }

part layout/segment

// A long trace is cut at the slowest moment between these two times, in microseconds.
const shortest_cut = 3_000_000.0
pub const longest_span = 6_000_000.0

// In the functions below, `stays` begins with the segment's origin, which has been coded already.

fn elapsed(from: Stay, to: Stay) -> F64 { F64(i128(to.time) - i128(from.time)) }

fn times_of(stays: [Stay]) -> List<F64> {
  require stays.size >= 2
  claim result.size == stays.size
  claim every k in 0..stays.size { identical(result[k], elapsed(stays[1], stays[k])) }

  stays.map(stay => elapsed(stays[1], stay))
}

fn must_be_exact(stays: [Stay], at: Size) -> Bool {
  require at < stays.size

  stays[at].has_click or at == stays.size - 1
}

// Cuts a trace into segments. The times have to be in order.
pub fn split(samples: [Sample], stays: [Stay], aims: Aims, tolerance: Tolerance) -> List<Segment> {
  from tolerance
  require aims.samples.size == samples.size, stays.all(stay => stay.sample < samples.size)
  claim is_split(result, stays, aims.samples, aims.leeways, tolerance)

  var segments = List<Segment>(), origin = 0
  while origin + 1 < stays.size {
    invariant origin == targets_in(segments, segments.size) and origin <= max(stays.size - 1, 0)

    size = next_size(stays[origin..], samples)
    (piece, covered) = (Piece.of(stays, origin, size), stays[origin..origin + size + 1])
    segments.push(Segment(piece, covered, aims.samples, aims.leeways, tolerance))
    origin += size
  }

  segments
}

// Returns how many of the stays that are left go in the next segment.
fn next_size(stays: [Stay], samples: [Sample]) -> Size {
  require stays.size >= 2
  require stays.all(stay => stay.sample < samples.size)
  claim 1 <= result < stays.size

  if elapsed(stays[1], stays[stays.size - 1]) <= longest_span { return stays.size - 1 }

  var cut = 1, least_speed = F64.infinity()
  for at in 1..stays.size - 1 {
    (here, next) = (stays[at], stays[at + 1])
    if elapsed(stays[1], here) > longest_span { break }
    if elapsed(stays[1], next) <= shortest_cut or next.time == here.time { continue }

    (from, to) = (samples[here.sample], samples[next.sample])
    speed = F64((Int(to.x) - from.x).abs() + (Int(to.y) - from.y).abs()) / elapsed(here, next)
    if speed < least_speed { (cut, least_speed) = (at, speed) }
  }

  cut
}

// Where a segment is on the samples' clock. `start` is the time of its first target, and the cuts
// are where it meets the segments on each side.
pub data Piece { start: Int, cut_before: Int?, cut_after: Int? }

// For the segment that has the `size` stays after `origin`, out of all of a trace's.
pub fn Piece.of(stays: [Stay], origin: Size, size: Size) -> Piece {
  require size > 0, origin + size < stays.size

  Piece {
    start: stays[origin + 1].time,
    cut_before: if origin > 0 { stays[origin].time } else { none },
    cut_after: if origin + size < stays.size - 1 { stays[origin + size].time } else { none },
  }
}

// `times` has the origin's and then each target's, in microseconds from the piece's start.
pub data Segment {
  origin: Point,
  piece: Piece,
  times: List<F64>,
  targets: List<Target>,
  tolerance: Tolerance,
} where targets.size > 0 and times.size == targets.size + 1

pub fn Segment.new(
  piece: Piece,
  stays: [Stay],
  samples: [Sample],
  leeways: [Leeway],
  tolerance: Tolerance,
) -> Segment {
  from tolerance
  require stays.size >= 2, leeways.size == samples.size
  require stays.all(stay => stay.sample < samples.size)
  claim result.piece == piece and result.is_of(stays, samples, leeways, tolerance)

  targets = List.filled_by(stays.size - 1, i => {
    at = stays[i + 1].sample
    point = samples[at].point()
    is_near_edge = leeways[at].has_edge_near(tolerance.error_limit)
      or tolerance.regions.any(region => region.has_edge_near(point, tolerance.error_limit))
    Target { point, must_be_exact: must_be_exact(stays, i + 1), is_near_edge, leeway: leeways[at] }
  })

  Segment {
    origin: samples[stays[0].sample].point(),
    piece,
    times: times_of(stays),
    targets,
    tolerance,
  }
}

pub fn Segment.grid(self) -> Grid { Grid.for_limit(@tolerance.error_limit) }

// All that the encoder chooses about a segment. The reaches are in order of their middles.
pub data Plan { reaches: List<Reach>, momentum: Momentum }

internal fn Segment.put(self, edit sink: any Sink, plan: Plan) {
  proved require can_be_stored(plan.reaches)
  claim sink.symbols() == old sink.symbols() + @symbols(plan)

  sink.put_raw(u64(Int(plan.momentum)), 2)
  reach.put(edit sink, plan.reaches)
  shifts = reach.shifts(plan.reaches, @times, @grid().step())
  corrections.put(edit sink, @origin, @targets, shifts, plan.momentum, @tolerance)
}

// Returns what `put` would write, in a Meter's units.
internal fn Segment.cost(self, plan: Plan) -> Cost {
  proved require can_be_stored(plan.reaches)
  claim result == min(cost_in(@symbols(plan)), max_cost)

  var meter = Meter()
  @put(edit meter, plan)
  meter.cost
}

// Returns the segment's reaches, and a position for each stay after the origin.
pub fn get(
  edit reader: Reader,
  origin: Point,
  stays: [Stay],
  grid: Grid,
) -> (List<Reach>, List<Point>) fails Malformed {
  require stays.size >= 2
  spec start = (old reader).cursor()

  claim if succeeds { result.1.size == stays.size - 1 }
  claim every sent: Segment {
    every plan: Plan {
      if sent.origin == origin
          and sent.grid() == grid
          and sent.is_timed_by(stays)
          and can_be_stored(plan.reaches)
          and start.reads(sent.symbols(plan)) {
        succeeds
          and result.0 == plan.reaches
          and (every k in 0..sent.targets.size {
            sent.tolerance.is_met(sent.targets[k], result.1[k])
          })
          and reader.cursor() == start.after(sent.symbols(plan))
      }
    }
  }

  momentum = Momentum.all[Int(reader.get_raw(2))]
  reaches = reach.get(edit reader)
  times = times_of(stays)
  shifts = reach.shifts(reaches, times, grid.step())
  prove every sent: Segment {
    if sent.is_timed_by(stays) { identical(sent.times, times) }
  }

  prove every sent: Segment {
    every plan: Plan {
      if sent.origin == origin
          and sent.grid() == grid
          and sent.is_timed_by(stays)
          and can_be_stored(plan.reaches)
          and start.reads(sent.symbols(plan)) {
        plan == Plan { reaches, momentum }
          and reader.cursor()
            .reads(corrections.symbols(origin, sent.targets, shifts, momentum, sent.tolerance))
          and reader.cursor()
              .after(corrections.symbols(origin, sent.targets, shifts, momentum, sent.tolerance))
            == start.after(sent.symbols(plan))
      }
    }
  }

  points =
    corrections.get(edit reader, origin, shifts, momentum, grid, i => must_be_exact(stays, i + 1))
  (reaches, points)
}
