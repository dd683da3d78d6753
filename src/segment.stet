// A segment is a few seconds of moves, with the reaches that describe them. A move is a sample that
// isn't a rest. Most trials are one segment.
//
// A segment ends on an exact position and learns its own odds, so a change to its reaches alters
// the size of no other segment. That's what lets the encoder price a reach exactly.

import ./aims { Aims }
import ./corrections { Grid, Momentum, Target, Tolerance }
import ./leeway { Leeway }
import ./range_coder { Cost, Malformed, Meter, Reader, Sink, Symbol, cost_in, max_cost, raw_symbol }
import ./reach { Reach, can_be_stored }
import ./timeline { Beat }
import ./trace { Point, Sample, is_clear_of }

part layout/segment

// A long trace is cut at the slowest moment between these two times, in microseconds.
const shortest_cut = 3_000_000.0
pub const longest_span = 6_000_000.0

// A position that the pointer held, from one sample until the next that isn't a rest.
pub data Stop { sample: Size, time: Int, has_click: Bool }

pub fn stops_in(beats: [Beat]) -> List<Stop> {
  claim result == stops_for(beats)
  claim result.all(stop => stop.sample < beats.size)
  claim beats.size == 0 or result.size > 0

  var stops = List<Stop>()
  for sample, beat in beats {
    if beat.is_rest and stops.size > 0 {
      stops[stops.size - 1].has_click = stops[stops.size - 1].has_click or beat.is_click
    } else {
      stops.push(Stop { sample, time: beat.time, has_click: beat.is_click })
    }
  }

  stops
}

// In the functions below, `stops` begins with the segment's origin, which has been coded already.

fn elapsed(from: Stop, to: Stop) -> F64 { F64(i128(to.time) - i128(from.time)) }

fn times_of(stops: [Stop]) -> List<F64> {
  require stops.size >= 2
  claim result.size == stops.size
  claim every k in 0..stops.size { identical(result[k], elapsed(stops[1], stops[k])) }

  stops.map(stop => elapsed(stops[1], stop))
}

fn must_be_exact(stops: [Stop], at: Size) -> Bool {
  require at < stops.size

  stops[at].has_click or at == stops.size - 1
}

// Cuts a trace into segments. The times have to be in order.
pub fn split(samples: [Sample], aims: Aims, tolerance: Tolerance) -> List<Segment> {
  from tolerance
  require aims.samples.size == samples.size
  claim is_split(
    result,
    stops_for(timeline.beats_of(samples)),
    aims.samples,
    aims.leeways,
    tolerance,
  )

  beats = List.filled_by(samples.size, i => timeline.beat_at(samples, i))
  prove beats == timeline.beats_of(samples)
  stops = stops_in(beats)
  var segments = List<Segment>(), origin = 0
  while origin + 1 < stops.size {
    invariant origin == moves_in(segments, segments.size) and origin <= max(stops.size - 1, 0)

    size = next_size(stops[origin..], samples)
    next = Segment(stops[origin..origin + size + 1], aims.samples, aims.leeways, tolerance)

    segments.push(next)
    origin += size
  }

  segments
}

// Returns how many of the moves that are left go in the next segment.
fn next_size(stops: [Stop], samples: [Sample]) -> Size {
  require stops.size >= 2
  require stops.all(stop => stop.sample < samples.size)
  claim 1 <= result < stops.size

  if elapsed(stops[1], stops[stops.size - 1]) <= longest_span { return stops.size - 1 }

  var cut = 1, least_speed = F64.infinity()
  for at in 1..stops.size - 1 {
    (here, next) = (stops[at], stops[at + 1])
    if elapsed(stops[1], here) > longest_span { break }
    if elapsed(stops[1], next) <= shortest_cut or next.time == here.time { continue }

    (from, to) = (samples[here.sample], samples[next.sample])
    speed = F64((Int(to.x) - from.x).abs() + (Int(to.y) - from.y).abs()) / elapsed(here, next)
    if speed < least_speed { (cut, least_speed) = (at, speed) }
  }

  cut
}

// `start` is the first target's time on the samples' clock. `times` has the origin's and then each
// target's, in microseconds from that.
pub data Segment {
  origin: Point,
  start: Int,
  times: List<F64>,
  targets: List<Target>,
  tolerance: Tolerance,
} where targets.size > 0 and times.size == targets.size + 1

pub fn Segment.new(
  stops: [Stop],
  samples: [Sample],
  leeways: [Leeway],
  tolerance: Tolerance,
) -> Segment {
  from tolerance
  require stops.size >= 2, leeways.size == samples.size
  require stops.all(stop => stop.sample < samples.size)
  claim result.is_of(stops, samples, leeways, tolerance)

  targets = List.filled_by(stops.size - 1, i => {
    at = stops[i + 1].sample
    point = samples[at].point()
    is_near_edge = leeways[at].has_edge_near(tolerance.error_limit)
      or tolerance.regions.any(region => region.has_edge_near(point, tolerance.error_limit))
    Target { point, must_be_exact: must_be_exact(stops, i + 1), is_near_edge, leeway: leeways[at] }
  })

  Segment {
    origin: samples[stops[0].sample].point(),
    start: stops[1].time,
    times: times_of(stops),
    targets,
    tolerance,
  }
}

pub fn Segment.grid(self) -> Grid { Grid.for_limit(@tolerance.error_limit) }

// All that the encoder chooses about a segment. The reaches are in order of their middles.
pub data Plan { reaches: List<Reach>, momentum: Momentum }

internal fn Segment.put(self, edit sink: any Sink, plan: Plan) {
  proved require can_be_stored(plan.reaches)
  claim sink.symbols() == old sink.symbols() + @symbols(plan)

  sink.put_raw(u64(Int(plan.momentum)), 2)
  reach.put(edit sink, plan.reaches)
  shifts = reach.shifts(plan.reaches, @times, @grid().step())
  corrections.put(edit sink, @origin, @targets, shifts, plan.momentum, @tolerance)
}

// Returns what `put` would write, in a Meter's units.
internal fn Segment.cost(self, plan: Plan) -> Cost {
  proved require can_be_stored(plan.reaches)
  claim result == min(cost_in(@symbols(plan)), max_cost)

  var meter = Meter()
  @put(edit meter, plan)
  meter.cost
}

// Returns the segment's reaches, and a position for each stop after the origin.
pub fn get(
  edit reader: Reader,
  origin: Point,
  stops: [Stop],
  grid: Grid,
) -> (List<Reach>, List<Point>) fails Malformed {
  require stops.size >= 2
  spec start = (old reader).cursor()

  claim if succeeds { result.1.size == stops.size - 1 }
  claim every sent: Segment {
    every plan: Plan {
      if sent.origin == origin
          and sent.grid() == grid
          and sent.is_timed_by(stops)
          and can_be_stored(plan.reaches)
          and start.reads(sent.symbols(plan)) {
        succeeds
          and result.0 == plan.reaches
          and (every k in 0..sent.targets.size {
            sent.tolerance.is_met(sent.targets[k], result.1[k])
          })
          and reader.cursor() == start.after(sent.symbols(plan))
      }
    }
  }

  momentum = Momentum.all[Int(reader.get_raw(2))]
  reaches = reach.get(edit reader)
  times = times_of(stops)
  shifts = reach.shifts(reaches, times, grid.step())
  prove every sent: Segment {
    if sent.is_timed_by(stops) { identical(sent.times, times) }
  }

  prove every sent: Segment {
    every plan: Plan {
      if sent.origin == origin
          and sent.grid() == grid
          and sent.is_timed_by(stops)
          and can_be_stored(plan.reaches)
          and start.reads(sent.symbols(plan)) {
        plan == Plan { reaches, momentum }
          and reader.cursor()
            .reads(corrections.symbols(origin, sent.targets, shifts, momentum, sent.tolerance))
          and reader.cursor()
              .after(corrections.symbols(origin, sent.targets, shifts, momentum, sent.tolerance))
            == start.after(sent.symbols(plan))
      }
    }
  }

  points =
    corrections.get(edit reader, origin, shifts, momentum, grid, i => must_be_exact(stops, i + 1))
  (reaches, points)
}
