// What the fitter works on: the pointer's displacement between one knot and the next.
//
// Fitting displacements, and not the positions, keeps each reach's effect inside its own span of
// time. It also suits the corrections, which pay for a change in the error and not for its size.
// Times here are in milliseconds, and distances in steps of the grid.

import ../reach { Reach }
import ../segment { Segment }

// Knots are targets that are at least this far apart, so a fast mouse is no more work than a slow
// one.
const knot_spacing = 12_000.0

// Lists are padded, and spans rounded up, so that loops run over whole vectors.
pub const lanes = 8

// A reach that hasn't been rounded yet.
pub data Draft { middle: F32, duration: F32, across: F32, down: F32 }

pub fn Draft.start(self) -> F32 { @middle - 0.5 * @duration }

pub fn Draft.end(self) -> F32 { @middle + 0.5 * @duration }

pub fn Draft.rounded(self) -> Reach? {
  Reach.rounded(1000.0 * F64(@middle), 1000.0 * F64(@duration), @across, @down)
}

pub inline fn phase_at(time: F32, start: F32, rate: F32) -> F32 {
  u = (time - start) * rate
  if u < 0.0 { 0.0 } else if u > 1.0 { 1.0 } else { u }
}

// This is reach.progress, at the precision that fits eight to a vector.
pub inline fn share_at(u: F32) -> F32 { u * u * u * (10.0 + u * (6.0 * u - 15.0)) }

// Displacement i lasts from times[i] to times[i + 1]. Those in the padding take no time.
pub data Motion { times: List<F32>, across: List<F32>, down: List<F32> }
  where across.size >= lanes and down.size == across.size and times.size == across.size + 1

pub fn Motion.of(segment: Segment) -> Motion {
  step = F64(segment.grid().step())
  var last_time = segment.times[0], last = segment.origin
  var times: List<F32> = [F32(last_time / 1000.0)], across = List<F32>(), down = List<F32>()
  for i, target in segment.targets {
    time = segment.times[i + 1]
    if time - last_time < knot_spacing and i + 1 < segment.targets.size { continue }

    times.push(F32(time / 1000.0))
    across.push(F32(F64(Int(target.point.x) - last.x) / step))
    down.push(F32(F64(Int(target.point.y) - last.y) / step))
    (last_time, last) = (time, target.point)
  }

  times.grow_by(lanes, F32(last_time / 1000.0))
  across.grow_by(lanes, 0.0)
  down.grow_by(lanes, 0.0)
  Motion { times, across, down }
}

// The displacements from `first` up to `end`, which are a whole number of vectors.
pub data Span { first: Size, end: Size } where first <= end

// Returns a span that has every displacement which overlaps the two times.
pub fn Motion.span(self, from: F32, to: F32) -> Span {
  claim result.end <= @across.size

  count = @across.size - lanes
  first = @times[1..count + 1].partition_point(time => time <= from)
  size = @times[first..count].partition_point(time => time < to)
  Span { first, end: first + size.round_up(lanes) }
}

// Returns the sum of the squared displacements in a span.
pub simd fn Motion.energy(self, span: Span) -> F32 {
  require span.end <= @across.size

  (across, down) = (@across[span.first..span.end], @down[span.first..span.end])
  dot(across, across) + dot(down, down)
}

// Takes a reach's motion out of this one, or with a weight of -1 puts it back.
pub simd fn Motion.subtract(edit self, draft: Draft, weight: F32 = 1.0) {
  Span { first, end } = @span(draft.start(), draft.end())
  (start, rate) = (draft.start(), 1.0 / draft.duration)
  for i in first..end {
    share =
      share_at(phase_at(@times[i + 1], start, rate)) - share_at(phase_at(@times[i], start, rate))
    @across[i] -= weight * draft.across * share
    @down[i] -= weight * draft.down * share
  }
}

pub inline fn dot(a: [F32], b: [F32]) -> F32 {
  require a.size == b.size

  var sums = [F32(0); lanes]
  for vector in 0..a.size / lanes {
    for k in 0..lanes { sums[k] += a[vector * lanes + k] * b[vector * lanes + k] }
  }

  ((sums[0] + sums[4]) + (sums[2] + sums[6])) + ((sums[1] + sums[5]) + (sums[3] + sums[7]))
}
