// Finds where the fit is poorest, by trying reaches of several durations all along the motion that
// isn't explained yet (matching pursuit).

import ../segment { longest_span }
import ./motion { Draft, Motion, Span, dot, phase_at, share_at }

const durations: [F32; 6] = [130.0, 220.0, 370.0, 620.0, 1040.0, 1750.0]
const probes_per_duration = 4.0

// This many of the shortest probes reach the end of the longest segment.
const max_places =
  1 + (longest_span / 1000.0 / F64(durations[0]) * probes_per_duration).to_int_clamped(0, 1 << 20)

// A reach can't pay for itself if most of it falls between two knots.
const max_energy = 0.5

// Nor is it worth trying if it explains less than this, in squared steps.
const least_gain = 0.5

// A probe that's longer than this has to explain more to be chosen. A blur of two strokes can
// explain more than either of them does, and then hides both.
const usual_duration: F32 = 370.0

// A reach of one step. Its displacements over the span are in `shapes`, from `offset` on, and
// `energy` is the sum of their squares.
data Probe { middle: F32, duration: F32, span: Span, offset: Size, energy: F32 }

// `size` is that of the motion.
pub type Search { pub readonly size: Size, probes: List<Probe>, shapes: List<F32> }
  where probes.all(
    probe => probe.span.end <= size
      and probe.offset + probe.span.end - probe.span.first <= shapes.size
  )

pub fn Search.probe_count(self) -> Size { @probes.size }

pub simd fn Search.new(motion: Motion) -> Search {
  claim result.size == motion.across.size

  var probes = List<Probe>(), shapes = List<F32>()
  last_time = motion.times[motion.times.size - 1]
  for duration in durations {
    rate = 1.0 / duration
    for place in 0..max_places {
      middle = F32(place) * (duration / probes_per_duration)
      if middle > last_time { break }

      start = middle - 0.5 * duration
      span = motion.span(start, start + duration)
      times = motion.times[span.first..span.end + 1]
      offset = shapes.size
      for i in 0..times.size - 1 {
        shapes.push(
          share_at(phase_at(times[i + 1], start, rate)) - share_at(phase_at(times[i], start, rate))
        )
      }

      energy = dot(shapes[offset..], shapes[offset..])
      if 0.0 < energy <= max_energy {
        probes.push(Probe { middle, duration, span, offset, energy })
      }
    }
  }

  Search { size: motion.across.size, probes, shapes }
}

// Returns the reach that best explains what's left, if any is worth trying.
pub simd fn Search.best(self, left: Motion) -> Draft? {
  require left.across.size == @size

  var best: Draft? = none, best_score = F32(0)
  for probe in @probes {
    Span { first, end } = probe.span
    shape = @shapes[probe.offset..probe.offset + end - first]
    across = dot(shape, left.across[first..end])
    down = dot(shape, left.down[first..end])
    gain = (across * across + down * down) / probe.energy
    score = gain / max(probe.duration, usual_duration).sqrt()
    if gain <= least_gain or score <= best_score { continue }

    best_score = score
    best = Draft {
      middle: probe.middle,
      duration: probe.duration,
      across: across / probe.energy,
      down: down / probe.energy,
    }
  }

  best
}

// Stops looking around a reach that `best` returned, because it didn't pay, or because the fit
// with it had a reach that the witness didn't see. Any probe that overlaps more than its tail would
// only find it again.
pub fn Search.give_up_near(edit self, draft: Draft) {
  @probes.retain(
    probe => (probe.middle - draft.middle).abs() > 0.4 * (probe.duration + draft.duration)
  )
}
