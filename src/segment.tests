import random
import ../demo/participant { whole }
import ../tests/helpers { at }
import ./aims { aims_for }
import ./segment_helpers { segment_of }
import ./range_coder { Writer, bit_cost }
import ./settings { Settings }
import ./stays { stays_of }

test "a short trial is one segment, however long the wait before it moves" {
  samples = [at(0, 0, 0), at(60_000, 1, 0), at(63_000, 2, 0), at(66_000, 3, 0)]
  expect next_size(stays_of(samples), samples) == 3
}

test "a long trace is cut where it's slowest" {
  samples = List.filled_by(100, i => at(i * 100, i * 10 - if i > 45 { 9 } else { 0 }, 0))
  expect next_size(stays_of(samples), samples) == 45
}

test "the right reach makes a segment smaller, and the segment reads back" {
  samples = List.filled_by(42, i => {
    share = reach.progress(F64(i - 1) * 16_000.0 / 524_288.0)
    at(i * 16, whole(600.0 * share), 0)
  })

  stays = stays_of(samples)
  segment = segment_of(samples, 2)
  middle = 262_144.0 + 16_000.0 - F64(stays[1].time)
  right = Reach.rounded(middle, 524_288.0, 200.0, 0.0) else panic("it's in range")
  plan = Plan { reaches: [right], momentum: :hold }
  expect segment.cost(plan) + 20 * bit_cost
    < segment.cost(Plan { reaches: [], momentum: each(Momentum.all) })

  var writer = Writer()
  segment.put(edit writer, plan)
  bytes = writer.finish()
  var reader = Reader(bytes)
  (reaches, points) = get(edit reader, segment.origin, stays, segment.grid())
  expect reaches == [right] and points.last() == Point { x: 600, y: 0 }
  for i, point in points { expect point.is_within(2, segment.targets[i].point) }
}

// The fitter only looks this far, and a reach's time can't be stored much past it.
test "no segment lasts more than six seconds, on any clock" (seed: u16) {
  var rng = random.new(seed), samples = List<Sample>(), ms = 0
  for _ in 0..200 {
    ms += rng.below(1 << rng.below(14))
    samples.push(at(ms, rng.below(4), 0))
  }

  settings = Settings { error_limit: 2, regions: [] }
  stays = stays_of(samples)
  for next in split(samples, stays, aims_for(samples, stays, settings), settings.tolerance()) {
    expect next.times[next.targets.size] <= 6e6
  }
}
