import reach_coder { Heading, Sample, Turn, turns }
import ./helpers { Nudge, along_x, listed, through, walk }

test "a turn is the earliest far point, if the pointer came and went by the size" {
  samples = along_x([100, 80, 60, 60, 65, 90, 140])
  expect listed(samples, u16(each(10, 40))) == "2 right"
  expect listed(samples, 41) == ""
}

test "a smaller size finds more turns, and a size of 0 finds none" {
  samples = along_x([0, 20, 11, 20, 10, 25])
  expect listed(samples, 10) == "1 left, 4 right"
  expect listed(samples, 9) == "1 left, 2 right, 3 left, 4 right"
  expect listed(samples, u16(each(11, 0))) == ""
}

test "turns are listed by sample, with x before y" {
  expect listed(through([(0, 0), (30, -30), (0, 0)]), 30) == "1 left, 1 down"
  expect listed(through([(0, 0), (5, 9), (9, 0), (0, 0)]), 9) == "1 up, 2 left"
}

test "the widest swing is a turn at the largest size" {
  expect listed(along_x([-2147483648, 2147483647, -2147483648]), 65_535) == "1 left"
}

test "no samples, or one, have no turns" {
  expect listed([], 1) == "" and listed(along_x([7]), 1) == ""
}

// README.md's rule for turns, as slowly as it reads. Each turn has whether the position then grows.
fn slow_turns(xs: [Int], size: Int) -> List<(Int, Bool)> {
  var found = List<(Int, Bool)>(), sign = 0, set_at = 0
  for at, x in xs {
    if sign == 0 {
      if xs[..at].any(earlier => x - earlier >= size) { (sign, set_at) = (1, at) }
      if xs[..at].any(earlier => earlier - x >= size) { (sign, set_at) = (-1, at) }
      continue
    }

    gone = xs[set_at..at].map(earlier => sign * earlier)
    far = set_at + (gone.find_where(one => gone.all(other => other <= one)) else panic("one is"))
    if sign * (xs[far] - x) >= size {
      found.push((far, sign < 0))
      (sign, set_at) = (-sign, at)
    }
  }

  found
}

type SmallSize = u16 where 1 <= it <= 12

test "the turns are those of a slow model" (steps: List<(Nudge, Nudge)>, size: SmallSize) {
  samples = walk(steps)
  along = slow_turns(samples.map(sample => Int(sample.x)), size)
  down = slow_turns(samples.map(sample => Int(sample.y)), size)
  var expected = List<Turn>()
  for sample in 0..samples.size {
    if along.has((sample, false)) { expected.push(Turn { sample, heading: :left }) }
    if along.has((sample, true)) { expected.push(Turn { sample, heading: :right }) }
    if down.has((sample, false)) { expected.push(Turn { sample, heading: :up }) }
    if down.has((sample, true)) { expected.push(Turn { sample, heading: :down }) }
  }

  expect turns(samples, size) == expected
}

// Whether the pointer came by the size to a sample, and left by as much without passing it.
fn is_reversal(samples: [Sample], at: Int, heading: Heading, size: Int) -> Bool {
  gaps = samples.map(sample => heading.extent(sample) - heading.extent(samples[at]))
  before = gaps[..at].last_where(gap => gap <= 0 or gap >= size) else 0
  after = gaps[at..].first_where(gap => gap < 0 or gap >= size) else 0
  before >= size and after >= size
}

// This follows no heading, so it doesn't share the rule's way of finding them.
test "no reversal is missed or invented" (steps: List<(Nudge, Nudge)>, size: SmallSize) {
  samples = walk(steps)
  found = turns(samples, size)
  for sample in 0..samples.size {
    for heading in Heading.all {
      expect found.has(Turn { sample, heading }) == is_reversal(samples, sample, heading, size)
    }
  }
}
