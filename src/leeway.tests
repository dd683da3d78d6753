import random
import ../tests/helpers { Nudge, along_x, walk }

// How far each sample may go left and right, where 9 stands for that or more.
fn sideways(xs: [Int], size: u16) -> List<(u16, u16)> {
  leeways_for(along_x(xs), size).map(leeway => (min(leeway.left, 9), min(leeway.right, 9)))
}

test "with no turn size, nothing is ruled out" {
  expect leeways_for(along_x([0, 20, 0]), 0) == [Leeway {}, Leeway {}, Leeway {}]
}

test "a fast stroke is left free, and a slow one shares what it has to spare" {
  expect sideways([0, 50, 100], 4) == [(9, 9), (9, 9), (9, 9)]
  expect sideways([0, 50, 49, 100], 4) == [(9, 9), (9, 1), (1, 9), (9, 9)]
}

test "a turn is exact, and only a later sample may get as far" {
  expect sideways([0, 48, 50, 48, 0], 30) == [(0, 0), (9, 1), (0, 0), (9, 2), (0, 0)]
}

// Half of the moves go to one end of the leeway, where a slip would show.
fn error_within(edit rng: random.Rng, less: u16, more: u16) -> i32 {
  (low, high) = (-Int(min(less, 40)), Int(min(more, 40)))
  i32(
    if rng.chance(0.5) {
      low + rng.below(high - low + 1)
    } else if rng.chance(0.5) {
      low
    } else {
      high
    }
  )
}

type SmallSize = u16 where 1 <= it <= 9

test "however the samples use their leeways, the turns are kept at every larger size" (
  steps: List<(Nudge, Nudge)>,
  size: SmallSize,
  seed: u16,
) {
  samples = walk(steps)
  var rng = random.new(seed), moved = copy samples
  for i, leeway in leeways_for(samples, size) {
    if i > 0 and samples[i].point() == samples[i - 1].point() {
      moved[i] = moved[i - 1]
    } else if i > 0 {
      moved[i].x += error_within(edit rng, leeway.left, leeway.right)
      moved[i].y += error_within(edit rng, leeway.up, leeway.down)
    }
  }

  for larger in size..50 {
    found = turning.turns(moved, larger)
    expect found == turning.turns(samples, larger)
    expect found.all(turn => moved[turn.sample].point() == samples[turn.sample].point())
  }
}
