import ./trace { Rectangle }

const answers: List<Region> = [:rectangle(Rectangle { left: 100, top: 0, width: 50, height: 50 })]

// The pointer starts, moves, rests, enters the answer, clicks and leaves.
const recorded: List<Sample> = [
  Sample { time: -10, x: 0, y: 0 },
  Sample { time: 0, x: 10, y: 10 },
  Sample { time: 10, x: 50, y: 10 },
  Sample { time: 20, x: 50, y: 10 },
  Sample { time: 30, x: 100, y: 10 },
  Sample { time: 40, x: 120, y: 10, is_click: true },
  Sample { time: 50, x: 150, y: 10 },
  Sample { time: 60, x: 170, y: 10 },
]

fn accepts_with(at: Size, sample: Sample) -> Bool {
  var restored = copy recorded
  restored[at] = sample
  is_faithful(recorded, restored, 5, answers)
}

test "an error is accepted up to the limit, as a straight-line distance" {
  expect accepts_with(1, Sample { time: 0, x: 13, y: 14 })
  expect not accepts_with(1, Sample { time: 0, x: 14, y: 14 })
}

test "a changed time, a lost sample, and a moved, lost or invented click are rejected" {
  expect not accepts_with(1, Sample { ..recorded[1], time: 1 })
  expect not is_faithful(recorded, recorded[..4], 5, answers)
  expect not accepts_with(5, Sample { ..recorded[5], x: 121 })
  expect not accepts_with(5, Sample { ..recorded[5], is_click: false })
  expect not accepts_with(4, Sample { ..recorded[4], is_click: true })
}

test "a sample may move inside its region, and not out of it" {
  expect accepts_with(4, Sample { ..recorded[4], x: 101 })
  expect not accepts_with(4, Sample { ..recorded[4], x: 99 })
}

test "an exit may not come late" {
  expect accepts_with(6, Sample { ..recorded[6], x: 151 })
  expect not accepts_with(6, Sample { ..recorded[6], x: 149 })
}

test "the first and last samples may not move" {
  expect not accepts_with(0, Sample { ..recorded[0], x: 1 })
  expect not accepts_with(7, Sample { ..recorded[7], y: 11 })
}

test "a rest that's no longer still is rejected" {
  expect not accepts_with(3, Sample { ..recorded[3], x: 51 })
}

test "an exact copy is always accepted" (samples: List<Sample>, regions: List<Region>) {
  expect is_faithful(samples, samples, 0, regions)
}

test "a turn that's lost, added, late or off its position is rejected" {
  zigzag = [i32(0), 9, 8, 0, 0].map(x => Sample { time: 0, x, y: 0 })
  expect has_same_turns(zigzag, zigzag, 5)

  (at, x, y) = each((0, 5, 0), (4, 5, 0), (2, 10, 0), (1, 10, 0), (1, 9, 1))
  var restored = copy zigzag
  restored[at] = Sample { time: 0, x: i32(x), y: i32(y) }
  expect not has_same_turns(zigzag, restored, 5) and has_same_turns(zigzag, restored, 0)
}

test "a sample may not leave the screen, or go farther off it" {
  screen = Rectangle { left: 0, top: 0, width: 10, height: 10 }
  (was, now, is_accepted) =
    each((1, 0, true), (1, -1, false), (9, 10, false), (-2, -1, true), (-2, -3, false))
  original = [5, was, 5].map(x => Sample { time: 0, x: i32(x), y: 5 })
  restored = [5, now, 5].map(x => Sample { time: 0, x: i32(x), y: 5 })
  expect is_faithful(original, restored, 5, [], screen) == is_accepted
}

test "the first sample may move only if it's off the screen" {
  screen = Rectangle { left: 1, top: 0, width: 200, height: 50 }
  var restored = copy recorded
  restored[0].x = 1
  expect is_faithful(recorded, restored, 5, answers, screen)
  expect not is_faithful(recorded, restored, 5, answers, Rectangle { ..screen, left: 0 })
}
