import reach_coder {
  Entry, Pause, Rectangle, Region, Sample, decode, encode, entries, pauses, turns,
}
import ./edges { is_on }
import ./helpers {
  Nudge, expect_turns_kept, listed, monitor, positions, restored_on, through, walk,
}

const into_corner =
  through([(760, 560), (780, 580), (799, 599), (799, 590), (799, 580), (790, 570)])

test "a pointer that slides along an edge strays past it, unless there's a screen" {
  expect decode(encode(into_corner, 5, [])).samples[2..5].all(sample => sample.x == 802)
  expect restored_on(monitor, into_corner, 5).all(sample => is_on(monitor, sample))
}

test "a screen's left and top may be negative" {
  screen = Rectangle { left: -1920, top: -200, width: 1920, height: 1080 }
  samples = through([
    (-1880, -160),
    (-1900, -180),
    (-1920, -200),
    (-1920, -190),
    (-1920, -180),
    (-1900, -170),
  ])
  expect restored_on(screen, samples, 5).all(sample => is_on(screen, sample))
}

test "a screen goes with a click, a region and a turn size" {
  var samples = through([(100, 39), (130, 0), (160, 0), (190, 0), (160, 0), (130, 0), (100, 39)])
  samples[4].is_click = true
  regions: List<Region> = [:rectangle(Rectangle { left: 150, top: 0, width: 100, height: 50 })]
  restored = restored_on(monitor, samples, 50, regions, 10)
  expect restored.all(sample => is_on(monitor, sample)) and restored[4] == samples[4]
  expect entries(restored, regions) == [Entry { sample: 2, region: 0 }]
  expect listed(restored, 10) == "1 down, 3 left"
}

test "a trace that's far from the edges has the same bytes with a screen" {
  samples = through([(400, 300), (420, 280), (450, 250), (460, 240)])
  expect encode(samples, 5, [], screen: monitor) == encode(samples, 5, [])
}

type Limit = u16 where it <= 12

test "a screen changes no bytes of a trace that's just beyond the limit from its edges" (
  steps: List<(Nudge, Nudge)>,
  limit: Limit,
  turn_size: Limit,
) {
  samples = walk([(0, 0)] + steps)
  (xs, ys) = (samples.map(sample => sample.x).sorted(), samples.map(sample => sample.y).sorted())
  margin = i32(limit) + 1
  screen = Rectangle {
    left: xs[0] - margin,
    top: ys[0] - margin,
    width: u32(xs[xs.size - 1] - xs[0] + 2 * margin + 1),
    height: u32(ys[ys.size - 1] - ys[0] + 2 * margin + 1),
  }

  expect encode(samples, limit, [], turn_size, screen) == encode(samples, limit, [], turn_size)
}

test "a screen with no width or no height is no screen" {
  screen = each(Rectangle { ..monitor, width: 0 }, Rectangle { ..monitor, height: 0 })
  expect encode(into_corner, 5, [], screen: screen) == encode(into_corner, 5, [])
}

test "a trace of no samples comes back empty" { expect restored_on(monitor, [], 5).is_empty() }

test "a long trace stays on a screen of two rows" {
  screen = Rectangle { ..monitor, height: 2 }
  samples = List.filled_by(20_000, i => Sample { time: i * 1000, x: i32(i / 25), y: i32(i % 2) })
  restored = restored_on(screen, samples, 5)
  expect restored.size == 20_000 and restored.all(sample => is_on(screen, sample))
}

test "a sample that's just off the screen comes back on it" {
  samples = through([(20, 50), (10, 50), (-2, 50), (10, 50), (20, 50)])
  expect positions(restored_on(monitor, samples, 2))[2] == (0, 50)
}

test "the first and the last samples come back on the screen, from past any edge or corner" {
  samples = through([(-1, 601), (400, 300), (801, -1)])
  restored = positions(restored_on(monitor, samples, 3))
  expect restored[0] == (0, 599) and restored[2] == (799, 0)
}

test "samples that land on the same point don't become a pause, and a rest stays one" {
  samples = through([(9, 9), (5, 0), (5, -1), (5, -2), (5, -2), (5, 0), (9, 9)])
  trial = decode(encode(samples, 2, [], screen: monitor))
  expect positions(trial.samples)[2..5] == [(5, 0), (5, 0), (5, 0)]
  expect trial.is_rest == [false, false, false, false, true, false, false]
  expect pauses(trial, 20_000) == [Pause { start: 3, end: 5 }]
}

// In the next few, the screen clashes with an earlier rule, which wins for that sample alone.

test "a click off the screen stays exact, and so does a rest with one in it" {
  var samples = through([(9, 9), (5, -1), (5, -1), (5, -1), (20, -1), (9, 9)])
  samples[each(1..4)].is_click = true
  restored = restored_on(monitor, samples, 2)
  expect restored[1..4] == samples[1..4] and positions(restored)[4] == (20, 0)
}

test "a click doesn't hold another visit to its position" {
  var samples = through([(5, -1), (20, 9), (5, -1), (20, 9), (5, -1)])
  samples[2].is_click = true
  restored = positions(restored_on(monitor, samples, 2))
  expect [restored[0], restored[2], restored[4]] == [(5, 0), (5, -1), (5, 0)]
}

test "a sample that's too far off the screen stays within the limit, and gets no farther off" {
  restored = positions(restored_on(monitor, through([(9, 9), (9, -3), (20, -2), (9, 9)]), 2))
  expect -3 <= restored[1].1 <= -1 and restored[2] == (20, 0)
  expect positions(restored_on(monitor, through([(9, -1)]), 0)) == [(9, -1)]
}

const at_top_edge: List<Region> = [
  :rectangle(Rectangle { left: 150, top: 0, width: 100, height: 50 }),
]

test "a pointer that leaves an answer by the screen's edge still enters it twice" {
  samples = through([(90, 9), (100, -1), (190, 0), (200, -1), (210, 0)])
  restored = restored_on(monitor, samples, 2, at_top_edge)
  expect entries(restored, at_top_edge).map(entry => entry.sample) == [2, 4]
  expect positions(restored)[1] == (100, 0) and restored[3].y == -1
}

test "a turn off the screen stays exact" {
  samples = through([(10, 50), (20, -1), (30, -2), (40, -1), (50, 50)])
  restored = restored_on(monitor, samples, 2, turn_size: 10)
  expect positions(restored)[1..4] == [(20, 0), (30, -2), (40, 0)]
  expect listed(restored, 10) == "2 down"
}

test "a sample lands beside an answer that's in its way, if the limit allows" {
  samples = through([(90, 9), (150, -1), (151, -1), (249, -1), (300, 9)])
  restored = positions(restored_on(monitor, samples, 2, at_top_edge))
  expect restored[1] == (149, 0) and restored[2].1 == -1 and restored[3] == (250, 0)
}

test "a sample above an answer lands if the answer is drawn past the edge" {
  regions: List<Region> = [:rectangle(Rectangle { left: 150, top: -10, width: 100, height: 60 })]
  restored = restored_on(monitor, through([(90, 9), (200, -1), (300, 9)]), 2, regions)
  expect positions(restored)[1] == (200, 0)
  expect entries(restored, regions) == [Entry { sample: 1, region: 0 }]
}

test "of two equally near landings, the higher is taken, and then the one to the left" {
  column = Region.rectangle(Rectangle { left: 150, top: 0, width: 1, height: 50 })
  above = restored_on(monitor, through([(90, 9), (150, -1), (300, 9)]), 2, [column])
  expect positions(above)[1] == (149, 0)

  row = Region.rectangle(Rectangle { left: 0, top: 150, width: 50, height: 1 })
  beside = restored_on(monitor, through([(9, 90), (-1, 150), (9, 300)]), 2, [row])
  expect positions(beside)[1] == (0, 149)
}

test "samples that aren't turns come onto the screen together, even at the ends of the trace" {
  (samples, turn_size) = each(
    (through([(10, 300), (20, 400), (30, 0), (40, -1), (50, 0)]), 10),
    (through([(10, -1), (90, 50), (20, 20), (-1, 30)]), 10),
    (through([(10, 50), (20, -1), (30, -1), (40, -1)]), 1),
  )

  restored = restored_on(monitor, samples, 2, turn_size: u16(turn_size))
  expect restored.all(sample => is_on(monitor, sample))
  expect_turns_kept(samples, restored, u16(turn_size))
}

// With both ends on the screen, the turn would drop out at a size of 51.
test "the ends stay off the screen if a larger turn depends on them, and the others still land" {
  samples = through([(10, -1), (-1, 20), (20, 50), (30, -1)])
  restored = restored_on(monitor, samples, 2, turn_size: 20)
  expect positions(restored) == [(10, -1), (0, 20), (20, 50), (30, -1)]
  expect listed(restored, 51) == "2 up"
}

type SmallSize = u16 where 1 <= it <= 9
type Steps = List<(Nudge, Nudge)> where it.size <= 12

test "a walk comes back on the screen whenever cutting it off at the edges would keep its turns" (
  steps: Steps,
  turn_size: SmallSize,
) {
  (low, high) = (i32(each(-4, -1, 1)), i32(each(2, 6)))
  screen = Rectangle {
    left: low,
    top: low,
    width: u32(high - low + 1),
    height: u32(high - low + 1),
  }

  samples = walk(steps)
  cut_off =
    samples.map(was => Sample { ..was, x: was.x.clamp(low, high), y: was.y.clamp(low, high) })
  var is_clash = false
  for size in turn_size..100 {
    found = turns(samples, size)
    if turns(cut_off, size) != found or found.any(turn => not is_on(screen, samples[turn.sample])) {
      is_clash = true
    }
  }

  restored = restored_on(screen, samples, 100, turn_size: turn_size)
  expect restored.all(sample => is_on(screen, sample)) == not is_clash
  expect_turns_kept(samples, restored, turn_size)
}
