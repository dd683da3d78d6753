import ../tests/helpers { Nudge, goes_its_way, through, walk }

// The reach lasts for 65,536 µs from `start`.
fn saw(samples: [Sample], start: Int, across: Int, down: Int) -> Bool {
  reach = Reach.rounded(0.0, 65_536.0, F64(across), F64(down)) else panic("it's in range")
  piece = Piece { start: start + 32_768, cut_before: none, cut_after: none }
  is_borne_out = Witness { samples, piece, step: 1 }.saw(reach)
  expect is_borne_out == goes_its_way(samples, movement_of(reach, piece, 1))
  is_borne_out
}

test "a tenth of a reach's length is just enough, wherever else the pointer goes" {
  samples = through([(90, 90), (0, 0), (3, 4), (-90, -90)])
  expect saw(samples, 0, 30, 40) and not saw(samples, 0, 30, 41)
}

test "a reach's time takes in the nearest sample at or beyond each of its ends" {
  samples = [Sample { time: 0, x: 0, y: 0 }, Sample { time: 500_000, x: 9, y: 0 }]
  expect saw(samples, 499_999, 9, 0) and not saw(samples, 500_000, 9, 0)
  expect saw(samples, -65_535, 9, 0) and not saw(samples, -65_536, 9, 0)
}

type Distance = Int where -60 <= it <= 60
type Tick = Int where -6 <= it <= 12

// Two samples share each time, and a reach often starts and ends at one.
test "a reach is seen just when the rule says so" (
  steps: List<(Nudge, Nudge)>,
  start: Tick,
  across: Distance,
  down: Distance,
) {
  samples = walk(steps).map(sample => Sample { ..sample, time: sample.time / 20_000 * 32_768 })
  if across != 0 or down != 0 { _ = saw(samples, start * 16_384, across, down) }
}
