import ../tests/helpers { Nudge, through }

fn path_of(points: [Point]) -> List<Sample> {
  through(points.map(point => (Int(point.x), Int(point.y))))
}

// Each second stay waits for the one before it, which waits for the second of the next pair. So the
// chain doubles back at every link.
fn chain(pairs: Int) -> List<Stay> {
  stays = List.filled_by(2 * pairs, i => {
    k = i32(i / 2 + 1)
    if i % 2 == 0 {
      Stay { point: Point { x: 0, y: k }, goals: [Point { x: 999 - k, y: 0 }] }
    } else {
      Stay { point: Point { x: -k, y: 0 }, goals: [Point { x: 0, y: k - 1000 }] }
    }
  })

  stays + [Stay { point: Point { x: 5000, y: 5000 } }]
}

test "a chain that keeps doubling back lands until the sweeps run out, and keeps the turns" {
  (pairs, count) = each((2, 4), (32, 64), (300, 64))
  stays = chain(pairs)
  (was, now) = (stays.map(stay => stay.point), land(stays, 1000))
  expect List.filled_by(was.size, i => was[i] != now[i]).count(has_landed => has_landed) == count
  expect turning.are_kept(path_of(was), path_of(now), 1000)
}

type SmallSize = u16 where 1 <= it <= 9

// The check here is tested against every size, in turning.tests.
test "one stay goes to any point that keeps the turns, and to no other" (
  positions: List<Nudge>,
  size: SmallSize,
) {
  was = positions.first_items(9).map(x => Point { x: i32(x), y: 0 })
  turns = turning.turns(path_of(was), size)
  for at in 0..was.size {
    if turns.any(turn => turn.sample == at) { continue }
    for x in -6..=6 {
      var stays = was.map(point => Stay { point }), moved = copy was
      moved[at].x = i32(x)
      stays[at].goals = [moved[at]]
      expect land(stays, size)
        == if turning.are_kept(path_of(was), path_of(moved), size) { moved } else { was }
    }
  }
}
