import ../tests/helpers { Nudge, through }

fn path_of(points: [Point]) -> List<Sample> {
  through(points.map(point => (Int(point.x), Int(point.y))))
}

// Where the stays are once they've had their chance to land.
fn ends_of(points: [Point], goals: [List<Point>], size: TurnSize) -> List<Point> {
  landings = land(path_of(points), goals, size)
  List.filled_by(points.size, i => landings[i] else points[i])
}

// Each second stay waits for the one before it, which waits for the second of the next pair. So the
// chain doubles back at every link. Returns the stays' points and their goals.
fn chain(pairs: Int) -> (List<Point>, List<List<Point>>) {
  var points = List<Point>(), goals = List<List<Point>>()
  for k in i32(1)..=i32(pairs) {
    points.extend([Point { x: 0, y: k }, Point { x: -k, y: 0 }])
    goals.push([Point { x: 999 - k, y: 0 }])
    goals.push([Point { x: 0, y: k - 1000 }])
  }

  points.push(Point { x: 5000, y: 5000 })
  goals.push([])
  (points, goals)
}

test "a chain that keeps doubling back lands until the sweeps run out, and keeps the turns" {
  (pairs, count) = each((2, 4), (32, 64), (300, 64))
  (was, goals) = chain(pairs)
  now = ends_of(was, goals, 1000)
  expect List.filled_by(was.size, i => was[i] != now[i]).count(has_landed => has_landed) == count
  expect turning.are_kept(path_of(was), path_of(now), 1000)
}

type SmallSize = u16 where 1 <= it <= 9

// The check here is tested against every size, in turning.tests.
test "one stay goes to any point that keeps the turns, and to no other" (
  positions: List<Nudge>,
  size: SmallSize,
) {
  was = positions.first_items(9).map(x => Point { x: i32(x), y: 0 })
  turns = turning.turns(path_of(was), size)
  for at in 0..was.size {
    if turns.any(turn => turn.sample == at) { continue }
    for x in -6..=6 {
      var goals = List.filled(was.size, List<Point>()), moved = copy was
      moved[at].x = i32(x)
      goals[at] = [moved[at]]
      expect ends_of(was, goals, size)
        == if turning.are_kept(path_of(was), path_of(moved), size) { moved } else { was }
    }
  }
}

// If this failed, the caller's check would throw all the landings away.
test "many stays that land one at a time are found to keep the turns" (
  stays: List<(Nudge, Nudge, Nudge, Nudge)>,
  size: SmallSize,
) {
  few = stays.first_items(each(3, 4, 6, 12))
  if few.is_empty() { return }

  was = few.map(((x, y, _, _)) => Point { x: i32(x), y: i32(y) })
  var goals = few.map(((_, _, x, y)) => [Point { x: i32(x), y: i32(y) }].list())
  for turn in turning.turns(path_of(was), size) { goals[turn.sample].clear() }
  expect turning.are_kept(path_of(was), path_of(ends_of(was, goals, size)), size)
}
