// Lands the stays that their leeways held off the screen, one at a time, wherever that keeps the
// turns. It only proposes, and its caller checks the turns of the outcome.
//
// Whether a stay may land depends on a few facts about the stays on each side of it. So the trace
// is swept backward and forward in turn. Each sweep gathers the facts of the side that it comes
// from, and has those of the other side from the sweep before.

import ./trace { Heading, Point, Sample }
import ./turning { TurnSize }

// A landing can free a stay that the sweep has already passed. A chain of those takes another sweep
// each time that it doubles back, so this limit keeps the time in proportion to the length.
const max_sweeps = 64

// `path` has one sample for each stay, and `goals` the points that it may go to, best first. A turn
// may not have any. Returns where each stay landed, or none if it's to be left where it is.
pub fn land(path: [Sample], goals: [List<Point>], size: TurnSize) -> List<Point?> {
  require path.size == goals.size
  claim result.size == path.size
  claim every at in 0..path.size {
    if result[at] is some(to) { goals[at].has(to) }
  }

  var visits = survey(path, size)
  for done in 0..max_sweeps {
    invariant have_landed_at_goals(visits, goals)

    direction: Direction = if done % 2 == 0 { :backward } else { :forward }
    if not sweep(edit visits, goals, direction, size) { break }
  }

  visits.map(visit => if visit.has_landed { visit.point } else { none })
}

type Direction = forward | backward

// A turn is where a position stops growing, or stops shrinking.
type Extreme = peak | trough

// What the sweeps know of a stay. `passed` is what the last one had passed when it got here. The
// arrays are for x and y.
data Visit {
  point: Point,
  has_landed: Bool = false,
  turns: [Extreme?; 2] = [none; 2],
  passed: [Side; 2] = [Side {}; 2],
}

spec fn have_landed_at_goals(visits: [Visit], goals: [List<Point>]) -> Bool {
  visits.size == goals.size and every at in 0..visits.size {
    if visits[at].has_landed { goals[at].has(visits[at].point) }
  }
}

// Finds the turns, and what lies before each stay, which the first sweep needs as it goes backward.
fn survey(path: [Sample], size: TurnSize) -> List<Visit> {
  claim result.size == path.size and every visit in result { not visit.has_landed }

  if path.is_empty() { return [] }
  var visits = path.map(sample => Visit { point: sample.point() })
  for axis, forward in [Heading.right, Heading.down] {
    for leg in turning.legs(path, forward, size)[1..] {
      visits[leg.start].turns[axis] = if leg.heading == forward { :trough } else { :peak }
    }
  }

  var behind = [Side {}; 2]
  for edit visit in visits {
    visit.passed = behind
    behind = visit.added_to(behind, size)
  }

  visits
}

// Returns whether any stay landed.
fn sweep(edit visits: [Visit], goals: [List<Point>], direction: Direction, size: TurnSize) -> Bool {
  require visits.size == goals.size
  claim if have_landed_at_goals(old visits, goals) { have_landed_at_goals(visits, goals) }

  var behind = [Side {}; 2], has_any_landed = false
  for step in 0..visits.size {
    at = if direction is :forward { step } else { visits.size - 1 - step }
    edit visit = visits[at]
    ahead = replace(edit visit.passed, behind)
    if not visit.has_landed {
      (before, after) = if direction is :forward { (behind, ahead) } else { (ahead, behind) }
      from = visit.point
      if goals[at].first_where(to => {
        may_shift(before[0], from.x, to.x, after[0], size)
          and may_shift(before[1], from.y, to.y, after[1], size)
      }) is some(goal) {
        (visit.point, visit.has_landed, has_any_landed) = (goal, true, true)
      }
    }

    behind = visit.added_to(behind, size)
  }

  has_any_landed
}

fn Visit.added_to(self, sides: [Side; 2], size: TurnSize) -> [Side; 2] {
  [sides[0].with(@point.x, @turns[0], size), sides[1].with(@point.y, @turns[1], size)]
}

// The least and the greatest of some positions. With none, they're the wrong way around.
data Bounds { low: i32 = i32.max_value(), high: i32 = i32.min_value() }

fn Bounds.join(self, other: Bounds) -> Bounds {
  Bounds { low: min(@low, other.low), high: max(@high, other.high) }
}

// What the stays on one side of a stay do along an axis. `turn` is the nearest of their turns, and
// `leg` covers those from there on. The flags say whether these, read toward the stay, ever rise
// or fall by the turn size.
data Side {
  all: Bounds = Bounds {},
  turn: Extreme? = none,
  leg: Bounds = Bounds {},
  rises: Bool = false,
  falls: Bool = false,
}

fn Side.with(self, position: i32, turn: Extreme?, size: TurnSize) -> Side {
  here = Bounds { low: position, high: position }
  if turn is not none { return Side { all: @all.join(here), turn, leg: here } }
  Side {
    all: @all.join(here),
    turn: @turn,
    leg: @leg.join(here),
    rises: @rises or Int(position) - @leg.low >= size,
    falls: @falls or Int(@leg.high) - position >= size,
  }
}

// Whether moving a stay along an axis keeps the turns, at the size and every larger one.
fn may_shift(before: Side, from: i32, to: i32, after: Side, size: TurnSize) -> Bool {
  // It mustn't take a turn's place. Of equals, the earliest is the turn.
  if before.turn == :peak and to > before.leg.high { return false }
  if before.turn == :trough and to < before.leg.low { return false }
  if after.turn == :peak and to >= after.leg.high { return false }
  if after.turn == :trough and to <= after.leg.low { return false }

  // A leg that both rises and falls by the size has a new turn in it.
  so_far = before.with(to, none, size)
  rises = so_far.rises or after.falls or Int(after.leg.high) - so_far.leg.low >= size
  falls = so_far.falls or after.rises or Int(so_far.leg.high) - after.leg.low >= size
  if rises and falls { return false }

  // How far the first and the last legs extend settles the size at which some turn drops out, but
  // only up to where the other stays go.
  (leg, all) = (before.leg.join(after.leg), before.all.join(after.all))
  max(min(from, leg.low), all.low) == max(min(to, leg.low), all.low)
    and min(max(from, leg.high), all.high) == min(max(to, leg.high), all.high)
}
