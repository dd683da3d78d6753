// Lands the samples that their leeways held off the screen, one stay at a time, wherever that keeps
// the turns. It only proposes, and aims.stet checks the outcome.
//
// Whether a stay may land depends on a few facts about the stays on each side of it. So the trace
// is swept backward and forward in turn. Each sweep gathers the facts of the side that it comes
// from, and has those of the other side from the sweep before.

import ./trace { Heading, Point, Sample }
import ./turning { TurnSize }

// A landing can free a stay that the sweep has already passed. A chain of those takes another sweep
// each time that it doubles back, so this limit keeps the time in proportion to the length.
const max_sweeps = 64

// A position that was held from one sample until the pointer next moved. It may go to any of its
// goals, and has none if it's to be left where it is.
pub data Stay { point: Point, goals: List<Point> = [] }

// Returns a point for each stay. None of the turns may have a goal.
pub fn land(stays: [Stay], size: TurnSize) -> List<Point> {
  claim result.size == stays.size

  var visits = stays.map(stay => Visit { stay })
  mark_turns(edit visits, size)

  // The first sweep has no facts about what's ahead, so it lands nothing.
  var way = Way.forward
  _ = sweep(edit visits, way, size, may_land: false)
  for _ in 0..max_sweeps {
    visits.reverse()
    way = if way is :forward { :backward } else { :forward }
    if not sweep(edit visits, way, size, may_land: true) { break }
  }

  if way is :backward { visits.reverse() }
  visits.map(visit => visit.stay.point)
}

type Way = forward | backward

// A turn is where a position stops growing, or stops shrinking.
type Extreme = peak | trough

// The arrays are for x and y. `passed` is what the last sweep had passed when it got here.
data Visit { stay: Stay, turns: [Extreme?; 2] = [none; 2], passed: [Side; 2] = [Side {}; 2] }

fn mark_turns(edit visits: [Visit], size: TurnSize) {
  if visits.size == 0 { return }
  path = visits.map(visit => Sample { time: 0, x: visit.stay.point.x, y: visit.stay.point.y })
  for axis, forward in [Heading.right, Heading.down] {
    for leg in turning.legs(path, forward, size)[1..] {
      visits[leg.start].turns[axis] = if leg.heading == forward { :trough } else { :peak }
    }
  }
}

// Returns whether any stay landed.
fn sweep(edit visits: [Visit], way: Way, size: TurnSize, may_land: Bool) -> Bool {
  var behind = [Side {}; 2], has_landed = false
  for edit visit in visits {
    ahead = replace(edit visit.passed, behind)
    (before, after) = if way is :forward { (behind, ahead) } else { (ahead, behind) }
    from = visit.stay.point
    if may_land
        and visit.stay.goals.first_where(to => {
          keeps_turns(before[0], from.x, to.x, after[0], size)
            and keeps_turns(before[1], from.y, to.y, after[1], size)
        }) is some(goal) {
      (visit.stay, has_landed) = (Stay { point: goal }, true)
    }

    for axis, position in [visit.stay.point.x, visit.stay.point.y] {
      behind[axis] = behind[axis].with(position, visit.turns[axis], size)
    }
  }

  has_landed
}

// The least and the greatest of some positions. With none, they're the wrong way around.
data Bounds { low: i32 = i32.max_value(), high: i32 = i32.min_value() }

fn Bounds.join(self, other: Bounds) -> Bounds {
  Bounds { low: min(@low, other.low), high: max(@high, other.high) }
}

// What the stays on one side of a stay do along an axis. `turn` is the nearest of their turns, and
// `leg` covers those from there on. The flags say whether these, read toward the stay, ever rise
// or fall by the turn size.
data Side {
  all: Bounds = Bounds {},
  turn: Extreme? = none,
  leg: Bounds = Bounds {},
  rises: Bool = false,
  falls: Bool = false,
}

fn Side.with(self, position: i32, turn: Extreme?, size: TurnSize) -> Side {
  here = Bounds { low: position, high: position }
  if turn is not none { return Side { all: @all.join(here), turn, leg: here } }
  Side {
    all: @all.join(here),
    turn: @turn,
    leg: @leg.join(here),
    rises: @rises or Int(position) - @leg.low >= size,
    falls: @falls or Int(@leg.high) - position >= size,
  }
}

// Whether moving a stay along an axis keeps the turns, at the size and every larger one.
fn keeps_turns(before: Side, from: i32, to: i32, after: Side, size: TurnSize) -> Bool {
  // It mustn't take a turn's place. Of equals, the earliest is the turn.
  if before.turn == :peak and to > before.leg.high { return false }
  if before.turn == :trough and to < before.leg.low { return false }
  if after.turn == :peak and to >= after.leg.high { return false }
  if after.turn == :trough and to <= after.leg.low { return false }

  // A leg that both rises and falls by the size has a new turn in it.
  so_far = before.with(to, none, size)
  rises = so_far.rises or after.falls or Int(after.leg.high) - so_far.leg.low >= size
  falls = so_far.falls or after.rises or Int(so_far.leg.high) - after.leg.low >= size
  if rises and falls { return false }

  // How far the first and the last legs extend settles the size at which some turn drops out, but
  // only up to where the other stays go.
  (leg, all) = (before.leg.join(after.leg), before.all.join(after.all))
  max(min(from, leg.low), all.low) == max(min(to, leg.low), all.low)
    and min(max(from, leg.high), all.high) == min(max(to, leg.high), all.high)
}
