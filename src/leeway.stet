// Works out how far each sample may be moved without changing the turns, at a size or any larger.
//
// Along one axis, the turns cut a trace into legs. Inside a leg the pointer never goes back by the
// size, so at that size or a larger one, all that matters of the leg is how far it extends each way
// and the sample at which it turns. A restored trace that keeps those has the same turns.
//
// The samples may use their leeways in any combination, so a segment can still be priced by itself.

import ./trace { Heading, Sample }
import ./turning { Leg, TurnSize }

// No error limit is larger, so this much leeway rules out nothing.
const ample = u16.max_value()

// How far a sample may be moved in each heading.
pub data Leeway { left: u16 = ample, right: u16 = ample, up: u16 = ample, down: u16 = ample }

pub inline fn Leeway.allows(self, across: Int, down: Int) -> Bool {
  (-Int(@left) <= across) & (across <= @right) & (-Int(@up) <= down) & (down <= @down)
}

fn Leeway.toward(self, heading: Heading) -> edit u16 {
  match heading {
    :left => @left
    :right => @right
    :up => @up
    :down => @down
  }
}

// Returns a leeway for each sample. A rest is restored where the sample before it is, so that one's
// leeway covers both.
pub fn leeways_for(samples: [Sample], turn_size: u16) -> List<Leeway> {
  claim result.size == samples.size

  var leeways = List.filled(samples.size, Leeway {})
  if turn_size == 0 or samples.size == 0 { return leeways }

  keep_axis(edit leeways, samples, :right, turn_size)
  keep_axis(edit leeways, samples, :down, turn_size)
  share_with_rests(edit leeways, samples)
  leeways
}

fn keep_axis(edit leeways: [Leeway], samples: [Sample], forward: Heading, size: TurnSize) {
  require 0 < samples.size == leeways.size

  legs = turning.legs(samples, forward, size)

  // With no turn to keep, it's enough to add none.
  if legs.size == 1 { return add_no_turn(edit leeways, samples, legs[0], size) }
  for leg in legs { keep_leg(edit leeways, samples, leg, size) }
}

fn keep_leg(edit leeways: [Leeway], samples: [Sample], leg: Leg, size: TurnSize) {
  require leg.start <= leg.end < samples.size == leeways.size

  Leg { start, end, heading } = leg
  leeways[start] = Leeway { left: 0, right: 0, up: 0, down: 0 }
  add_no_turn(edit leeways, samples, leg, size)
  keep_extent(edit leeways, samples, leg, heading, end)
  keep_extent(edit leeways, samples, leg, heading.opposite(), start)

  // Of equals the earliest is the turn, so none before it may get as far.
  if end < samples.size - 1 {
    for at in start..end {
      narrow(
        edit leeways,
        at,
        heading,
        heading.extent(samples[end]) - heading.extent(samples[at]) - 1,
      )
    }
  }
}

// Keeps each sample of a leg from ending up `size` behind an earlier one. Any two share what they
// have to spare: the earlier may go ahead by one half, and the later may fall behind by the other.
fn add_no_turn(edit leeways: [Leeway], samples: [Sample], leg: Leg, size: TurnSize) {
  require leg.start <= leg.end < samples.size == leeways.size

  Leg { start, end, heading } = leg
  var most = heading.extent(samples[start])
  for at in start + 1..end + 1 {
    here = heading.extent(samples[at])
    narrow(edit leeways, at, heading.opposite(), (here - most + size) / 2)
    most = max(most, here)
  }

  var least = heading.extent(samples[end])
  for at in reverse start..end {
    here = heading.extent(samples[at])
    narrow(edit leeways, at, heading, (least - here + size - 1) / 2)
    least = min(least, here)
  }
}

// Keeps a leg going just as far in a heading as it did, which decides the turns at larger sizes. If
// the sample `exact` goes as far as any, it's the one that's held there, since that costs nothing.
fn keep_extent(edit leeways: [Leeway], samples: [Sample], leg: Leg, heading: Heading, exact: Size) {
  require leg.start <= exact <= leg.end < samples.size == leeways.size

  var far = exact
  for at in leg.start..leg.end + 1 {
    if heading.extent(samples[at]) > heading.extent(samples[far]) { far = at }
  }

  narrow(edit leeways, far, heading.opposite(), 0)
  for at in leg.start..leg.end + 1 {
    narrow(edit leeways, at, heading, heading.extent(samples[far]) - heading.extent(samples[at]))
  }
}

fn share_with_rests(edit leeways: [Leeway], samples: [Sample]) {
  require samples.size == leeways.size

  for at in reverse 1..samples.size {
    if samples[at].point() != samples[at - 1].point() { continue }

    (first, rest) = (leeways[at - 1], leeways[at])
    leeways[at - 1] = Leeway {
      left: min(first.left, rest.left),
      right: min(first.right, rest.right),
      up: min(first.up, rest.up),
      down: min(first.down, rest.down),
    }
  }
}

fn narrow(edit leeways: [Leeway], at: Size, heading: Heading, room: Int) {
  require at < leeways.size, room >= 0

  edit side = leeways[at].toward(heading)
  if room < side { side = u16(room) }
}
