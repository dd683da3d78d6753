// Works out how far each sample may be moved without changing the turns, at a size or any larger.
//
// Along one axis, the turns cut a trace into legs. Inside a leg the pointer never goes back by the
// size, so at that size or a larger one, all that matters of the leg is how far it extends each way
// and the sample at which it turns. A restored trace that keeps those has the same turns.
//
// The samples may use their leeways in any combination, so a segment can still be priced by itself.

import ./promises { extent, is_no_longer, keeps_turns, keeps_turns_along, opposite_of }
import ./swings { extends_alike, is_leg, is_leg_kept, never_goes_back }
import ./trace { Heading, Sample, is_rest }
import ./turning { Leg, TurnSize }

part leeway_terms

// No error limit is larger, so this much leeway rules out nothing.
const ample = u16.max_value()

// How far a sample may be moved in each heading.
pub data Leeway { left: u16 = ample, right: u16 = ample, up: u16 = ample, down: u16 = ample }

pub const no_leeway = Leeway { left: 0, right: 0, up: 0, down: 0 }

// Narrows one side of a leeway to the room that there is, which is none if that's negative.
pub fn at_most(side: u16, room: Int) -> u16 { u16(room.clamp(0, side)) }

pub inline fn Leeway.allows(self, across: Int, down: Int) -> Bool {
  (-Int(@left) <= across) & (across <= @right) & (-Int(@up) <= down) & (down <= @down)
}

// If this is false, then it allows any error of up to `distance`.
pub fn Leeway.has_edge_near(self, distance: u16) -> Bool {
  claim if not result { @is_clear_for(distance) }

  prove every across: Int {
    every down: Int {
      if is_no_longer(across, down, distance) {
        across.abs() <= distance and down.abs() <= distance
      }
    }
  }

  min(min(@left, @right), min(@up, @down)) < distance
}

fn Leeway.toward(self, heading: Heading) -> edit u16 {
  match heading {
    :left => @left
    :right => @right
    :up => @up
    :down => @down
  }
}

// Returns a leeway for each sample. A rest is restored where the sample before it is, so that one's
// leeway covers both.
pub fn leeways_for(samples: [Sample], turn_size: u16) -> List<Leeway> {
  claim result.size == samples.size
  claim covers_rests(result, samples, 1)
  claim every restored: List<Sample> {
    if all_fit(samples, restored, result) { keeps_turns(samples, restored, turn_size) }
  }

  var leeways = List.filled(samples.size, Leeway {})
  if turn_size == 0 or samples.size == 0 { return leeways }

  keep_axis(edit leeways, samples, :right, turn_size)
  keep_axis(edit leeways, samples, :down, turn_size)
  share_with_rests(edit leeways, samples)
  leeways
}

fn keep_axis(edit leeways: [Leeway], samples: [Sample], forward: Heading, size: TurnSize) {
  require 0 < samples.size == leeways.size
  claim is_narrower(leeways, old leeways)
  claim every restored: List<Sample> {
    if all_fit(samples, restored, leeways) { keeps_turns_along(samples, restored, forward, size) }
  }

  legs = turning.legs(samples, forward, size)
  if legs.size == 1 {
    // With no turn to keep, it's enough to add none.
    add_no_turn(edit leeways, samples, legs[0], size)
  } else {
    for i, leg in legs {
      invariant every restored: List<Sample> {
        if all_fit(samples, restored, leeways) {
          every k in 0..i { is_leg_kept(samples, restored, legs[k], size) }
        }
      }

      keep_leg(edit leeways, samples, leg, size)
    }
  }

  prove every restored: List<Sample> {
    if all_fit(samples, restored, leeways) { keeps_turns_along(samples, restored, forward, size) }
  } by {
    swings.kept_legs_keep_an_axis(samples, restored, legs, forward, size)
  }
}

fn keep_leg(edit leeways: [Leeway], samples: [Sample], leg: Leg, size: TurnSize) {
  require leg.start <= leg.end < samples.size == leeways.size
  proved require is_leg(leg, samples, size)
  claim is_narrower(leeways, old leeways)
  claim every restored: List<Sample> {
    if all_fit(samples, restored, leeways) { is_leg_kept(samples, restored, leg, size) }
  }

  Leg { start, end, heading } = leg
  (leeways[start], leeways[end]) = (no_leeway, no_leeway)
  add_no_turn(edit leeways, samples, leg, size)
  keep_extent(edit leeways, samples, leg, heading, end)
  keep_extent(edit leeways, samples, leg, heading.opposite(), start)
  if end < samples.size - 1 { keep_turn_earliest(edit leeways, samples, leg) }
}

// Keeps each sample of a leg from ending up `size` behind an earlier one. Any two share what they
// have to spare: the earlier may go ahead by one half, and the later may fall behind by the other.
fn add_no_turn(edit leeways: [Leeway], samples: [Sample], leg: Leg, size: TurnSize) {
  require leg.start <= leg.end < samples.size == leeways.size
  proved require never_goes_back(samples, leg.start, leg.end + 1, leg.heading, size)
  claim is_narrower(leeways, old leeways)
  claim every restored: List<Sample> {
    if all_fit(samples, restored, leeways) {
      never_goes_back(restored, leg.start, leg.end + 1, leg.heading, size)
    }
  }

  Leg { start, end, heading } = leg
  var most = heading.extent(samples[start])
  for at in start + 1..end + 1 {
    invariant every j in start..at { extent(heading, samples[j]) <= most }
    invariant every k in start..at {
      every j in start..k {
        2 * leeways[k].toward(opposite_of(heading)) <= gain(samples, j, k, heading) + size
      }
    }

    here = heading.extent(samples[at])
    narrow(edit leeways, at, heading.opposite(), (here - most + size) / 2)
    most = max(most, here)
  }

  spec halfway = leeways
  var least = heading.extent(samples[end])
  for at in reverse start..end {
    invariant is_narrower(leeways, halfway)
    invariant every k in at..end + 1 { extent(heading, samples[k]) >= least }
    invariant every j in start..at { extent(heading, samples[j]) - least < size }
    invariant every k in at..end + 1 {
      every j in at..k {
        2 * leeways[j].toward(heading) < gain(samples, j, k, heading) + size
      }
    }

    here = heading.extent(samples[at])
    narrow(edit leeways, at, heading, (least - here + size - 1) / 2)
    least = min(least, here)
  }
}

// Keeps a leg going just as far in a heading as it did, which decides the turns at larger sizes. If
// the sample `exact` goes as far as any, it's the one that's held there, since that costs nothing.
fn keep_extent(edit leeways: [Leeway], samples: [Sample], leg: Leg, heading: Heading, exact: Size) {
  require leg.start <= exact <= leg.end < samples.size == leeways.size
  claim is_narrower(leeways, old leeways)
  claim every restored: List<Sample> {
    if all_fit(samples, restored, leeways) { extends_alike(samples, restored, leg, heading) }
  }

  var far = exact
  for at in leg.start..leg.end + 1 {
    invariant leg.start <= far <= leg.end

    if heading.extent(samples[at]) > heading.extent(samples[far]) { far = at }
  }

  narrow(edit leeways, far, heading.opposite(), 0)
  for at in leg.start..leg.end + 1 {
    narrow(edit leeways, at, heading, heading.extent(samples[far]) - heading.extent(samples[at]))
  }
}

// Of equals the earliest is the turn, so no sample before it may get as far.
fn keep_turn_earliest(edit leeways: [Leeway], samples: [Sample], leg: Leg) {
  require leg.start <= leg.end < samples.size == leeways.size
  proved require every k in leg.start..leg.end { gain(samples, k, leg.end, leg.heading) > 0 }
  claim is_narrower(leeways, old leeways)
  claim every k in leg.start..leg.end {
    leeways[k].toward(leg.heading) < gain(samples, k, leg.end, leg.heading)
  }

  turn = leg.heading.extent(samples[leg.end])
  for at in leg.start..leg.end {
    narrow(edit leeways, at, leg.heading, turn - leg.heading.extent(samples[at]) - 1)
  }
}

fn share_with_rests(edit leeways: [Leeway], samples: [Sample]) {
  require samples.size == leeways.size
  claim is_narrower(leeways, old leeways) and covers_rests(leeways, samples, 1)

  for at in reverse 1..samples.size {
    if not is_rest(samples, at) { continue }

    (first, rest) = (leeways[at - 1], leeways[at])
    leeways[at - 1] = Leeway {
      left: min(first.left, rest.left),
      right: min(first.right, rest.right),
      up: min(first.up, rest.up),
      down: min(first.down, rest.down),
    }
  }
}

fn narrow(edit leeways: [Leeway], at: Size, heading: Heading, room: Int) {
  require at < leeways.size
  proved require room >= 0
  claim is_narrower(leeways, old leeways)
  claim leeways[at].toward(heading) == min((old leeways)[at].toward(heading), room)

  // Nothing wraps here, or the claim would be false. A guard would rest on the long claims.
  edit side = leeways[at].toward(heading)
  if room < side { side = u16.wrap(room) }
}
