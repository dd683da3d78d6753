// Says whether the pointer was seen to go the way of a reach. Reaches that partly cancel can fit a
// lopsided stroke well, and the one that goes backward would be read as a change of mind.

import ./corrections { Step }
import ./format { Contents, movement_of }
import ./promises { gone_with, is_seen }
import ./reach { Reach }
import ./segment { Piece, Segment }
import ./timeline { times_are_in_order }
import ./trace { Sample }

// The whole recording, since a reach may run past its piece, and what turns that piece's reaches
// into movements.
pub data Witness { samples: [Sample], piece: Piece, step: Step }

pub fn Witness.new(segment: Segment, samples: [Sample]) -> Witness {
  from samples

  Witness { samples, piece: segment.piece, step: segment.grid().step() }
}

pub spec fn Witness.saw_all(self, reaches: [Reach]) -> Bool {
  if times_are_in_order(@samples) {
    every reach in reaches { is_seen(movement_of(reach, @piece, @step), @samples) }
  } else {
    true
  }
}

// Whether, from some sample in a reach's time to a later one, the pointer advances in its direction
// by at least a tenth of its length.
pub fn Witness.saw(self, reach: Reach) -> Bool {
  claim if result and times_are_in_order(@samples) {
    is_seen(movement_of(reach, @piece, @step), @samples)
  }

  movement = movement_of(reach, @piece, @step)
  (across, down) = (i128(movement.across), i128(movement.down))
  started = @samples.partition_point(sample => not (F64(sample.time) > movement.start))
  first = max(started - 1, 0)

  // Distances along the movement are multiplied by its length, which keeps them whole.
  var rearmost = first
  for at in first + 1..@samples.size {
    invariant first <= rearmost < at
    invariant if at < @samples.size and times_are_in_order(@samples) {
      F64(@samples[rearmost + 1].time) > movement.start and F64(@samples[at].time) > movement.start
    }

    if not (F64(@samples[at - 1].time) < movement.start + movement.duration) { break }

    (from, to) = (@samples[rearmost], @samples[at])
    advance = (Int(to.x) - from.x) * across + (Int(to.y) - from.y) * down
    prove advance == gone_with(movement, to) - gone_with(movement, from)
    if 10 * advance >= across * across + down * down { return true }
    if advance < 0 { rearmost = at }
    prove if at + 1 < @samples.size and times_are_in_order(@samples) {
      F64(@samples[at + 1].time) > movement.start
    } by {
      rounding_keeps_order(@samples[at].time, @samples[at + 1].time, movement.start)
    }
  }

  false
}

proof fn rounding_keeps_order(time: Int, later: Int, start: F64) {
  require Int.min_value() <= time <= later <= Int.max_value()
  claim if F64(time) > start { F64(later) > start }
}

// Rule 11, for the movements of the first few segments.
pub spec fn lists_only_seen(contents: Contents, count: Int) -> Bool {
  require 0 <= count <= contents.segments.size, contents.is_consistent()

  every movement in contents.movements(count) { is_seen(movement, contents.samples) }
}

pub proof fn seen_plans_list_only_seen(contents: Contents, count: Int) {
  require 0 <= count <= contents.segments.size, contents.is_consistent()
  require times_are_in_order(contents.samples),
    every at in 0..count {
      Witness(contents.segments[at], contents.samples).saw_all(contents.plans[at].reaches)
    }

  claim lists_only_seen(contents, count)
  decreases count

  if count > 0 { seen_plans_list_only_seen(contents, count - 1) }
}
