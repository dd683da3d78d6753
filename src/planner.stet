// Chooses how to store a segment. The fitter proposes reaches, and this keeps those that pay.

import ./aims { aims_for }
import ./corrections { Momentum }
import ./fit/grow { grow }
import ./format { Contents }
import ./payment { is_paid_for, pays }
import ./range_coder { Cost, bit_cost, cost_in }
import ./reach { Reach, can_be_stored }
import ./segment { Plan, Segment }
import ./settings { Settings }
import ./stays { stays_of }
import ./timeline { Cadence }
import ./trace { Sample }
import ./witness { Witness, lists_only_seen }

// A reach has to save a whole bit, which is far more than the meter can be off by.
const least_saving = bit_cost

data Offer { plan: Plan, cost: Cost }

internal fn plan_trial(samples: [Sample], settings: Settings) -> Contents {
  from samples, settings
  proved require timeline.times_are_in_order(samples)
  claim result.samples == samples and result.settings == settings and result.is_consistent()
  claim is_paid_for(result) by { payment.segments_pay_for_the_trial(result) }
  claim lists_only_seen(result, result.segments.size) by {
    witness.seen_plans_list_only_seen(result, result.segments.size)
  }

  stays = stays_of(samples)
  aims = aims_for(samples, stays, settings)
  segments = segment.split(samples, stays, aims, settings.tolerance())
  plans = segments.map(next => plan(next, Witness(next, samples)))
  Contents { samples, settings, aims, cadence: Cadence.of(samples), segments, plans }
}

fn plan(segment: Segment, witness: Witness) -> Plan {
  claim can_be_stored(result.reaches) and pays(result, segment)
  claim witness.saw_all(result.reaches)

  chosen = keep_paying(segment, grow(segment, witness))
  prove every other: Plan {
    every i in 0..chosen.reaches.size {
      if other.reaches == chosen.reaches.without(i) {
        cost_in(segment.symbols(other)) >= cost_in(segment.symbols(chosen)) + bit_cost
      }
    }
  }

  chosen
}

// Drops reaches until the segment would be larger without any one of them, or without them all.
fn keep_paying(segment: Segment, proposed: [Reach]) -> Plan {
  proved require can_be_stored(proposed)
  claim can_be_stored(result.reaches) and every reach in result.reaches { proposed.has(reach) }
  claim every i in 0..result.reaches.size {
    every momentum: Momentum {
      cost_without(segment, result, i, momentum) >= segment.cost(result) + least_saving
    }
  }

  // Reaches never make a segment larger than it would be with none.
  claim every momentum: Momentum {
    segment.cost(result) + (if result.reaches.size > 0 { least_saving } else { 0 })
      <= segment.cost(Plan { reaches: [], momentum })
  }

  var best = cheapest(segment, proposed)

  // Dropping one reach changes what the others save, so they're all priced again.
  loop {
    invariant can_be_stored(best.plan.reaches)
    invariant every reach in best.plan.reaches { proposed.has(reach) }
    invariant best.cost == segment.cost(best.plan)
    decreases best.plan.reaches.size

    // Most useless reaches show up without a change of momentum, which is a quarter of the work.
    momentum = best.plan.momentum
    others = Momentum.all.filter(other => other != momentum)
    useless =
      find_useless(segment, best, [momentum]) else find_useless(segment, best, others) else break
    best = cheapest(segment, without(best.plan.reaches, useless))
  }

  bare = cheapest(segment, [])
  if best.cost + least_saving <= bare.cost { best.plan } else { bare.plan }
}

fn without(reaches: [Reach], at: Size) -> List<Reach> {
  require at < reaches.size
  claim if can_be_stored(reaches) { can_be_stored(result) }

  reaches[..at] + reaches[at + 1..]
}

fn cost_without(segment: Segment, whole: Plan, at: Size, momentum: Momentum) -> Int {
  require at < whole.reaches.size
  proved require can_be_stored(whole.reaches)

  segment.cost(Plan { reaches: without(whole.reaches, at), momentum })
}

// Returns the reach that's best dropped, if any doesn't pay. The worst goes first, since a harmful
// reach can make a good one look useless.
fn find_useless(segment: Segment, offer: Offer, momenta: [Momentum]) -> Size? {
  proved require can_be_stored(offer.plan.reaches)
  spec bar = offer.cost + least_saving

  claim if result is some(at) { at < offer.plan.reaches.size }
  claim if result is none {
    every i in 0..offer.plan.reaches.size {
      every momentum in momenta { cost_without(segment, offer.plan, i, momentum) >= bar }
    }
  }

  var worst: Size? = none, cost_to_beat = offer.cost + least_saving
  for at in 0..offer.plan.reaches.size {
    invariant if worst is none { cost_to_beat == bar }

    for momentum in momenta {
      cost = cost_without(segment, offer.plan, at, momentum)
      if cost < cost_to_beat { (worst, cost_to_beat) = (at, cost) }
    }
  }

  worst
}

// Chooses the momentum, so that a reach gets no credit for what momentum would do for free.
fn cheapest(segment: Segment, reaches: [Reach]) -> Offer {
  proved require can_be_stored(reaches)
  claim result.plan.reaches == reaches and result.cost == segment.cost(result.plan)
  claim every momentum: Momentum { result.cost <= segment.cost(Plan { reaches, momentum }) }

  offers = Momentum.all.map(momentum => {
    candidate = Plan { reaches, momentum }
    Offer { plan: candidate, cost: segment.cost(candidate) }
  })

  offers.min_by(offer => offer.cost) else panic("there's a momentum")
}
