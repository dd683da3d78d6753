// Chooses how to store a segment. The fitter proposes reaches, and this keeps those that pay.

import ./corrections { Momentum }
import ./fit/grow { grow }
import ./range_coder { bit_cost }
import ./reach { Reach }
import ./segment { Plan, Segment }

// A reach has to save a whole bit, which is far more than the meter can be off by.
const least_saving = bit_cost

data Offer { plan: Plan, cost: Int }

pub fn plan(segment: Segment) -> Plan { keep_paying(segment, grow(segment)) }

// Drops reaches until the segment would be larger without any one of them, or without them all.
fn keep_paying(segment: Segment, proposed: [Reach]) -> Plan {
  var best = cheapest(segment, proposed)

  // Dropping one reach changes what the others save, so they're all priced again.
  while best.plan.reaches.size > 0 {
    // Most useless reaches show up without a change of momentum, which is a quarter of the work.
    momentum = best.plan.momentum
    others = Momentum.all.filter(other => other != momentum)
    fewer = without_a_useless_reach(segment, best, [momentum])
      else without_a_useless_reach(segment, best, others)
      else break
    best = cheapest(segment, fewer)
  }

  bare = cheapest(segment, [])
  if best.cost + least_saving <= bare.cost { best.plan } else { bare.plan }
}

// The worst goes first, since a harmful reach can make a good one look useless.
fn without_a_useless_reach(segment: Segment, offer: Offer, momenta: [Momentum]) -> List<Reach>? {
  all = offer.plan.reaches
  var best: List<Reach>? = none, cost_to_beat = offer.cost + least_saving
  for i in 0..all.size {
    reaches = all[..i] + all[i + 1..]
    for momentum in momenta {
      cost = segment.cost(Plan { reaches, momentum })
      if cost < cost_to_beat { (best, cost_to_beat) = (reaches, cost) }
    }
  }

  best
}

// Chooses the momentum, so that a reach gets no credit for what momentum would do for free.
fn cheapest(segment: Segment, reaches: [Reach]) -> Offer {
  offers = Momentum.all.map(momentum => {
    candidate = Plan { reaches, momentum }
    Offer { plan: candidate, cost: segment.cost(candidate) }
  })

  offers.min_by(offer => offer.cost) else panic("there's a momentum")
}
