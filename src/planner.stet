// Chooses the plan that stores a segment in the fewest bits.

import ./corrections { Momentum }
import ./segment { Plan, Segment }

pub fn plan(segment: Segment) -> Plan {
  plans = Momentum.all.map(momentum => Plan { reaches: [], momentum })
  plans.min_by(candidate => segment.cost(candidate)) else panic("there's a momentum")
}
