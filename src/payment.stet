// Rule 5 of NOTES.md, about the bytes that are stored and the movements that they list. Bits are
// counted as a Meter counts them.

import ./format { Contents, Movement }
import ./range_coder { bit_cost, cost_in }
import ./segment { Plan, Segment }
import ./settings { Settings }
import ./trace { Sample }

// Whether the bytes store these samples with these movements, and the whole trial would take at
// least a bit more without any one of them, or without all of a segment's, whatever the momentum.
pub spec fn all_pay(
  movements: [Movement],
  bytes: [u8],
  samples: [Sample],
  settings: Settings,
) -> Bool {
  any contents: Contents {
    format.stores(bytes, contents)
      and contents.samples == samples
      and contents.settings == settings
      and identical(movements, contents.movements(contents.segments.size))
      and is_paid_for(contents)
  }
}

pub spec fn is_paid_for(contents: Contents) -> Bool {
  every at in 0..contents.plans.size {
    every other: Plan {
      if has_less(other, contents.plans[at]) {
        cost_in(contents.with_plan(at, other).symbols()) >= cost_in(contents.symbols()) + bit_cost
      }
    }
  }
}

// The same, for one segment by itself.
pub spec fn pays(plan: Plan, segment: Segment) -> Bool {
  every other: Plan {
    if has_less(other, plan) {
      cost_in(segment.symbols(other)) >= cost_in(segment.symbols(plan)) + bit_cost
    }
  }
}

// Whether a plan lacks one of another's reaches, or all of them.
pub spec fn has_less(plan: Plan, whole: Plan) -> Bool {
  any i in 0..whole.reaches.size {
    plan.reaches == whole.reaches.without(i) or plan.reaches.size == 0
  }
}

pub proof fn segments_pay_for_the_trial(contents: Contents) {
  require contents.is_consistent()
  require every at in 0..contents.plans.size { pays(contents.plans[at], contents.segments[at]) }
  claim is_paid_for(contents)

  prove every at in 0..contents.plans.size {
    every other: Plan {
      if has_less(other, contents.plans[at]) {
        cost_in(contents.with_plan(at, other).symbols()) >= cost_in(contents.symbols()) + bit_cost
      }
    }
  } by {
    format.a_plan_changes_only_its_segment(contents, at, other)
  }
}
