// What the machine's proofs need to know of a plan, stated without the tree.
part of plans

pub proof fn relation_is_symmetric(plan: Plan, one: Int, other: Int) {
  claim plan.written_relation(one, other) == plan.written_relation(other, one)

  nesting.relation_is_symmetric(plan.shape, 0, one, other)
}

// Whether the gate before the step `at` has the two steps on its two sides.
pub spec fn Plan.parts(self, at: Int, earlier: Int, later: Int) -> Bool {
  0 <= at < @gates.size and @gates[at].start <= earlier < at <= later < @gates[at].end
}

pub proof fn gates_give_order(plan: Plan, earlier: Int, later: Int) {
  require 0 <= earlier < later < plan.entries.size

  claim (plan.written_relation(earlier, later) != :parallel)
    == any at in 0..plan.entries.size { plan.parts(at, earlier, later) }

  nesting.order_has_a_gate(plan.shape, 0, earlier, later)
  prove every at in 0..plan.entries.size {
    if plan.parts(at, earlier, later) { plan.written_relation(earlier, later) != :parallel }
  } by {
    nesting.gate_orders_its_sides(plan.shape, 0, at)
  }
}

pub proof fn groups_nest(plan: Plan, first: Int, second: Int, third: Int) {
  claim if 0 <= first < second < third < plan.entries.size {
    plan.written_relation(first, third) == plan.written_relation(first, second)
      or plan.written_relation(first, third) == plan.written_relation(second, third)
  }

  if 0 <= first < second < third < plan.entries.size {
    nesting.groups_nest(plan.shape, 0, first, second, third)
  }
}

// Whether `chosen` has, in order, the steps of `start..end` that aren't in a later alternative.
pub spec fn is_first_path(plan: Plan, chosen: [Size], start: Int, end: Int) -> Bool {
  chosen.size > 0
    and chosen[0] == start
    and (every step in chosen { start <= step < end })
    and is_rising(chosen)
    and (every step in chosen {
      every before in start..step { plan.written_relation(before, step) != :alternatives }
    })
    and every step in start..end {
      (any other in chosen { other == step }) or any other in chosen {
        other < step and plan.written_relation(other, step) == :alternatives
      }
    }
}

pub spec fn is_rising(steps: [Size]) -> Bool {
  every later in 0..steps.size {
    every earlier in 0..later { steps[earlier] < steps[later] }
  }
}

pub proof fn first_choice_is_one_path(plan: Plan) {
  claim is_first_path(plan, plan.first_choice, 0, plan.entries.size)

  nesting.first_choice_is_one_path(plan.shape, 0)
}

// Where the alternative that takes over from a failed step ends.
pub spec fn fallback_end(plan: Plan, failed: Int) -> Int {
  opaque

  some(to) = nesting.fallback(plan.shape, 0, failed) else return 0
  to.end + nesting.size(to.next)
}

pub proof fn fallback_is_next_alternative(plan: Plan, failed: Int, fallback: Fallback) {
  require 0 <= failed < plan.entries.size, plan.entries[failed].fallback == fallback

  spec start = fallback.abandoned.start
  spec middle = fallback.abandoned.end
  spec end = fallback_end(plan, failed)
  claim start <= failed < middle < end <= plan.entries.size
  claim every later in failed + 1..middle { plan.written_relation(failed, later) != :alternatives }
  claim is_first_path(plan, fallback.first_choice, middle, end)
  claim every one in start..middle {
    every other in middle..end { plan.written_relation(one, other) == :alternatives }
  }

  claim every inside in start..end {
    every outside in 0..start {
      plan.written_relation(outside, inside) == plan.written_relation(outside, failed)
    }
  }

  claim every inside in start..end {
    every outside in end..plan.entries.size {
      plan.written_relation(inside, outside) == plan.written_relation(failed, outside)
    }
  }

  if nesting.fallback(plan.shape, 0, failed) is some(to) {
    nesting.fallback_is_between_neighbors(plan.shape, 0, failed, to)
    nesting.first_choice_is_one_path(to.next, to.end)
  }
}

pub proof fn no_fallback_means_no_alternative(plan: Plan, failed: Int) {
  require 0 <= failed < plan.entries.size
  require plan.entries[failed].fallback is none, plan.entries[failed].step.policy != :retry

  claim every later in failed + 1..plan.entries.size {
    plan.written_relation(failed, later) != :alternatives
  }

  nesting.no_fallback_means_no_alternative(plan.shape, 0, failed)
}
