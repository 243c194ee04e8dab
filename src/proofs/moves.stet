// Each change that the machine makes to a state keeps it consistent.
part of consistency

pub proof fn beginning(plan: Plan, state: State) {
  require state.phase == :forward, state.statuses.size == plan.entries.size
  require state.counts.is_within(plan.entries.size)
  require every step in 0..plan.entries.size {
    state.statuses[step] == if plan.first_choice.has(step) { Status.due } else { :idle }
  }

  claim is_consistent(plan, state) and is_first_try(plan, state)

  plans.first_choice_is_one_path(plan)
  prove keeps_order(plan, state)
}

// This is what refusing a workflow is for.
pub proof fn failure_comes_first(plan: Plan, state: State, fallible: Int) {
  require not has_hazard(plan), is_consistent(plan, state), 0 <= fallible < plan.entries.size
  require state.statuses[fallible] == :running, plan.entries[fallible].step.policy != :retry

  claim state.phase is :forward | :cancel_pending
  claim every step in 0..plan.entries.size {
    if step != fallible and plan.entries[step].step.undo is none {
      state.statuses[step] is :idle | :due
    }
  }

  prove every step in 0..plan.entries.size {
    if step != fallible and plan.entries[step].step.undo is none {
      state.statuses[step] is :idle | :due
    }
  } by {
    plans.relation_is_symmetric(plan, step, fallible)

    // So `step` is after `fallible`, and waits for it, or is in an alternative that was given up.
    prove not is_hazard(plan, fallible, step)
  }
}

pub proof fn unwinding(plan: Plan, before: State, after: State) {
  require before.statuses.size == plan.entries.size, after.statuses.size == plan.entries.size
  require is_unwinding(after.phase), after.counts.is_within(plan.entries.size)
  require every step in 0..plan.entries.size {
    after.statuses[step] == machine.given_up(before.statuses[step])
  }

  require every step in 0..plan.entries.size {
    if plan.entries[step].step.undo is none { before.statuses[step] is :idle | :due }
  }

  claim is_consistent(plan, after)
  claim every step in 0..plan.entries.size {
    may_succeed(plan, after, step) == (before.statuses[step] is :running | :draining)
  }
}

pub spec fn has_fallen_back(before: State, after: State, failed: Int, fallback: Fallback) -> Bool {
  after.phase == before.phase
    and after.counts == before.counts
    and after.statuses.size == before.statuses.size
    and every step in 0..before.statuses.size {
      after.statuses[step]
        == if fallback.first_choice.any(chosen => chosen == step) {
          Status.due
        } else if step == failed {
          :idle
        } else if fallback.abandoned.start <= step < fallback.abandoned.end {
          machine.given_up(before.statuses[step])
        } else {
          before.statuses[step]
        }
    }
}

pub proof fn fallback_is_untouched(plan: Plan, state: State, failed: Int, fallback: Fallback) {
  require is_consistent(plan, state), 0 <= failed < plan.entries.size
  require state.statuses[failed] == :running, plan.entries[failed].fallback == fallback

  claim fallback.abandoned.start <= failed < fallback.abandoned.end <= plan.entries.size
  claim plans.is_rising(fallback.first_choice)
  claim every step in fallback.first_choice {
    fallback.abandoned.end <= step < plan.entries.size and state.statuses[step] == :idle
  }

  plans.fallback_is_next_alternative(plan, failed, fallback)
}

pub proof fn falling_back(
  plan: Plan,
  before: State,
  after: State,
  failed: Size,
  fallback: Fallback,
) {
  require not has_hazard(plan), is_consistent(plan, before), 0 <= failed < plan.entries.size
  require before.statuses[failed] == :running, plan.entries[failed].step.policy != :retry
  require plan.entries[failed].fallback == fallback,
    has_fallen_back(before, after, failed, fallback)

  claim is_consistent(plan, after) and revives_nothing(plan, before, after)
  claim not may_succeed(plan, after, failed)
  claim every step in fallback.first_choice { takes_over(plan, failed, step) }

  plans.fallback_is_next_alternative(plan, failed, fallback)
  failure_comes_first(plan, before, failed)
  start = fallback.abandoned.start
  middle = fallback.abandoned.end
  end = plans.fallback_end(plan, failed)

  // The next alternative hasn't been tried, so choosing it starts nothing a second time.
  prove every step in middle..end { before.statuses[step] == :idle }
  prove every step in 0..plan.entries.size {
    if may_succeed(plan, after, step) { may_succeed(plan, before, step) }
  }

  prove every step in 0..plan.entries.size { is_on_path(plan, after, step) } by {
    prove is_on_path(plan, before, step)
    prove after.statuses[middle] == :due
    if step < start {
      prove plan.written_relation(step, middle) == plan.written_relation(step, failed)
    } else if step < middle {
      // The step has been given up, and the alternative that takes over stands in for it.
      prove plan.written_relation(step, middle) == :alternatives
    } else if step >= end {
      prove plan.written_relation(middle, step) == plan.written_relation(failed, step)
    }
  }

  prove every step in 0..plan.entries.size {
    if plan.entries[step].step.undo is none and may_succeed(plan, after, step) {
      step >= middle and plan.written_relation(failed, step) != :parallel
    }
  } by {
    plans.relation_is_symmetric(plan, step, failed)
    prove every earlier in 0..step {
      if plan.written_relation(earlier, step) == :alternatives
          and step < failed
          and plan.written_relation(step, failed) == :alternatives {
        plan.written_relation(earlier, failed) == :alternatives
      }
    } by {
      plans.groups_nest(plan, earlier, step, failed)
    }
  }
}

// Nothing that's known of a move so far depends on the counts that it leaves.
pub proof fn recounting(plan: Plan, state: State, outcome: Outcome, before: State, after: State) {
  require after.phase == before.phase, after.statuses == before.statuses
  require after.counts.is_within(plan.entries.size)
  require is_consistent(plan, before), keeps_to_path(plan, state, outcome, before)
  require has_cause(plan, state, outcome, before)

  claim is_consistent(plan, after) and keeps_to_path(plan, state, outcome, after)
  claim has_cause(plan, state, outcome, after)
}

pub spec fn dispatched(plan: Plan, state: State, step: Int) -> Status {
  require 0 <= step < state.statuses.size

  match state.statuses[step] {
    :due if state.phase != :cancel_pending and is_next(plan, state, step) => :running
    :owed if is_last(plan, state, step) => :undoing
    else => state.statuses[step]
  }
}

pub spec fn is_next(plan: Plan, state: State, step: Int) -> Bool {
  require 0 <= step < state.statuses.size

  every earlier in 0..step {
    state.statuses[earlier] is :idle | :completed
      or plan.written_relation(earlier, step) == :parallel
  }
}

pub proof fn dispatching(plan: Plan, before: State, after: State) {
  require is_consistent(plan, before)
  require if before.phase == :cancel_pending { before.statuses.has(:running) }
  require after.phase == before.phase, after.statuses.size == before.statuses.size
  require after.counts == before.counts
  require every step in 0..plan.entries.size {
    after.statuses[step] == dispatched(plan, before, step)
  }

  claim is_consistent(plan, after) and revives_nothing(plan, before, after)
  claim not rules.is_stuck(after)

  if every step in 0..plan.entries.size { rules.standing(after, step) is :clear | :completed } {
    resting(plan, before)
  }

  prove every step in 0..plan.entries.size {
    if is_on_path(plan, before, step) { is_on_path(plan, after, step) }
  }
}

// With no call in flight, the last step that's owed could be undone, or else the first that's due
// could start.
proof fn resting(plan: Plan, state: State) {
  require is_consistent(plan, state), state.phase != :cancel_pending
  require every status in state.statuses { status is :idle | :due | :completed | :owed }
  require every step in 0..plan.entries.size {
    if state.statuses[step] == :due { not is_next(plan, state, step) }
  }

  require every step in 0..plan.entries.size {
    if state.statuses[step] == :owed { not is_last(plan, state, step) }
  }

  claim state.ending() is not none

  if state.statuses.find_last_where(status => status == :owed) is some(step) {
    prove is_last(plan, state, step)
  }

  if state.statuses.find_where(status => status == :due) is some(step) {
    prove is_next(plan, state, step)
  }
}

pub spec fn is_last(plan: Plan, state: State, step: Int) -> Bool {
  require 0 <= step < state.statuses.size

  every later in step + 1..state.statuses.size {
    state.statuses[later] is :idle | :due or plan.written_relation(step, later) == :parallel
  }
}

// An unsettled step is before the gate, so none that's after it can start.
pub spec fn holds_starts(plan: Plan, state: State, at: Int) -> Bool {
  require 0 <= at < plan.gates.size

  any earlier in plan.gates[at].start..at {
    state.statuses.get(earlier) is not some(:idle | :completed)
  }
}

// A step after the gate has yet to be cleared, so none that's before it can be undone.
pub spec fn holds_undos(plan: Plan, state: State, at: Int) -> Bool {
  require 0 <= at < plan.gates.size

  any later in at..min(plan.gates[at].end, state.statuses.size) {
    state.statuses[later] is not :idle | :due
  }
}

pub proof fn gates_hold_starts(plan: Plan, state: State, step: Int) {
  require 0 <= step < state.statuses.size == plan.entries.size

  claim is_next(plan, state, step) == every at in 0..step + 1 {
    not holds_starts(plan, state, at) or plan.gates[at].end <= step
  }

  prove every earlier in 0..step {
    (plan.written_relation(earlier, step) != :parallel)
      == any at in 0..plan.entries.size { plan.parts(at, earlier, step) }
  } by {
    plans.gates_give_order(plan, earlier, step)
  }
}

pub proof fn gates_hold_undos(plan: Plan, state: State, step: Int) {
  require 0 <= step < state.statuses.size == plan.entries.size

  claim is_last(plan, state, step) == every at in step + 1..plan.gates.size {
    not holds_undos(plan, state, at) or step < plan.gates[at].start
  }

  prove every later in step + 1..plan.entries.size {
    (plan.written_relation(step, later) != :parallel)
      == any at in 0..plan.entries.size { plan.parts(at, step, later) }
  } by {
    plans.gates_give_order(plan, step, later)
  }
}

pub proof fn running_step_is_past(plan: Plan, state: State, step: Int) {
  require is_consistent(plan, state),
    0 <= step < plan.entries.size,
    state.statuses[step] == :running

  claim is_past(plan, state, step)

  prove every earlier in 0..step {
    plan.written_relation(earlier, step) == :parallel or not may_succeed(plan, state, earlier)
  } by {
    prove every first in 0..earlier {
      plan.written_relation(first, earlier) != :alternatives
        or state.statuses[first] is :idle | :completed
    } by {
      plans.groups_nest(plan, first, earlier, step)
    }
  }
}

pub proof fn what_a_start_follows(plan: Plan, state: State, earlier: Int, later: Int) {
  require is_consistent(plan, state), 0 <= earlier < later < plan.entries.size
  require state.statuses[later] == :running

  claim if plan.written_relation(earlier, later) == :sequence {
    any other in 0..later {
      state.statuses[other] == :completed
        and (other == earlier or plan.written_relation(earlier, other) == :alternatives)
    }
  }

  claim if plan.written_relation(earlier, later) == :alternatives {
    state.statuses[earlier] == :idle
  }

  prove every other in 0..plan.entries.size {
    if plan.written_relation(earlier, later) == :sequence
        and is_chosen(state.statuses[other])
        and plan.written_relation(min(other, earlier), max(other, earlier)) == :alternatives {
      other < later
        and state.statuses[other] == :completed
        and plan.written_relation(earlier, other) == :alternatives
    }
  } by {
    plans.relation_is_symmetric(plan, earlier, other)
    plans.groups_nest(plan, other, earlier, later)
    plans.groups_nest(plan, earlier, other, later)
    plans.groups_nest(plan, earlier, later, other)
  }
}

pub proof fn completing(plan: Plan, state: State, is_done: [Bool]) {
  require is_consistent(plan, state),
    state.ending() is some(:completed),
    is_done.size == plan.entries.size
  require every step in 0..plan.entries.size {
    is_done[step] == (state.statuses[step] == :completed)
  }

  claim nesting.is_carried_out(plan.shape, 0, is_done)

  prove every one in 0..plan.entries.size {
    every other in 0..plan.entries.size {
      nesting.relation(plan.shape, 0, one, other)
        == plan.written_relation(min(other, one), max(other, one))
    }
  } by {
    plans.relation_is_symmetric(plan, one, other)
  }

  nesting.one_path_is_carried_out(plan.shape, 0, is_done)
}
