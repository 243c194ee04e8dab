// What's true of every state that an accepted workflow can reach. This is only used in claims.
part proofs/moves

import ./machine { Outcome, Phase, State, Status }
import ./nesting
import ./plans { Fallback, Plan }
import ./rules
import ./safety { has_hazard, is_hazard }

pub spec fn is_consistent(plan: Plan, state: State) -> Bool {
  state.statuses.size == plan.entries.size
    and state.counts.is_within(plan.entries.size)
    and tries_one_alternative(plan, state)
    and keeps_order(plan, state)
    and has_whole_path(plan, state)
    and keeps_irreversible(plan, state)
    and unwinds_before_irreversible(plan, state)
}

// The step is on the path that the workflow is taking.
pub spec fn is_chosen(status: Status) -> Bool { status is :due | :running | :completed }

pub spec fn is_given_up(status: Status) -> Bool { status is :draining | :owed | :undoing }

pub spec fn is_unwinding(phase: Phase) -> Bool { phase is :failing | :canceling }

// The step has yet to finish, or is the alternative to one that has yet to finish.
pub spec fn may_succeed(plan: Plan, state: State, step: Int) -> Bool {
  opaque

  require 0 <= step < state.statuses.size

  state.statuses[step] is :due | :running | :draining or any earlier in 0..step {
    state.statuses[earlier] is :due | :running
      and plan.written_relation(earlier, step) == :alternatives
  }
}

// While a step is chosen, the alternatives after it are untouched.
pub spec fn tries_one_alternative(plan: Plan, state: State) -> Bool {
  opaque

  every later in 0..state.statuses.size {
    every earlier in 0..later {
      if is_chosen(state.statuses[earlier])
          and plan.written_relation(earlier, later) == :alternatives {
        state.statuses[later] == :idle
      }
    }
  }
}

// Once a chosen step has started, nothing is left to do for the steps before it.
pub spec fn keeps_order(plan: Plan, state: State) -> Bool {
  opaque

  every later in 0..state.statuses.size {
    every earlier in 0..later {
      if state.statuses[later] is :running | :completed
          and plan.written_relation(earlier, later) != :parallel {
        state.statuses[earlier] is :idle | :completed
      }
    }
  }
}

// Going forward, each step or an alternative to it is chosen. Unwinding, none is.
pub spec fn has_whole_path(plan: Plan, state: State) -> Bool {
  opaque

  every step in 0..state.statuses.size {
    if is_unwinding(state.phase) {
      not is_chosen(state.statuses[step])
    } else {
      is_on_path(plan, state, step)
    }
  }
}

pub spec fn is_on_path(plan: Plan, state: State, step: Int) -> Bool {
  opaque

  any other in 0..state.statuses.size {
    is_chosen(state.statuses[other])
      and (other == step
        or plan.written_relation(min(other, step), max(other, step)) == :alternatives)
  }
}

// An irreversible step is never given up, and once one has succeeded, no other step is either.
pub spec fn keeps_irreversible(plan: Plan, state: State) -> Bool {
  opaque

  require state.statuses.size == plan.entries.size

  (state.phase == :committed) == (any step in 0..plan.entries.size {
    plan.entries[step].step.undo is none and state.statuses[step] == :completed
  })
    and every step in 0..plan.entries.size {
      if is_given_up(state.statuses[step]) {
        plan.entries[step].step.undo is not none and state.phase != :committed
      }
    }
}

// An irreversible step that may still succeed has to wait for all that's being unwound.
pub spec fn unwinds_before_irreversible(plan: Plan, state: State) -> Bool {
  opaque

  require state.statuses.size == plan.entries.size

  every step in 0..plan.entries.size {
    every other in 0..plan.entries.size {
      if plan.entries[step].step.undo is none
          and may_succeed(plan, state, step)
          and is_given_up(state.statuses[other]) {
        other < step and plan.written_relation(other, step) != :parallel
      }
    }
  }
}

// A step that could no longer succeed still can't.
pub spec fn revives_nothing(plan: Plan, before: State, after: State) -> Bool {
  opaque

  after.statuses.size == before.statuses.size and every step in 0..before.statuses.size {
    if may_succeed(plan, after, step) { may_succeed(plan, before, step) }
  }
}

// The step isn't marked retry or escalate, and has no try left after this one.
pub spec fn is_on_last_try(plan: Plan, state: State, step: Int) -> Bool {
  require 0 <= step < plan.entries.size

  plan.entries[step].step.policy == :plain
    and state.counts.get(step) + 1 >= (plan.entries[step].step.written_tries else 1)
}

// A step that has succeeded, failed for good or failed after it was given up has had its turn.
pub spec fn ends_turn(plan: Plan, state: State, outcome: Outcome, next: State) -> Bool {
  require next.statuses.size == plan.entries.size

  match outcome {
    :succeeded(step) | :dropped(step) =>
      step < plan.entries.size and not may_succeed(plan, next, step)
    :failed(step) => step < plan.entries.size
      and (not may_succeed(plan, next, step)
        or (state.statuses.get(step) == :running and not is_on_last_try(plan, state, step)))
    :undone(_) | :undo_failed(_) | :cancel => true
  }
}

// What a move from one consistent state to another does to the path that the workflow is taking.
pub spec fn keeps_to_path(plan: Plan, state: State, outcome: Outcome, next: State) -> Bool {
  next.statuses.size == plan.entries.size
    and revives_nothing(plan, state, next)
    and ends_turn(plan, state, outcome, next)
    and every step in 0..plan.entries.size {
      if next.statuses[step] == :completed {
        outcome == :succeeded(step) or state.statuses.get(step) == :completed
      }
    }
}

// No step that comes before this one can still succeed.
pub spec fn is_past(plan: Plan, state: State, step: Int) -> Bool {
  opaque

  require step < state.statuses.size

  every earlier in 0..step {
    plan.written_relation(earlier, step) == :parallel or not may_succeed(plan, state, earlier)
  }
}

// A workflow begins by going forward, with the first of each group of alternatives.
pub spec fn is_first_try(plan: Plan, state: State) -> Bool {
  opaque

  state.phase == :forward and every step, status in state.statuses {
    not is_chosen(status)
      or every earlier in 0..step { plan.written_relation(earlier, step) != :alternatives }
  }
}

// It only changes its phase or its path for a reason.
pub spec fn has_cause(plan: Plan, state: State, outcome: Outcome, next: State) -> Bool {
  opaque

  explains_phase(plan, state, outcome, next.phase)
    and next.statuses.size == state.statuses.size
    and every step in 0..state.statuses.size {
      if is_chosen(next.statuses[step]) and not is_chosen(state.statuses[step]) {
        outcome is :failed(failed) | :dropped(failed)
          and fails_for_good(plan, state, outcome, failed)
          and takes_over(plan, failed, step)
      }
    }
}

// Whether the outcome, in this state, is the step's failure for good.
pub spec fn fails_for_good(plan: Plan, state: State, outcome: Outcome, step: Size) -> Bool {
  step < plan.entries.size
    and state.statuses.get(step) == :running
    and (outcome == :dropped(step)
      or (outcome == :failed(step) and is_on_last_try(plan, state, step)))
}

pub spec fn explains_phase(plan: Plan, state: State, outcome: Outcome, next: Phase) -> Bool {
  phase = state.phase
  match next {
    :forward => phase == :forward and outcome != :cancel
    :cancel_pending | :canceling => phase is :cancel_pending | :canceling or outcome == :cancel
    :failing => phase == :failing
      or (outcome is :failed(step) | :dropped(step)
        and fails_for_good(plan, state, outcome, step)
        and is_last_resort(plan, step))
    :committed => true  // This one is explained by `keeps_irreversible`.
  }
}

// The step can fail for good, and has no alternative after it.
pub spec fn is_last_resort(plan: Plan, step: Size) -> Bool {
  opaque

  step < plan.entries.size
    and plan.entries[step].step.policy != :retry
    and every later in step + 1..plan.entries.size {
      plan.written_relation(step, later) != :alternatives
    }
}

// The first step can fail for good, and the second is in the very next alternative to it.
pub spec fn takes_over(plan: Plan, failed: Size, step: Int) -> Bool {
  opaque

  failed < step < plan.entries.size
    and plan.entries[failed].step.policy != :retry
    and plan.written_relation(failed, step) == :alternatives
    and every between in failed + 1..step {
      plan.written_relation(failed, between) != :alternatives
        or plan.written_relation(between, step) != :alternatives
    }
}

// No step joins the chosen path.
pub spec fn chooses_nothing(before: State, after: State) -> Bool {
  after.statuses.size == before.statuses.size and every step in 0..before.statuses.size {
    if is_chosen(after.statuses[step]) { is_chosen(before.statuses[step]) }
  }
}
