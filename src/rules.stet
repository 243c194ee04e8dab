// The rules that each row of a table keeps: which outcomes can come, which steps are started,
// undone or recalled, how a cancel is answered, how tries are counted, and when a person has a call
// or can drop it. These are only used in claims.
import ./machine { Actions, Outcome, State }
import ./plans { Plan }
import ./workflow { Step }

// Where a step stands with its service, whatever the workflow means to do with it next. A step is
// clear if it hasn't started, has failed or has been undone.
pub type Standing = clear | running | completed | undoing

pub spec fn standing(state: State, step: Int) -> Standing {
  match state.statuses.get(step) {
    some(:running | :draining) => :running
    some(:completed | :owed) => :completed
    some(:undoing) => :undoing
    some(:idle | :due) | none => :clear
  }
}

// Only a call that's in flight can be answered, and only a workflow that's going can be canceled.
pub spec fn can_happen(plan: Plan, state: State, outcome: Outcome) -> Bool {
  match outcome {
    :succeeded(step) | :failed(step) => standing(state, step) == :running
    :dropped(step) => can_be_dropped(plan, state, step)
    :undone(step) | :undo_failed(step) => standing(state, step) == :undoing
    :cancel => any step in 0..state.statuses.size { standing(state, step) is :running | :undoing }
  }
}

// A person has the step itself, and not its undo, and it's marked escalate.
pub spec fn can_be_dropped(plan: Plan, state: State, step: Int) -> Bool {
  standing(state, step) == :running
    and is_with_person(plan, state, step)
    and plan.entries[step].step.policy == :escalate
}

// How many outcomes can happen.
pub spec fn outcome_count(plan: Plan, state: State) -> Int {
  claim result >= 0

  calls = state.statuses.count(status => status is :running | :draining | :undoing)
  if calls == 0 { 0 } else { 2 * calls + drop_count(plan, state, state.statuses.size) + 1 }
}

// How many of the steps before `end` can be dropped.
pub spec fn drop_count(plan: Plan, state: State, end: Int) -> Int {
  claim result >= 0

  if end <= 0 { return 0 }
  drop_count(plan, state, end - 1) + Int(can_be_dropped(plan, state, end - 1))
}

pub proof fn counting_drops(plan: Plan, state: State, counted: [Size], end: Size) {
  require counted.all_distinct(step => step)
  require every step: Size {
    if state.counts.get(step) > 0 { counted.has(step) }
  }

  claim counted.count(step => step < end and can_be_dropped(plan, state, step))
    == drop_count(plan, state, end)

  if end > 0 { counting_drops(plan, state, counted, end - 1) }
}

// The run hasn't ended, and yet no call is in flight whose answer could move it on.
pub spec fn is_stuck(state: State) -> Bool {
  state.ending() is none
    and every step in 0..state.statuses.size { standing(state, step) is :clear | :completed }
}

pub spec fn standing_after(state: State, outcome: Outcome, step: Int) -> Standing {
  match outcome {
    :succeeded(answered) | :undo_failed(answered) if answered == step => :completed
    :failed(answered) | :dropped(answered) | :undone(answered) if answered == step => :clear
    else => standing(state, step)
  }
}

// A step is only started if it's clear, and only undone if it's completed. Neither call is made
// twice at once, and the next state remembers it.
pub spec fn calls_fit(before: Standing, actions: Actions, next: State, step: Int) -> Bool {
  match (actions.starts.count(each => each == step), actions.undos.count(each => each == step)) {
    (0, 0) => standing(next, step) == before
    (1, 0) => before == :clear and standing(next, step) == :running
    (0, 1) => before == :completed and standing(next, step) == :undoing
    else => false
  }
}

// Every call is for one of the workflow's steps, and a step that's been given up isn't started.
pub spec fn calls_are_in_flight(actions: Actions, next: State) -> Bool {
  (every step in actions.starts { next.statuses.get(step) == :running })
    and every step in actions.undos { next.statuses.get(step) == :undoing }
}

// A step is only undone when every step after it in a sequence is clear.
pub spec fn undoes_in_reverse(plan: Plan, actions: Actions, next: State) -> Bool {
  every step in actions.undos {
    every later in step + 1..plan.entries.size {
      if plan.written_relation(step, later) == :sequence { standing(next, later) == :clear }
    }
  }
}

// Nothing is started while a cancel is pending.
pub spec fn holds_for_cancel(actions: Actions, next: State) -> Bool {
  next.phase != :cancel_pending or actions.starts.size == 0
}

// A cancel is refused as soon as it's known to be too late, and that's never taken back.
pub spec fn answers_cancel(state: State, outcome: Outcome, actions: Actions, next: State) -> Bool {
  opaque

  match state.phase {
    :committed => next.phase == :committed and actions.refuses_cancel == (outcome == :cancel)
    :cancel_pending => actions.refuses_cancel == (next.phase == :committed)
    :forward => not actions.refuses_cancel and (outcome != :cancel or next.phase != :committed)
    :failing | :canceling => not actions.refuses_cancel and next.phase == state.phase
  }
}

// A step gets the tries that are written. If none are, only a retry step gets more than one.
pub spec fn tries_of(step: Step) -> Int? {
  match step.policy {
    :plain | :escalate => step.written_tries else 1
    :retry => step.written_tries
  }
}

// The call is in flight with all of its tries used, so it wasn't sent to its service.
pub spec fn is_with_person(plan: Plan, state: State, step: Int) -> Bool {
  some(entry) = plan.entries.get(step) else return false
  match standing(state, step) {
    :running => tries_of(entry.step) == state.counts.get(step)
    :undoing => entry.step.undo_tries == state.counts.get(step)
    :clear | :completed => false
  }
}

// A person has the step itself, and it has been given up or is keeping a cancel pending.
pub spec fn is_unwanted(plan: Plan, state: State, step: Int) -> Bool {
  standing(state, step) == :running
    and is_with_person(plan, state, step)
    and (state.statuses[step] == :draining
      or (state.phase == :cancel_pending and plan.entries[step].step.undo is none))
}

// Whether a row from the one state to the other recalls the step.
pub spec fn is_recalled(plan: Plan, state: State, next: State, step: Int) -> Bool {
  state.statuses.get(step) == :running
    and is_with_person(plan, state, step)
    and not is_unwanted(plan, state, step)
    and is_unwanted(plan, next, step)
}

// A failure adds to a limited call's count. Any other answer clears it, and so does `back`.
pub spec fn count_after(plan: Plan, state: State, outcome: Outcome, step: Int) -> Int {
  require 0 <= step < plan.entries.size

  count = state.counts.get(step)
  tries = match outcome {
    :succeeded(answered) | :dropped(answered) | :undone(answered) if answered == step => return 0
    :failed(answered) if answered == step => tries_of(plan.entries[step].step)
    :undo_failed(answered) if answered == step => plan.entries[step].step.undo_tries
    else => return count
  }

  some(limit) = tries else return count
  if count < limit { count + 1 } else { 0 }
}

// A count only lasts while its call may be made again, or shows that a person has that call.
pub spec fn count_kept(plan: Plan, next: State, step: Int, count: Int) -> Int {
  require 0 <= step < plan.entries.size

  match next.statuses.get(step) {
    some(:due | :running | :owed | :undoing) => count
    some(:draining) if tries_of(plan.entries[step].step) == count => count
    else => 0
  }
}

pub spec fn counts_fit(plan: Plan, state: State, outcome: Outcome, next: State) -> Bool {
  opaque

  every step in 0..plan.entries.size {
    next.counts.get(step) == count_kept(plan, next, step, count_after(plan, state, outcome, step))
  }
}

pub spec fn is_sound_opening(plan: Plan, actions: Actions, next: State) -> Bool {
  next.statuses.size == plan.entries.size
    and actions.undos.size == 0
    and not actions.refuses_cancel
    and (every step in 0..plan.entries.size { next.counts.get(step) == 0 })
    and calls_are_in_flight(actions, next)
    and every step in 0..plan.entries.size { calls_fit(:clear, actions, next, step) }
}

pub spec fn is_sound_move(
  plan: Plan,
  state: State,
  outcome: Outcome,
  actions: Actions,
  next: State,
) -> Bool {
  next.statuses.size == plan.entries.size
    and undoes_in_reverse(plan, actions, next)
    and holds_for_cancel(actions, next)
    and answers_cancel(state, outcome, actions, next)
    and counts_fit(plan, state, outcome, next)
    and calls_are_in_flight(actions, next)
    and every step in 0..plan.entries.size {
      calls_fit(standing_after(state, outcome, step), actions, next, step)
    }
}
