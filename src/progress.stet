// A run can always reach an ending, and only failures that go on forever can keep it from one.
part of transitions

// Whether the calls in flight can keep succeeding until the run ends, and every order of those
// successes ends it within `answers` of them.
pub spec fn Table.ends_within(self, at: Size, answers: Int) -> Bool {
  require at < @states.size
  decreases max(answers, 0)

  if @states[at].ending() is not none { return true }
  answers > 0 and (any row in @rows[at] { is_success(row.outcome) }) and every row in @rows[at] {
    if is_success(row.outcome) {
      row.transition.next < @states.size and @ends_within(row.transition.next, answers - 1)
    }
  }
}

pub spec fn is_success(outcome: Outcome) -> Bool { outcome is :succeeded(_) | :undone(_) }

// From any state, it takes at most a success and an undo for each step.
pub proof fn every_state_can_end(compiled: Table, at: Size) {
  require at < compiled.states.size

  claim compiled.ends_within(at, 2 * compiled.plan.entries.size)

  ends_with_its_work(compiled, at, 2 * compiled.plan.entries.size)
}

proof fn ends_with_its_work(compiled: Table, at: Size, answers: Int) {
  require at < compiled.states.size,
    work_left(compiled.plan, compiled.states[at], compiled.plan.entries.size) <= answers
  decreases answers

  claim compiled.ends_within(at, answers)

  state = compiled.states[at]
  if state.ending() is none {
    has_a_success(compiled, at)
    prove every row in compiled.rows[at] {
      if is_success(row.outcome) {
        answers > 0 and compiled.ends_within(row.transition.next, answers - 1)
      }
    } by {
      work_never_grows(
        compiled.plan,
        state,
        row.outcome,
        row.transition.actions,
        compiled.states[row.transition.next],
        compiled.plan.entries.size,
      )
      ends_with_its_work(compiled, row.transition.next, answers - 1)
    }
  }
}

proof fn has_a_success(compiled: Table, at: Size) {
  require at < compiled.states.size, compiled.states[at].ending() is none

  claim any row in compiled.rows[at] { is_success(row.outcome) }

  state = compiled.states[at]
  if state.statuses.find_where(status => status is :running | :draining | :undoing) is some(step) {
    prove rules.can_happen(compiled.plan, state, :succeeded(step))
      or rules.can_happen(compiled.plan, state, :undone(step))
  }
}

// The most successes that the first `count` steps and their undos can still have.
pub spec fn work_left(plan: Plan, state: State, count: Int) -> Int {
  require count <= state.statuses.size
  claim 0 <= result <= 2 * max(count, 0)

  if count <= 0 { return 0 }
  work_left(plan, state, count - 1)
    + if consistency.may_succeed(plan, state, count - 1) {
      2
    } else {
      Int(rules.standing(state, count - 1) != :clear)
    }
}

pub proof fn work_never_grows(
  plan: Plan,
  state: State,
  outcome: Outcome,
  actions: Actions,
  next: State,
  count: Int,
) {
  require 0 <= count <= plan.entries.size, state.statuses.size == plan.entries.size
  require rules.can_happen(plan, state, outcome),
    rules.is_sound_move(plan, state, outcome, actions, next)
  require consistency.keeps_to_path(plan, state, outcome, next), is_consistent(plan, state)

  claim work_left(plan, next, count)
      + Int(outcome is :succeeded(step) | :undone(step) and step < count)
    <= work_left(plan, state, count)

  if count > 0 {
    work_never_grows(plan, state, outcome, actions, next, count - 1)
  }
}
