// Following one more row keeps each step's recalls in step with the state.
part of tracing

proof fn recalling(run: Trace, row: Row) {
  require run.compiled.rows[run.state].has(row), row.transition.next < run.compiled.states.size

  spec plan = run.compiled.plan
  spec next = run.compiled.states[row.transition.next]
  claim recalls_add_up(run.compiled, run.rows + [row], next)

  prove every step in 0..plan.entries.size {
    recalls_fit(plan, next, step, recalls_since_start(run.compiled, run.rows + [row], step))
  } by {
    recalling_a_step(run, row, step)
  }
}

proof fn recalling_a_step(run: Trace, row: Row, step: Size) {
  require run.compiled.rows[run.state].has(row), row.transition.next < run.compiled.states.size
  require step < run.compiled.plan.entries.size

  spec plan = run.compiled.plan
  spec next = run.compiled.states[row.transition.next]
  claim recalls_fit(plan, next, step, recalls_since_start(run.compiled, run.rows + [row], step))

  state = run.compiled.states[run.state]
  actions = row.transition.actions
  prove recalls_fit(plan, state, step, recalls_since_start(run.compiled, run.rows, step))
  prove is_recalled_last(run.compiled, run.rows + [row], step)
    == rules.is_recalled(plan, state, next, step)
  prove rules.calls_fit(rules.standing_after(state, row.outcome, step), actions, next, step)
  prove rules.answers_cancel(state, row.outcome, actions, next)
  if actions.starts.has(step) {
    prove not rules.is_unwanted(plan, next, step)
  } else if rules.standing(next, step) == :running {
    staying_unwanted(run, row, step)
  }
}

// A step that stays in flight doesn't go to a person, and if it's unwanted, it stays that way
// unless a cancel is refused.
proof fn staying_unwanted(run: Trace, row: Row, step: Size) {
  require run.compiled.rows[run.state].has(row), row.transition.next < run.compiled.states.size
  require step < run.compiled.plan.entries.size

  spec plan = run.compiled.plan
  spec state = run.compiled.states[run.state]
  spec next = run.compiled.states[row.transition.next]

  require rules.standing_after(state, row.outcome, step) == :running
  require rules.standing(next, step) == :running

  claim if rules.is_with_person(plan, next, step) { rules.is_with_person(plan, state, step) }
  claim if rules.is_unwanted(plan, state, step) {
    rules.is_unwanted(plan, next, step) or next.phase == :committed
  }

  becoming_live(run, row, Call { step })
  prove consistency.has_cause(plan, state, row.outcome, next)
  prove next.counts.get(step)
    == rules.count_kept(plan, next, step, rules.count_after(plan, state, row.outcome, step))
}
