// Following one more row keeps what's claimed of a run.
part of tracing

proof fn taking_a_row(compiled: Table, at: Size, row: Row) {
  require at < compiled.states.size,
    compiled.rows[at].has(row),
    row.transition.next < compiled.states.size

  spec plan = compiled.plan
  spec state = compiled.states[at]
  spec next = compiled.states[row.transition.next]
  claim transitions.work_left(plan, next, plan.entries.size)
      + Int(transitions.is_success(row.outcome))
    <= transitions.work_left(plan, state, plan.entries.size)
  claim every step, entry in plan.entries {
    if entry.step.undo is none {
      row.transition.actions.undos.count(each => each == step) == 0
    }
  }

  transitions.work_never_grows(
    plan, state, row.outcome, row.transition.actions, next, plan.entries.size,
  )
  prove consistency.keeps_irreversible(plan, next)
}
