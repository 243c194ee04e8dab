// Following one more row keeps what's claimed of a run.
part of tracing

proof fn taking_a_row(compiled: Table, at: Size, row: Row) {
  require at < compiled.states.size,
    compiled.rows[at].has(row),
    row.transition.next < compiled.states.size

  spec plan = compiled.plan
  spec state = compiled.states[at]
  spec next = compiled.states[row.transition.next]
  claim transitions.work_left(plan, next, plan.entries.size)
      + Int(transitions.is_success(row.outcome))
    <= transitions.work_left(plan, state, plan.entries.size)
  claim every step, entry in plan.entries {
    if entry.step.undo is none {
      row.transition.actions.undos.count(each => each == step) == 0
    }
  }

  transitions.work_never_grows(
    plan, state, row.outcome, row.transition.actions, next, plan.entries.size,
  )
}

proof fn undoing_in_reverse(run: Trace, row: Row) {
  require run.compiled.rows[run.state].has(row), row.transition.next < run.compiled.states.size

  spec plan = run.compiled.plan
  spec rows = run.rows + [row]
  spec next = run.compiled.states[row.transition.next]
  claim every step in 0..plan.entries.size {
    adds_up(run.compiled, rows, step, rules.standing(next, step))
  }

  claim every step in row.transition.actions.undos {
    every later in step + 1..plan.entries.size {
      if plan.written_relation(step, later) == :sequence {
        starts_sent(run.compiled, rows, later) == failures(rows, later) + undos_done(rows, later)
      }
    }
  }

  prove rules.undoes_in_reverse(plan, row.transition.actions, next)
  prove every step in 0..plan.entries.size {
    adds_up(run.compiled, rows, step, rules.standing(next, step))
  }
}

proof fn opening_in_order(compiled: Table) {
  spec state = compiled.states[compiled.opening.next]
  claim starts_in_order(compiled, [], state)

  prove every step in compiled.opening.actions.starts {
    step < state.statuses.size and consistency.is_past(compiled.plan, state, step)
  } by {
    consistency.running_step_is_past(compiled.plan, state, step)
  }
}

proof fn going_on_in_order(compiled: Table, rows: [Row], at: Size, row: Row) {
  require at < compiled.states.size,
    compiled.rows[at].has(row),
    row.transition.next < compiled.states.size
  require starts_in_order(compiled, rows, compiled.states[at])

  spec next = compiled.states[row.transition.next]
  claim starts_in_order(compiled, rows + [row], next)

  prove consistency.revives_nothing(compiled.plan, compiled.states[at], next)
  prove rules.calls_are_in_flight(row.transition.actions, next)
  prove every step in 0..compiled.plan.entries.size {
    if starts_sent(compiled, rows + [row], step) > 0 {
      consistency.is_past(compiled.plan, next, step)
    }
  } by {
    if row.transition.actions.starts.has(step) {
      consistency.running_step_is_past(compiled.plan, next, step)
    }
  }
}

proof fn sparing_the_path(run: Trace, row: Row) {
  require run.compiled.rows[run.state].has(row), row.transition.next < run.compiled.states.size

  spec next = run.compiled.states[row.transition.next]
  claim spares_the_path(run.rows + [row], next)

  state = run.compiled.states[run.state]
  prove consistency.keeps_to_path(run.compiled.plan, state, row.outcome, next)
  prove rules.calls_are_in_flight(row.transition.actions, next)
  prove every step in 0..next.statuses.size {
    next.statuses[step] != :completed or undos_sent(run.rows + [row], step) == 0
  } by {
    prove row.transition.actions.undos.count(each => each == step) == 0
    if row.outcome == :succeeded(step) {
      prove may_succeed(run.compiled.plan, state, step)
      prove successes(run.rows, step) == 0
    }

    prove undos_sent(run.rows, step) == 0
  }
}

proof fn explaining_the_phase(run: Trace, row: Row) {
  require run.compiled.rows[run.state].has(row), row.transition.next < run.compiled.states.size

  spec plan = run.compiled.plan
  spec next = run.compiled.states[row.transition.next]
  claim explains_phase(plan, run.rows + [row], next.phase)

  prove consistency.has_cause(plan, run.compiled.states[run.state], row.outcome, next)
  if row.outcome is :failed(step) | :dropped(step)
      and consistency.fails_for_good(plan, run.compiled.states[run.state], row.outcome, step) {
    failing_for_good(run, row, step)
  }

  prove consistency.explains_phase(plan, run.compiled.states[run.state], row.outcome, next.phase)
}

proof fn explaining_the_refusals(run: Trace, row: Row) {
  require run.compiled.rows[run.state].has(row), row.transition.next < run.compiled.states.size

  spec next = run.compiled.states[row.transition.next]
  claim explains_refusals(run.rows + [row], next.phase)

  prove rules.answers_cancel(
    run.compiled.states[run.state],
    row.outcome,
    row.transition.actions,
    next,
  )
}

proof fn explaining_the_path(run: Trace, row: Row) {
  require run.compiled.rows[run.state].has(row), row.transition.next < run.compiled.states.size

  spec plan = run.compiled.plan
  spec next = run.compiled.states[row.transition.next]
  claim explains_path(plan, run.rows + [row], next)

  state = run.compiled.states[run.state]
  prove consistency.has_cause(plan, state, row.outcome, next)
  prove every later in 0..plan.entries.size {
    every earlier in 0..later {
      if consistency.is_chosen(next.statuses[later])
          and plan.written_relation(earlier, later) == :alternatives {
        has_failed_beside(plan, run.rows + [row], earlier, later)
      }
    }
  } by {
    if consistency.is_chosen(state.statuses[later]) {
      failure_is_remembered(plan, run.rows, row, earlier, later, later)
    } else if row.outcome is :failed(failed) | :dropped(failed) {
      prove consistency.takes_over(plan, failed, later)
      if earlier < failed and plan.written_relation(earlier, failed) == :alternatives {
        failure_is_remembered(plan, run.rows, row, earlier, failed, later)
      } else {
        plans.relation_is_symmetric(plan, earlier, failed)
        failing_for_good(run, row, failed)
      }
    }
  }
}

// A failure that led to `tried` also accounts for the alternatives after it.
proof fn failure_is_remembered(
  plan: Plan,
  rows: [Row],
  row: Row,
  earlier: Size,
  tried: Size,
  later: Size,
) {
  require tried <= later < plan.entries.size, has_failed_beside(plan, rows, earlier, tried)
  require tried == later or plan.written_relation(tried, later) == :alternatives

  claim has_failed_beside(plan, rows + [row], earlier, later)

  prove every failed in 0..tried {
    if final_failures(plan, rows, failed) > 0
        and plan.written_relation(failed, tried) == :alternatives {
      final_failures(plan, rows + [row], failed) > 0
        and plan.written_relation(failed, later) == :alternatives
    }
  } by {
    plans.groups_nest(plan, failed, tried, later)
  }
}
