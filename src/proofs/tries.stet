// Following one more row keeps each call's tally in step with the state's counts.
part of tracing

proof fn tallying(run: Trace, row: Row) {
  require run.compiled.rows[run.state].has(row), row.transition.next < run.compiled.states.size

  spec plan = run.compiled.plan
  spec next = run.compiled.states[row.transition.next]
  claim tallies_add_up(run.compiled, run.rows + [row], next)

  prove every call: Call {
    if call.step < plan.entries.size {
      tally_adds_up(plan, next, call, tally(run.compiled, run.rows + [row], call))
    }
  } by {
    tallying_a_call(run, row, call)
  }
}

proof fn tallying_a_call(run: Trace, row: Row, call: Call) {
  require run.compiled.rows[run.state].has(row), row.transition.next < run.compiled.states.size
  require call.step < run.compiled.plan.entries.size

  spec plan = run.compiled.plan
  spec next = run.compiled.states[row.transition.next]
  claim tally_adds_up(plan, next, call, tally(run.compiled, run.rows + [row], call))

  state = run.compiled.states[run.state]
  seen = tally(run.compiled, run.rows, call)
  becoming_live(run, row, call)
  tallying_a_move(plan, state, row.outcome, row.transition.actions, next, call, seen)
}

// A call only comes to be live once, before it has ever been made.
proof fn becoming_live(run: Trace, row: Row, call: Call) {
  require run.compiled.rows[run.state].has(row), row.transition.next < run.compiled.states.size
  require call.step < run.compiled.plan.entries.size

  spec state = run.compiled.states[run.state]
  spec next = run.compiled.states[row.transition.next]
  spec seen = tally(run.compiled, run.rows, call)
  claim if call.is_live(next) and not call.is_live(state) { seen.sent + seen.handed_over == 0 }

  plan = run.compiled.plan
  step = call.step
  prove consistency.has_cause(plan, state, row.outcome, next)
  if call.is_live(next) and not call.is_live(state) {
    if call.is_undo {
      prove may_succeed(plan, state, step)
      prove successes(run.rows, step) == 0
    } else if row.outcome is :failed(failed) | :dropped(failed) {
      prove consistency.takes_over(plan, failed, step)
      prove may_succeed(plan, state, failed)
      prove not consistency.is_past(plan, state, step)
      prove starts_sent(run.compiled, run.rows, step) == 0
    }
  }
}

proof fn tallying_a_move(
  plan: Plan,
  state: State,
  outcome: Outcome,
  actions: Actions,
  next: State,
  call: Call,
  seen: Tally,
) {
  require call.step < plan.entries.size, state.statuses.size == plan.entries.size
  require rules.can_happen(plan, state, outcome),
    rules.is_sound_move(plan, state, outcome, actions, next)
  require consistency.keeps_to_path(plan, state, outcome, next)
  require tally_adds_up(plan, state, call, seen)
  require seen.has_no_negatives()
  require if call.is_live(next) and not call.is_live(state) { seen.sent + seen.handed_over == 0 }

  claim tally_adds_up(
    plan,
    next,
    call,
    seen.with_answer(call, outcome, rules.is_with_person(plan, state, call.step))
      .with_calls(call.times_in(actions), rules.is_with_person(plan, next, call.step)),
  )

  step = call.step
  prove rules.calls_fit(rules.standing_after(state, outcome, step), actions, next, step)
  prove next.counts.get(step)
    == rules.count_kept(plan, next, step, rules.count_after(plan, state, outcome, step))
  if call.tries(plan) is some(tries) and call.is_live(next) {
    count = next.counts.get(step)
    if not call.is_live(state) {
      prove count == 0 and seen.failed == 0 and seen.handed_back == 0
      prove outcome != call.failure()
    } else if outcome != call.failure() {
      prove count == state.counts.get(step)
    } else if rules.is_with_person(plan, state, step) {
      prove count == 0 and seen.failed == tries * (seen.handed_back + 1)
    } else {
      prove count == state.counts.get(step) + 1
    }
  }
}

// A failure is one for good by the state's count just when it is by the run's history.
proof fn failing_for_good(run: Trace, row: Row, step: Size) {
  require step < run.compiled.plan.entries.size
  require row.outcome == :failed(step) or row.outcome == :dropped(step)
  require rules.can_happen(run.compiled.plan, run.compiled.states[run.state], row.outcome)
  require run.compiled.states[run.state].statuses[step] == :running

  spec plan = run.compiled.plan
  claim (final_failures(plan, run.rows + [row], step) > 0)
    == consistency.fails_for_good(plan, run.compiled.states[run.state], row.outcome, step)

  prove tally_adds_up(
    plan,
    run.compiled.states[run.state],
    Call { step },
    tally(run.compiled, run.rows, Call { step }),
  )
}

proof fn giving_one_turn(run: Trace, row: Row) {
  require run.compiled.rows[run.state].has(row), row.transition.next < run.compiled.states.size

  spec plan = run.compiled.plan
  spec next = run.compiled.states[row.transition.next]
  claim gives_one_turn(plan, run.rows + [row], next)

  state = run.compiled.states[run.state]
  prove consistency.keeps_to_path(plan, state, row.outcome, next)
  prove every step in 0..plan.entries.size {
    successes(run.rows + [row], step)
        + final_failures(plan, run.rows + [row], step)
        + Int(may_succeed(plan, next, step))
      <= 1
  } by {
    if (row.outcome == :failed(step) or row.outcome == :dropped(step))
        and state.statuses[step] == :running {
      failing_for_good(run, row, step)
    }
  }
}
