// What's true of every run. Each prefix of a run is a run too, so these hold at every moment.
// A start or an undo counts here whether it goes to its service or to a person, and so does its
// answer. Only a tally tells the two apart.
part of tracing

// A step succeeds at most once. It's only started again after a failure, and unless it's marked
// retry or escalate, no more often than its tries allow.
pub proof fn nothing_is_done_twice(run: Trace, step: Size) {
  require step < run.compiled.plan.entries.size

  spec starts = starts_sent(run.compiled, run.rows, step)
  claim successes(run.rows, step) <= 1
  claim starts <= 1 + failures(run.rows, step)
  spec entry = run.compiled.plan.entries[step]
  claim if entry.step.policy == :plain { starts <= (entry.step.written_tries else 1) }
}

// A step gets one undo for its success, and another only when an undo has failed.
pub proof fn nothing_is_undone_twice(run: Trace, step: Size) {
  require step < run.compiled.plan.entries.size

  claim undos_sent(run.rows, step) <= successes(run.rows, step) + undos_failed(run.rows, step)
  claim undos_done(run.rows, step) <= successes(run.rows, step) <= 1
}

// A run that ends as failed or canceled has undone all that succeeded, and has no call in flight.
pub proof fn nothing_is_left_behind(run: Trace, step: Size) {
  require step < run.compiled.plan.entries.size
  require run.compiled.states[run.state].ending() is some(:failed | :canceled)

  claim undos_done(run.rows, step) == successes(run.rows, step)
  claim starts_sent(run.compiled, run.rows, step)
    == successes(run.rows, step) + failures(run.rows, step)
  claim undos_sent(run.rows, step) == undos_done(run.rows, step) + undos_failed(run.rows, step)
}

// Once an irreversible step has succeeded, no undo is sent or in flight, of any step. A run only
// ends as completed from there.
pub proof fn nothing_is_unwound_too_late(run: Trace, irreversible: Size) {
  require run.has_committed(irreversible)

  claim latest_calls(run.compiled, run.rows).undos.size == 0
  claim every step in 0..run.compiled.plan.entries.size {
    undos_sent(run.rows, step) == undos_done(run.rows, step) + undos_failed(run.rows, step)
  }

  claim run.compiled.states[run.state].ending() is none | some(:completed)

  prove run.compiled.states[run.state].phase == :committed
}

// This is the harm that a refusal prevents. Once an irreversible step has succeeded, only steps
// that are retried are ever in flight.
pub proof fn nothing_fails_too_late(run: Trace, irreversible: Size, step: Size) {
  require run.has_committed(irreversible), step < run.compiled.plan.entries.size

  claim if run.awaits(step) { run.compiled.plan.entries[step].step.policy == :retry }

  state = run.compiled.states[run.state]
  prove state.phase == :committed
  if state.statuses[step] == :running and run.compiled.plan.entries[step].step.policy != :retry {
    consistency.failure_comes_first(run.compiled.plan, state, step)
  }
}

// A run that hasn't ended is waiting for a call, and it can only have so many successes. So it ends
// unless a service stops answering, or fails forever.
pub proof fn no_run_is_stranded(run: Trace) {
  spec most = 2 * run.compiled.plan.entries.size
  claim run.compiled.ends_within(run.state, most)
  claim run.rows.count(row => transitions.is_success(row.outcome)) <= most

  transitions.every_state_can_end(run.compiled, run.state)
}

// Once a step has been started, no step before it in a sequence, or in an earlier alternative, is
// ever in flight again.
pub proof fn steps_run_in_order(run: Trace, earlier: Size, later: Size) {
  require earlier < later < run.compiled.plan.entries.size
  require run.compiled.plan.written_relation(earlier, later) != :parallel

  claim if starts_sent(run.compiled, run.rows, later) > 0 { not run.awaits(earlier) }
}

// When a step is started, each step before it in a sequence stands, or an alternative to that one
// does. The alternatives before its own have been unwound.
pub proof fn steps_wait_their_turn(run: Trace, earlier: Size, later: Size) {
  spec plan = run.compiled.plan

  require earlier < later < plan.entries.size
  require latest_calls(run.compiled, run.rows).starts.has(later)

  claim if plan.written_relation(earlier, later) == :sequence {
    any other in 0..later {
      run.stands(other)
        and (other == earlier or plan.written_relation(earlier, other) == :alternatives)
    }
  }

  claim if plan.written_relation(earlier, later) == :alternatives { run.is_clear(earlier) }

  consistency.what_a_start_follows(plan, run.compiled.states[run.state], earlier, later)
}

// A run that ends as completed has carried out one path through the nesting. Every other step has
// never started, has failed or has been undone.
pub proof fn completed_means_one_path(run: Trace) {
  require run.compiled.states[run.state].ending() is some(:completed)

  spec plan = run.compiled.plan
  spec stands = range_list(0, plan.entries.size).map(step => run.stands(step))
  claim nesting.is_carried_out(plan.shape, 0, stands)
  claim every step in 0..plan.entries.size { run.stands(step) != run.is_clear(step) }

  consistency.completing(plan, run.compiled.states[run.state], stands)
}

// A step in a later alternative is only started after each earlier one has had a failure for good.
pub proof fn alternatives_are_tried_in_order(run: Trace, earlier: Size, later: Size) {
  spec plan = run.compiled.plan

  require earlier < later < plan.entries.size,
    plan.written_relation(earlier, later) == :alternatives
  require latest_calls(run.compiled, run.rows).starts.has(later)

  claim has_failed_beside(plan, run.rows, earlier, later)
}

// A run isn't unwound without a reason, and a cancel isn't ignored without one.
pub proof fn every_ending_has_a_cause(run: Trace) {
  spec plan = run.compiled.plan
  spec ending = run.compiled.states[run.state].ending()
  claim if ending is some(:failed) {
    any step in 0..plan.entries.size {
      final_failures(plan, run.rows, step) > 0 and consistency.is_last_resort(plan, step)
    }
  }

  claim if ending is some(:canceled) { cancels(run.rows) > 0 }
  claim if ending is some(:completed) and cancels(run.rows) > 0 {
    any step in 0..plan.entries.size { run.has_committed(step) }
  }
}

// From a cancel on, no step is started unless an irreversible one has succeeded. So a cancel is
// only too late if that step had been started before it came.
pub proof fn a_cancel_stops_new_work(run: Trace, step: Size) {
  require cancels(run.rows) > 0, latest_calls(run.compiled, run.rows).starts.has(step)

  claim any irreversible in 0..run.compiled.plan.entries.size { run.has_committed(irreversible) }
}

// Whoever cancels is told that it's refused if an irreversible step has succeeded, and only then.
pub proof fn a_refusal_is_truthful(run: Trace) {
  claim not run.compiled.opening.actions.refuses_cancel
  claim (refusals(run.rows) > 0)
    == (cancels(run.rows) > 0
      and any step in 0..run.compiled.plan.entries.size { run.has_committed(step) })
}

// A call with N tries is sent at most N times, and N more each time that a person hands it back.
pub proof fn tries_are_limited(run: Trace, call: Call) {
  require call.step < run.compiled.plan.entries.size

  spec seen = tally(run.compiled, run.rows, call)
  claim if call.tries(run.compiled.plan) is some(tries) {
    seen.sent <= tries + tries * seen.handed_back
  }

  prove tally_adds_up(run.compiled.plan, run.compiled.states[run.state], call, seen)
}

// A person only gets a retry or escalate step or an undo, and only after N more of its tries have
// failed. As long as they have it, those are all the tries that were ever sent.
pub proof fn a_person_comes_last(run: Trace, call: Call) {
  require call.step < run.compiled.plan.entries.size

  spec seen = tally(run.compiled, run.rows, call)
  claim if seen.handed_over > 0 { call.can_go_to_person(run.compiled.plan) }
  claim if seen.with_people() > 0 {
    call.tries(run.compiled.plan) is some(tries)
      and seen.failed == tries * seen.handed_over
      and seen.sent == seen.failed
  }

  prove tally_adds_up(run.compiled.plan, run.compiled.states[run.state], call, seen)
}

// This is the harm of doing a job twice. A call is never with two people, or with a person and its
// service at once, and the table waits for it just while one of them has it.
pub proof fn a_call_is_in_one_place(run: Trace, call: Call) {
  require call.step < run.compiled.plan.entries.size

  spec seen = tally(run.compiled, run.rows, call)
  spec with_service = seen.sent - seen.succeeded - seen.failed
  claim with_service >= 0 and seen.with_people() >= 0 and with_service + seen.with_people() <= 1
  claim (any row in run.choices() { row.outcome == call.success() })
    == (with_service + seen.with_people() == 1)

  prove tally_adds_up(run.compiled.plan, run.compiled.states[run.state], call, seen)
}

// A run can take a drop just while a person has an escalate step, and not its undo.
pub proof fn only_a_person_drops(run: Trace, step: Size) {
  require step < run.compiled.plan.entries.size

  spec seen = tally(run.compiled, run.rows, Call { step })
  claim (any row in run.choices() { row.outcome == :dropped(step) })
    == (run.compiled.plan.entries[step].step.policy == :escalate and seen.with_people() == 1)

  plan = run.compiled.plan
  state = run.compiled.states[run.state]
  prove tally_adds_up(plan, state, Call { step }, seen)
  prove rules.can_happen(plan, state, :dropped(step))
    == (plan.entries[step].step.policy == :escalate and seen.with_people() == 1)
}

// Until an escalate step is dropped, it takes another step's failure to start an alternative to it,
// or to fail the workflow.
pub proof fn escalating_gives_nothing_up(run: Trace, step: Size, later: Size) {
  spec plan = run.compiled.plan

  require step < plan.entries.size, plan.entries[step].step.policy == :escalate
  require drops(run.rows, step) == 0

  claim if step < later < plan.entries.size
      and plan.written_relation(step, later) == :alternatives
      and latest_calls(run.compiled, run.rows).starts.has(later) {
    any other in 0..later {
      other != step
        and final_failures(plan, run.rows, other) > 0
        and plan.written_relation(other, later) == :alternatives
        and plan.written_relation(other, step) != :alternatives
    }
  }

  claim if run.compiled.states[run.state].ending() is some(:failed) {
    any other in 0..plan.entries.size {
      other != step and final_failures(plan, run.rows, other) > 0
    }
  }
}

// A step that has been dropped is never sent or handed over again. Nor is anything waiting for it,
// or undoing what didn't happen.
pub proof fn a_drop_is_final(run: Trace, step: Size) {
  require step < run.compiled.plan.entries.size, drops(run.rows, step) > 0

  claim not latest_calls(run.compiled, run.rows).starts.has(step)
  claim not run.awaits(step) and drops(run.rows, step) == 1
  claim successes(run.rows, step) == 0 and undos_sent(run.rows, step) == 0

  prove tally_adds_up(
    run.compiled.plan,
    run.compiled.states[run.state],
    Call { step },
    tally(run.compiled, run.rows, Call { step }),
  )
}

// A person who has a step that has been given up, or keeps a cancel pending, has been told so since
// they got it.
pub proof fn unwanted_steps_are_recalled(run: Trace, step: Size) {
  spec plan = run.compiled.plan
  spec state = run.compiled.states[run.state]

  require step < plan.entries.size, tally(run.compiled, run.rows, Call { step }).with_people() == 1
  require state.statuses[step] == :draining
    or (state.phase == :cancel_pending and plan.entries[step].step.undo is none)

  claim recalls_since_start(run.compiled, run.rows, step) == 1

  prove tally_adds_up(plan, state, Call { step }, tally(run.compiled, run.rows, Call { step }))
}

// This is the harm of paying a canceled claim unawares. After a cancel that hasn't been refused, a
// person who could still do an irreversible step has been told not to.
pub proof fn nobody_pays_unawares(run: Trace, step: Size) {
  spec plan = run.compiled.plan

  require step < plan.entries.size, plan.entries[step].step.undo is none
  require cancels(run.rows) > 0, refusals(run.rows) == 0
  require tally(run.compiled, run.rows, Call { step }).with_people() == 1

  claim recalls_since_start(run.compiled, run.rows, step) == 1

  prove tally_adds_up(
    plan,
    run.compiled.states[run.state],
    Call { step },
    tally(run.compiled, run.rows, Call { step }),
  )
}

// A step is only recalled while a person has it, and not its undo, and once for each hand over.
pub proof fn only_a_person_is_recalled(run: Trace, step: Size) {
  require step < run.compiled.plan.entries.size

  spec seen = tally(run.compiled, run.rows, Call { step })
  claim if is_recalled_last(run.compiled, run.rows, step) { seen.with_people() == 1 }
  claim recalls_since_start(run.compiled, run.rows, step) <= 1

  prove tally_adds_up(run.compiled.plan, run.compiled.states[run.state], Call { step }, seen)
}
