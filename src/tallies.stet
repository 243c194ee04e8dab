// What a run's rows show of one call's tries. This is only used in claims, where the counts that a
// state keeps are held to it.
part of tracing

// This is a step's own call, or its undo.
pub spec data Call { step: Size, is_undo: Bool = false }

// Each field is how often one of the table's actions or outcomes has been seen for the call.
pub spec data Tally {
  sent: Int = 0,
  succeeded: Int = 0,
  failed: Int = 0,
  handed_over: Int = 0,
  done: Int = 0,
  handed_back: Int = 0,
  dropped: Int = 0,
}

pub spec fn tally(compiled: Table, rows: [Row], call: Call) -> Tally {
  claim result.has_no_negatives()
  claim result.sent + result.handed_over
    == if call.is_undo {
      undos_sent(rows, call.step)
    } else {
      starts_sent(compiled, rows, call.step)
    }

  claim if not call.is_undo {
    result.failed + result.handed_back + result.dropped == failures(rows, call.step)
  }

  claim result.dropped == if call.is_undo { 0 } else { drops(rows, call.step) }

  var earlier = Tally {}
  if rows.last() is some(row) {
    before = rows[..rows.size - 1]
    is_from_person = call.is_with_person_after(compiled, before)
    earlier = tally(compiled, before, call).with_answer(call, row.outcome, is_from_person)
  }

  earlier.with_calls(
    call.times_in(latest_calls(compiled, rows)),
    call.is_with_person_after(compiled, rows),
  )
}

pub spec fn Tally.with_answer(self, call: Call, outcome: Outcome, is_from_person: Bool) -> Tally {
  Tally {
    ..self,
    succeeded: @succeeded + Int(outcome == call.success() and not is_from_person),
    failed: @failed + Int(outcome == call.failure() and not is_from_person),
    done: @done + Int(outcome == call.success() and is_from_person),
    handed_back: @handed_back + Int(outcome == call.failure() and is_from_person),
    dropped: @dropped + Int(outcome == :dropped(call.step) and not call.is_undo),
  }
}

pub spec fn Tally.with_calls(self, calls: Int, is_to_person: Bool) -> Tally {
  if is_to_person {
    Tally { ..self, handed_over: @handed_over + calls }
  } else {
    Tally { ..self, sent: @sent + calls }
  }
}

// How many times the call has been handed over without an answer from the person.
pub spec fn Tally.with_people(self) -> Int { @handed_over - @done - @handed_back - @dropped }

pub spec fn Tally.has_no_negatives(self) -> Bool {
  [@sent, @succeeded, @failed, @handed_over, @done, @handed_back, @dropped].all(times => times >= 0)
}

pub spec fn tallies_add_up(compiled: Table, rows: [Row], state: State) -> Bool {
  opaque

  every call: Call {
    if call.step < compiled.plan.entries.size {
      tally_adds_up(compiled.plan, state, call, tally(compiled, rows, call))
    }
  }
}

// The state that a run has reached agrees with the call's tally.
pub spec fn tally_adds_up(plan: Plan, state: State, call: Call, seen: Tally) -> Bool {
  opaque

  require call.step < plan.entries.size

  is_in_flight = call.is_in_flight(state)
  is_with_person = is_in_flight and rules.is_with_person(plan, state, call.step)
  count = state.counts.get(call.step)
  seen.sent == seen.succeeded + seen.failed + Int(is_in_flight and not is_with_person)
    and seen.handed_over == seen.done + seen.handed_back + seen.dropped + Int(is_with_person)
    and (plan.entries[call.step].step.policy == :escalate or seen.dropped == 0)
    and (call.can_go_to_person(plan) or seen.handed_over == 0)
    and (state.statuses.get(call.step) is not some(:idle | :completed) or count == 0)
    and (not call.is_live(state) or explains_count(plan, call, seen, count))
    and if call.tries(plan) is some(tries) {
      seen.sent <= tries * (seen.handed_back + 1)
        and if is_with_person { seen.sent == seen.failed == tries * seen.handed_over }
    }
}

// A limited call's count is of its failures since it was last handed back.
pub spec fn explains_count(plan: Plan, call: Call, seen: Tally, count: Int) -> Bool {
  require call.step < plan.entries.size

  some(tries) = call.tries(plan) else return count == 0
  seen.succeeded + seen.done + seen.dropped == 0
    and seen.failed == tries * seen.handed_back + count
    and (count < tries or (count == tries and call.can_go_to_person(plan)))
}

pub spec fn Call.success(self) -> Outcome {
  if @is_undo { :undone(@step) } else { :succeeded(@step) }
}

pub spec fn Call.failure(self) -> Outcome {
  if @is_undo { :undo_failed(@step) } else { :failed(@step) }
}

pub spec fn Call.tries(self, plan: Plan) -> Int? {
  require @step < plan.entries.size

  written = plan.entries[@step].step
  if @is_undo { written.undo_tries } else { rules.tries_of(written) }
}

// It has a limit on its tries, and using them up isn't a failure for good.
pub spec fn Call.can_go_to_person(self, plan: Plan) -> Bool {
  require @step < plan.entries.size

  @tries(plan) is not none and (@is_undo or plan.entries[@step].step.policy != :plain)
}

pub spec fn Call.times_in(self, actions: Actions) -> Int {
  if @is_undo {
    actions.undos.count(each => each == @step)
  } else {
    actions.starts.count(each => each == @step)
  }
}

pub spec fn Call.is_in_flight(self, state: State) -> Bool {
  if @is_undo {
    rules.standing(state, @step) == :undoing
  } else {
    rules.standing(state, @step) == :running
  }
}

// The call is waiting its turn or is in flight, and hasn't been given up, so its count is kept.
pub spec fn Call.is_live(self, state: State) -> Bool {
  if @is_undo {
    rules.standing(state, @step) is :completed | :undoing
  } else {
    state.statuses.get(@step) is some(:due | :running)
  }
}

// This is what decides whether a row says "hand over", "done" and "back".
pub spec fn Call.is_with_person_after(self, compiled: Table, rows: [Row]) -> Bool {
  at = rows.last()?.transition.next else compiled.opening.next
  compiled.states.get(at) is some(state) and rules.is_with_person(compiled.plan, state, @step)
}
