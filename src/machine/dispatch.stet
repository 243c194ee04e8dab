// Finds a row's calls, by one pass over the gates for its starts and another for its undos.
part of machine

// Makes every call that has nothing left to wait for. This runs for every row, so it only has time
// for a few looks at each step, however they're nested.
fn dispatch(plan: Plan, state: State) -> Move {
  proved require is_consistent(plan, state)
  proved require if state.phase == :cancel_pending { state.statuses.has(:running) }
  claim is_consistent(plan, result.next) and revives_nothing(plan, state, result.next)
  claim result.next.phase == state.phase and chooses_nothing(state, result.next)
  claim result.next.counts == state.counts
  claim every step in 0..state.statuses.size {
    result.next.statuses[step] == consistency.dispatched(plan, state, step)
  }

  claim not rules.is_stuck(result.next)
  claim never panics
  claim result.next.statuses.size == state.statuses.size
  claim every step in 0..state.statuses.size {
    rules.calls_fit(standing(state, step), result.actions, result.next, step)
  }

  claim every step in result.actions.undos { standing(state, step) == :completed }
  claim rules.undoes_in_reverse(plan, result.actions, result.next)
  claim rules.calls_are_in_flight(result.actions, result.next)
  claim rules.holds_for_cancel(result.actions, result.next) and not result.actions.refuses_cancel

  starts = ready_to_start(plan, state)
  undos = ready_to_undo(plan, state)
  var next = state
  next.mark(starts, :running)
  next.mark(undos, :undoing)
  proof consistency.dispatching(plan, state, next)
  Move { actions: Actions { starts, undos }, next }
}

fn State.mark(edit self, steps: [Size], status: Status) {
  proved require every step in steps { step < @statuses.size }
  claim @statuses.size == (old @statuses).size
  claim every step in 0..@statuses.size {
    @statuses[step] == if steps.has(step) { status } else { (old @statuses)[step] }
  }

  claim never panics

  for step in steps { @statuses[step] = status }
}

// A step waits while a gate has it on one side and an unsettled step on the other. That also makes
// an alternative wait until the one before it has been unwound.
fn ready_to_start(plan: Plan, state: State) -> List<Size> {
  proved require is_consistent(plan, state)
  claim every step in result { step < state.statuses.size }
  claim every step in 0..state.statuses.size {
    result.count(each => each == step)
      == Int(state.statuses[step] == :due and consistency.dispatched(plan, state, step) == :running)
  }

  claim never panics

  if state.phase is not :forward | :committed { return [] }
  first = state.statuses.find_where(status => not is_settled(status)) else return []
  var ready = List<Size>(), last_unsettled = -1, held_until = 0
  for step in first..state.statuses.size {
    invariant -1 <= last_unsettled < step
    invariant if last_unsettled >= 0 { not is_settled(state.statuses[last_unsettled]) }
    invariant every other in last_unsettled + 1..step { is_settled(state.statuses[other]) }
    invariant every at in 0..step {
      if consistency.holds_starts(plan, state, at) { plan.gates[at].end <= held_until }
    }

    invariant held_until == 0 or any at in 0..step {
      consistency.holds_starts(plan, state, at) and plan.gates[at].end == held_until
    }

    invariant every other in ready { other < step }
    invariant every other in 0..step {
      ready.count(each => each == other)
        == Int(state.statuses[other] == :due and consistency.is_next(plan, state, other))
    }

    status = state.statuses[step]
    gate = plan.gates[step]
    if last_unsettled >= gate.start { held_until = max(held_until, gate.end) }
    proof consistency.gates_hold_starts(plan, state, step)
    if step >= held_until and status == :due { ready.push(step) }
    if not is_settled(status) { last_unsettled = step }
  }

  ready
}

// This is the same, but backward. An undo waits for the steps after it to be clear.
fn ready_to_undo(plan: Plan, state: State) -> List<Size> {
  proved require is_consistent(plan, state)
  claim every step in result { step < state.statuses.size }
  claim every step in 0..state.statuses.size {
    result.count(each => each == step)
      == Int(state.statuses[step] == :owed and consistency.is_last(plan, state, step))
  }

  claim never panics

  size = state.statuses.size
  first = state.statuses.find(:owed) else return []
  last = state.statuses.find_last_where(status => not is_clear(status)) else return []
  var ready = List<Size>(), first_unclear = last, held_from = size
  for step in reverse first..last + 1 {
    invariant min(step, last) <= first_unclear <= last
      and not is_clear(state.statuses[first_unclear])
    invariant every other in step..first_unclear { is_clear(state.statuses[other]) }
    invariant every at in step..size {
      if consistency.holds_undos(plan, state, at) { held_from <= plan.gates[at].start }
    }

    invariant held_from == size or any at in step..size {
      consistency.holds_undos(plan, state, at) and plan.gates[at].start == held_from
    }

    invariant every other in ready { step <= other < size }
    invariant every other in step..size {
      ready.count(each => each == other)
        == Int(state.statuses[other] == :owed and consistency.is_last(plan, state, other))
    }

    status = state.statuses[step]
    gate = plan.gates[step]
    proof consistency.gates_hold_undos(plan, state, step)
    if step < held_from and status == :owed { ready.push(step) }
    if not is_clear(status) { first_unclear = step }
    if first_unclear < gate.end { held_from = min(held_from, gate.start) }
  }

  ready.reverse()
  ready
}
