// What an outcome does to the phase and to each step's status. No call is made here.
part of machine

fn State.record(edit self, plan: Plan, outcome: Outcome) {
  proved require not has_hazard(plan), is_consistent(plan, self), can_happen(plan, self, outcome)
  claim is_consistent(plan, self) and keeps_to_path(plan, old self, outcome, self)
  claim has_cause(plan, old self, outcome, self)
  claim if old @phase is :committed | :failing | :canceling { @phase == old @phase }
  claim if outcome == :cancel and old @phase == :forward { @phase == :cancel_pending }
  claim every step in 0..@statuses.size {
    standing(self, step) == rules.standing_after(old self, outcome, step)
  }

  claim never panics

  match outcome {
    :succeeded(step) => @succeed(plan, step)
    :failed(step) | :dropped(step) => @record_failure(plan, step, outcome)
    :undone(step) => @statuses[step] = :idle
    :undo_failed(step) => @statuses[step] = :owed
    :cancel => if @phase == :forward { @phase = :cancel_pending }
  }
}

fn State.succeed(edit self, plan: Plan, step: Size) {
  if @statuses[step] == :draining {
    @statuses[step] = :owed
    return
  }

  @statuses[step] = :completed
  if plan.entries[step].step.is_irreversible() { @phase = :committed }
}

fn State.record_failure(edit self, plan: Plan, step: Size, outcome: Outcome) {
  proved require not has_hazard(plan), is_consistent(plan, self), can_happen(plan, self, outcome)
  proved require outcome == :failed(step) or outcome == :dropped(step)
  claim is_consistent(plan, self) and keeps_to_path(plan, old self, outcome, self)
  claim has_cause(plan, old self, outcome, self)
  claim if old @phase is :committed | :failing | :canceling { @phase == old @phase }
  claim every other in 0..@statuses.size {
    standing(self, other) == rules.standing_after(old self, outcome, other)
  }

  claim never panics

  entry = plan.entries[step]
  if @statuses[step] == :draining {
    @statuses[step] = :idle
  } else if outcome is :failed(_) and @survives_failure(plan, step) {
    @statuses[step] = :due
  } else if entry.fallback is some(fallback) {
    proof consistency.fallback_is_untouched(plan, self, step, fallback)
    @statuses[step] = :idle
    @give_up(fallback.abandoned.start, fallback.abandoned.end)
    @schedule(fallback.first_choice)
    proof consistency.falling_back(plan, old self, self, step, fallback)
  } else {
    proof consistency.failure_comes_first(plan, self, step)
    proof plans.no_fallback_means_no_alternative(plan, step)
    @statuses[step] = :idle
    @unwind()
  }
}

// A pending cancel goes ahead once no irreversible step is in flight.
fn State.decide_cancel(edit self, plan: Plan) {
  proved require is_consistent(plan, self)
  claim is_consistent(plan, self) and revives_nothing(plan, old self, self)
  claim every step in 0..@statuses.size { standing(self, step) == standing(old self, step) }
  claim if @phase == :cancel_pending { @statuses.has(:running) }
  claim @phase == old @phase or (old @phase == :cancel_pending and @phase == :canceling)
  claim chooses_nothing(old self, self)
  claim never panics

  if @phase == :cancel_pending and not @is_running_irreversible(plan) {
    @unwind()
    proof consistency.unwinding(plan, old self, self)
  }
}

fn State.is_running_irreversible(self, plan: Plan) -> Bool {
  for step, status in @statuses {
    if status == :running and plan.entries[step].step.is_irreversible() { return true }
  }

  false
}

fn State.unwind(edit self) {
  @give_up(0, @statuses.size)
  @phase = if @phase == :cancel_pending { :canceling } else { :failing }
}

fn State.schedule(edit self, steps: [Size]) {
  proved require every step in steps { step < @statuses.size and @statuses[step] == :idle }
  proved require plans.is_rising(steps)
  claim every step in 0..@statuses.size { standing(self, step) == standing(old self, step) }
  claim @phase == old @phase and @statuses.size == (old @statuses).size
  claim every step in 0..@statuses.size {
    @statuses[step] == if steps.has(step) { Status.due } else { (old @statuses)[step] }
  }

  claim never panics

  for at, step in steps {
    invariant every other in 0..@statuses.size {
      @statuses[other] == if steps[..at].has(other) { Status.due } else { (old @statuses)[other] }
    }

    @statuses[step] = :due
  }
}

fn State.give_up(edit self, start: Size, end: Size) {
  claim every step in 0..@statuses.size { standing(self, step) == standing(old self, step) }
  claim every step in 0..@statuses.size {
    @statuses[step]
      == if start <= step < end { given_up((old @statuses)[step]) } else { (old @statuses)[step] }
  }

  for step in start..end { @statuses[step] = given_up(@statuses[step]) }
}

pub table given_up(status: Status) -> Status {
  :idle or :due         => :idle
  :running or :draining => :draining
  :completed or :owed   => :owed
  :undoing              => :undoing
}
