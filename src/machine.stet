// What a running workflow does next, given one outcome. The table is a list of these answers.
import ./plans { Plan }
import ./rules { can_happen, standing }

pub data State { phase: Phase, statuses: List<Status> }

pub type Phase =
  | forward
  | cancel_pending  // A cancel is waiting to see whether an irreversible step in flight succeeds.
  | committed       // An irreversible step has succeeded.
  | failing
  | canceling

// A step that failed or was undone is idle again, so that states with the same future are equal.
pub type Status =
  | idle
  | due  // It starts when the steps before it are settled.
  | running
  | completed
  | draining  // It's still running, but has been given up.
  | owed      // It succeeded and has been given up, so it's undone when the steps after it are.
  | undoing

pub type Outcome = succeeded(Size) | failed(Size) | undone(Size) | undo_failed(Size) | cancel

// The calls to make, all at once.
pub data Actions { starts: List<Size>, undos: List<Size>, refuses_cancel: Bool = false }

pub data Move { actions: Actions, next: State }

pub type Ending = completed | failed | canceled

pub fn begin(plan: Plan) -> Move {
  claim rules.is_sound_opening(plan, result.actions, result.next)

  var state = State { phase: :forward, statuses: List.filled(plan.entries.size, Status.idle) }
  state.schedule(plan.first_choice)
  dispatch(plan, state)
}

pub fn advance(plan: Plan, state: State, outcome: Outcome) -> Move {
  claim if state.statuses.size == plan.entries.size and can_happen(state, outcome) {
    rules.is_sound_move(plan, state, outcome, result.actions, result.next)
  }

  var next = state
  match outcome {
    :succeeded(step) => next.succeed(plan, step)
    :failed(step) => next.record_failure(plan, step)
    :undone(step) => next.statuses[step] = :idle
    :undo_failed(step) => next.statuses[step] = :owed
    :cancel => if next.phase == :forward { next.phase = :cancel_pending }
  }

  if next.phase == :cancel_pending and not next.is_running_irreversible(plan) { next.unwind() }

  var move = dispatch(plan, next)
  move.actions.refuses_cancel =
    next.phase == :committed and (outcome == :cancel or state.phase == :cancel_pending)
  move
}

pub fn State.possible_outcomes(self) -> List<Outcome> {
  claim every outcome: Outcome { result.has(outcome) == can_happen(self, outcome) }

  var outcomes = List<Outcome>()
  for step, status in @statuses {
    invariant every outcome in outcomes { can_happen(self, outcome) }
    invariant outcomes.is_empty()
      == every done in 0..step { standing(self, done) is :clear | :completed }

    match status {
      :running | :draining => outcomes.append([:succeeded(step), :failed(step)])
      :undoing => outcomes.append([:undone(step), :undo_failed(step)])
      :idle | :due | :completed | :owed => {}
    }
  }

  if not outcomes.is_empty() { outcomes.push(:cancel) }
  outcomes
}

pub fn State.ending(self) -> Ending? {
  match @phase {
    :forward | :committed if @statuses.all(is_settled) => :completed
    :failing if @statuses.all(status => status == :idle) => :failed
    :canceling if @statuses.all(status => status == :idle) => :canceled
    else => none
  }
}

pub fn State.gives_up_irreversible(self, plan: Plan) -> Bool {
  for step, status in @statuses {
    if status is :draining | :owed | :undoing and plan.entries[step].step.is_irreversible() {
      return true
    }
  }

  false
}

fn State.succeed(edit self, plan: Plan, step: Size) {
  if @statuses[step] == :draining {
    @statuses[step] = :owed
    return
  }

  @statuses[step] = :completed
  if plan.entries[step].step.is_irreversible() { @phase = :committed }
}

fn State.record_failure(edit self, plan: Plan, step: Size) {
  entry = plan.entries[step]
  if @statuses[step] == :draining {
    @statuses[step] = :idle
  } else if entry.step.is_retried {
    @statuses[step] = :due
  } else {
    @statuses[step] = :idle
    if entry.fallback is some(fallback) {
      @give_up(fallback.abandoned.start, fallback.abandoned.end)
      @schedule(fallback.first_choice)
    } else {
      @unwind()
    }
  }
}

fn State.is_running_irreversible(self, plan: Plan) -> Bool {
  for step, status in @statuses {
    if status == :running and plan.entries[step].step.is_irreversible() { return true }
  }

  false
}

fn State.unwind(edit self) {
  @give_up(0, @statuses.size)
  @phase = if @phase == :cancel_pending { :canceling } else { :failing }
}

fn State.schedule(edit self, steps: [Size]) {
  claim every step in 0..@statuses.size { standing(self, step) == standing(old self, step) }

  for step in steps {
    if @statuses[step] != :idle { panic("an alternative is only tried once") }
    @statuses[step] = :due
  }
}

fn State.give_up(edit self, start: Size, end: Size) {
  claim every step in 0..@statuses.size { standing(self, step) == standing(old self, step) }

  for step in start..end { @statuses[step] = given_up(@statuses[step]) }
}

table given_up(status: Status) -> Status {
  :idle or :due         => :idle
  :running or :draining => :draining
  :completed or :owed   => :owed
  :undoing              => :undoing
}

// Makes every call that has nothing left to wait for.
fn dispatch(plan: Plan, state: State) -> Move {
  claim result.next.statuses.size == state.statuses.size
  claim every step in 0..state.statuses.size {
    rules.calls_fit(standing(state, step), result.actions, result.next, step)
  }

  claim every step in result.actions.undos { standing(state, step) == :completed }
  claim if state.statuses.size == plan.entries.size {
    rules.undoes_in_reverse(plan, result.actions, result.next)
  }

  var next = state, starts = List<Size>(), undos = List<Size>()
  for step, status in state.statuses {
    if status == :due and can_start(plan, state, step) {
      next.statuses[step] = :running
      starts.push(step)
    } else if status == :owed and can_undo(plan, state, step) {
      next.statuses[step] = :undoing
      undos.push(step)
    }
  }

  Move { actions: Actions { starts, undos }, next }
}

// This also makes an alternative wait until the one before it has been unwound.
fn can_start(plan: Plan, state: State, step: Size) -> Bool {
  if state.phase == :cancel_pending { return false }

  // What holds a step up is usually just before it, so searching backward keeps this quick.
  for earlier in reverse 0..step {
    if not is_settled(state.statuses[earlier]) and plan.relation(earlier, step) != :parallel {
      return false
    }
  }

  true
}

fn can_undo(plan: Plan, state: State, step: Size) -> Bool {
  claim if result and state.statuses.size == plan.entries.size {
    every later in step + 1..state.statuses.size {
      if plan.written_relation(step, later) == :sequence { standing(state, later) == :clear }
    }
  }

  for later in step + 1..state.statuses.size {
    if state.statuses[later] is not :idle | :due and plan.relation(step, later) != :parallel {
      return false
    }
  }

  true
}

fn is_settled(status: Status) -> Bool { status is :idle | :completed }
