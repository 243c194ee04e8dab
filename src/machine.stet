// What a running workflow does next, given one outcome. The table is a list of these answers.
import ./counts { Counts }
import ./plans { Plan }
import ./consistency { chooses_nothing, has_cause, is_consistent, keeps_to_path, revives_nothing }
import ./rules { can_happen, standing }
import ./safety { has_hazard }
import ./workflow { Tries }

pub data State {
  phase: Phase,
  statuses: List<Status>,
  counts: Counts = Counts.new(),  // These are failed tries, of a step and later of its undo.
}

pub type Phase =
  | forward
  | cancel_pending  // A cancel is waiting to see whether an irreversible step in flight succeeds.
  | committed       // An irreversible step has succeeded.
  | failing
  | canceling

// A step that failed or was undone is idle again, so that states with the same future are equal.
pub type Status =
  | idle
  | due  // It starts when the steps before it are settled.
  | running
  | completed
  | draining  // It's still running, but has been given up.
  | owed      // It succeeded and has been given up, so it's undone when the steps after it are.
  | undoing

// If a person has the call, a success means that they did it, and a failure that they hand it back.
pub type Outcome =
  | succeeded(Size)
  | failed(Size)
  | dropped(Size)  // A person says that the step didn't happen, and won't.
  | undone(Size)
  | undo_failed(Size)
  | cancel

// The calls to make, all at once. One that has no tries left goes to a person, and not its service.
pub data Actions { starts: List<Size>, undos: List<Size>, refuses_cancel: Bool = false }

pub data Move { actions: Actions, next: State }

pub type Ending = completed | failed | canceled

pub fn begin(plan: Plan) -> Move {
  claim rules.is_sound_opening(plan, result.actions, result.next)
  claim is_consistent(plan, result.next) and not rules.is_stuck(result.next)
  claim consistency.is_first_try(plan, result.next)
  claim never panics

  proof plans.first_choice_is_one_path(plan)
  var state = State { phase: :forward, statuses: List.filled(plan.entries.size, Status.idle) }
  state.schedule(plan.first_choice)
  proof consistency.beginning(plan, state)
  dispatch(plan, state)
}

pub fn advance(plan: Plan, state: State, outcome: Outcome) -> Move {
  proved require not has_hazard(plan), is_consistent(plan, state), can_happen(plan, state, outcome)
  claim rules.is_sound_move(plan, state, outcome, result.actions, result.next)
  claim is_consistent(plan, result.next) and not rules.is_stuck(result.next)
  claim keeps_to_path(plan, state, outcome, result.next)
  claim has_cause(plan, state, outcome, result.next)
  claim never panics

  var next = state
  next.record(plan, outcome)
  next.decide_cancel(plan)
  spec decided = next
  next.count_answer(plan, outcome)
  next.forget_counts(plan)
  proof consistency.recounting(plan, state, outcome, decided, next)

  var move = dispatch(plan, next)
  move.actions.refuses_cancel =
    next.phase == :committed and (outcome == :cancel or state.phase == :cancel_pending)
  move
}

pub fn State.possible_outcomes(self, plan: Plan) -> List<Outcome> {
  claim every outcome: Outcome { result.has(outcome) == can_happen(plan, self, outcome) }
  claim result.size == rules.outcome_count(plan, self)

  var outcomes = List<Outcome>()
  for step, status in @statuses {
    invariant every outcome in outcomes { can_happen(plan, self, outcome) }
    invariant outcomes.is_empty()
      == every done in 0..step { standing(self, done) is :clear | :completed }
    invariant outcomes.size
      == 2 * @statuses[..step].count(is_in_flight) + rules.drop_count(plan, self, step)

    if not is_in_flight(status) { continue }
    if status == :undoing {
      outcomes.append([:undone(step), :undo_failed(step)])
    } else {
      outcomes.append([:succeeded(step), :failed(step)])
      if @can_drop(plan, step) { outcomes.push(:dropped(step)) }
    }
  }

  if not outcomes.is_empty() { outcomes.push(:cancel) }
  outcomes
}

// Each call in flight can succeed or fail, and some can be dropped. While there is one, a cancel
// can come.
pub fn State.outcome_count(self, plan: Plan) -> Size {
  claim result == rules.outcome_count(plan, self)

  calls = @statuses.count(is_in_flight)
  counted = @counts.steps()  // These include all that a person has.
  drops = counted.count(step => @can_drop(plan, step))
  proof rules.counting_drops(plan, self, counted, @statuses.size)
  if calls == 0 { 0 } else { 2 * calls + drops + 1 }
}

fn State.can_drop(self, plan: Plan, step: Size) -> Bool {
  claim result == rules.can_be_dropped(plan, self, step)

  @statuses[step] is :running | :draining
    and plan.entries[step].step.policy == :escalate
    and @is_with_person(plan, step)
}

// A person has a call that's in flight although all of its tries have failed.
pub fn State.is_with_person(self, plan: Plan, step: Size) -> Bool {
  claim result == rules.is_with_person(plan, self, step)

  match @statuses[step] {
    :running | :draining => plan.entries[step].step.tries == @counts.get(step)
    :undoing => plan.entries[step].step.undo_tries == @counts.get(step)
    :idle | :due | :completed | :owed => false
  }
}

// The steps to recall on going from this state to the next, in the order that they're written. Like
// a hand over, a recall can be read from the states, so a table needs no room for it in every row.
pub fn State.recalls(self, plan: Plan, next: State) -> List<Size> {
  claim every step: Size {
    result.has(step) == rules.is_recalled(plan, self, next, step)
  }

  claim plans.is_rising(result)

  // The next state is seldom in the cache, so it's only read for a step that could be recalled.
  @counts.steps().filter(step => {
    @statuses[step] == :running
      and @is_with_person(plan, step)
      and not @is_unwanted(plan, step)
      and next.is_unwanted(plan, step)
  })
}

// A person has the step, and it has been given up or is keeping a cancel pending.
fn State.is_unwanted(self, plan: Plan, step: Size) -> Bool {
  claim result == rules.is_unwanted(plan, self, step)

  @is_with_person(plan, step) and match @statuses[step] {
    :draining => true
    :running => @phase == :cancel_pending and plan.entries[step].step.is_irreversible()
    :idle | :due | :completed | :owed | :undoing => false
  }
}

pub fn State.ending(self) -> Ending? {
  match @phase {
    :forward | :committed if @statuses.all(is_settled) => :completed
    :failing if @statuses.all(status => status == :idle) => :failed
    :canceling if @statuses.all(status => status == :idle) => :canceled
    else => none
  }
}

fn State.record(edit self, plan: Plan, outcome: Outcome) {
  proved require not has_hazard(plan), is_consistent(plan, self), can_happen(plan, self, outcome)
  claim is_consistent(plan, self) and keeps_to_path(plan, old self, outcome, self)
  claim has_cause(plan, old self, outcome, self)
  claim if old @phase is :committed | :failing | :canceling { @phase == old @phase }
  claim if outcome == :cancel and old @phase == :forward { @phase == :cancel_pending }
  claim every step in 0..@statuses.size {
    standing(self, step) == rules.standing_after(old self, outcome, step)
  }

  claim never panics

  match outcome {
    :succeeded(step) => @succeed(plan, step)
    :failed(step) | :dropped(step) => @record_failure(plan, step, outcome)
    :undone(step) => @statuses[step] = :idle
    :undo_failed(step) => @statuses[step] = :owed
    :cancel => if @phase == :forward { @phase = :cancel_pending }
  }
}

// A pending cancel goes ahead once no irreversible step is in flight.
fn State.decide_cancel(edit self, plan: Plan) {
  proved require is_consistent(plan, self)
  claim is_consistent(plan, self) and revives_nothing(plan, old self, self)
  claim every step in 0..@statuses.size { standing(self, step) == standing(old self, step) }
  claim if @phase == :cancel_pending { @statuses.has(:running) }
  claim @phase == old @phase or (old @phase == :cancel_pending and @phase == :canceling)
  claim chooses_nothing(old self, self)
  claim never panics

  if @phase == :cancel_pending and not @is_running_irreversible(plan) {
    @unwind()
    proof consistency.unwinding(plan, old self, self)
  }
}

fn State.count_answer(edit self, plan: Plan, outcome: Outcome) {
  claim every step in 0..plan.entries.size {
    @counts.get(step) == rules.count_after(plan, old self, outcome, step)
  }

  match outcome {
    :succeeded(step) | :dropped(step) | :undone(step) => @counts.set(step, 0)
    :failed(step) => @count_failure(step, plan.entries[step].step.tries)
    :undo_failed(step) => @count_failure(step, plan.entries[step].step.undo_tries)
    :cancel => {}
  }
}

// A failure after the last try is a person handing the call back, which gives it fresh tries.
fn State.count_failure(edit self, step: Size, tries: Tries?) {
  some(limit) = tries else return
  count = @counts.get(step)
  @counts.set(step, if count < limit { count + 1 } else { 0 })
}

// A step that has failed for good or been given up loses its count, so that states with the same
// future are equal. A full count stays while it shows that a person has the step.
fn State.forget_counts(edit self, plan: Plan) {
  proved require @statuses.size == plan.entries.size, @counts.is_within(plan.entries.size)
  claim @counts.is_within(plan.entries.size)
  claim never panics
  claim every step in 0..plan.entries.size {
    @counts.get(step) == rules.count_kept(plan, self, step, (old @counts).get(step))
  }

  @counts.retain((step, count) => match @statuses[step] {
    :due | :running | :owed | :undoing => true
    :draining => plan.entries[step].step.tries == count
    :idle | :completed => false
  })
}

fn State.succeed(edit self, plan: Plan, step: Size) {
  if @statuses[step] == :draining {
    @statuses[step] = :owed
    return
  }

  @statuses[step] = :completed
  if plan.entries[step].step.is_irreversible() { @phase = :committed }
}

fn State.record_failure(edit self, plan: Plan, step: Size, outcome: Outcome) {
  proved require not has_hazard(plan), is_consistent(plan, self), can_happen(plan, self, outcome)
  proved require outcome == :failed(step) or outcome == :dropped(step)
  claim is_consistent(plan, self) and keeps_to_path(plan, old self, outcome, self)
  claim has_cause(plan, old self, outcome, self)
  claim if old @phase is :committed | :failing | :canceling { @phase == old @phase }
  claim every other in 0..@statuses.size {
    standing(self, other) == rules.standing_after(old self, outcome, other)
  }

  claim never panics

  entry = plan.entries[step]
  if @statuses[step] == :draining {
    @statuses[step] = :idle
  } else if outcome is :failed(_) and @survives_failure(plan, step) {
    @statuses[step] = :due
  } else if entry.fallback is some(fallback) {
    proof consistency.fallback_is_untouched(plan, self, step, fallback)
    @statuses[step] = :idle
    @give_up(fallback.abandoned.start, fallback.abandoned.end)
    @schedule(fallback.first_choice)
    proof consistency.falling_back(plan, old self, self, step, fallback)
  } else {
    proof consistency.failure_comes_first(plan, self, step)
    proof plans.no_fallback_means_no_alternative(plan, step)
    @statuses[step] = :idle
    @unwind()
  }
}

// The step has another try, or a person to go to.
fn State.survives_failure(self, plan: Plan, step: Size) -> Bool {
  written = plan.entries[step].step
  written.policy != :plain or @counts.get(step) + 1 < (written.tries else 1)
}

fn State.is_running_irreversible(self, plan: Plan) -> Bool {
  for step, status in @statuses {
    if status == :running and plan.entries[step].step.is_irreversible() { return true }
  }

  false
}

fn State.unwind(edit self) {
  @give_up(0, @statuses.size)
  @phase = if @phase == :cancel_pending { :canceling } else { :failing }
}

fn State.schedule(edit self, steps: [Size]) {
  proved require every step in steps { step < @statuses.size and @statuses[step] == :idle }
  proved require plans.is_rising(steps)
  claim every step in 0..@statuses.size { standing(self, step) == standing(old self, step) }
  claim @phase == old @phase and @statuses.size == (old @statuses).size
  claim every step in 0..@statuses.size {
    @statuses[step] == if steps.has(step) { Status.due } else { (old @statuses)[step] }
  }

  claim never panics

  for at, step in steps {
    invariant every other in 0..@statuses.size {
      @statuses[other] == if steps[..at].has(other) { Status.due } else { (old @statuses)[other] }
    }

    if @statuses[step] != :idle { panic("an alternative is only tried once") }
    @statuses[step] = :due
  }
}

fn State.give_up(edit self, start: Size, end: Size) {
  claim every step in 0..@statuses.size { standing(self, step) == standing(old self, step) }
  claim every step in 0..@statuses.size {
    @statuses[step]
      == if start <= step < end { given_up((old @statuses)[step]) } else { (old @statuses)[step] }
  }

  for step in start..end { @statuses[step] = given_up(@statuses[step]) }
}

pub table given_up(status: Status) -> Status {
  :idle or :due         => :idle
  :running or :draining => :draining
  :completed or :owed   => :owed
  :undoing              => :undoing
}

// Makes every call that has nothing left to wait for. This runs for every row, so it only has time
// for a few looks at each step, however they're nested.
fn dispatch(plan: Plan, state: State) -> Move {
  proved require is_consistent(plan, state)
  proved require if state.phase == :cancel_pending { state.statuses.has(:running) }
  claim is_consistent(plan, result.next) and revives_nothing(plan, state, result.next)
  claim result.next.phase == state.phase and chooses_nothing(state, result.next)
  claim result.next.counts == state.counts
  claim every step in 0..state.statuses.size {
    result.next.statuses[step] == consistency.dispatched(plan, state, step)
  }

  claim not rules.is_stuck(result.next)
  claim never panics
  claim result.next.statuses.size == state.statuses.size
  claim every step in 0..state.statuses.size {
    rules.calls_fit(standing(state, step), result.actions, result.next, step)
  }

  claim every step in result.actions.undos { standing(state, step) == :completed }
  claim rules.undoes_in_reverse(plan, result.actions, result.next)
  claim rules.calls_are_in_flight(result.actions, result.next)
  claim rules.holds_for_cancel(result.actions, result.next) and not result.actions.refuses_cancel

  starts = ready_to_start(plan, state)
  undos = ready_to_undo(plan, state)
  var next = state
  next.mark(starts, :running)
  next.mark(undos, :undoing)
  proof consistency.dispatching(plan, state, next)
  Move { actions: Actions { starts, undos }, next }
}

fn State.mark(edit self, steps: [Size], status: Status) {
  proved require every step in steps { step < @statuses.size }
  claim @statuses.size == (old @statuses).size
  claim every step in 0..@statuses.size {
    @statuses[step] == if steps.has(step) { status } else { (old @statuses)[step] }
  }

  claim never panics

  for step in steps { @statuses[step] = status }
}

// A step waits while a gate has it on one side and an unsettled step on the other. That also makes
// an alternative wait until the one before it has been unwound.
fn ready_to_start(plan: Plan, state: State) -> List<Size> {
  proved require is_consistent(plan, state)
  claim every step in result { step < state.statuses.size }
  claim every step in 0..state.statuses.size {
    result.count(each => each == step)
      == Int(state.statuses[step] == :due and consistency.dispatched(plan, state, step) == :running)
  }

  claim never panics

  if state.phase is not :forward | :committed { return [] }
  first = state.statuses.find_where(status => not is_settled(status)) else return []
  var ready = List<Size>(), last_unsettled = -1, held_until = 0
  for step in first..state.statuses.size {
    invariant -1 <= last_unsettled < step
    invariant if last_unsettled >= 0 { not is_settled(state.statuses[last_unsettled]) }
    invariant every other in last_unsettled + 1..step { is_settled(state.statuses[other]) }
    invariant every at in 0..step {
      if consistency.holds_starts(plan, state, at) { plan.gates[at].end <= held_until }
    }

    invariant held_until == 0 or any at in 0..step {
      consistency.holds_starts(plan, state, at) and plan.gates[at].end == held_until
    }

    invariant every other in ready { other < step }
    invariant every other in 0..step {
      ready.count(each => each == other)
        == Int(state.statuses[other] == :due and consistency.is_next(plan, state, other))
    }

    status = state.statuses[step]
    gate = plan.gates[step]
    if last_unsettled >= gate.start { held_until = max(held_until, gate.end) }
    proof consistency.gates_hold_starts(plan, state, step)
    if step >= held_until and status == :due { ready.push(step) }
    if not is_settled(status) { last_unsettled = step }
  }

  ready
}

// This is the same, but backward. An undo waits for the steps after it to be clear.
fn ready_to_undo(plan: Plan, state: State) -> List<Size> {
  proved require is_consistent(plan, state)
  claim every step in result { step < state.statuses.size }
  claim every step in 0..state.statuses.size {
    result.count(each => each == step)
      == Int(state.statuses[step] == :owed and consistency.is_last(plan, state, step))
  }

  claim never panics

  size = state.statuses.size
  first = state.statuses.find(:owed) else return []
  last = state.statuses.find_last_where(status => not is_clear(status)) else return []
  var ready = List<Size>(), first_unclear = last, held_from = size
  for step in reverse first..last + 1 {
    invariant min(step, last) <= first_unclear <= last
      and not is_clear(state.statuses[first_unclear])
    invariant every other in step..first_unclear { is_clear(state.statuses[other]) }
    invariant every at in step..size {
      if consistency.holds_undos(plan, state, at) { held_from <= plan.gates[at].start }
    }

    invariant held_from == size or any at in step..size {
      consistency.holds_undos(plan, state, at) and plan.gates[at].start == held_from
    }

    invariant every other in ready { step <= other < size }
    invariant every other in step..size {
      ready.count(each => each == other)
        == Int(state.statuses[other] == :owed and consistency.is_last(plan, state, other))
    }

    status = state.statuses[step]
    gate = plan.gates[step]
    proof consistency.gates_hold_undos(plan, state, step)
    if step < held_from and status == :owed { ready.push(step) }
    if not is_clear(status) { first_unclear = step }
    if first_unclear < gate.end { held_from = min(held_from, gate.start) }
  }

  ready.reverse()
  ready
}

fn is_clear(status: Status) -> Bool { status is :idle | :due }

fn is_settled(status: Status) -> Bool { status is :idle | :completed }

fn is_in_flight(status: Status) -> Bool { status is :running | :draining | :undoing }
