// What a running workflow does next, given one outcome. The table is a list of these answers.
part machine/recording, machine/tries, machine/people, machine/dispatch

import ./counts { Counts }
import ./plans { Plan }
import ./consistency { chooses_nothing, has_cause, is_consistent, keeps_to_path, revives_nothing }
import ./rules { can_happen, standing }
import ./safety { has_hazard }
import ./workflow { Tries }

pub data State {
  phase: Phase,
  statuses: List<Status>,
  counts: Counts = Counts.new(),  // These are failed tries, of a step and later of its undo.
}

pub type Phase =
  | forward
  | cancel_pending  // A cancel is waiting to see whether an irreversible step in flight succeeds.
  | committed       // An irreversible step has succeeded.
  | failing
  | canceling

// A step that failed or was undone is idle again, so that states with the same future are equal.
pub type Status =
  | idle
  | due  // It starts when the steps before it are settled.
  | running
  | completed
  | draining  // It's still running, but has been given up.
  | owed      // It succeeded and has been given up, so it's undone when the steps after it are.
  | undoing

fn is_in_flight(status: Status) -> Bool { status is :running | :draining | :undoing }

// Nothing is left to do for the step, so the steps after it can start.
fn is_settled(status: Status) -> Bool { status is :idle | :completed }

// Nothing of the step stands or is in flight, so the steps before it can be undone. A due step is
// clear but not settled, and a completed one is settled but not clear.
fn is_clear(status: Status) -> Bool { status is :idle | :due }

// If a person has the call, a success means that they did it, and a failure that they hand it back.
pub type Outcome =
  | succeeded(Size)
  | failed(Size)
  | dropped(Size)  // A person says that the step didn't happen, and won't.
  | undone(Size)
  | undo_failed(Size)
  | cancel

// The calls to make, all at once. One that has no tries left goes to a person, and not its service.
pub data Actions { starts: List<Size>, undos: List<Size>, refuses_cancel: Bool = false }

pub data Move { actions: Actions, next: State }

pub type Ending = completed | failed | canceled

pub fn begin(plan: Plan) -> Move {
  claim rules.is_sound_opening(plan, result.actions, result.next)
  claim is_consistent(plan, result.next) and not rules.is_stuck(result.next)
  claim consistency.is_first_try(plan, result.next)
  claim never panics

  proof plans.first_choice_is_one_path(plan)
  var state = State { phase: :forward, statuses: List.filled(plan.entries.size, Status.idle) }
  state.schedule(plan.first_choice)
  proof consistency.beginning(plan, state)
  dispatch(plan, state)
}

pub fn advance(plan: Plan, state: State, outcome: Outcome) -> Move {
  proved require not has_hazard(plan), is_consistent(plan, state), can_happen(plan, state, outcome)
  claim rules.is_sound_move(plan, state, outcome, result.actions, result.next)
  claim is_consistent(plan, result.next) and not rules.is_stuck(result.next)
  claim keeps_to_path(plan, state, outcome, result.next)
  claim has_cause(plan, state, outcome, result.next)
  claim never panics
  claim terminates

  var next = state
  next.record(plan, outcome)
  next.decide_cancel(plan)
  spec decided = next

  // The counts change last. `record` needs the old count to tell whether a try was the last, and
  // `forget_counts` needs the new statuses.
  next.count_answer(plan, outcome)
  next.forget_counts(plan)
  proof consistency.recounting(plan, state, outcome, decided, next)

  var move = dispatch(plan, next)
  move.actions.refuses_cancel =
    next.phase == :committed and (outcome == :cancel or state.phase == :cancel_pending)
  move
}

// Each call in flight can succeed or fail, and some can be dropped. While there is one, a cancel
// can come.
pub fn State.possible_outcomes(self, plan: Plan) -> List<Outcome> {
  claim every outcome: Outcome { result.has(outcome) == can_happen(plan, self, outcome) }
  claim result.size == rules.outcome_count(plan, self)

  var outcomes = List<Outcome>()
  for step, status in @statuses {
    invariant every outcome in outcomes { can_happen(plan, self, outcome) }
    invariant outcomes.is_empty()
      == every done in 0..step { standing(self, done) is :clear | :completed }
    invariant outcomes.size
      == 2 * @statuses[..step].count(is_in_flight) + rules.drop_count(plan, self, step)

    if not is_in_flight(status) { continue }
    if status == :undoing {
      outcomes.append([:undone(step), :undo_failed(step)])
    } else {
      outcomes.append([:succeeded(step), :failed(step)])
      if @can_drop(plan, step) { outcomes.push(:dropped(step)) }
    }
  }

  if not outcomes.is_empty() { outcomes.push(:cancel) }
  outcomes
}

// This is the size of `possible_outcomes`, without the cost of building that list. Every state's
// rows are counted toward the limit as soon as it's found, and the list isn't needed until they're
// made.
pub fn State.outcome_count(self, plan: Plan) -> Size {
  claim result == rules.outcome_count(plan, self)

  calls = @statuses.count(is_in_flight)
  counted = @counts.steps()  // These include all that a person has.
  drops = counted.count(step => @can_drop(plan, step))
  proof rules.counting_drops(plan, self, counted, @statuses.size)
  if calls == 0 { 0 } else { 2 * calls + drops + 1 }
}

pub fn State.ending(self) -> Ending? {
  match @phase {
    :forward | :committed if @statuses.all(is_settled) => :completed
    :failing if @statuses.all(status => status == :idle) => :failed
    :canceling if @statuses.all(status => status == :idle) => :canceled
    else => none
  }
}
