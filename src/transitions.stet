// The transition table: every state that a workflow can reach, with a row for each outcome.
part progress, proofs/row_limit

import ./consistency { is_consistent }
import ./machine { Actions, Move, Outcome, State }
import ./plans { Plan }
import ./rules
import ./safety { SafePlan, has_hazard }

pub type Table {
  pub readonly plan: Plan,
  pub readonly opening: Transition,
  pub readonly states: List<State>,
  pub readonly rows: List<List<Row>>,  // There's one list for each state. An ending's is empty.
}
  claim @rows.size == @states.size and @opening.next < @states.size
  claim rules.is_sound_opening(@plan, @opening.actions, @states[@opening.next])
  claim consistency.is_first_try(@plan, @states[@opening.next])
  claim not has_hazard(@plan)
  claim are_consistent(@plan, @states)
  claim every at in 0..@states.size { are_sound(@plan, @states[at], @rows[at], @states) }
  claim every at in 0..@states.size { are_complete(@plan, @states[at], @rows[at]) }

pub data Row { outcome: Outcome, transition: Transition }
pub data Transition { actions: Actions, next: Size }

pub type RowLimit = Int where it >= 1, "has to be at least 1"

pub const default_max_rows = 1_000_000

// The table would have more rows than the limit.
pub data TooLarge {}

// The opening is a row too.
pub spec fn Table.row_count(self) -> Int { 1 + @rows.sum(rows => rows.size) }

pub spec fn are_consistent(plan: Plan, states: [State]) -> Bool {
  every state in states { is_consistent(plan, state) and not rules.is_stuck(state) }
}

// Each row is for an outcome that can happen, keeps the rules, and leads to one of the states.
pub spec fn are_sound(plan: Plan, state: State, rows: [Row], states: [State]) -> Bool {
  every row in rows {
    rules.can_happen(plan, state, row.outcome)
      and row.transition.next < states.size
      and rules.is_sound_move(
        plan,
        state,
        row.outcome,
        row.transition.actions,
        states[row.transition.next],
      )
      and consistency.keeps_to_path(plan, state, row.outcome, states[row.transition.next])
      and consistency.has_cause(plan, state, row.outcome, states[row.transition.next])
  }
}

// Every outcome that can happen has a row, and there are no more rows than outcomes.
pub spec fn are_complete(plan: Plan, state: State, rows: [Row]) -> Bool {
  rows.size == rules.outcome_count(plan, state) and every outcome: Outcome {
    if rules.can_happen(plan, state, outcome) {
      any row in rows { row.outcome == outcome }
    }
  }
}

// The states include the one that the machine begins in, and all that it can go on to.
pub spec fn is_whole(plan: Plan, states: [State]) -> Bool {
  opaque

  has_beginning(plan, states) and every state in states { has_successors(plan, state, states) }
}

pub spec fn has_beginning(plan: Plan, states: [State]) -> Bool {
  if machine.begin(plan) returns move { states.has(move.next) }
}

pub spec fn has_successors(plan: Plan, state: State, states: [State]) -> Bool {
  not has_hazard(plan) and is_consistent(plan, state) and every outcome: Outcome {
    if rules.can_happen(plan, state, outcome) {
      if machine.advance(plan, state, outcome) returns move { states.has(move.next) }
    }
  }
}

// No whole table of the plan fits in the limit, however it's built.
pub spec fn is_too_large(plan: Plan, max_rows: Int) -> Bool {
  opaque

  every states: List<State> {
    if is_whole(plan, states) { rows_needed(plan, states) > max_rows }
  }
}

// That's the opening, and a row for each outcome in each state.
pub spec fn rows_needed(plan: Plan, states: [State]) -> Int {
  1 + states.sum(state => rules.outcome_count(plan, state))
}

// States are numbered breadth first, in the order that they're found.
pub fn compile(safe: SafePlan, max_rows: RowLimit = default_max_rows) -> Table {
  claim if succeeds { result.plan == safe.plan and result.row_count() <= max_rows }
  claim if succeeds { is_whole(safe.plan, result.states) }
  claim if succeeds { result.row_count() == rows_needed(safe.plan, result.states) }
  claim if fails { is_too_large(safe.plan, max_rows) }

  plan = safe.plan
  var found = Found { plan, max_rows }, rows = List<List<Row>>()
  opening = found.link(machine.begin(plan))
  while rows.size < found.states.size {
    spec states = found.states.keys()

    invariant rows.size <= states.size and opening.next < states.size
    invariant consistency.is_first_try(plan, states[opening.next])
    invariant rules.is_sound_opening(plan, opening.actions, states[opening.next])
    invariant every at in 0..rows.size { are_sound(plan, states[at], rows[at], states) }
    invariant every at in 0..rows.size { are_complete(plan, states[at], rows[at]) }
    invariant every at in 0..rows.size { has_successors(plan, states[at], states) }
    invariant has_beginning(plan, states)
    invariant are_needed(plan, states) and found.max_rows == max_rows and found.plan == plan

    state = copy found.states.key_at(rows.size)
    rows.push(rows_for(plan, state, edit found))
  }

  proof counting_rows(plan, found.states.keys(), rows)
  Table { plan, opening, states: (take found.states).into_list(), rows }
}

fn rows_for(plan: Plan, state: State, edit found: Found) -> List<Row> {
  proved require not has_hazard(plan), is_consistent(plan, state)
  proved require are_consistent(plan, found.states.keys())
  proved require found.states.keys().has(state), found.plan == plan
  claim found.plan == plan
  claim are_consistent(plan, found.states.keys()) and found.max_rows == old found.max_rows
  claim (old found).states.keys().is_prefix_of(found.states.keys())
  claim if succeeds { are_sound(plan, state, result, found.states.keys()) }
  claim if succeeds { are_complete(plan, state, result) }
  claim if succeeds { has_successors(plan, state, found.states.keys()) }
  claim if are_needed(plan, (old found).states.keys()) {
    if fails { is_too_large(plan, found.max_rows) } else { are_needed(plan, found.states.keys()) }
  }

  outcomes = state.possible_outcomes(plan)
  var rows = List<Row>()
  rows.reserve(outcomes.size)
  for at, outcome in outcomes {
    invariant rows.size == at and every done in 0..at { rows[done].outcome == outcomes[done] }

    invariant every done in 0..at {
      if machine.advance(plan, state, outcomes[done]) returns move {
        found.states.keys().has(move.next)
      }
    }

    move = machine.advance(plan, state, outcome)
    proof going_on(plan, found.states.keys(), state, outcome, move.next, found.max_rows)
    rows.push(Row { outcome, transition: found.link(move) })
  }

  rows
}

// The states that have been found so far. Each one's rows are counted as soon as it's found, well
// before they're made, so that no more states are ever held than a table at the limit could have.
type Found { plan: read Plan, max_rows: RowLimit, states: Set<State> = Set(), row_count: Int = 1 }
  claim @row_count == rows_needed(@plan, @states.keys()) and @row_count <= @max_rows

// Replaces the move's next state with its number, and adds that state if it's new.
fn Found.link(edit self, take move: Move) -> Transition {
  claim @max_rows == old @max_rows and @plan == old @plan
  claim if fails {
    cannot_fit(@plan, (old @states).keys() + [(old move).next], @max_rows)
  }

  claim @states.keys() == (old @states).keys()
    or @states.keys() == (old @states).keys() + [(old move).next]
  claim if succeeds {
    result.next < @states.size
      and @states.keys()[result.next] == (old move).next
      and result.actions == (old move).actions
  }

  if @states.position(move.next) is some(next) { return Transition { actions: move.actions, next } }

  new_rows = move.next.outcome_count(@plan)
  proof needing_rows(@plan, @states.keys() + [move.next], @max_rows)
  if new_rows > @max_rows - @row_count { fail TooLarge {} }
  @row_count += new_rows
  @states.put(move.next)
  Transition { actions: move.actions, next: @states.size - 1 }
}
