// The transition table: every state that a workflow can reach, with a row for each outcome.
part progress

import ./consistency { is_consistent }
import ./machine { Actions, Move, Outcome, State }
import ./plans { Plan }
import ./rules
import ./safety { SafePlan, has_hazard }

pub type Table {
  pub readonly plan: Plan,
  pub readonly opening: Transition,
  pub readonly states: List<State>,
  pub readonly rows: List<List<Row>>,  // There's one list for each state. An ending's is empty.
}
  claim @rows.size == @states.size and @opening.next < @states.size
  claim rules.is_sound_opening(@plan, @opening.actions, @states[@opening.next])
  claim consistency.is_first_try(@plan, @states[@opening.next])
  claim not has_hazard(@plan)
  claim are_consistent(@plan, @states)
  claim every at in 0..@states.size { are_sound(@plan, @states[at], @rows[at], @states) }
  claim every at in 0..@states.size { are_complete(@states[at], @rows[at]) }

pub data Row { outcome: Outcome, transition: Transition }
pub data Transition { actions: Actions, next: Size }

pub type RowLimit = Int where it >= 1

pub const default_max_rows = 1_000_000

// The opening is a row too.
pub spec fn Table.row_count(self) -> Int { 1 + @rows.sum(rows => rows.size) }

pub spec fn are_consistent(plan: Plan, states: [State]) -> Bool {
  every state in states { is_consistent(plan, state) and not rules.is_stuck(state) }
}

// Each row is for an outcome that can happen, keeps the rules, and leads to one of the states.
pub spec fn are_sound(plan: Plan, state: State, rows: [Row], states: [State]) -> Bool {
  every row in rows {
    rules.can_happen(state, row.outcome)
      and row.transition.next < states.size
      and rules.is_sound_move(
        plan,
        state,
        row.outcome,
        row.transition.actions,
        states[row.transition.next],
      )
      and consistency.keeps_to_path(plan, state, row.outcome, states[row.transition.next])
      and consistency.has_cause(plan, state, row.outcome, states[row.transition.next])
  }
}

// Every outcome that can happen has a row.
pub spec fn are_complete(state: State, rows: [Row]) -> Bool {
  every outcome: Outcome {
    if rules.can_happen(state, outcome) {
      any row in rows { row.outcome == outcome }
    }
  }
}

// States are numbered breadth first, in the order that they're found.
pub fn compile(safe: SafePlan, max_rows: RowLimit = default_max_rows) -> Table {
  claim if succeeds { result.plan == safe.plan and result.row_count() <= max_rows }

  plan = safe.plan
  var states = Set<State>(), rows = List<List<Row>>()
  opening = link(edit states, machine.begin(plan))
  while rows.size < states.size {
    invariant rows.size <= states.size and opening.next < states.size
    invariant consistency.is_first_try(plan, states.keys()[opening.next])
    invariant rules.is_sound_opening(plan, opening.actions, states.keys()[opening.next])
    invariant every at in 0..rows.size {
      are_sound(plan, states.keys()[at], rows[at], states.keys())
    }

    invariant every at in 0..rows.size { are_complete(states.keys()[at], rows[at]) }

    state = copy states.key_at(rows.size)
    rows.push(rows_for(plan, state, edit states))
  }

  Table { plan, opening, states: states.into_list(), rows }
}

fn rows_for(plan: Plan, state: State, edit states: Set<State>) -> List<Row> {
  proved require not has_hazard(plan), is_consistent(plan, state)
  proved require are_consistent(plan, states.keys())
  claim are_consistent(plan, states.keys())
  claim (old states).keys().is_prefix_of(states.keys())
  claim are_sound(plan, state, result, states.keys())
  claim are_complete(state, result)

  outcomes = state.possible_outcomes()
  var rows = List<Row>()
  for at, outcome in outcomes {
    invariant rows.size == at and every done in 0..at { rows[done].outcome == outcomes[done] }

    rows.push(Row { outcome, transition: link(edit states, machine.advance(plan, state, outcome)) })
  }

  rows
}

// Replaces the move's next state with its number, and adds that state if it's new.
fn link(edit states: Set<State>, take move: Move) -> Transition {
  claim states.keys() == (old states).keys()
    or states.keys() == (old states).keys() + [(old move).next]
  claim result.next < states.size and states.keys()[result.next] == (old move).next
  claim result.actions == (old move).actions

  if states.position(move.next) is some(next) { return Transition { actions: move.actions, next } }
  states.put(move.next)
  Transition { actions: move.actions, next: states.size - 1 }
}
