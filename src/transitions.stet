// The transition table: every state that a workflow can reach, with a row for each outcome.
import ./machine { Actions, Move, Outcome, State }
import ./plans { Plan }
import ./safety { SafePlan }

pub type Table {
  pub readonly plan: Plan,
  pub readonly opening: Transition,
  pub readonly states: List<State>,
  pub readonly rows: List<List<Row>>,  // There's one list for each state. An ending's is empty.
}

pub data Row { outcome: Outcome, transition: Transition }
pub data Transition { actions: Actions, next: Size }

// States are numbered breadth first, in the order that they're found.
pub fn compile(safe: SafePlan) -> Table {
  plan = safe.plan
  var states = Set<State>(), rows = List<List<Row>>()
  opening = link(edit states, machine.begin(plan))
  while rows.size < states.size {
    state = copy states.key_at(rows.size)
    rows.push(rows_for(plan, state, edit states))
  }

  Table { plan, opening, states: states.into_list(), rows }
}

fn rows_for(plan: Plan, state: State, edit states: Set<State>) -> List<Row> {
  outcomes = state.possible_outcomes()

  // These would be bugs in the compiler. Since every state is visited, a table that's printed is
  // known to be free of them.
  if outcomes.is_empty() and state.ending() is none { panic("a state has no way forward") }
  if state.gives_up_irreversible(plan) { panic("a state has given up an irreversible step") }

  var rows = List<Row>()
  for outcome in outcomes {
    rows.push(Row { outcome, transition: link(edit states, machine.advance(plan, state, outcome)) })
  }

  rows
}

// Replaces the move's next state with its number, and adds that state if it's new.
fn link(edit states: Set<State>, take move: Move) -> Transition {
  if states.position(move.next) is some(next) { return Transition { actions: move.actions, next } }
  states.put(move.next)
  Transition { actions: move.actions, next: states.size - 1 }
}
