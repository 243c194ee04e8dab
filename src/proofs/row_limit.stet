// Each state that `compile` finds is in every table of its plan, so it never counts too many rows.
part of transitions

spec fn are_needed(plan: Plan, needed: [State]) -> Bool {
  opaque

  every states: List<State> {
    if is_whole(plan, states) { has_all(states, needed) }
  }
}

// Any table that has these states is over the limit.
spec fn cannot_fit(plan: Plan, needed: [State], max_rows: Int) -> Bool {
  opaque

  every states: List<State> {
    if has_all(states, needed) { rows_needed(plan, states) > max_rows }
  }
}

spec fn has_all(states: [State], needed: [State]) -> Bool {
  every state in needed { states.has(state) }
}

proof fn needing_rows(plan: Plan, needed: [State], max_rows: Int) {
  require needed.all_distinct(state => state)

  claim if rows_needed(plan, needed) > max_rows { cannot_fit(plan, needed, max_rows) }

  prove every states: List<State> {
    if has_all(states, needed) { rows_needed(plan, needed) <= rows_needed(plan, states) }
  } by {
    some_need_no_more(plan, needed, states)
  }
}

proof fn some_need_no_more(plan: Plan, few: [State], states: [State]) {
  require few.all_distinct(state => state), has_all(states, few)
  decreases few.size

  claim rows_needed(plan, few) <= rows_needed(plan, states)

  if few.last() is some(last) and states.find(last) is some(at) {
    some_need_no_more(plan, few[..few.size - 1], states.without(at))
  }
}

proof fn counting_rows(plan: Plan, states: [State], rows: [List<Row>]) {
  require rows.size == states.size
  require every at in 0..states.size { rows[at].size == rules.outcome_count(plan, states[at]) }

  claim 1 + rows.sum(list => list.size) == rows_needed(plan, states)

  if states.size > 0 {
    counting_rows(plan, states[..states.size - 1], rows[..rows.size - 1])
  }
}

// Where a needed state leads is needed too.
proof fn going_on(
  plan: Plan,
  found: [State],
  state: State,
  outcome: Outcome,
  next: State,
  max_rows: Int,
) {
  require not has_hazard(plan), is_consistent(plan, state), rules.can_happen(plan, state, outcome)
  require found.has(state)
  require machine.advance(plan, state, outcome) returns _,
    machine.advance(plan, state, outcome).next == next

  claim if are_needed(plan, found) { are_needed(plan, found + [next]) }
  claim if are_needed(plan, found) and cannot_fit(plan, found + [next], max_rows) {
    is_too_large(plan, max_rows)
  }
}
