// Follows a list of outcomes through a table. The spec's rules are stated here and in
// guarantees.stet, for every run, by counting the calls that were sent and the answers that came.
part guarantees, tallies, proofs/recalls, proofs/runs, proofs/tries

import ./consistency { may_succeed }
import ./machine { Actions, Outcome, Phase, State }
import ./nesting
import ./plans { Plan }
import ./rules { Standing }
import ./transitions { Row, Table }

// Holds the rows that a run has taken since the table's opening.
pub type Trace {
  pub readonly compiled: read Table,
  pub readonly rows: List<Row>,
  pub readonly state: Size,
}
  claim @state < @compiled.states.size
  claim every step in 0..@compiled.plan.entries.size {
    adds_up(@compiled, @rows, step, rules.standing(@compiled.states[@state], step))
  }

  claim rules.calls_are_in_flight(latest_calls(@compiled, @rows), @compiled.states[@state])
  claim rules.holds_for_cancel(latest_calls(@compiled, @rows), @compiled.states[@state])
  claim @rows.count(row => transitions.is_success(row.outcome))
      + transitions.work_left(@compiled.plan, @compiled.states[@state], @compiled.plan.entries.size)
    <= 2 * @compiled.plan.entries.size
  claim starts_in_order(@compiled, @rows, @compiled.states[@state])
  claim spares_the_path(@rows, @compiled.states[@state])
  claim explains_phase(@compiled.plan, @rows, @compiled.states[@state].phase)
  claim explains_refusals(@rows, @compiled.states[@state].phase)
  claim explains_path(@compiled.plan, @rows, @compiled.states[@state])
  claim gives_one_turn(@compiled.plan, @rows, @compiled.states[@state])
  claim @state == (@rows.last()?.transition.next else @compiled.opening.next)
  claim tallies_add_up(@compiled, @rows, @compiled.states[@state])
  claim recalls_add_up(@compiled, @rows, @compiled.states[@state])

  // A step that hasn't succeeded is never sent an undo.
  claim every step in 0..@compiled.plan.entries.size {
    if successes(@rows, step) == 0 { undos_sent(@rows, step) == 0 }
  }

  // Nor is an irreversible one.
  claim every step, entry in @compiled.plan.entries {
    if entry.step.undo is none { undos_sent(@rows, step) == 0 }
  }

pub fn Trace.new(compiled: Table) -> Trace {
  claim result.rows.size == 0 and result.state == compiled.opening.next

  proof opening_in_order(compiled)
  Trace { compiled, rows: [], state: compiled.opening.next }
}

// The rows that can be taken next. There are none at an ending.
pub fn Trace.choices(self) -> [Row] { @compiled.rows[@state] }

// Returns false, and changes nothing, if the outcome can't happen in the current state.
pub fn Trace.follow(edit self, outcome: Outcome) -> Bool {
  claim result == rules.can_happen(@compiled.plan, @compiled.states[old @state], outcome)
  claim if result {
    @rows.size == (old @rows).size + 1
      and (old @rows).is_prefix_of(@rows)
      and @rows[@rows.size - 1].outcome == outcome
      and @compiled.rows[old @state].has(@rows[@rows.size - 1])
      and @state == @rows[@rows.size - 1].transition.next
  } else {
    @rows == old @rows and @state == old @state
  }

  // When an undo is sent, each later step of a sequence has never started, or has failed or been
  // undone.
  claim if result {
    every step in @rows[@rows.size - 1].transition.actions.undos {
      every later in step + 1..@compiled.plan.entries.size {
        if @compiled.plan.written_relation(step, later) == :sequence {
          starts_sent(@compiled, @rows, later) == failures(@rows, later) + undos_done(@rows, later)
        }
      }
    }
  }

  row = @compiled.rows[@state].first_where(row => row.outcome == outcome) else return false
  proof taking_a_row(@compiled, @state, row)
  proof undoing_in_reverse(self, row)
  proof going_on_in_order(@compiled, @rows, @state, row)
  proof tallying(self, row)
  proof recalling(self, row)
  proof giving_one_turn(self, row)
  proof sparing_the_path(self, row)
  proof explaining_the_phase(self, row)
  proof explaining_the_refusals(self, row)
  proof explaining_the_path(self, row)
  @rows.push(row)
  @state = row.transition.next
  true
}

// The state that a run has reached agrees with its history.
pub spec fn adds_up(compiled: Table, rows: [Row], step: Size, standing: Standing) -> Bool {
  starts_sent(compiled, rows, step)
      == successes(rows, step) + failures(rows, step) + Int(standing == :running)
    and successes(rows, step) + undos_failed(rows, step)
      == undos_sent(rows, step) + Int(standing == :completed)
    and undos_sent(rows, step)
      == undos_done(rows, step) + undos_failed(rows, step) + Int(standing == :undoing)
}

// A step's turn ends when it succeeds or fails for good, and it never gets another.
pub spec fn gives_one_turn(plan: Plan, rows: [Row], state: State) -> Bool {
  opaque

  state.statuses.size == plan.entries.size and every step in 0..plan.entries.size {
    successes(rows, step) + final_failures(plan, rows, step) + Int(may_succeed(plan, state, step))
      <= 1
  }
}

// Once a step has been started, the steps before it have had their turns.
pub spec fn starts_in_order(compiled: Table, rows: [Row], state: State) -> Bool {
  opaque

  state.statuses.size == compiled.plan.entries.size
    and every later in 0..compiled.plan.entries.size {
      if starts_sent(compiled, rows, later) > 0 { consistency.is_past(compiled.plan, state, later) }
    }
}

// A completed step that hasn't been given up has never been sent an undo.
pub spec fn spares_the_path(rows: [Row], state: State) -> Bool {
  opaque

  every step, status in state.statuses { status != :completed or undos_sent(rows, step) == 0 }
}

pub spec fn explains_phase(plan: Plan, rows: [Row], phase: Phase) -> Bool {
  opaque

  match phase {
    :forward => cancels(rows) == 0
    :cancel_pending | :canceling => cancels(rows) > 0
    :failing => any step in 0..plan.entries.size {
      final_failures(plan, rows, step) > 0 and consistency.is_last_resort(plan, step)
    }
    :committed => true
  }
}

pub spec fn explains_refusals(rows: [Row], phase: Phase) -> Bool {
  opaque

  (refusals(rows) > 0) == (phase == :committed and cancels(rows) > 0)
}

pub spec fn explains_path(plan: Plan, rows: [Row], state: State) -> Bool {
  opaque

  state.statuses.size == plan.entries.size and every later in 0..plan.entries.size {
    every earlier in 0..later {
      if consistency.is_chosen(state.statuses[later])
          and plan.written_relation(earlier, later) == :alternatives {
        has_failed_beside(plan, rows, earlier, later)
      }
    }
  }
}

// `earlier` and `later` are in two alternatives, and a step in that of `earlier` has failed for
// good.
pub spec fn has_failed_beside(plan: Plan, rows: [Row], earlier: Size, later: Size) -> Bool {
  opaque

  require later < plan.entries.size

  any failed in 0..later {
    final_failures(plan, rows, failed) > 0
      and plan.written_relation(failed, later) == :alternatives
      and (failed == earlier or plan.written_relation(failed, earlier) != :alternatives)
  }
}

// A step is recalled once when it comes to be unwanted. If it's wanted again while that person
// still has it, the cancel has been refused, and nothing can make it unwanted after that.
pub spec fn recalls_add_up(compiled: Table, rows: [Row], state: State) -> Bool {
  opaque

  every step in 0..compiled.plan.entries.size {
    recalls_fit(compiled.plan, state, step, recalls_since_start(compiled, rows, step))
  }
}

pub spec fn recalls_fit(plan: Plan, state: State, step: Size, recalls: Int) -> Bool {
  if rules.is_unwanted(plan, state, step) { return recalls == 1 }
  recalls == 0
    or (recalls == 1 and (state.phase == :committed or rules.standing(state, step) != :running))
}

// How often the step has been recalled since it was last sent or handed over.
pub spec fn recalls_since_start(compiled: Table, rows: [Row], step: Size) -> Int {
  some(row) = rows.last() else return 0
  earlier = recalls_since_start(compiled, rows[..rows.size - 1], step)
  (if row.transition.actions.starts.has(step) { 0 } else { earlier })
    + Int(is_recalled_last(compiled, rows, step))
}

// Whether the last of the rows recalls the step.
pub spec fn is_recalled_last(compiled: Table, rows: [Row], step: Size) -> Bool {
  rows.last() is some(row)
    and compiled.states.get(
      rows[..rows.size - 1].last()?.transition.next else compiled.opening.next
    ) is some(state)
    and compiled.states.get(row.transition.next) is some(next)
    and rules.is_recalled(compiled.plan, state, next, step)
}

pub spec fn latest_calls(compiled: Table, rows: [Row]) -> Actions {
  if rows.size == 0 { compiled.opening.actions } else { rows[rows.size - 1].transition.actions }
}

// Whether the step has been started, and has yet to answer.
pub spec fn Trace.awaits(self, step: Size) -> Bool {
  starts_sent(@compiled, @rows, step) > successes(@rows, step) + failures(@rows, step)
}

// Whether the step has succeeded, and hasn't been sent an undo.
pub spec fn Trace.stands(self, step: Size) -> Bool {
  successes(@rows, step) > 0 and undos_sent(@rows, step) == 0
}

// Whether the step has never started, has failed or has been undone.
pub spec fn Trace.is_clear(self, step: Size) -> Bool {
  starts_sent(@compiled, @rows, step) == failures(@rows, step) + undos_done(@rows, step)
}

// Whether the step is irreversible, and has succeeded.
pub spec fn Trace.has_committed(self, step: Size) -> Bool {
  step < @compiled.plan.entries.size
    and @compiled.plan.entries[step].step.undo is none
    and successes(@rows, step) > 0
}

pub spec fn starts_sent(compiled: Table, rows: [Row], step: Size) -> Int {
  compiled.opening.actions.starts.count(each => each == step)
    + rows.sum(row => row.transition.actions.starts.count(each => each == step))
}

pub spec fn undos_sent(rows: [Row], step: Size) -> Int {
  rows.sum(row => row.transition.actions.undos.count(each => each == step))
}

pub spec fn successes(rows: [Row], step: Size) -> Int {
  rows.count(row => row.outcome == :succeeded(step))
}

// These include being handed back and being dropped.
pub spec fn failures(rows: [Row], step: Size) -> Int {
  rows.count(row => row.outcome == :failed(step)) + drops(rows, step)
}

pub spec fn drops(rows: [Row], step: Size) -> Int {
  rows.count(row => row.outcome == :dropped(step))
}

// A plain step fails for good on its last try, and an escalate step only by being dropped.
pub spec fn final_failures(plan: Plan, rows: [Row], step: Size) -> Int {
  require step < plan.entries.size

  match plan.entries[step].step.policy {
    :plain => max(failures(rows, step) + 1 - (plan.entries[step].step.written_tries else 1), 0)
    :retry => 0
    :escalate => drops(rows, step)
  }
}

pub spec fn undos_done(rows: [Row], step: Size) -> Int {
  rows.count(row => row.outcome == :undone(step))
}

pub spec fn undos_failed(rows: [Row], step: Size) -> Int {
  rows.count(row => row.outcome == :undo_failed(step))
}

pub spec fn cancels(rows: [Row]) -> Int { rows.count(row => row.outcome == :cancel) }

pub spec fn refusals(rows: [Row]) -> Int {
  rows.count(row => row.transition.actions.refuses_cancel)
}
