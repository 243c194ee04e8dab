// Follows a list of outcomes through a table. The spec's rules about unwinding are stated here, for
// every run, by counting the calls that were sent and the answers that came.
import ./machine { Outcome }
import ./rules { Standing }
import ./transitions { Row, Table }

// Holds the rows that a run has taken since the table's opening.
pub type Trace {
  pub readonly compiled: read Table,
  pub readonly rows: List<Row>,
  pub readonly state: Size,
}
  claim @state < @compiled.states.size
  claim every step in 0..@compiled.plan.entries.size {
    adds_up(@compiled, @rows, step, rules.standing(@compiled.states[@state], step))
  }

  // A step that hasn't succeeded is never sent an undo.
  claim every step in 0..@compiled.plan.entries.size {
    if successes(@rows, step) == 0 { undos_sent(@rows, step) == 0 }
  }

pub fn Trace.new(compiled: Table) -> Trace {
  claim result.rows.size == 0 and result.state == compiled.opening.next

  Trace { compiled, rows: [], state: compiled.opening.next }
}

// The rows that can be taken next. There are none at an ending.
pub fn Trace.choices(self) -> [Row] { @compiled.rows[@state] }

// Returns false, and changes nothing, if the outcome can't happen in the current state.
pub fn Trace.follow(edit self, outcome: Outcome) -> Bool {
  claim result == rules.can_happen(@compiled.states[old @state], outcome)
  claim if result {
    @rows.size == (old @rows).size + 1
      and (old @rows).is_prefix_of(@rows)
      and @rows[@rows.size - 1].outcome == outcome
  } else {
    @rows == old @rows and @state == old @state
  }

  // When an undo is sent, each later step of a sequence has never started, or has failed or been
  // undone.
  claim if result {
    every step in @rows[@rows.size - 1].transition.actions.undos {
      every later in step + 1..@compiled.plan.entries.size {
        if @compiled.plan.written_relation(step, later) == :sequence {
          starts_sent(@compiled, @rows, later) == failures(@rows, later) + undos_done(@rows, later)
        }
      }
    }
  }

  row = @compiled.rows[@state].first_where(row => row.outcome == outcome) else return false
  @rows.push(row)
  @state = row.transition.next
  true
}

// A step gets one undo for its success, and another only when an undo has failed.
pub proof fn nothing_is_undone_twice(run: Trace, step: Size) {
  require step < run.compiled.plan.entries.size

  claim undos_sent(run.rows, step) <= successes(run.rows, step) + undos_failed(run.rows, step)
  claim undos_done(run.rows, step) <= successes(run.rows, step)
}

// A run that ends as failed or canceled has undone all that succeeded, and has no call in flight.
pub proof fn nothing_is_left_behind(run: Trace, step: Size) {
  require step < run.compiled.plan.entries.size
  require run.compiled.states[run.state].ending() is some(:failed | :canceled)

  claim undos_done(run.rows, step) == successes(run.rows, step)
  claim starts_sent(run.compiled, run.rows, step)
    == successes(run.rows, step) + failures(run.rows, step)
  claim undos_sent(run.rows, step) == undos_done(run.rows, step) + undos_failed(run.rows, step)
}

// The state that a run has reached agrees with its history.
pub spec fn adds_up(compiled: Table, rows: [Row], step: Size, standing: Standing) -> Bool {
  starts_sent(compiled, rows, step)
      == successes(rows, step) + failures(rows, step) + Int(standing == :running)
    and successes(rows, step) + undos_failed(rows, step)
      == undos_sent(rows, step) + Int(standing == :completed)
    and undos_sent(rows, step)
      == undos_done(rows, step) + undos_failed(rows, step) + Int(standing == :undoing)
}

pub spec fn starts_sent(compiled: Table, rows: [Row], step: Size) -> Int {
  compiled.opening.actions.starts.count(each => each == step)
    + rows.sum(row => row.transition.actions.starts.count(each => each == step))
}

pub spec fn undos_sent(rows: [Row], step: Size) -> Int {
  rows.sum(row => row.transition.actions.undos.count(each => each == step))
}

pub spec fn successes(rows: [Row], step: Size) -> Int {
  rows.count(row => row.outcome == :succeeded(step))
}

pub spec fn failures(rows: [Row], step: Size) -> Int {
  rows.count(row => row.outcome == :failed(step))
}

pub spec fn undos_done(rows: [Row], step: Size) -> Int {
  rows.count(row => row.outcome == :undone(step))
}

pub spec fn undos_failed(rows: [Row], step: Size) -> Int {
  rows.count(row => row.outcome == :undo_failed(step))
}
