// Follows a list of outcomes through a table.
import ./machine { Outcome }
import ./transitions { Row, Table }

// Stands for the rows that a run has taken since the table's opening.
pub type Trace {
  pub readonly compiled: read Table,
  pub readonly rows: List<Row>,
  pub readonly state: Size,
}

pub fn Trace.new(compiled: Table) -> Trace {
  Trace { compiled, rows: [], state: compiled.opening.next }
}

// The rows that can be taken next. There are none at an ending.
pub fn Trace.choices(self) -> [Row] { @compiled.rows[@state] }

// Returns false, and changes nothing, if the outcome can't happen in the current state.
pub fn Trace.follow(edit self, outcome: Outcome) -> Bool {
  row = @compiled.rows[@state].first_where(row => row.outcome == outcome) else return false
  @rows.push(row)
  @state = row.transition.next
  true
}
