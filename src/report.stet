// The wording of what the command prints.
import ./machine { Actions, Outcome, State }
import ./plans { Plan }
import ./safety { Hazard }
import ./tracing { Trace }
import ./transitions { Row, Table }
import ./workflow { Step }

pub fn unreachable(step: Step) -> Text {
  "{step.line}: warning: {step.name} never runs, since an earlier alternative can't fail"
}

pub fn misleading_tries(step: Step) -> Text {
  undo = step.undo else panic("an undo's tries only come after its name")
  "{step.line}: warning: the tries are for {undo}, and not for {step.name}"
}

pub fn hazard(plan: Plan, found: Hazard) -> Text {
  late = plan.entries[found.fallible].step
  early = plan.entries[found.irreversible].step
  "{late.line}: refused: {late.name} can fail for good, "
    + "and may finish after the irreversible {early.name} (line {early.line})"
}

pub fn too_large(max_rows: Int) -> Text {
  "refused: the table would have more than {max_rows} rows (see --max-rows)"
}

// Passes on the table a line at a time, since it can be very long.
pub fn each_table_line<E>(compiled: Table, emit: fn(Str) fails E) {
  layout = Layout.new(compiled)
  emit(layout.heading())
  emit(layout.opening())
  for state, rows in compiled.rows {
    for row in rows { emit(layout.row(state, row)) }
  }
}

// Passes on the rows that were taken, as they appear in the table, and then where the run stands.
pub fn each_trace_line<E>(run: Trace, emit: fn(Str) fails E) {
  layout = Layout.new(run.compiled)
  emit(layout.heading())
  emit(layout.opening())
  var state = run.compiled.opening.next
  for row in run.rows {
    emit(layout.row(state, row))
    state = row.transition.next
  }

  emit("The workflow {situation(run)}.\n")
}

// Completes a sentence that begins "the workflow".
pub fn situation(run: Trace) -> Text {
  state = run.compiled.states[run.state]
  if state.ending() is some(ending) { return "has ended as {ending.name}" }
  plan = run.compiled.plan
  var calls = List<Text>()
  for row in run.choices() {
    (step, name) = match row.outcome {
      :succeeded(answered) => (answered, step_name(plan, answered))
      :undone(answered) => (answered, undo_name(plan, answered))
      :failed(_) | :dropped(_) | :undo_failed(_) | :cancel => continue
    }

    calls.push(if state.is_with_person(plan, step) { "{name} (with a person)" } else { name })
  }

  "is waiting for {calls.join(", ")}"
}

// Finds the outcome that a word stands for, among those that can come next. It's written as in the
// table, except that a bare answer, such as "ok" or "done", is for the first call that can give it.
pub fn read_outcome(run: Trace, word: Str) -> Outcome? {
  for row in run.choices() {
    text = outcome_text(run.compiled.plan, run.compiled.states[run.state], row.outcome)
    if text == word or text.cut(':').1 == word { return row.outcome }
  }

  none
}

// Turns a table's rows into lines with aligned columns.
type Layout { compiled: read Table, labels: List<Text>, number_width: Int, outcome_width: Int }

fn Layout.new(compiled: Table) -> Layout {
  // An ending goes by its name, and the other states are numbered from 1.
  var labels = List<Text>(), count = 0
  for state in compiled.states {
    if state.ending() is some(ending) {
      labels.push(ending.name)
    } else {
      count += 1
      labels.push("{count}")
    }
  }

  var outcome_width = "outcome".size
  for entry in compiled.plan.entries {
    outcome_width = max(outcome_width, "{entry.step.name}:fail".size)
    if entry.step.undo is some(undo) { outcome_width = max(outcome_width, "{undo}:fail".size) }
  }

  Layout { compiled, labels, number_width: max("state".size, "{count}".size), outcome_width }
}

fn Layout.heading(self) -> Text { @line("state", "phase", "outcome", "next", "actions") }

fn Layout.opening(self) -> Text {
  opening = @compiled.opening
  @line(
    "begin",
    "-",
    "-",
    @labels[opening.next],
    actions_text(@compiled.plan, [], opening.actions, none, @compiled.states[opening.next]),
  )
}

fn Layout.row(self, state: Size, row: Row) -> Text {
  next = @compiled.states[row.transition.next]
  recalls = @compiled.states[state].recalls(@compiled.plan, next)
  @line(
    @labels[state],
    @compiled.states[state].phase.name,
    outcome_text(@compiled.plan, @compiled.states[state], row.outcome),
    @labels[row.transition.next],
    actions_text(@compiled.plan, recalls, row.transition.actions, row.outcome, next),
  )
}

fn Layout.line(self, state: Str, phase: Str, outcome: Str, next: Str, actions: Str) -> Text {
  cells = [
    state.pad_end(@number_width),
    phase.pad_end("cancel_pending".size),
    outcome.pad_end(@outcome_width),
    next.pad_end(max(@number_width, "completed".size)),
  ]

  "{cells.join("  ")}  {actions}\n"
}

pub fn outcome_text(plan: Plan, state: State, outcome: Outcome) -> Text {
  match outcome {
    :succeeded(step) => "{step_name(plan, step)}:{success_word(plan, state, step)}"
    :failed(step) => "{step_name(plan, step)}:{failure_word(plan, state, step)}"
    :dropped(step) => "{step_name(plan, step)}:drop"
    :undone(step) => "{undo_name(plan, step)}:{success_word(plan, state, step)}"
    :undo_failed(step) => "{undo_name(plan, step)}:{failure_word(plan, state, step)}"
    :cancel => "cancel"
  }
}

fn success_word(plan: Plan, state: State, step: Size) -> Str {
  if state.is_with_person(plan, step) { "done" } else { "ok" }
}

fn failure_word(plan: Plan, state: State, step: Size) -> Str {
  if state.is_with_person(plan, step) { "back" } else { "fail" }
}

// A call that's sent to its service is shown as a retry if its own failure is the cause.
pub fn actions_text(
  plan: Plan,
  recalls: [Size],
  actions: Actions,
  cause: Outcome?,
  next: State,
) -> Text {
  var parts = List<Text>()
  for step in recalls { parts.push("recall {step_name(plan, step)}") }
  if actions.refuses_cancel { parts.push("refuse cancel") }
  for step in actions.undos {
    parts.push(
      if next.is_with_person(plan, step) {
        "hand over {undo_name(plan, step)}"
      } else if cause == Outcome.undo_failed(step) {
        "retry {undo_name(plan, step)}"
      } else {
        "undo {step_name(plan, step)} with {undo_name(plan, step)}"
      }
    )
  }

  for step in actions.starts {
    verb = if next.is_with_person(plan, step) {
      "hand over"
    } else if cause == Outcome.failed(step) {
      "retry"
    } else {
      "start"
    }

    parts.push("{verb} {step_name(plan, step)}")
  }

  if parts.is_empty() { "-" } else { parts.join(", ") }
}

fn step_name(plan: Plan, step: Size) -> Str { plan.entries[step].step.name }

fn undo_name(plan: Plan, step: Size) -> Str {
  plan.entries[step].step.undo else panic("a table never undoes an irreversible step")
}
