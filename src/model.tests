// A plain interpreter of nested workflows, written from the spec, README.md and NOTES.md. It walks
// the tree again after each outcome, and shares no code with the compiler.

pub type Task = step(Step) | sequence(List<Task>) | parallel(List<Task>) | alternatives(List<Task>)

pub data Step {
  name: Text,
  is_irreversible: Bool,
  policy: Policy,
  tries: Int? = none,
  undo_tries: Int? = none,

  // The rest is how far a run has got with the step.
  stage: Stage = :fresh,
  call: Call = Call {},
  undo: Call = Call {},
}

pub type Policy = plain | retry | escalate

pub data Call {
  failures: Int = 0,
  is_with_person: Bool = false,
  is_recalled: Bool = false,  // The person who has it now has been asked to hand it back.
}

pub type Stage = fresh | running | succeeded | failed | undoing | undone

pub data Model {
  task: Task,
  wants_cancel: Bool = false,
  is_canceled: Bool = false,
  ending: Text? = none,
}

pub fn Task.steps(self) -> List<Step> {
  match self {
    :step(step) => [step]
    :sequence(tasks) | :parallel(tasks) | :alternatives(tasks) =>
      tasks.flat_map(task => task.steps())
  }
}

pub fn Model.outcomes(self) -> List<Text> {
  var outcomes = List<Text>()
  for step in @task.steps() {
    if step.stage == :running {
      outcomes.append(step.call.outcomes(step.name))
      if step.policy == :escalate and step.call.is_with_person { outcomes.push("{step.name}:drop") }
    }

    if step.stage == :undoing { outcomes.append(step.undo.outcomes("un_{step.name}")) }
  }

  if @ending is none { outcomes.push("cancel") }
  outcomes
}

pub fn Model.has_irreversible(self, stage: Stage) -> Bool {
  @task.steps().any(step => step.is_irreversible and step.stage == stage)
}

pub fn Model.phase(self) -> Str {
  if @has_irreversible(:succeeded) { return "committed" }
  if @is_canceled { return "canceling" }
  if @wants_cancel { return "cancel_pending" }
  if @task.is_lost() { "failing" } else { "forward" }
}

// Returns the names of the calls to send, "hand over NAME" for each that goes to a person, "recall
// NAME" for each that a person should hand back, and "refuse" if a cancel is refused.
pub fn Model.hear(edit self, outcome: Str) -> List<Text> {
  if outcome == "cancel" and not @task.is_lost() { @wants_cancel = true }
  @task.record(outcome)

  var calls = List<Text>()
  if @wants_cancel and @has_irreversible(:succeeded) {
    @wants_cancel = false
    calls.push("refuse")
  }

  if @wants_cancel and @has_irreversible(:running) {
    @task.recall_irreversible(edit calls)
    return calls
  }

  if @wants_cancel { @is_canceled = true }
  if @is_canceled or @task.is_lost() {
    if @task.unwind(edit calls) {
      @ending = if @is_canceled { "canceled" } else { "failed" }
    }
  } else if @task.go_forward(edit calls) {
    @ending = "completed"
  }

  calls
}

fn Task.record(edit self, outcome: Str) {
  match edit self {
    :step(step) => step.record(outcome)
    :sequence(tasks) | :parallel(tasks) | :alternatives(tasks) => for edit task in tasks {
      task.record(outcome)
    }
  }
}

fn Step.record(edit self, outcome: Str) {
  (name, some(answer)) = outcome.cut(':') else return
  is_success = answer is "ok" | "done"
  if name == "un_{@name}" {
    @undo.hear(answer, @undo_tries)
    @stage = if is_success { :undone } else { :succeeded }
  } else if name == @name {
    @call.hear(answer, @limit())
    if is_success {
      @stage = :succeeded
    } else if @policy == :escalate {
      @stage = if answer == "drop" { :failed } else { :fresh }
    } else if @policy == :retry or (@tries is not none and @tries != @call.failures) {
      @stage = :fresh
    } else {
      @stage = :failed
      @call.failures = 0
    }
  }
}

fn Step.limit(self) -> Int? {
  if @policy == :escalate { @tries else 1 } else { @tries }
}

fn Call.outcomes(self, name: Str) -> List<Text> {
  if @is_with_person { ["{name}:done", "{name}:back"] } else { ["{name}:ok", "{name}:fail"] }
}

fn Call.hear(edit self, answer: Str, limit: Int?) {
  @is_with_person = false
  @is_recalled = false
  @failures = if answer == "fail" and limit is not none { @failures + 1 } else { 0 }
}

fn Call.make(edit self, name: Str, limit: Int?) -> Text {
  @is_with_person = limit == @failures
  if @is_with_person { "hand over {name}" } else { name }
}

// A person is told once that their step isn't wanted.
fn Step.recall(edit self, edit calls: List<Text>) {
  if @call.is_with_person and not @call.is_recalled {
    @call.is_recalled = true
    calls.push("recall {@name}")
  }
}

fn Task.recall_irreversible(edit self, edit calls: List<Text>) {
  match edit self {
    :step(step) => if step.is_irreversible { step.recall(edit calls) }
    :sequence(tasks) | :parallel(tasks) | :alternatives(tasks) => for edit task in tasks {
      task.recall_irreversible(edit calls)
    }
  }
}

fn Task.is_lost(self) -> Bool {
  match self {
    :step(step) => step.stage == :failed
    :sequence(tasks) | :parallel(tasks) => tasks.any(task => task.is_lost())
    :alternatives(tasks) => tasks.all(task => task.is_lost())
  }
}

// Returns whether the task is complete.
fn Task.go_forward(edit self, edit calls: List<Text>) -> Bool {
  var is_complete = true
  match edit self {
    :step(step) => {
      if step.stage == :fresh {
        step.stage = :running
        calls.push(step.call.make(step.name, step.limit()))
      }

      is_complete = step.stage == :succeeded
    }
    :sequence(tasks) => for edit task in tasks {
      if not task.go_forward(edit calls) { return false }
    }
    :parallel(tasks) => for edit task in tasks {
      if not task.go_forward(edit calls) { is_complete = false }
    }
    :alternatives(tasks) => for edit task in tasks {
      if not task.is_lost() { return task.go_forward(edit calls) }
      if not task.unwind(edit calls) { return false }
    }
  }

  is_complete
}

// Returns whether nothing of the task is left.
fn Task.unwind(edit self, edit calls: List<Text>) -> Bool {
  var is_clear = true
  match edit self {
    :step(step) => {
      step.call.failures = 0  // The step has been given up.
      step.recall(edit calls)
      if step.stage == :succeeded {
        step.stage = :undoing
        calls.push(step.undo.make("un_{step.name}", step.undo_tries))
      }

      is_clear = step.stage is not :running | :undoing
    }
    :sequence(tasks) => for at in reverse 0..tasks.size {
      if not tasks[at].unwind(edit calls) { return false }
    }
    :parallel(tasks) | :alternatives(tasks) => for edit task in tasks {
      if not task.unwind(edit calls) { is_clear = false }
    }
  }

  is_clear
}

// The spec's rule for refusing, decided by trying every run.
pub fn can_fail_after_irreversible(task: Task) -> Bool {
  var first = Model { task }
  _ = first.hear("")
  var seen = Set.of([first]), at = 0
  while at < seen.size {
    model = copy seen.key_at(at)
    at += 1
    if model.has_irreversible(:succeeded)
        and model.task.steps().any(step => step.stage == :running and step.policy != :retry) {
      return true
    }

    for outcome in model.outcomes() {
      var next = model
      _ = next.hear(outcome)
      seen.put(next)
    }
  }

  false
}
