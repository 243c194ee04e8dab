// Makes workflows for comparison.tests, as the model's tasks.
import random
import ./helpers
import ./model { Policy, Task }
import ./plans { Plan }
import ./safety

// Writes the task out, and reads it as the compiler would.
pub fn plan_of(task: Task) -> Plan { helpers.plan_of(short_form(task)) }

fn short_form(task: Task) -> Text {
  match task {
    :step(step) => step.name
      + (if step.tries is some(tries) { "@{tries}" } else { "" })
      + (if step.undo_tries is some(tries) { "~{tries}" } else { "" })
      + (if step.is_irreversible { "!" } else { "" })
      + (if step.policy == :retry { "*" } else { "" })
      + (if step.policy == :escalate { "^" } else { "" })
    :sequence(tasks) => "seq( {tasks.map(short_form).join(" ")} )"
    :parallel(tasks) => "par( {tasks.map(short_form).join(" ")} )"
    :alternatives(tasks) => "alt( {tasks.map(short_form).join(" ")} )"
  }
}

pub fn group(kind: Int, take tasks: List<Task>) -> Task {
  match kind {
    0 => :sequence(tasks)
    1 => :parallel(tasks)
    else => :alternatives(tasks)
  }
}

// Each of the step's calls has no limit on its tries, or any up to `most_tries`.
pub fn each_step(name: Str, most_tries: Int) -> Task {
  is_irreversible = each(false, true)
  :step(model.Step {
    name,
    is_irreversible,
    policy: each(Policy.all),
    tries: each_limit(most_tries),
    undo_tries: if is_irreversible { none } else { each_limit(most_tries) },
  })
}

fn each_limit(most_tries: Int) -> Int? {
  tries = each(0..most_tries + 1)
  if tries == 0 { none } else { tries }
}

// What a random workflow is made of. If `most_tries` is 0, no call is written with tries.
pub data Recipe { fewest_steps: Int, most_steps: Int, most_tries: Int = 0, escalates: Bool = false }

// Most of these are accepted, and some are refused.
pub fn Recipe.any_task(self, edit rng: random.Rng) -> Task {
  size = @pick_size(edit rng)
  pivot = rng.below(2 * size)
  var task = pivoted_task(edit rng, 0, size, pivot)
  @add_tries_and_escalate(edit rng, edit task)
  task
}

pub fn Recipe.accepted_task(self, edit rng: random.Rng) -> Task {
  size = @pick_size(edit rng)
  var task = ragged_task(edit rng, 0, size)
  mend(edit task)
  @add_tries_and_escalate(edit rng, edit task)
  task
}

fn Recipe.pick_size(self, edit rng: random.Rng) -> Int {
  @fewest_steps + rng.below(@most_steps - @fewest_steps + 1)
}

// About half of the calls get a limit, and about half of the plain steps escalate.
fn Recipe.add_tries_and_escalate(self, edit rng: random.Rng, edit task: Task) {
  edit_steps(edit task, (edit step) => {
    step.tries = @pick_limit(edit rng)
    step.undo_tries = @pick_limit(edit rng)
  })

  if not @escalates { return }
  edit_steps(edit task, (edit step) => if step.policy == :plain and rng.below(2) == 0 {
    step.policy = :escalate
  })
}

fn Recipe.pick_limit(self, edit rng: random.Rng) -> Int? {
  if @most_tries == 0 or rng.below(2) == 0 { none } else { 1 + rng.below(@most_tries) }
}

// Makes the steps numbered `start..end`. Those before `pivot` are undoable and those after it are
// retried, so that many workflows are accepted.
fn pivoted_task(edit rng: random.Rng, start: Int, end: Int, pivot: Int) -> Task {
  if end - start == 1 {
    return :step(model.Step {
      name: "s{start}",
      is_irreversible: start == pivot or (start > pivot and rng.below(2) == 0),
      policy: if start > pivot or rng.below(5) == 0 { :retry } else { :plain },
    })
  }

  var tasks = List<Task>(), at = start
  while at < end {
    size = 1 + rng.below(min(end - at, end - start - 1))
    tasks.push(pivoted_task(edit rng, at, at + size, pivot))
    at += size
  }

  group(rng.below(3), tasks)
}

// Makes any mix of steps and groups, including groups of one member.
fn ragged_task(edit rng: random.Rng, start: Int, end: Int) -> Task {
  if end - start == 1 and rng.below(4) > 0 {
    return :step(model.Step {
      name: "s{start}",
      is_irreversible: rng.below(12) == 0 and start > 5,
      policy: if rng.below(6) == 0 { :retry } else { :plain },
    })
  }

  var tasks = List<Task>(), at = start
  while at < end {
    size = 1 + rng.below(min(end - at, 1 + (end - start) * 2 / 3))
    tasks.push(ragged_task(edit rng, at, at + size))
    at += size
  }

  group(rng.below(3), tasks)
}

// Does what README.md advises after a refusal, and marks the steps at fault as retried.
fn mend(edit task: Task) {
  plan = plan_of(task)
  _ = safety.accept(plan) catch refusal {
    names = refusal.hazards.map(found => plan.entries[found.fallible].step.name)
    edit_steps(edit task, (edit step) => if names.has(step.name) { step.policy = :retry })
    return
  }
}

fn edit_steps(edit task: Task, change: fn(edit model.Step)) {
  match edit task {
    :step(step) => change(edit step)
    :sequence(tasks) | :parallel(tasks) | :alternatives(tasks) => for edit inner in tasks {
      edit_steps(edit inner, change)
    }
  }
}
