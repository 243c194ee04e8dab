// Compares the printed table with the model, along every path.
import random
import ./helpers { plan_of }
import ./machine
import ./model { Model, Task }
import ./safety
import ./transitions

data PrintedRow { phase: Text, outcome: Text, next: Text, actions: List<Text> }

fn printed_rows(compiled: Table) -> Map<Text, List<PrintedRow>> {
  var rows = Map<Text, List<PrintedRow>>()
  each_table_line(compiled, line => {
    words = line.words().list()
    actions = actions_in(words[4..].join(" "))
    row = PrintedRow { phase: words[1], outcome: words[2], next: words[3], actions }
    rows.get_or_insert(words[0], []).push(row)
  })

  rows
}

fn is_recall(action: Str) -> Bool { action.starts_with("recall ") }

// Sorts the actions that come after the last recall, since the model has no order for them.
fn actions_in(cell: Str) -> List<Text> {
  if cell == "-" { return [] }
  actions: List<Text> = cell.split(',').map(action => action.trim())
  recalls_end = actions.find_last_where(action => is_recall(action)).map(at => at + 1) else 0
  actions[..recalls_end] + actions[recalls_end..].sorted()
}

// Tells the model of an outcome, and returns its calls as a row should word them.
fn actions_after(edit current: Model, outcome: Str) -> List<Text> {
  actions = current.hear(outcome).map(call => wording(call, outcome))
  actions.filter(action => is_recall(action))
    + actions.filter(action => not is_recall(action)).sorted()
}

fn wording(call: Str, outcome: Str) -> Text {
  if call == "refuse" { return "refuse cancel" }
  if call.starts_with("hand over ") or is_recall(call) { return call }
  if outcome == "{call}:fail" or outcome == "{call}:back" { return "retry {call}" }
  if call.strip_prefix("un_") is some(step) { "undo {step} with {call}" } else { "start {call}" }
}

fn short_form(task: Task) -> Text {
  match task {
    :step(step) => step.name
      + (if step.call.tries is some(tries) { "@{tries}" } else { "" })
      + (if step.undo.tries is some(tries) { "~{tries}" } else { "" })
      + (if step.is_irreversible { "!" } else { "" })
      + (if step.is_retried { "*" } else { "" })
      + (if step.call.escalates { "^" } else { "" })
    :sequence(tasks) => "seq( {tasks.map(short_form).join(" ")} )"
    :parallel(tasks) => "par( {tasks.map(short_form).join(" ")} )"
    :alternatives(tasks) => "alt( {tasks.map(short_form).join(" ")} )"
  }
}

// A limit admits the whole table if it has room for the lines under the heading, and else nothing.
fn check_limits(safe: safety.SafePlan, whole: Table) {
  var row_count = -1
  each_table_line(whole, _ => { row_count += 1 })
  at_limit = transitions.compile(safe, row_count)
  expect at_limit.opening == whole.opening and at_limit.states == whole.states
  expect at_limit.rows == whole.rows
  expect transitions.compile(safe, row_count - 1) fails transitions.TooLarge {}
}

// If a step has been given up, or is keeping a cancel pending, drop leads where back does.
fn check_late_drops(compiled: Table) {
  for at, state in compiled.states {
    for row in compiled.rows[at] {
      :dropped(step) = row.outcome else continue
      if state.statuses[step] == :draining or state.phase == :cancel_pending {
        expect compiled.rows[at].has(Row { ..row, outcome: :failed(step) })
      }
    }
  }
}

// This is the harm that a recall prevents, read from the printed rows alone. If a person's work is
// undone as soon as they've done it, or costs someone their cancel, then they were recalled first.
fn check_people_are_told(rows: Map<Text, List<PrintedRow>>) {
  var seen = Set.of([(rows["begin"][0].next, List<Text>())]), at = 0
  while at < seen.size {
    (state, recalled) = copy seen.key_at(at)
    at += 1
    some(choices) = rows.get(state) else continue
    for row in choices {
      (name, answer) = row.outcome.cut(':')
      if answer == "done"
          and row.actions.any(
            action => action == "refuse cancel" or action.starts_with("undo {name} ")
          ) {
        expect recalled.has(name)
      }

      var still_recalled = recalled.filter(other => other != name)
      for action in row.actions {
        if action.strip_prefix("recall ") is some(step) { still_recalled.push(step) }
      }

      seen.put((row.next, still_recalled.sorted()))
    }
  }
}

// Returns whether the workflow was accepted.
fn compare_with_model(task: Task) -> Bool {
  must_refuse = model.can_fail_after_irreversible(task)
  safe = safety.accept(plan_of(short_form(task))) catch _ {
    expect must_refuse
    return false
  }

  expect not must_refuse

  compiled = transitions.compile(safe)
  check_limits(safe, compiled)
  check_late_drops(compiled)

  rows = printed_rows(compiled)
  check_people_are_told(rows)

  var first = Model { task }
  expect actions_after(edit first, "") == rows["begin"][0].actions

  // The model forgets counts too, so each of its states has to be just one of the table's.
  var state_of = Map.of_pairs([(first, rows["begin"][0].next)]), at = 0
  while at < state_of.size {
    current = copy state_of.key_at(at)
    state = copy state_of[current]
    at += 1
    if current.ending is some(ending) {
      expect state == ending
      continue
    }

    expect rows[state].map(row => row.outcome) == current.outcomes()
    for row in rows[state] {
      expect row.phase == current.phase()
      var next = copy current
      expect actions_after(edit next, row.outcome) == row.actions
      expect state_of.get_or_insert(next, row.next) == row.next
    }
  }

  true
}

fn group(kind: Int, take tasks: List<Task>) -> Task {
  match kind {
    0 => :sequence(tasks)
    1 => :parallel(tasks)
    else => :alternatives(tasks)
  }
}

fn each_step(name: Str) -> Task {
  :step(model.Step { name, is_irreversible: each(false, true), is_retried: each(false, true) })
}

test "every workflow of three steps agrees with the model" {
  a = each_step("a")
  b = each_step("b")
  c = each_step("c")
  outer = each(0..3)
  inner = each(0..3)
  _ = compare_with_model(group(outer, [group(inner, [a, b]), c]))
  _ = compare_with_model(group(outer, [a, group(inner, [b, c])]))
}

// Each call has no limit, or one of 1 or 2 tries.
fn each_limited_step(name: Str) -> Task {
  is_irreversible = each(false, true)
  call = model.Call { tries: each(none, some(1), some(2)) }
  undo = model.Call { tries: if is_irreversible { none } else { each(none, some(1), some(2)) } }
  :step(model.Step { name, is_irreversible, is_retried: each(false, true), call, undo })
}

test "every workflow of two steps with tries agrees with the model" {
  _ = compare_with_model(group(each(0..3), [each_limited_step("a"), each_limited_step("b")]))
}

fn each_escalating_step(name: Str, tries: Int?) -> Task {
  call = model.Call { tries, escalates: true }
  :step(model.Step { name, is_irreversible: each(false, true), is_retried: false, call })
}

test "every workflow of two steps with escalate agrees with the model" {
  a = each_escalating_step("a", each(none, some(2)))
  b = if each(false, true) {
    each_limited_step("b")
  } else {
    each_escalating_step("b", each(none, some(2)))
  }

  _ = compare_with_model(group(each(0..3), if each(false, true) { [a, b] } else { [b, a] }))
}

fn each_step_of_any_policy(name: Str) -> Task {
  if each(false, true) { each_step(name) } else { each_escalating_step(name, none) }
}

test "every workflow of three steps with escalate agrees with the model" {
  set_time_limit(120s)
  a = each_step_of_any_policy("a")
  b = each_step_of_any_policy("b")
  c = each_step_of_any_policy("c")
  if not [a, b, c].any(task => task.steps()[0].call.escalates) { return }
  outer = each(0..3)
  inner = each(0..3)
  _ = compare_with_model(group(outer, [group(inner, [a, b]), c]))
  _ = compare_with_model(group(outer, [a, group(inner, [b, c])]))
}

// Makes the steps numbered `start..end`. Those before `pivot` are undoable and those after it are
// retried, so that many workflows are accepted.
fn random_task(edit rng: random.Rng, start: Int, end: Int, pivot: Int) -> Task {
  if end - start == 1 {
    return :step(model.Step {
      name: "s{start}",
      is_irreversible: start == pivot or (start > pivot and rng.below(2) == 0),
      is_retried: start > pivot or rng.below(5) == 0,
    })
  }

  var tasks = List<Task>(), at = start
  while at < end {
    size = 1 + rng.below(min(end - at, end - start - 1))
    tasks.push(random_task(edit rng, at, at + size, pivot))
    at += size
  }

  group(rng.below(3), tasks)
}

test "larger workflows agree with the model" (seed: u64) {
  set_time_limit(120s)
  var rng = random.new(seed)
  size = 4 + rng.below(3)
  pivot = rng.below(2 * size)
  _ = compare_with_model(random_task(edit rng, 0, size, pivot))
}

fn random_call(edit rng: random.Rng, most_tries: Int) -> model.Call {
  model.Call { tries: if rng.below(2) == 0 { none } else { 1 + rng.below(most_tries) } }
}

fn with_tries(edit rng: random.Rng, task: Task, most: Int) -> Task {
  match task {
    :step(step) => :step(model.Step {
      ..step,
      call: random_call(edit rng, most),
      undo: random_call(edit rng, most),
    })
    :sequence(tasks) => :sequence(tasks.map(inner => with_tries(edit rng, inner, most)))
    :parallel(tasks) => :parallel(tasks.map(inner => with_tries(edit rng, inner, most)))
    :alternatives(tasks) => :alternatives(tasks.map(inner => with_tries(edit rng, inner, most)))
  }
}

test "larger workflows with tries agree with the model" (seed: u64) {
  set_time_limit(120s)
  var rng = random.new(seed)
  size = 3 + rng.below(2)
  pivot = rng.below(2 * size)
  task = random_task(edit rng, 0, size, pivot)
  _ = compare_with_model(with_tries(edit rng, task, 3))
}

// Marks about half of the steps that aren't retried.
fn with_escalation(edit rng: random.Rng, task: Task) -> Task {
  match task {
    :step(step) => :step(model.Step {
      ..step,
      call: model.Call { ..step.call, escalates: not step.is_retried and rng.below(2) == 0 },
    })
    :sequence(tasks) => :sequence(tasks.map(inner => with_escalation(edit rng, inner)))
    :parallel(tasks) => :parallel(tasks.map(inner => with_escalation(edit rng, inner)))
    :alternatives(tasks) => :alternatives(tasks.map(inner => with_escalation(edit rng, inner)))
  }
}

test "larger workflows with escalate and tries agree with the model" (seed: u64) {
  set_time_limit(120s)
  var rng = random.new(seed)
  size = 3 + rng.below(2)
  pivot = rng.below(2 * size)
  task = with_tries(edit rng, random_task(edit rng, 0, size, pivot), 2)
  _ = compare_with_model(with_escalation(edit rng, task))
}

// Makes any mix of steps and groups, including groups of one member.
fn ragged_task(edit rng: random.Rng, start: Int, end: Int) -> Task {
  if end - start == 1 and rng.below(4) > 0 {
    return :step(model.Step {
      name: "s{start}",
      is_irreversible: rng.below(12) == 0 and start > 5,
      is_retried: rng.below(6) == 0,
    })
  }

  var tasks = List<Task>(), at = start
  while at < end {
    size = 1 + rng.below(min(end - at, 1 + (end - start) * 2 / 3))
    tasks.push(ragged_task(edit rng, at, at + size))
    at += size
  }

  group(rng.below(3), tasks)
}

fn with_retries(task: Task, names: [Text]) -> Task {
  match task {
    :step(step) => :step(model.Step { ..step, is_retried: step.is_retried or names.has(step.name) })
    :sequence(tasks) => :sequence(tasks.map(inner => with_retries(inner, names)))
    :parallel(tasks) => :parallel(tasks.map(inner => with_retries(inner, names)))
    :alternatives(tasks) => :alternatives(tasks.map(inner => with_retries(inner, names)))
  }
}

// Does what README.md advises after a refusal, and marks the steps at fault as retried.
fn mended(task: Task) -> Task {
  plan = plan_of(short_form(task))
  _ = safety.accept(plan) catch refusal {
    return with_retries(task, refusal.hazards.map(found => plan.entries[found.fallible].step.name))
  }

  task
}

// Takes one random path to an ending, in both the machine and the model.
fn compare_one_run(edit rng: random.Rng, task: Task, plan: Plan) {
  odds_of_trouble = 2 + rng.below(20)
  var current = Model { task }, move = machine.begin(plan), cause: Outcome? = none, word: Text = ""
  var recalls = List<Size>()
  loop {
    expect actions_in(actions_text(plan, recalls, move.actions, cause, move.next))
      == actions_after(edit current, word)
    expect move.next.ending().map(ending => "{ending.name}") == current.ending

    outcomes = move.next.possible_outcomes(plan)
    expect outcomes.map(outcome => outcome_text(plan, move.next, outcome)) == current.outcomes()
    if outcomes.is_empty() { return }

    // Most answers are successes, but a step that can be dropped often is.
    is_trouble = rng.below(odds_of_trouble) == 0
    answers = outcomes.filter(answer => match answer {
      :succeeded(_) | :undone(_) => not is_trouble
      :failed(_) | :undo_failed(_) => is_trouble
      :dropped(_) => true
      :cancel => false
    })

    outcome = if rng.below(4 * odds_of_trouble) == 0 {
      Outcome.cancel
    } else {
      answers[rng.below(answers.size)]
    }

    word = outcome_text(plan, move.next, outcome)
    cause = outcome
    state = copy move.next
    move = machine.advance(plan, state, outcome)
    recalls = state.recalls(plan, move.next)
  }
}

// Their tables would be too large to build, so this asks the machine for just the rows on a path.
test "workflows of up to 40 steps agree with the model along random paths" (seed: u64) {
  set_time_limit(120s)
  var rng = random.new(seed)
  task = mended(ragged_task(edit rng, 0, 7 + rng.below(34)))
  safe = safety.accept(plan_of(short_form(task)))
  for _ in 0..5 { compare_one_run(edit rng, task, safe.plan) }
}

test "workflows of up to 40 steps with tries agree with the model along random paths" (seed: u64) {
  set_time_limit(120s)
  var rng = random.new(seed)
  plain = mended(ragged_task(edit rng, 0, 5 + rng.below(36)))
  task = with_tries(edit rng, plain, 2)
  safe = safety.accept(plan_of(short_form(task)))
  for _ in 0..5 { compare_one_run(edit rng, task, safe.plan) }
}

test "workflows of up to 40 steps with escalate agree with the model along random paths" (
  seed: u64,
) {
  set_time_limit(120s)
  var rng = random.new(seed)
  plain = mended(ragged_task(edit rng, 0, 5 + rng.below(36)))
  limited = with_tries(edit rng, plain, 2)
  task = with_escalation(edit rng, limited)
  safe = safety.accept(plan_of(short_form(task)))
  for _ in 0..5 { compare_one_run(edit rng, task, safe.plan) }
}
