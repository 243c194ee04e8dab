// Compares the whole compiler, from a workflow's text to its printed rows, with the model.
import random
import ./machine { Outcome }
import ./model { Model, Task }
import ./plans { Plan }
import ./report { actions_text, each_table_line, outcome_text }
import ./safety
import ./samples { Recipe, each_step, group, plan_of }
import ./transitions { Row, Table }

test "every workflow of two steps with up to two tries agrees with the model" {
  set_time_limit(120s)
  a = each_step("a", most_tries: 2)
  b = each_step("b", most_tries: 2)
  compare_table(group(each(0..3), [a, b]))
}

test "every workflow of three steps without tries agrees with the model" {
  set_time_limit(120s)
  a = each_step("a", most_tries: 0)
  b = each_step("b", most_tries: 0)
  c = each_step("c", most_tries: 0)
  outer = each(0..3)
  inner = each(0..3)
  compare_table(group(outer, [group(inner, [a, b]), c]))
  compare_table(group(outer, [a, group(inner, [b, c])]))
}

// Each recipe has a test of its own, since recipes in one test would share its budget of seeds.
test "larger workflows agree with the model" (seed: u64) {
  set_time_limit(120s)
  compare_random_table(seed, Recipe { fewest_steps: 4, most_steps: 6 })
}

test "larger workflows with tries agree with the model" (seed: u64) {
  set_time_limit(120s)
  compare_random_table(seed, Recipe { fewest_steps: 3, most_steps: 4, most_tries: 3 })
}

test "larger workflows with escalate and tries agree with the model" (seed: u64) {
  set_time_limit(120s)
  compare_random_table(seed, Recipe {
    fewest_steps: 3,
    most_steps: 4,
    most_tries: 2,
    escalates: true,
  })
}

test "workflows of up to 40 steps agree with the model along random paths" (seed: u64) {
  set_time_limit(120s)
  compare_random_runs(seed, Recipe { fewest_steps: 7, most_steps: 40 })
}

test "workflows of up to 40 steps with tries agree with the model along random paths" (seed: u64) {
  set_time_limit(120s)
  compare_random_runs(seed, Recipe { fewest_steps: 5, most_steps: 40, most_tries: 2 })
}

test "workflows of up to 40 steps with escalate agree with the model along random paths" (
  seed: u64,
) {
  set_time_limit(120s)
  compare_random_runs(seed, Recipe {
    fewest_steps: 5,
    most_steps: 40,
    most_tries: 2,
    escalates: true,
  })
}

fn compare_random_table(seed: u64, recipe: Recipe) {
  var rng = random.new(seed)
  compare_table(recipe.any_task(edit rng))
}

// Their tables would be too large to build, so this asks the machine for just the rows on a path.
fn compare_random_runs(seed: u64, recipe: Recipe) {
  var rng = random.new(seed)
  task = recipe.accepted_task(edit rng)
  safe = safety.accept(plan_of(task))
  for _ in 0..5 { compare_one_run(edit rng, task, safe.plan) }
}

// Compares whether the workflow is refused, and then its table along every path.
fn compare_table(task: Task) {
  must_refuse = model.can_fail_after_irreversible(task)
  safe = safety.accept(plan_of(task)) catch _ {
    expect must_refuse
    return
  }

  expect not must_refuse

  compiled = transitions.compile(safe)
  check_limits(safe, compiled)
  check_late_drops(compiled)

  rows = printed_rows(compiled)
  check_people_are_told(rows)

  var first = Model { task }
  expect actions_after(edit first, "") == rows["begin"][0].actions

  // The model forgets counts too, so each of its states has to be just one of the table's.
  var state_of = Map.of_pairs([(first, rows["begin"][0].next)]), at = 0
  while at < state_of.size {
    current = copy state_of.key_at(at)
    state = copy state_of[current]
    at += 1
    if current.ending is some(ending) {
      expect state == ending
      continue
    }

    expect rows[state].map(row => row.outcome) == current.outcomes()
    for row in rows[state] {
      expect row.phase == current.phase()
      var next = copy current
      expect actions_after(edit next, row.outcome) == row.actions
      expect state_of.get_or_insert(next, row.next) == row.next
    }
  }
}

// Takes one random path to an ending, in both the machine and the model.
fn compare_one_run(edit rng: random.Rng, task: Task, plan: Plan) {
  odds_of_trouble = 2 + rng.below(20)
  var current = Model { task }, move = machine.begin(plan), cause: Outcome? = none, word: Text = ""
  var recalls = List<Size>()
  loop {
    expect actions_in(actions_text(plan, recalls, move.actions, cause, move.next))
      == actions_after(edit current, word)
    expect move.next.ending().map(ending => "{ending.name}") == current.ending

    outcomes = move.next.possible_outcomes(plan)
    expect outcomes.map(outcome => outcome_text(plan, move.next, outcome)) == current.outcomes()
    if outcomes.is_empty() { return }

    // Most answers are successes, but a step that can be dropped often is.
    is_trouble = rng.below(odds_of_trouble) == 0
    answers = outcomes.filter(answer => match answer {
      :succeeded(_) | :undone(_) => not is_trouble
      :failed(_) | :undo_failed(_) => is_trouble
      :dropped(_) => true
      :cancel => false
    })

    outcome = if rng.below(4 * odds_of_trouble) == 0 {
      Outcome.cancel
    } else {
      answers[rng.below(answers.size)]
    }

    word = outcome_text(plan, move.next, outcome)
    cause = outcome
    state = copy move.next
    move = machine.advance(plan, state, outcome)
    recalls = state.recalls(plan, move.next)
  }
}

// A limit admits the whole table if it has room for the lines under the heading, and else nothing.
fn check_limits(safe: safety.SafePlan, whole: Table) {
  var row_count = -1
  each_table_line(whole, _ => { row_count += 1 })
  at_limit = transitions.compile(safe, row_count)
  expect at_limit.opening == whole.opening and at_limit.states == whole.states
  expect at_limit.rows == whole.rows
  expect transitions.compile(safe, row_count - 1) fails transitions.TooLarge {}
}

// If a step has been given up, or is keeping a cancel pending, drop leads where back does.
fn check_late_drops(compiled: Table) {
  for at, state in compiled.states {
    for row in compiled.rows[at] {
      :dropped(step) = row.outcome else continue
      if state.statuses[step] == :draining or state.phase == :cancel_pending {
        expect compiled.rows[at].has(Row { ..row, outcome: :failed(step) })
      }
    }
  }
}

// This is the harm that a recall prevents, read from the printed rows alone. If a person's work is
// undone as soon as they've done it, or costs someone their cancel, then they were recalled first.
fn check_people_are_told(rows: Map<Text, List<PrintedRow>>) {
  var seen = Set.of([(rows["begin"][0].next, List<Text>())]), at = 0
  while at < seen.size {
    (state, recalled) = copy seen.key_at(at)
    at += 1
    some(choices) = rows.get(state) else continue
    for row in choices {
      (name, answer) = row.outcome.cut(':')
      if answer == "done"
          and row.actions.any(
            action => action == "refuse cancel" or action.starts_with("undo {name} ")
          ) {
        expect recalled.has(name)
      }

      var still_recalled = recalled.filter(other => other != name)
      for action in row.actions {
        if action.strip_prefix("recall ") is some(step) { still_recalled.push(step) }
      }

      seen.put((row.next, still_recalled.sorted()))
    }
  }
}

data PrintedRow { phase: Text, outcome: Text, next: Text, actions: List<Text> }

fn printed_rows(compiled: Table) -> Map<Text, List<PrintedRow>> {
  var rows = Map<Text, List<PrintedRow>>()
  each_table_line(compiled, line => {
    words = line.words().list()
    actions = actions_in(words[4..].join(" "))
    row = PrintedRow { phase: words[1], outcome: words[2], next: words[3], actions }
    rows.get_or_insert(words[0], []).push(row)
  })

  rows
}

// Sorts the actions that come after the last recall, since the model has no order for them.
fn actions_in(cell: Str) -> List<Text> {
  if cell == "-" { return [] }
  actions: List<Text> = cell.split(',').map(action => action.trim())
  recalls_end = actions.find_last_where(action => is_recall(action)).map(at => at + 1) else 0
  actions[..recalls_end] + actions[recalls_end..].sorted()
}

// Tells the model of an outcome, and returns its calls as a row should word them.
fn actions_after(edit current: Model, outcome: Str) -> List<Text> {
  actions = current.hear(outcome).map(call => wording(call, outcome))
  actions.filter(action => is_recall(action))
    + actions.filter(action => not is_recall(action)).sorted()
}

fn wording(call: Str, outcome: Str) -> Text {
  if call == "refuse" { return "refuse cancel" }
  if call.starts_with("hand over ") or is_recall(call) { return call }
  if outcome == "{call}:fail" or outcome == "{call}:back" { return "retry {call}" }
  if call.strip_prefix("un_") is some(step) { "undo {step} with {call}" } else { "start {call}" }
}

fn is_recall(action: Str) -> Bool { action.starts_with("recall ") }
