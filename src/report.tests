// Compares the printed table with the model, along every path.
import random
import ./helpers { plan_of }
import ./model { Model, Task }
import ./safety
import ./transitions

data PrintedRow { outcome: Text, next: Text, calls: List<Text> }

fn printed_rows(compiled: Table) -> Map<Text, List<PrintedRow>> {
  var rows = Map<Text, List<PrintedRow>>()
  each_table_line(compiled, line => {
    words = line.words().list()
    calls: List<Text> = words[4..].join(" ").split(',').filter_map(action => call_in(action.trim()))
    rows.get_or_insert(words[0], []).push(PrintedRow { outcome: words[2], next: words[3], calls })
  })

  rows
}

fn call_in(action: Str) -> Text? {
  match action {
    "-" => none
    "refuse cancel" => "refuse"
    else => try action.words().last()
  }
}

fn short_form(task: Task) -> Text {
  match task {
    :step(step) => step.name
      + (if step.is_irreversible { "!" } else { "" })
      + (if step.is_retried { "*" } else { "" })
    :sequence(tasks) => "seq( {tasks.map(short_form).join(" ")} )"
    :parallel(tasks) => "par( {tasks.map(short_form).join(" ")} )"
    :alternatives(tasks) => "alt( {tasks.map(short_form).join(" ")} )"
  }
}

// Returns whether the workflow was accepted.
fn compare_with_model(task: Task) -> Bool {
  must_refuse = model.can_fail_after_irreversible(task)
  safe = safety.accept(plan_of(short_form(task))) catch _ {
    expect must_refuse
    return false
  }

  expect not must_refuse

  rows = printed_rows(transitions.compile(safe))
  var first = Model { task }
  expect first.hear("").sorted() == rows["begin"][0].calls.sorted()
  var seen = Set.of([(rows["begin"][0].next, first)]), at = 0
  while at < seen.size {
    (state, current) = copy seen.key_at(at)
    at += 1
    if current.ending is some(ending) {
      expect state == ending
      continue
    }

    expect rows[state].map(row => row.outcome) == current.outcomes()
    for row in rows[state] {
      var next = current
      expect next.hear(row.outcome).sorted() == row.calls.sorted()
      seen.put((row.next, next))
    }
  }

  true
}

fn group(kind: Int, take tasks: List<Task>) -> Task {
  match kind {
    0 => :sequence(tasks)
    1 => :parallel(tasks)
    else => :alternatives(tasks)
  }
}

fn each_step(name: Str) -> Task {
  :step(model.Step { name, is_irreversible: each(false, true), is_retried: each(false, true) })
}

test "every workflow of three steps agrees with the model" {
  a = each_step("a")
  b = each_step("b")
  c = each_step("c")
  outer = each(0..3)
  inner = each(0..3)
  _ = compare_with_model(group(outer, [group(inner, [a, b]), c]))
  _ = compare_with_model(group(outer, [a, group(inner, [b, c])]))
}

// Makes the steps numbered `start..end`. Those before `pivot` are undoable and those after it are
// retried, so that many workflows are accepted.
fn random_task(edit rng: random.Rng, start: Int, end: Int, pivot: Int) -> Task {
  if end - start == 1 {
    return :step(model.Step {
      name: "s{start}",
      is_irreversible: start == pivot or (start > pivot and rng.below(2) == 0),
      is_retried: start > pivot or rng.below(5) == 0,
    })
  }

  var tasks = List<Task>(), at = start
  while at < end {
    size = 1 + rng.below(min(end - at, end - start - 1))
    tasks.push(random_task(edit rng, at, at + size, pivot))
    at += size
  }

  group(rng.below(3), tasks)
}

test "larger workflows agree with the model" (seed: u64) {
  set_time_limit(120s)
  var rng = random.new(seed)
  size = 4 + rng.below(3)
  pivot = rng.below(2 * size)
  _ = compare_with_model(random_task(edit rng, 0, size, pivot))
}
