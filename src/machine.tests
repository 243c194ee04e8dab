import ./helpers { plan_of }

// Plays outcomes such as "a+ b- cancel", where + is a success of the step's call, - is a failure
// and / is a drop. Returns what's done at the start and after each outcome. A dot means nothing,
// and a question mark is a call that goes to a person.
fn play(short: Str, outcomes: Str) -> Text {
  plan = plan_of(short)
  var move = begin(plan)
  var turns: List<Text> = [shown(plan, move)]
  for word in outcomes.words() {
    outcome = outcome_of(plan, move.next, word)
    expect move.next.possible_outcomes(plan).has(outcome)
    move = advance(plan, move.next, outcome)
    turns.push(shown(plan, move))
  }

  turns.join(" | ")
}

fn outcome_of(plan: Plan, state: State, word: Str) -> Outcome {
  if word == "cancel" { return :cancel }
  name = word[..word.size - 1]
  step = plan.entries.find_where(entry => entry.step.name == name) else panic("no such step")
  if word.ends_with("/") { return :dropped(step) }
  match (state.statuses[step] == :undoing, word.ends_with("+")) {
    (false, true) => :succeeded(step)
    (false, false) => :failed(step)
    (true, true) => :undone(step)
    (true, false) => :undo_failed(step)
  }
}

fn shown(plan: Plan, move: Move) -> Text {
  var words = move.actions.starts.map(step => marked_name(plan, move.next, step))
  for step in move.actions.undos { words.push("un_{marked_name(plan, move.next, step)}") }
  if move.actions.refuses_cancel { words.push("too_late") }
  if move.next.ending() is some(ending) { words.push(ending.name) }
  if words.is_empty() { "." } else { words.join(" ") }
}

fn marked_name(plan: Plan, state: State, step: Size) -> Text {
  plan.entries[step].step.name + if state.is_with_person(plan, step) { "?" } else { "" }
}

test "a sequence runs in order, and is undone in reverse without the step that failed" {
  expect play("a b c", "a+ b+ c+") == "a | b | c | completed"
  expect play("a b c", "a-") == "a | failed"
  expect play("a b c", "a+ b+ c- b+ a+") == "a | b | c | un_b | un_a | failed"
}

test "a retried step and an undo are sent again until they succeed" {
  expect play("a b* c", "a+ b- b+ c- b- b+ a+") == "a | b | b | c | un_b | un_b | un_a | failed"
}

test "a parallel group waits for all of its branches" {
  expect play("par( a b ) c", "b+ a+ c- a+ b+") == "a b | . | c | un_a un_b | . | failed"
}

test "a branch in flight is waited for, and is undone only if it succeeds" {
  expect play("a par( b c )", "a+ b- c+ c+ a+") == "a | b c | . | un_c | un_a | failed"
  expect play("a par( b c )", "a+ b- c- a+") == "a | b c | . | un_a | failed"
}

test "a branch that's given up starts nothing more" {
  expect play("par( a seq( b c ) )", "a- b+ b+") == "a b | . | un_b | failed"
  expect play("par( a b* )", "a- b-") == "a b | . | failed"
  expect play("par( a alt( b c ) )", "a- b-") == "a b | . | failed"
}

test "an alternative is unwound before the next is tried" {
  expect play("alt( seq( a b ) c ) d", "a+ b- a+ c+ d- c+")
    == "a | b | un_a | c | d | un_c | failed"
  expect play("alt( a b ) c", "a+ c+") == "a | c | completed"
  expect play("alt( a b ) c", "a- b-") == "a | b | failed"
}

test "a cancel waits for the steps in flight, and then unwinds" {
  expect play("a b c", "a+ cancel b+ b+ a+") == "a | b | . | un_b | un_a | canceled"
  expect play("par( a b )", "a+ cancel cancel b- a+") == "a b | . | un_a | . | . | canceled"
  expect play("alt( seq( a b ) c )", "a+ b- cancel a+") == "a | b | un_a | . | canceled"
}

test "a cancel changes nothing once the workflow is failing" {
  expect play("a b", "a+ b- cancel a+") == "a | b | un_a | . | failed"
}

test "a cancel is refused after an irreversible step" {
  expect play("p! a*", "p+ cancel a- a+") == "p | a | too_late | a | completed"
}

test "an irreversible step in flight decides a cancel" {
  expect play("a p!", "a+ cancel p+") == "a | p | . | too_late completed"
  expect play("a p!", "a+ cancel p- a+") == "a | p | . | un_a | canceled"
  expect play("alt( p! q! )", "cancel p-") == "p | . | canceled"
}

test "nothing is started or undone while a cancel is pending" {
  expect play("par( p!* seq( a* q!* ) )", "cancel a+ p+") == "p a | . | . | q too_late"
  expect play("par( p!* seq( a* q!* ) )", "cancel a+ p- a+") == "p a | . | . | un_a | canceled"
  expect play("par( p!* q!* )", "cancel p- q-") == "p q | . | . | canceled"
  expect play("par( p!* q!* )", "cancel p- q+ p+") == "p q | . | . | p too_late | completed"
}

test "a step fails for good when its last try does" {
  expect play("a b@3", "a+ b- b- b- a+") == "a | b | b | b | un_a | failed"
  expect play("a b@3", "a+ b- b- b+") == "a | b | b | b | completed"
  expect play("alt( p@2! q@2! )", "p- p- q- q-") == "p | p | q | q | failed"
}

test "a step that's given up doesn't use the tries that it has left" {
  expect play("par( a b@3 )", "b- a- b-") == "a b | b | . | failed"
  expect play("a p@3!", "a+ p- cancel p- a+") == "a | p | p | . | un_a | canceled"
}

test "a retried step goes to a person after its last try, and comes back with fresh tries" {
  expect play("a@2* b", "a- a- a- a- a- a+ b- a+") == "a | a | a? | a | a | a? | b | un_a | failed"
}

test "a step that's given up isn't handed over, but one that a person has is waited for" {
  expect play("par( a b@1* )", "a- b-") == "a b | . | failed"
  expect play("par( a b@1* )", "b- a- b+ b+") == "a b | b? | . | un_b | failed"
  expect play("par( a b@1* )", "b- a- b-") == "a b | b? | . | failed"
  expect play("alt( par( a b@1* ) c )", "b- a- b-") == "a b | b? | . | c"
}

test "an irreversible step that a person has keeps a cancel pending" {
  expect play("a p@1!*", "a+ p- cancel p+") == "a | p | p? | . | too_late completed"
  expect play("a p@1!*", "a+ p- cancel p- a+") == "a | p | p? | . | un_a | canceled"
  expect play("a p@1!*", "a+ cancel p- a+") == "a | p | . | un_a | canceled"
}

test "a step that's held back by a pending cancel keeps its count" {
  expect play("par( p!* a@2* )", "cancel a- p+ a-") == "p a | . | . | a too_late | a?"
  expect play("par( p!* a@1* )", "cancel a- p+") == "p a | . | . | a? too_late"
  expect play("par( p!* a@1* )", "a- cancel a- p+") == "p a | a? | . | . | a too_late"
}

test "an undo has its own count, and the steps before it wait while a person has it" {
  expect play("a b@2~2 c", "a+ b- b+ c- b- b- b- b- b- b+")
    == "a | b | b | c | un_b | un_b | un_b? | un_b | un_b | un_b? | un_a"
  expect play("a@1~1*", "a- cancel a+ a-") == "a | a? | . | un_a | un_a?"
}

test "an undo is never given up" {
  expect play("alt( seq( a~2 b ) c )", "a+ b- a- cancel a- a+")
    == "a | b | un_a | un_a | . | un_a? | canceled"
}

test "an escalate step is retried and handed over, and its failures start no alternative" {
  expect play("alt( a@2^ b )", "a- a- a- a- a- a+") == "a | a | a? | a | a | a? | completed"
  expect play("alt( a^ b )", "a- a- a- a+") == "a | a? | a | a? | completed"
}

test "an escalate step isn't handed over once it's given up, or while a cancel is pending" {
  expect play("par( a b^ )", "a- b-") == "a b | . | failed"
  expect play("a p!^", "a+ cancel p- a+") == "a | p | . | un_a | canceled"
}

test "a dropped step has failed for good, and isn't undone" {
  expect play("a b^", "a+ b- b/ a+") == "a | b | b? | un_a | failed"
  expect play("alt( seq( a b^ ) c )", "a+ b- b/ a+ c+") == "a | b | b? | un_a | c | completed"
  expect play("alt( p!^ q!^ )", "p- p/ q- q/") == "p | p? | q | q? | failed"
}

test "a drop gives up the branches beside it, and waits for them" {
  expect play("alt( par( a^ b^ ) c )", "a- a/ b-") == "a b | a? | . | c"
  expect play("alt( par( a^ b^ ) c )", "a- b- a/ b+ b+") == "a b | a? | b? | . | un_b | c"
}

test "dropping a step that's given up, or keeps a cancel pending, starts no alternative to it" {
  expect play("par( a alt( b^ c ) )", "b- a- b/") == "a b | b? | . | failed"
  expect play("alt( par( a alt( b^ c ) ) d )", "b- a- b/") == "a b | b? | . | d"
  expect play("alt( a^ b )", "a- cancel a/") == "a | a? | . | canceled"
  expect play("alt( p!^ q! )", "p- cancel p/") == "p | p? | . | canceled"
  expect play("p!^", "p- cancel p/") == "p | p? | . | canceled"
}
