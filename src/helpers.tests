import ./plans { Plan }
import ./workflow

// Expands a short form, such as "a par( b! c* )". A step marked ! is irreversible, one marked * is
// retried, and one marked ^ escalates. The undo of a is un_a. Before those marks, as in a@3~2*,
// @ gives the step's tries and ~ gives its undo's.
pub fn source(short: Str) -> Text {
  lines: List<Text> = short.words().map(word => match word {
    "seq(" => "sequence \{"
    "par(" => "parallel \{"
    "alt(" => "alternatives \{"
    ")" => "}"
    else => step_source(word)
  })

  lines.join("\n")
}

fn step_source(word: Str) -> Text {
  (call, undo_tries) = word.trim_suffix("*").trim_suffix("^").trim_suffix("!").cut('~')
  (name, tries) = call.cut('@')
  step = "step {with_tries(name, tries)}"
  undo: Text = if word.has('!') { "irreversible" } else { "undo un_{with_tries(name, undo_tries)}" }
  if word.has('^') { return "{step} {undo} escalate" }
  if word.has('*') { "{step} {undo} retry" } else { "{step} {undo}" }
}

fn with_tries(name: Str, tries: Str?) -> Text {
  if tries is some(number) { "{name} tries {number}" } else { name }
}

pub fn plan_of(short: Str) -> Plan { plans.flatten(workflow.parse(source(short))) }
