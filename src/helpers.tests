import ./plans { Plan }
import ./workflow

// Expands a short form, such as "a par( b! c* )". A step marked ! is irreversible, and one marked *
// is retried. The undo of a is un_a.
pub fn source(short: Str) -> Text {
  lines: List<Text> = short.words().map(word => match word {
    "seq(" => "sequence \{"
    "par(" => "parallel \{"
    "alt(" => "alternatives \{"
    ")" => "}"
    else => step_source(word)
  })

  lines.join("\n")
}

fn step_source(word: Str) -> Text {
  name = word.trim_suffix("*").trim_suffix("!")
  undo: Text = if word.has('!') { "irreversible" } else { "undo un_{name}" }
  if word.has('*') { "step {name} {undo} retry" } else { "step {name} {undo}" }
}

pub fn plan_of(short: Str) -> Plan { plans.flatten(workflow.parse(source(short))) }
