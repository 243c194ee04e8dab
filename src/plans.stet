// A workflow as a flat list of steps, numbered in the order that they're written. All that the rest
// of the compiler needs of the nesting is how two steps are related, and what a failure gives up.
import ./workflow { Kind, Members, Node, Step }

pub data Plan {
  entries: List<Entry> = [],
  first_choice: List<Size> = [],  // These steps run if nothing fails.
  unreachable: List<Step> = [],   // These can never run, so they have no entries.
}

pub data Entry {
  step: Step,
  groups: List<Group> = [],    // The groups around the step, from the innermost out.
  fallback: Fallback? = none,  // If there's none, the step's failure is the workflow's.
}

pub data Group { kind: Kind, steps: Span }

// When a step fails for good, the alternative that it's in is given up for the next one.
pub data Fallback { abandoned: Span, first_choice: List<Size> }

pub data Span { start: Size, end: Size }

pub fn Span.has(self, index: Int) -> Bool { @start <= index < @end }

// Returns the kind of the innermost group that holds both steps. The top level is a sequence.
pub fn Plan.relation(self, one: Int, other: Int) -> Kind {
  @entries[one].groups.first_where(group => group.steps.has(other))?.kind else :sequence
}

pub fn flatten(top_level: Members) -> Plan {
  var plan = Plan {}
  first_choice = plan.add_all(top_level)
  Plan { ..plan, first_choice }
}

// Each of the `add` methods returns the new steps that run if none of them fails.
fn Plan.add(edit self, node: Node) -> List<Size> {
  start = @entries.size
  match node {
    :step(step) => {
      @entries.push(Entry { step })
      [start]
    }
    :group(kind, members) => {
      first_choice = match kind {
        :sequence | :parallel => @add_all(members)
        :alternatives => @add_alternatives(members)
      }

      group = Group { kind, steps: Span { start, end: @entries.size } }
      for edit entry in @entries[start..] { entry.groups.push(group) }
      first_choice
    }
  }
}

fn Plan.add_all(edit self, members: [Node]) -> List<Size> {
  var first_choice = List<Size>()
  for member in members { first_choice.append(@add(member)) }
  first_choice
}

fn Plan.add_alternatives(edit self, members: Members) -> List<Size> {
  var start = @entries.size
  first_choice = @add(members[0])
  for member in members[1..] {
    abandoned = Span { start, end: @entries.size }
    if not @entries[start..].any(entry => entry.fails_outward()) {
      @leave_out(member)
      continue
    }

    fallback = Fallback { abandoned, first_choice: @add(member) }
    for edit entry in @entries[start..abandoned.end] {
      if entry.fails_outward() { entry.fallback = fallback }
    }

    start = abandoned.end
  }

  first_choice
}

// Whether the step can fail for good, with no alternative so far to take over.
fn Entry.fails_outward(self) -> Bool { @step.can_fail_for_good() and @fallback is none }

fn Plan.leave_out(edit self, node: Node) {
  match node {
    :step(step) => @unreachable.push(step)
    :group(_, members) => for member in members { @leave_out(member) }
  }
}
