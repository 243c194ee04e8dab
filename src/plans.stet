// A workflow as a flat list of steps, numbered in the order that they're written. It keeps three
// things of the nesting: the groups, which say how two steps are related, the gates, which say what
// a call waits for, and the fallbacks, which say what a failure gives up and what's tried next.
part proofs/flattening, proofs/layout

import ./nesting { Shape, shape_of, shape_of_first }
import ./workflow { Kind, Members, Node, Step }

pub type Plan {
  pub readonly entries: List<Entry>,
  pub readonly gates: List<Gate>,         // There's one just before each step.
  pub readonly first_choice: List<Size>,  // These steps run if nothing fails.
  pub readonly unreachable: List<Step>,   // These can never run, so they have no entries.
  pub readonly shape: ProofOnly<Shape>,   // This is the nesting that it was made from.
}
  claim is_flat_form(@entries, @shape, 0, :sequence)
  claim @gates.size == @entries.size and has_gates(@gates, @shape, 0)
  claim @first_choice == nesting.first_choice(@shape, 0)

pub data Entry {
  step: Step,
  groups: List<Group> = [],    // The groups around the step, from the innermost out.
  fallback: Fallback? = none,  // If there's none, the step's failure is the workflow's.
}

pub data Group { kind: Kind, steps: Span }

// When a step fails for good, the alternatives up to its own are given up for the next one.
pub data Fallback { abandoned: Span, first_choice: List<Size> }

// Where a step begins a later member of a sequence or of alternatives, its gate reaches from the
// group's start to that member's end. Each step on one side of the gate comes before each on the
// other. Any other step's gate is empty.
pub type Gate = Span

const no_gate = Gate { start: 0, end: 0 }

pub data Span { start: Size, end: Size }

pub fn Span.has(self, index: Int) -> Bool { @start <= index < @end }

// Returns the kind of the innermost group that holds both steps. The top level is a sequence.
pub fn Plan.relation(self, one: Int, other: Int) -> Kind {
  claim if 0 <= other < @entries.size and one != other { result == @written_relation(one, other) }

  groups = @entries[one].groups
  groups.get(groups.partition_point(group => not group.steps.has(other)))?.kind else :sequence
}

pub spec fn Plan.written_relation(self, one: Int, other: Int) -> Kind {
  opaque

  nesting.relation(@shape, 0, one, other)
}

// Whether the entries from `start` on have the shape's steps, relations and fallbacks. Two steps
// that share none of their groups are in one of kind `around`, which is still being added.
pub spec fn is_flat_form(entries: [Entry], shape: Shape, start: Int, around: Kind?) -> Bool {
  opaque

  start >= 0 and entries.size == start + nesting.size(shape) and every at in start..entries.size {
    entries[at].step == nesting.step_at(shape, start, at)
      and has_relations(entries[at].groups, shape, start, at, around)
      and has_fallback(entries[at].fallback, nesting.fallback(shape, start, at))
  }
}

pub spec fn has_relations(
  groups: [Group],
  shape: Shape,
  start: Int,
  at: Int,
  around: Kind?,
) -> Bool {
  end = start + nesting.size(shape)
  (every group in groups { start <= group.steps.start <= at < group.steps.end <= end })
    and are_nested(groups)
    and every other in start..end {
      other == at
        or (innermost(groups, other) else around) == nesting.relation(shape, start, at, other)
    }
}

// Each group is inside those after it, so the ones that hold a step can be found by halving.
pub spec fn are_nested(groups: [Group]) -> Bool {
  every outer in 0..groups.size {
    every inner in 0..outer {
      groups[outer].steps.start <= groups[inner].steps.start
        and groups[inner].steps.end <= groups[outer].steps.end
    }
  }
}

pub spec fn innermost(groups: [Group], other: Int) -> Kind? {
  groups.first_where(group => group.steps.start <= other < group.steps.end)?.kind
}

pub spec fn has_fallback(fallback: Fallback?, expected: nesting.Fallback?) -> Bool {
  some(written) = expected else return fallback is none
  fallback is some(flat)
    and flat.abandoned.start == written.start
    and flat.abandoned.end == written.end
    and flat.first_choice == nesting.first_choice(written.next, written.end)
}

pub spec fn has_gates(gates: [Gate], shape: Shape, start: Int) -> Bool {
  opaque

  start >= 0 and gates.size == start + nesting.size(shape) and every at in start..gates.size {
    gates[at].start == nesting.gate(shape, start, at).start
      and gates[at].end == nesting.gate(shape, start, at).end
  }
}

pub fn flatten(top_level: Members) -> Plan {
  claim result.shape == shape_of(:group(:sequence, top_level))

  var draft = Draft {}
  first_choice = draft.add_all(:sequence, top_level)
  Draft { entries, gates, unreachable } = take draft
  Plan {
    entries,
    gates,
    first_choice,
    unreachable,
    shape: proof_only(shape_of_first(:sequence, top_level, top_level.size)),
  }
}

type Draft { entries: List<Entry> = [], gates: List<Gate> = [], unreachable: List<Step> = [] }

// Each of the `add` methods returns the new steps that run if none of them fails.
fn Draft.add(edit self, node: Node) -> List<Size> {
  proved require @gates.size == @entries.size
  claim (old @entries).is_prefix_of(@entries) and (old @gates).is_prefix_of(@gates)
  claim is_flat_form(@entries, shape_of(node), (old @entries).size, none)
  claim has_gates(@gates, shape_of(node), (old @gates).size)
  claim result == nesting.first_choice(shape_of(node), (old @entries).size)

  start = @entries.size
  match node {
    :step(step) => {
      @entries.push(Entry { step })
      @gates.push(no_gate)
      [start]
    }
    :group(kind, members) => {
      first_choice = match kind {
        :sequence | :parallel => @add_all(kind, members)
        :alternatives => @add_alternatives(members)
      }

      group = Group { kind, steps: Span { start, end: @entries.size } }
      enclose(edit @entries, group)
      first_choice
    }
  }
}

fn enclose(edit entries: List<Entry>, group: Group) {
  claim is_enclosed(old entries, entries, group)

  for edit entry in entries[group.steps.start..] { entry.groups.push(group) }
}

fn Draft.add_all(edit self, kind: Kind, members: Members) -> List<Size> {
  proved require kind != :alternatives, @gates.size == @entries.size
  spec whole = shape_of_first(kind, members, members.size)
  claim (old @entries).is_prefix_of(@entries) and (old @gates).is_prefix_of(@gates)
  claim is_flat_form(@entries, whole, (old @entries).size, kind)
  claim has_gates(@gates, whole, (old @gates).size)
  claim result == nesting.first_choice(whole, (old @entries).size)

  start = @entries.size
  var first_choice = List<Size>()
  for at, member in members {
    invariant if at > 0 { has_gates(@gates, shape_of_first(kind, members, at), start) }
    invariant if at == 0 { @entries.size == start and first_choice.size == 0 }
    invariant if at > 0 {
      is_flat_form(@entries, shape_of_first(kind, members, at), start, kind)
    }

    invariant if at > 0 {
      first_choice == nesting.first_choice(shape_of_first(kind, members, at), start)
    }

    middle = @entries.size
    first_choice.append(@add(member))
    if kind == :sequence and at > 0 { @gates[middle] = Gate { start, end: @entries.size } }
  }

  first_choice
}

fn Draft.add_alternatives(edit self, members: Members) -> List<Size> {
  proved require @gates.size == @entries.size
  spec whole = shape_of_first(:alternatives, members, members.size)
  claim (old @entries).is_prefix_of(@entries) and (old @gates).is_prefix_of(@gates)
  claim is_flat_form(@entries, whole, (old @entries).size, :alternatives)
  claim has_gates(@gates, whole, (old @gates).size)
  claim result == nesting.first_choice(whole, (old @entries).size)

  start = @entries.size
  var latest = start  // The failures of the alternatives before this one are already covered.
  first_choice = @add(members[0])
  for at in 1..members.size {
    spec so_far = shape_of_first(:alternatives, members, at)

    invariant is_flat_form(@entries, so_far, start, :alternatives)
    invariant every covered in start..latest { not @entries[covered].fails_outward() }

    abandoned = Span { start, end: @entries.size }
    proof failing_outward(@entries, so_far, start)
    if not @entries[latest..].any(entry => entry.fails_outward()) {
      @leave_out(members[at])
      continue
    }

    fallback = Fallback { abandoned, first_choice: @add(members[at]) }
    cover(edit @entries, latest, fallback)
    latest = abandoned.end
    @gates[latest] = Gate { start, end: @entries.size }
  }

  first_choice
}

fn cover(edit entries: List<Entry>, latest: Size, fallback: Fallback) {
  proved require fallback.abandoned.start <= latest <= entries.size
  proved require every at in fallback.abandoned.start..latest { not entries[at].fails_outward() }
  claim is_covered(old entries, entries, fallback)

  for edit entry in entries[latest..fallback.abandoned.end] {
    if entry.fails_outward() { entry.fallback = fallback }
  }
}

// Whether the step can fail for good, with no alternative so far to take over.
fn Entry.fails_outward(self) -> Bool { @step.can_fail_for_good() and @fallback is none }

fn Draft.leave_out(edit self, node: Node) {
  claim @entries == old @entries and @gates == old @gates

  match node {
    :step(step) => @unreachable.push(step)
    :group(_, members) => for member in members { @leave_out(member) }
  }
}
