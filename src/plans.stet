// A workflow as a flat list of steps, numbered in the order that they're written. All that the rest
// of the compiler needs of the nesting is how two steps are related, and what a failure gives up.
part proofs/flattening, proofs/layout

import ./nesting { Shape, shape_of, shape_of_first }
import ./workflow { Kind, Members, Node, Step }

pub type Plan {
  pub readonly entries: List<Entry>,
  pub readonly first_choice: List<Size>,  // These steps run if nothing fails.
  pub readonly unreachable: List<Step>,   // These can never run, so they have no entries.
  pub readonly shape: ProofOnly<Shape>,   // This is the nesting that it was made from.
}
  claim is_flat_form(@entries, @shape, 0, :sequence)
  claim @first_choice == nesting.first_choice(@shape, 0)

pub data Entry {
  step: Step,
  groups: List<Group> = [],    // The groups around the step, from the innermost out.
  fallback: Fallback? = none,  // If there's none, the step's failure is the workflow's.
}

pub data Group { kind: Kind, steps: Span }

// When a step fails for good, the alternatives up to its own are given up for the next one.
pub data Fallback { abandoned: Span, first_choice: List<Size> }

pub data Span { start: Size, end: Size }

pub fn Span.has(self, index: Int) -> Bool { @start <= index < @end }

// Returns the kind of the innermost group that holds both steps. The top level is a sequence.
pub fn Plan.relation(self, one: Int, other: Int) -> Kind {
  claim if 0 <= other < @entries.size and one != other { result == @written_relation(one, other) }

  @entries[one].groups.first_where(group => group.steps.has(other))?.kind else :sequence
}

pub spec fn Plan.written_relation(self, one: Int, other: Int) -> Kind {
  opaque

  nesting.relation(@shape, 0, one, other)
}

// Whether the entries from `start` on have the shape's steps, relations and fallbacks. Two steps
// that share none of their groups are in one of kind `around`, which is still being added.
pub spec fn is_flat_form(entries: [Entry], shape: Shape, start: Int, around: Kind?) -> Bool {
  opaque

  start >= 0 and entries.size == start + nesting.size(shape) and every at in start..entries.size {
    entries[at].step == nesting.step_at(shape, start, at)
      and has_relations(entries[at].groups, shape, start, at, around)
      and has_fallback(entries[at].fallback, nesting.handover(shape, start, at))
  }
}

pub spec fn has_relations(
  groups: [Group],
  shape: Shape,
  start: Int,
  at: Int,
  around: Kind?,
) -> Bool {
  end = start + nesting.size(shape)
  (every group in groups { start <= group.steps.start <= at < group.steps.end <= end })
    and every other in start..end {
      other == at
        or (innermost(groups, other) else around) == nesting.relation(shape, start, at, other)
    }
}

pub spec fn innermost(groups: [Group], other: Int) -> Kind? {
  groups.first_where(group => group.steps.start <= other < group.steps.end)?.kind
}

pub spec fn has_fallback(fallback: Fallback?, handover: nesting.Handover?) -> Bool {
  some(written) = handover else return fallback is none
  fallback is some(flat)
    and flat.abandoned.start == written.start
    and flat.abandoned.end == written.end
    and flat.first_choice == nesting.first_choice(written.next, written.end)
}

pub fn flatten(top_level: Members) -> Plan {
  claim result.shape == shape_of(:group(:sequence, top_level))

  var draft = Draft {}
  first_choice = draft.add_all(proof_only(:sequence), top_level)
  Draft { entries, unreachable } = take draft
  Plan {
    entries,
    first_choice,
    unreachable,
    shape: proof_only(shape_of_first(:sequence, top_level, top_level.size)),
  }
}

type Draft { entries: List<Entry> = [], unreachable: List<Step> = [] }

// Each of the `add` methods returns the new steps that run if none of them fails.
fn Draft.add(edit self, node: Node) -> List<Size> {
  claim (old @entries).is_prefix_of(@entries)
  claim is_flat_form(@entries, shape_of(node), (old @entries).size, none)
  claim result == nesting.first_choice(shape_of(node), (old @entries).size)

  start = @entries.size
  match node {
    :step(step) => {
      @entries.push(Entry { step })
      [start]
    }
    :group(kind, members) => {
      first_choice = match kind {
        :sequence | :parallel => @add_all(proof_only(kind), members)
        :alternatives => @add_alternatives(members)
      }

      group = Group { kind, steps: Span { start, end: @entries.size } }
      enclose(edit @entries, group)
      first_choice
    }
  }
}

fn enclose(edit entries: List<Entry>, group: Group) {
  claim is_enclosed(old entries, entries, group)

  for edit entry in entries[group.steps.start..] { entry.groups.push(group) }
}

fn Draft.add_all(edit self, kind: ProofOnly<Kind>, members: Members) -> List<Size> {
  proved require kind != :alternatives
  spec start = (old @entries).size
  claim (old @entries).is_prefix_of(@entries)
  claim is_flat_form(@entries, shape_of_first(kind, members, members.size), start, kind)
  claim result == nesting.first_choice(shape_of_first(kind, members, members.size), start)

  var first_choice = List<Size>()
  for at, member in members {
    invariant if at == 0 { @entries.size == start and first_choice.size == 0 }
    invariant if at > 0 {
      is_flat_form(@entries, shape_of_first(kind, members, at), start, kind)
    }

    invariant if at > 0 {
      first_choice == nesting.first_choice(shape_of_first(kind, members, at), start)
    }

    first_choice.append(@add(member))
  }

  first_choice
}

fn Draft.add_alternatives(edit self, members: Members) -> List<Size> {
  spec whole = shape_of_first(:alternatives, members, members.size)
  claim (old @entries).is_prefix_of(@entries)
  claim is_flat_form(@entries, whole, (old @entries).size, :alternatives)
  claim result == nesting.first_choice(whole, (old @entries).size)

  start = @entries.size
  var latest = start  // The failures of the alternatives before this one are already covered.
  first_choice = @add(members[0])
  for at in 1..members.size {
    spec so_far = shape_of_first(:alternatives, members, at)

    invariant is_flat_form(@entries, so_far, start, :alternatives)
    invariant every covered in start..latest { not @entries[covered].fails_outward() }

    abandoned = Span { start, end: @entries.size }
    proof failing_outward(@entries, so_far, start)
    if not @entries[latest..].any(entry => entry.fails_outward()) {
      @leave_out(members[at])
      continue
    }

    fallback = Fallback { abandoned, first_choice: @add(members[at]) }
    cover(edit @entries, latest, fallback)
    latest = abandoned.end
  }

  first_choice
}

fn cover(edit entries: List<Entry>, latest: Size, fallback: Fallback) {
  proved require fallback.abandoned.start <= latest <= entries.size
  proved require every at in fallback.abandoned.start..latest { not entries[at].fails_outward() }
  claim is_covered(old entries, entries, fallback)

  for edit entry in entries[latest..fallback.abandoned.end] {
    if entry.fails_outward() { entry.fallback = fallback }
  }
}

// Whether the step can fail for good, with no alternative so far to take over.
fn Entry.fails_outward(self) -> Bool { @step.can_fail_for_good() and @fallback is none }

fn Draft.leave_out(edit self, node: Node) {
  claim @entries == old @entries

  match node {
    :step(step) => @unreachable.push(step)
    :group(_, members) => for member in members { @leave_out(member) }
  }
}
