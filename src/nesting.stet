// What the nesting that the author wrote means. This is only used in claims, where it's the
// standard that a flat plan is held to.
part proofs/shapes

import ./workflow { Kind, Node, Step }

// A workflow without the alternatives that can never be tried. A group is read as a pair of its
// earlier members and its last one. Its steps are numbered from `start`, in the order written.
pub spec type Shape = step(Step) | pair(Kind, Shape, Shape)

pub spec fn shape_of(node: Node) -> Shape {
  match node {
    :step(step) => :step(step)
    :group(kind, members) => shape_of_first(kind, members, members.size)
  }
}

// The shape of a group's first `count` members.
pub spec fn shape_of_first(kind: Kind, members: [Node], count: Int) -> Shape {
  require 1 <= count <= members.size

  if count == 1 { return shape_of(members[0]) }
  earlier = shape_of_first(kind, members, count - 1)
  if kind == :alternatives and not can_fail(earlier) { return earlier }
  :pair(kind, earlier, shape_of(members[count - 1]))
}

// An alternative is only there if those before it can fail, so it's the last one that decides.
pub spec fn can_fail(shape: Shape) -> Bool {
  match shape {
    :step(step) => step.policy != :retry
    :pair(:alternatives, _, later) => can_fail(later)
    :pair(_, earlier, later) => can_fail(earlier) or can_fail(later)
  }
}

pub spec fn size(shape: Shape) -> Int {
  claim result >= 1

  match shape {
    :step(_) => 1
    :pair(_, earlier, later) => size(earlier) + size(later)
  }
}

pub spec fn step_at(shape: Shape, start: Int, index: Int) -> Step {
  match shape {
    :step(step) => step
    :pair(_, earlier, later) => {
      middle = start + size(earlier)
      if index < middle { step_at(earlier, start, index) } else { step_at(later, middle, index) }
    }
  }
}

// The kind of the group in which two different steps are in different members.
pub spec fn relation(shape: Shape, start: Int, one: Int, other: Int) -> Kind {
  :pair(kind, earlier, later) = shape else return :sequence
  middle = start + size(earlier)
  if one < middle and other < middle { return relation(earlier, start, one, other) }
  if one >= middle and other >= middle { return relation(later, middle, one, other) }
  kind
}

pub spec data Gate { start: Int = 0, end: Int = 0 }

// The steps of the pair whose later part begins at a step, unless that pair is parallel.
pub spec fn gate(shape: Shape, start: Int, at: Int) -> Gate {
  claim if at == start { result == Gate {} }

  :pair(kind, earlier, later) = shape else return Gate {}
  middle = start + size(earlier)
  if at < middle { return gate(earlier, start, at) }
  if at > middle { return gate(later, middle, at) }
  if kind == :parallel { Gate {} } else { Gate { start, end: middle + size(later) } }
}

// The steps that run if none of them fails.
pub spec fn first_choice(shape: Shape, start: Int) -> [Int] {
  match shape {
    :step(_) => [start]
    :pair(:alternatives, earlier, _) => first_choice(earlier, start)
    :pair(_, earlier, later) =>
      first_choice(earlier, start) + first_choice(later, start + size(earlier))
  }
}

// The steps in `start..end` are given up for the alternative that comes next.
pub spec data Fallback { start: Int, end: Int, next: Shape }

// A step that fails for good falls back on the nearest alternative that's left, if there is one.
pub spec fn fallback(shape: Shape, start: Int, failed: Int) -> Fallback? {
  :pair(kind, earlier, later) = shape else return none
  middle = start + size(earlier)
  if failed >= middle { return fallback(later, middle, failed) }
  if fallback(earlier, start, failed) is some(nearer) { return nearer }
  if kind != :alternatives or step_at(earlier, start, failed).policy == :retry { return none }
  Fallback { start, end: middle, next: later }
}

// Whether just the steps of one path are done: every member of a sequence or a parallel group, and
// one member of a group of alternatives, with nothing of the others.
pub spec fn is_carried_out(shape: Shape, start: Int, is_done: [Bool]) -> Bool {
  :pair(kind, earlier, later) = shape else return is_done.get(start) == true
  middle = start + size(earlier)
  if kind != :alternatives {
    return is_carried_out(earlier, start, is_done) and is_carried_out(later, middle, is_done)
  }

  (is_carried_out(earlier, start, is_done) and is_untouched(later, middle, is_done))
    or (is_untouched(earlier, start, is_done) and is_carried_out(later, middle, is_done))
}

pub spec fn is_untouched(shape: Shape, start: Int, is_done: [Bool]) -> Bool {
  every step in start..start + size(shape) { is_done.get(step) == false }
}
