// Facts about every shape, each by induction.
part of nesting

// A shape can fail exactly when one of its steps can, with no alternative to fall back on.
pub proof fn fails_by_a_step(shape: Shape, start: Int) {
  claim can_fail(shape) == any index in start..start + size(shape) {
    step_at(shape, start, index).policy != :retry and fallback(shape, start, index) is none
  }

  if shape is :pair(_, earlier, later) {
    fails_by_a_step(earlier, start)
    fails_by_a_step(later, start + size(earlier))
  }
}

pub proof fn relation_is_symmetric(shape: Shape, start: Int, one: Int, other: Int) {
  claim relation(shape, start, one, other) == relation(shape, start, other, one)
}

// The group that parts the first of three steps from the last also parts one of them from the
// second.
pub proof fn groups_nest(shape: Shape, start: Int, first: Int, second: Int, third: Int) {
  require start <= first < second < third < start + size(shape)

  claim relation(shape, start, first, third) == relation(shape, start, first, second)
    or relation(shape, start, first, third) == relation(shape, start, second, third)

  if shape is :pair(_, earlier, later) {
    middle = start + size(earlier)
    if third < middle { groups_nest(earlier, start, first, second, third) }
    if first >= middle { groups_nest(later, middle, first, second, third) }
  }
}

// No step on one side of a gate is parallel with one on the other.
pub proof fn gate_orders_its_sides(shape: Shape, start: Int, at: Int) {
  require start <= at < start + size(shape)

  spec span = gate(shape, start, at)
  claim span == Gate {} or start <= span.start < at < span.end <= start + size(shape)
  claim every one in span.start..at {
    every other in at..span.end { relation(shape, start, one, other) != :parallel }
  }

  if shape is :pair(_, earlier, later) {
    middle = start + size(earlier)
    if at < middle { gate_orders_its_sides(earlier, start, at) }
    if at > middle { gate_orders_its_sides(later, middle, at) }
  }
}

// Two steps that aren't parallel are on the two sides of a gate.
pub proof fn order_has_a_gate(shape: Shape, start: Int, one: Int, other: Int) {
  require start <= one < other < start + size(shape)

  claim relation(shape, start, one, other) == :parallel or any at in one + 1..other + 1 {
    gate(shape, start, at).start <= one and other < gate(shape, start, at).end
  }

  if shape is :pair(kind, earlier, later) {
    middle = start + size(earlier)
    if other < middle {
      order_has_a_gate(earlier, start, one, other)
    } else if one >= middle {
      order_has_a_gate(later, middle, one, other)
    } else {
      prove kind == :parallel or gate(shape, start, middle).start == start
    }
  }
}

// The first choice is in order, and has just those steps that aren't in a later alternative.
pub proof fn first_choice_is_one_path(shape: Shape, start: Int) {
  spec chosen = first_choice(shape, start)
  claim chosen.size > 0 and chosen[0] == start
  claim every step in chosen { start <= step < start + size(shape) }
  claim every at in 0..chosen.size {
    every next in at + 1..chosen.size { chosen[at] < chosen[next] }
  }

  claim every step in chosen {
    every before in start..step { relation(shape, start, before, step) != :alternatives }
  }

  claim every step in start..start + size(shape) {
    chosen.has(step) or any other in chosen {
      other < step and relation(shape, start, other, step) == :alternatives
    }
  }

  if shape is :pair(_, earlier, later) {
    first_choice_is_one_path(earlier, start)
    first_choice_is_one_path(later, start + size(earlier))
  }
}

// What's given up and what takes over are neighboring alternatives, and every other step is related
// to all of them alike.
pub proof fn fallback_is_between_neighbors(shape: Shape, start: Int, failed: Int, to: Fallback) {
  require start <= failed < start + size(shape), fallback(shape, start, failed) == to

  spec next_end = to.end + size(to.next)
  claim start <= to.start <= failed < to.end and next_end <= start + size(shape)
  claim every later in failed + 1..to.end { relation(shape, start, failed, later) != :alternatives }
  claim every inside in to.start..next_end {
    every outside in start..to.start {
      relation(shape, start, outside, inside) == relation(shape, start, outside, failed)
    }
  }

  claim every inside in to.start..next_end {
    every outside in next_end..start + size(shape) {
      relation(shape, start, inside, outside) == relation(shape, start, failed, outside)
    }
  }

  claim every one in to.start..to.end {
    every other in to.end..next_end { relation(shape, start, one, other) == :alternatives }
  }

  claim every one in to.end..next_end {
    every other in to.end..next_end {
      relation(shape, start, one, other) == relation(to.next, to.end, one, other)
    }
  }

  if shape is :pair(_, earlier, later) {
    middle = start + size(earlier)
    if failed >= middle {
      fallback_is_between_neighbors(later, middle, failed, to)
    } else if fallback(earlier, start, failed) is not none {
      fallback_is_between_neighbors(earlier, start, failed, to)
    } else {
      no_fallback_means_no_alternative(earlier, start, failed)
    }
  }
}

pub proof fn no_fallback_means_no_alternative(shape: Shape, start: Int, failed: Int) {
  require start <= failed < start + size(shape)
  require fallback(shape, start, failed) is none, step_at(shape, start, failed).policy != :retry

  claim every later in failed + 1..start + size(shape) {
    relation(shape, start, failed, later) != :alternatives
  }

  if shape is :pair(_, earlier, later) {
    middle = start + size(earlier)
    if failed >= middle {
      no_fallback_means_no_alternative(later, middle, failed)
    } else {
      no_fallback_means_no_alternative(earlier, start, failed)
    }
  }
}

// A step is done exactly when no alternative to it is.
pub spec fn is_one_path(shape: Shape, start: Int, is_done: [Bool]) -> Bool {
  end = start + size(shape)
  0 <= start and end <= is_done.size and every step in start..end {
    is_done[step] != any other in start..end {
      is_done[other] and other != step and relation(shape, start, step, other) == :alternatives
    }
  }
}

pub proof fn one_path_is_carried_out(shape: Shape, start: Int, is_done: [Bool]) {
  require is_one_path(shape, start, is_done)

  claim is_carried_out(shape, start, is_done)

  if shape is :pair(kind, earlier, later) {
    middle = start + size(earlier)
    if kind != :alternatives {
      one_path_is_carried_out(earlier, start, is_done)
      one_path_is_carried_out(later, middle, is_done)
    } else if is_untouched(later, middle, is_done) {
      one_path_is_carried_out(earlier, start, is_done)
    } else {
      one_path_is_carried_out(later, middle, is_done)
    }
  }
}
