// Each step of `flatten` keeps the entries a flat form of the nesting that it has read so far.
part of plans

spec fn is_enclosed(before: [Entry], after: [Entry], group: Group) -> Bool {
  after.size == before.size and every at in 0..before.size {
    if at < group.steps.start {
      after[at] == before[at]
    } else {
      after[at].step == before[at].step
        and after[at].fallback == before[at].fallback
        and after[at].groups == before[at].groups + [group]
    }
  }
}

spec fn is_covered(before: [Entry], after: [Entry], fallback: Fallback) -> Bool {
  after.size == before.size and every at in 0..before.size {
    if fallback.abandoned.has(at) and before[at].fails_outward() {
      after[at] == Entry { ..before[at], fallback }
    } else {
      after[at] == before[at]
    }
  }
}

proof fn opening_a_group(entries: [Entry], shape: Shape, start: Int, kind: Kind) {
  require is_flat_form(entries, shape, start, none)
  claim is_flat_form(entries, shape, start, kind)
}

proof fn closing_a_group(before: [Entry], after: [Entry], shape: Shape, group: Group) {
  require is_flat_form(before, shape, group.steps.start, group.kind)
  require is_enclosed(before, after, group), group.steps.end == before.size
  claim is_flat_form(after, shape, group.steps.start, none)
}

proof fn adding_a_member(
  before: [Entry],
  after: [Entry],
  kind: Kind,
  earlier: Shape,
  later: Shape,
  start: Int,
) {
  require kind != :alternatives, before.is_prefix_of(after)
  require is_flat_form(before, earlier, start, kind), is_flat_form(after, later, before.size, none)
  claim before.size == start + nesting.size(earlier)
  claim is_flat_form(after, :pair(kind, earlier, later), start, kind)
}

proof fn adding_an_alternative(
  before: [Entry],
  added: [Entry],
  after: [Entry],
  earlier: Shape,
  later: Shape,
  fallback: Fallback,
) {
  require before.is_prefix_of(added), is_covered(added, after, fallback)
  require is_flat_form(before, earlier, fallback.abandoned.start, :alternatives)
  require is_flat_form(added, later, before.size, none)
  require fallback.abandoned.end == before.size
  require fallback.first_choice == nesting.first_choice(later, before.size)
  claim is_flat_form(
    after,
    :pair(:alternatives, earlier, later),
    fallback.abandoned.start,
    :alternatives,
  )
}

proof fn failing_outward(entries: [Entry], shape: Shape, start: Int) {
  require is_flat_form(entries, shape, start, :alternatives)
  claim 0 <= start < entries.size
  claim nesting.can_fail(shape) == any at in start..entries.size { entries[at].fails_outward() }

  nesting.fails_by_a_step(shape, start)
}
