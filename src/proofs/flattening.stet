// Each step of `flatten` keeps the entries a flat form of the nesting that it has read so far.
part of plans

spec fn is_enclosed(before: [Entry], after: [Entry], group: Group) -> Bool {
  after.size == before.size and every at in 0..before.size {
    if at < group.steps.start {
      after[at] == before[at]
    } else {
      after[at].step == before[at].step
        and after[at].fallback == before[at].fallback
        and after[at].groups == before[at].groups + [group]
    }
  }
}

spec fn is_covered(before: [Entry], after: [Entry], fallback: Fallback) -> Bool {
  after.size == before.size and every at in 0..before.size {
    if fallback.abandoned.has(at) and before[at].fails_outward() {
      after[at] == Entry { ..before[at], fallback }
    } else {
      after[at] == before[at]
    }
  }
}

proof fn failing_outward(entries: [Entry], shape: Shape, start: Int) {
  require is_flat_form(entries, shape, start, :alternatives)
  claim 0 <= start < entries.size
  claim nesting.can_fail(shape) == any at in start..entries.size { entries[at].fails_outward() }

  nesting.fails_by_a_step(shape, start)
}
