// Which calls a person has, and which of them can be dropped or have to be recalled. None of this
// is stored, since it can be read from the statuses and the counts.
part of machine

// A person has a call that's in flight although all of its tries have failed.
pub fn State.is_with_person(self, plan: Plan, step: Size) -> Bool {
  claim result == rules.is_with_person(plan, self, step)

  match @statuses[step] {
    :running | :draining => plan.entries[step].step.tries() == @counts.get(step)
    :undoing => plan.entries[step].step.undo_tries == @counts.get(step)
    :idle | :due | :completed | :owed => false
  }
}

fn State.can_drop(self, plan: Plan, step: Size) -> Bool {
  claim result == rules.can_be_dropped(plan, self, step)

  @statuses[step] is :running | :draining
    and plan.entries[step].step.policy == :escalate
    and @is_with_person(plan, step)
}

// The steps to recall on going from this state to the next, in the order that they're written. Like
// a hand over, a recall can be read from the states, so a table needs no room for it in every row.
pub fn State.recalls(self, plan: Plan, next: State) -> List<Size> {
  claim every step: Size {
    result.has(step) == rules.is_recalled(plan, self, next, step)
  }

  claim plans.is_rising(result)

  // The next state is seldom in the cache, so it's only read for a step that could be recalled.
  @counts.steps().filter(step => {
    @statuses[step] == :running
      and @is_with_person(plan, step)
      and not @is_unwanted(plan, step)
      and next.is_unwanted(plan, step)
  })
}

// A person has the step, and it has been given up or is keeping a cancel pending.
fn State.is_unwanted(self, plan: Plan, step: Size) -> Bool {
  claim result == rules.is_unwanted(plan, self, step)

  @is_with_person(plan, step) and match @statuses[step] {
    :draining => true
    :running => @phase == :cancel_pending and plan.entries[step].step.is_irreversible()
    :idle | :due | :completed | :owed | :undoing => false
  }
}
