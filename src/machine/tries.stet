// Counts the failed tries of each call.
part of machine

// The step has another try, or a person to go to.
fn State.survives_failure(self, plan: Plan, step: Size) -> Bool {
  written = plan.entries[step].step
  written.policy != :plain or (written.tries() is some(tries) and @counts.get(step) + 1 < tries)
}

fn State.count_answer(edit self, plan: Plan, outcome: Outcome) {
  claim every step in 0..plan.entries.size {
    @counts.get(step)
      == if outcome == :failed(step) and @statuses[step] == :idle {
        0
      } else {
        rules.count_after(plan, old self, outcome, step)
      }
  }

  match outcome {
    :succeeded(step) | :dropped(step) | :undone(step) => @counts.set(step, 0)
    // The step won't be tried again, and storing a count just to forget it would slow most tables.
    :failed(step) if @statuses[step] == :idle => @counts.set(step, 0)
    :failed(step) => @count_failure(step, plan.entries[step].step.tries())
    :undo_failed(step) => @count_failure(step, plan.entries[step].step.undo_tries)
    :cancel => {}
  }
}

// A failure after the last try is a person handing the call back, which gives it fresh tries.
fn State.count_failure(edit self, step: Size, tries: Tries?) {
  some(limit) = tries else return
  count = @counts.get(step)
  @counts.set(step, if count < limit { count + 1 } else { 0 })
}

// A step that has failed for good or been given up loses its count, so that states with the same
// future are equal. A full count stays while it shows that a person has the step.
fn State.forget_counts(edit self, plan: Plan) {
  proved require @statuses.size == plan.entries.size, @counts.is_within(plan.entries.size)
  claim @counts.is_within(plan.entries.size)
  claim never panics
  claim every step in 0..plan.entries.size {
    @counts.get(step) == rules.count_kept(plan, self, step, (old @counts).get(step))
  }

  @counts.retain((step, count) => match @statuses[step] {
    :due | :running | :owed | :undoing => true
    :draining => plan.entries[step].step.tries() == count
    :idle | :completed => false
  })
}
