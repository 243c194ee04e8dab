// Refuses a workflow that could fail when it's too late to unwind it.
import ./plans { Plan }

// A plan that has passed the check. Only this module can make one.
pub type SafePlan { pub readonly plan: Plan }
  claim not has_hazard(@plan)

// The step `fallible` can fail for good, and may finish after the step `irreversible`.
pub data Hazard { fallible: Size, irreversible: Size }

pub data Refusal { hazards: List<Hazard> }

pub spec fn has_hazard(plan: Plan) -> Bool {
  any late in 0..plan.entries.size {
    any early in 0..plan.entries.size { is_hazard(plan, late, early) }
  }
}

pub spec fn is_hazard(plan: Plan, late: Int, early: Int) -> Bool {
  relation = plan.written_relation(early, late)
  plan.entries[late].step.policy != :retry
    and plan.entries[early].step.undo is none
    and ((relation == :sequence and early < late) or (relation == :parallel and early != late))
}

// A refusal names each step that's at fault, with the first irreversible step that it may follow.
pub fn accept(plan: Plan) -> SafePlan {
  claim fails == has_hazard(plan)
  claim if succeeds { result.plan == plan }

  var hazards = List<Hazard>()
  for fallible, entry in plan.entries {
    if entry.step.can_fail_for_good()
        and irreversible_before(plan, fallible) is some(irreversible) {
      hazards.push(Hazard { fallible, irreversible })
    }
  }

  if not hazards.is_empty() { fail Refusal { hazards } }
  SafePlan { plan }
}

fn irreversible_before(plan: Plan, late: Size) -> Size? {
  for early, entry in plan.entries {
    if entry.step.is_irreversible() and may_finish_after(plan, late, early) { return early }
  }

  none
}

// Whether `late` may finish after `early` has succeeded.
fn may_finish_after(plan: Plan, late: Size, early: Size) -> Bool {
  // One `late` is compared with many steps, so its groups are the ones that are in the cache.
  proof plans.relation_is_symmetric(plan, early, late)
  match plan.relation(late, early) {
    :sequence => early < late
    :parallel => early != late

    // A later alternative only starts if the earlier one fails. For that to happen after `early`
    // has succeeded, there has to be a hazard inside the earlier one, which is found by itself.
    :alternatives => false
  }
}
