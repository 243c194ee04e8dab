// The wording of what the command prints.
import ./plans { Plan }
import ./safety { Hazard }
import ./workflow { Step }

pub fn unreachable(step: Step) -> Text {
  "{step.line}: warning: {step.name} never runs, since an earlier alternative can't fail"
}

pub fn hazard(plan: Plan, found: Hazard) -> Text {
  late = plan.entries[found.fallible].step
  early = plan.entries[found.irreversible].step
  "{late.line}: refused: {late.name} can fail for good, "
    + "and may finish after the irreversible {early.name} (line {early.line})"
}
