// Why a decision would be refused, in words. Each function returns none if it wouldn't be.
import ../share/dates { written }
import ./state { State }
import ../share/sentences { describe, explain }
import ./conflicts { Fault }
import ./timeline { Amendment }

pub fn to_publishing(db: State, now: Moment, draft: Amendment) -> Text? {
  starts_on = draft.citation.starts_on
  if db.is_settled(starts_on, now) {
    return "It's too late to start on {written(starts_on)}. The earliest start is tomorrow."
  }

  to_faults(conflicts.faults_if_published(db.amendments(), draft), draft)
}

fn to_faults(faults: [Fault], subject: Amendment) -> Text? {
  claim (result is none) == faults.is_empty()

  Fault { step, mismatch, .. } = try faults.first()
  problem: Text = if step.source.reference == subject.citation.reference {
    "Instruction {step.position} wouldn't apply"
  } else {
    "That would break instruction {step.position} of {step.source.name()}"
  }

  "{problem}: {describe(step.instruction)} {explain(step.instruction, mismatch)}"
}
