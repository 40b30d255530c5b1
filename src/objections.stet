// Why a decision would be refused, in words. Each function returns none if it wouldn't be.
import ../share/sentences { describe, explain }
import ./conflicts { Fault }
import ./timeline { Amendment }

pub fn to_publishing(published: List<Amendment>, draft: Amendment) -> Text? {
  to_faults(conflicts.faults_if_published(published, draft), draft)
}

fn to_faults(faults: [Fault], subject: Amendment) -> Text? {
  claim (result is none) == faults.is_empty()

  Fault { step, mismatch, .. } = try faults.first()
  problem: Text = if step.source.reference == subject.citation.reference {
    "Instruction {step.position} wouldn't apply"
  } else {
    "That would break instruction {step.position} of {step.source.name()}"
  }

  "{problem}: {describe(step.instruction)} {explain(step.instruction, mismatch)}"
}
