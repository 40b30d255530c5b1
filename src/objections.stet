// Why a decision would be refused, in words. Each function returns none if it wouldn't be.
import time { Date }
import ../share/dates { written }
import ./state { State }
import ../share/sentences { describe, explain }
import ./conflicts { Misfit, misfits }
import ./meaning { is_one_of, is_sound, with_new_date }
import ./timeline { Amendment }

pub fn to_publishing(db: State, now: Moment, draft: Amendment) -> Text? {
  claim if db.is_valid() {
    (result is none)
      == (not db.is_settled(draft.citation.starts_on, now) and is_sound(db.listed() + [draft]))
  }

  starts_on = draft.citation.starts_on
  if db.is_settled(starts_on, now) {
    return "It's too late to start on {written(starts_on)}. The earliest start is tomorrow."
  }

  to_misfits(misfits(conflicts.steps_if_published(db.amendments(), draft)), draft)
}

pub fn to_postponing(db: State, now: Moment, amendment: Amendment, to: Date) -> Text? {
  spec moved = amendment.citation
  claim if db.is_valid() and is_one_of(amendment, db.listed()) {
    (result is none)
      == (not db.is_settled(moved.starts_on, now)
        and to > moved.starts_on
        and is_sound(with_new_date(db.listed(), moved, to)))
  }

  from = amendment.citation.starts_on
  if db.is_settled(from, now) {
    return "{amendment.citation.name()} is already in force, so it can't be postponed."
  }

  if to_new_date(from, to) is some(objection) { return objection }
  to_misfits(misfits(conflicts.steps_if_moved(db.amendments(), amendment, to)), amendment)
}

pub fn to_new_date(from: Date, to: Date) -> Text? {
  if to > from { none } else { "Choose a date after {written(from)}." }
}

fn to_misfits(found: [Misfit], subject: Amendment) -> Text? {
  claim (result is none) == found.is_empty()

  Misfit { step, mismatch } = try found.first()
  problem: Text = if step.source.reference == subject.citation.reference {
    "Instruction {step.position} wouldn't apply"
  } else {
    "That would break instruction {step.position} of {step.source.name()}"
  }

  "{problem}: {describe(step.instruction)} {explain(step.instruction, mismatch)}"
}
