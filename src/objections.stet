// Why a decision would be refused, in words. Each function returns none if it wouldn't be.
import time { Date }
import ../share/dates { written }
import ../share/book_limit { size_limit }
import ./state { State }
import ../share/sentences { describe, explain }
import ./book_size { size_after }
import ./conflicts { Report }
import ./meaning { have_distinct_originals, is_one_of, is_sound, with_new_date, without }
import ./proposals
import ./records { Published }
import ./replay { Misfit, misfits }
import ./timeline { Amendment, Citation }

// What an officer is shown before postponing or withdrawing an amendment.
pub data Preview { objection: Text?, faults: Report }

pub fn to_publishing(db: State, now: Moment, drafts: [Amendment]) -> Text? {
  claim if db.is_valid() { (result is none) == db.allows(drafts, now) }
  claim if result is none {
    (every draft in drafts { db.is_in_time(draft, now) }) and have_distinct_originals(drafts)
  }

  for at, draft in drafts {
    invariant every earlier in drafts[..at] { db.is_in_time(earlier, now) }
    invariant have_distinct_originals(drafts[..at])

    if to_timing(db, now, draft) is some(objection) {
      return if drafts.size == 1 {
        objection
      } else {
        "“{draft.citation.title}” can't be published. {objection}"
      }
    }

    if draft.corrects is some(number) and drafts[..at].any(it => it.corrects == number) {
      return "Two of these correct Amendment No. {number}, and only one can be published."
    }
  }

  size = size_after(db.load_standing(), drafts)
  if size > size_limit {
    return "That would bring the amendments that stand to {size.with_commas()} characters, which is over the limit of {size_limit.with_commas()} that keeps the rulebook readable."
  }

  subject = if drafts.size == 1 { some(drafts[0].citation) } else { none }
  to_misfits(misfits(proposals.steps_if_published(db.load_standing(), drafts)), subject)
}

fn to_timing(db: State, now: Moment, draft: Amendment) -> Text? {
  claim (result is none) == db.is_in_time(draft, now)

  if draft.corrects is some(number) {
    objection = db.read_original(number, row => to_changing(db, now, row, "corrected"))
    if objection is not none { return objection }
  }

  starts_on = draft.citation.starts_on
  if not db.is_settled(starts_on, now) { return none }
  "It's too late to start on {written(starts_on)}. The earliest start is tomorrow."
}

pub fn to_postponing(db: State, now: Moment, row: Published, to: Date) -> Text? {
  spec moved = row.citation()
  claim if db.is_valid() and is_one_of(row.amendment(), db.standing()) {
    (result is none)
      == (db.is_pending(row, now)
        and to > moved.starts_on
        and is_sound(with_new_date(db.standing(), moved, to)))
  }

  if to_changing(db, now, row, "postponed") is some(objection) { return objection }
  if to_new_date(row.details.starts_on, to) is some(objection) { return objection }
  amendment = row.amendment()
  to_misfits(
    misfits(proposals.steps_if_postponed(db.load_standing(), amendment, to)),
    amendment.citation,
  )
}

pub fn to_withdrawing(db: State, now: Moment, row: Published) -> Text? {
  claim if db.is_valid() {
    (result is none) == (db.is_pending(row, now) and is_sound(without(db.standing(), [row.number])))
  }

  if to_changing(db, now, row, "withdrawn") is some(objection) { return objection }
  to_misfits(misfits(proposals.steps_if_withdrawn(db.load_standing(), row.number)), row.citation())
}

pub fn to_changing(db: State, now: Moment, row: Published, changed: Str) -> Text? {
  claim (result is none) == db.is_pending(row, now)

  if db.is_pending(row, now) { return none }
  name = row.citation().name()
  if row.withdrawal is not none { return "{name} has been withdrawn, and that's final." }
  "{name} is already in force, so it can't be {changed}."
}

pub fn to_new_date(from: Date, to: Date) -> Text? {
  if to > from { none } else { "Choose a date after {written(from)}." }
}

fn to_misfits(found: [Misfit], subject: Citation?) -> Text? {
  claim (result is none) == found.is_empty()

  Misfit { step, mismatch } = try found.first()
  problem: Text = if step.source.reference == subject?.reference {
    "Instruction {step.position} wouldn't apply"
  } else if step.source.reference is :draft(_) {
    "Instruction {step.position} of {step.source.name()} wouldn't apply"
  } else {
    "That would break instruction {step.position} of {step.source.name()}"
  }

  "{problem}: {describe(step.instruction)} {explain(step.instruction, mismatch)}"
}
