// A legal officer's moving an amendment to a later date.
import calls { Seen }
import time { Date }
import server/backend { Now, Tx, User }
import ../share/dates { StartDate }
import ./access
import ./conflicts { Fault }
import ./deciding
import ./drafts { Version }
import ./objections
import ./proofs/rows
import ./records { Postponement, Reason }
import ./state { State, stamp }

// When a published amendment starts, as the officer saw it.
pub data Schedule { number: Int, starts_on: Date }

pub data Preview { objection: Text?, faults: List<Fault> }

export query preview(user: User, db: State, now: Now, number: Int, to: Date) -> Preview {
  access.permit(user.role, :decide)
  amendment = access.amendment(db, user.role, number).amendment()
  objection = objections.to_postponing(db, now, amendment, to)
  if to <= amendment.citation.starts_on { return Preview { objection, faults: [] } }
  Preview { objection, faults: conflicts.faults_if_moved(db.amendments(), amendment, to) }
}

export mutation postpone(
  edit db: State,
  edit tx: Tx,
  seen: Seen<Schedule>,
  to: StartDate,
  reason: Reason,
) {
  claim if succeeds and (old db).is_valid() { db.is_valid() }

  access.permit(tx.role, :decide)
  number = seen.value.number
  var row = access.amendment(db, tx.role, number)
  spec was = row
  proof if db.is_valid() { rows.citations_are_distinct(db, number, was) }
  from = row.details.starts_on
  seen.check_unchanged(Schedule { number, starts_on: from })
  if objections.to_postponing(db, tx.now, row.amendment(), to) is some(objection) {
    fail calls.invalid(objection)
  }

  row.details.starts_on = to
  row.postponements.push(Postponement { from, to, reason, stamp: stamp(tx) })
  spec moved = row
  db.published.put(number, row)
  proof if (old db).is_valid() { rows.postponing(old db, db, was, moved) }
}

// A draft can't break anything until it's published, so any later date will do.
export mutation postpone_draft(
  edit db: State,
  edit tx: Tx,
  seen: Seen<Version>,
  to: StartDate,
  reason: Reason,
) {
  var draft = deciding.submitted(db, tx, seen)
  if objections.to_new_date(draft.details.starts_on, to) is some(objection) {
    fail calls.invalid(objection)
  }

  draft.details.starts_on = to
  db.save_draft(tx, draft, :postponed(to, reason))
}
