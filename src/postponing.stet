// A legal officer's moving an amendment to a later date.
import calls { Seen }
import time { Date }
import server/backend { Now, Tx, User }
import ../share/dates { StartDate, day_in_tokyo }
import ./access
import ./amendments { Schedule }
import ./conflicts { Report, Suspect }
import ./deciding
import ./drafts { Version }
import ./meaning { agree_until, is_sound, with_new_date }
import ./objections { Preview }
import ./proofs/decisions
import ./proofs/rows
import ./proposals
import ./records { Postponement, Reason }
import ./replay
import ./roles { Role }
import ./state { State, stamp }

export query preview(user: User, db: State, now: Now, number: Int, to: Date) -> Preview {
  access.permit(user.role, :decide)
  row = access.amendment(db, user.role, number)
  objection = objections.to_postponing(db, now, row, to)
  if to <= row.details.starts_on or row.withdrawal is not none {
    return Preview { objection, faults: Report {} }
  }

  amendment = row.amendment()
  steps = proposals.steps_if_postponed(access.standing(db, user.role), amendment, to)
  faults = conflicts.report(replay.misfits(steps), steps, [Suspect.of_published(row.citation())])
  Preview { objection, faults }
}

export mutation postpone(
  edit db: State,
  edit tx: Tx,
  seen: Seen<Schedule>,
  to: StartDate,
  reason: Reason,
) {
  spec before = old db
  spec found = before.published.row(seen.value.number)
  claim if succeeds and before.is_valid() { db.is_valid() }

  claim if succeeds and before.is_valid() and before.is_open {
    agree_until(db.standing(), before.standing(), day_in_tokyo((old tx).now))
  }

  // It's refused for these reasons, and for no other.
  claim if before.is_valid() {
    succeeds
      == ((old tx).role == Role.legal_officer.rank()
        and found is some(row)
        and row.withdrawal is none
        and row.details.starts_on == seen.value.starts_on
        and to > row.details.starts_on
        and (not before.is_open or row.details.starts_on > day_in_tokyo((old tx).now))
        and is_sound(with_new_date(before.standing(), row.citation(), to)))
  }

  claim if succeeds {
    db.published.row(seen.value.number) is some(row)
      and row.details.starts_on == to
      and row.postponements.last()?.reason == reason
      and db.published.differs_only_at(before.published, seen.value.number)
  }

  access.permit(tx.role, :decide)
  number = seen.value.number
  var row = access.amendment(db, tx.role, number)
  spec was = row
  proof if db.is_valid() { rows.citations_are_distinct(db, number, was) }
  from = row.details.starts_on
  seen.check_unchanged(Schedule { number, starts_on: from })
  if objections.to_postponing(db, tx.now, row, to) is some(objection) {
    fail calls.invalid(objection)
  }

  row.details.starts_on = to
  row.postponements.push(Postponement { from, to, reason, stamp: stamp(tx) })
  spec moved = row
  db.published.put(number, row)
  proof if before.is_valid() {
    rows.postponing(before, db, was, moved)
    if db.is_open {
      decisions.postponing_keeps_the_past(
        before.standing(),
        was.citation(),
        to,
        day_in_tokyo(tx.now),
      )
    }
  }
}

// A draft can't break anything until it's published, so any later date will do.
export mutation postpone_draft(
  edit db: State,
  edit tx: Tx,
  seen: Seen<Version>,
  to: StartDate,
  reason: Reason,
) {
  var draft = deciding.submitted(db, tx, seen)
  if objections.to_new_date(draft.details.starts_on, to) is some(objection) {
    fail calls.invalid(objection)
  }

  draft.details.starts_on = to
  db.save_draft(tx, draft, :postponed(to, reason))
}
