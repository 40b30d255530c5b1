// Withdrawing an amendment that's still pending.
import calls { Seen }
import server/backend { Now, Tx, User }
import ../share/dates { day_in_tokyo }
import ./access
import ./amendments { Schedule }
import ./conflicts { Report, Suspect }
import ./meaning { agree_until, is_sound, without }
import ./objections { Preview }
import ./proofs/decisions
import ./proofs/rows
import ./proposals
import ./records { Published, Reason, Withdrawal }
import ./replay
import ./roles { Role }
import ./state { State, stamp }

export query preview(user: User, db: State, now: Now, number: Int) -> Preview {
  access.permit(user.role, :decide)
  row = access.amendment(db, user.role, number)
  objection = objections.to_withdrawing(db, now, row)
  if not db.is_pending(row, now) { return Preview { objection, faults: Report {} } }
  steps = proposals.steps_if_withdrawn(access.standing(db, user.role), number)
  faults = conflicts.report(replay.misfits(steps), steps, [Suspect.of_published(row.citation())])
  Preview { objection, faults }
}

export mutation withdraw(edit db: State, edit tx: Tx, seen: Seen<Schedule>, reason: Reason) {
  spec before = old db
  spec found = before.published.row(seen.value.number)
  claim if succeeds and before.is_valid() { db.is_valid() }

  claim if succeeds and before.is_valid() and before.is_open {
    agree_until(db.standing(), before.standing(), day_in_tokyo((old tx).now))
  }

  // It's refused for these reasons, and for no other.
  claim if before.is_valid() {
    succeeds
      == ((old tx).role == Role.legal_officer.rank()
        and found is some(row)
        and row.withdrawal is none
        and row.details.starts_on == seen.value.starts_on
        and (not before.is_open or row.details.starts_on > day_in_tokyo((old tx).now))
        and is_sound(without(before.standing(), [seen.value.number])))
  }

  claim if succeeds {
    db.published.row(seen.value.number)?.withdrawal?.grounds == some(:reason(reason))
      and db.published.differs_only_at(before.published, seen.value.number)
  }

  access.permit(tx.role, :decide)
  number = seen.value.number
  row = access.amendment(db, tx.role, number)
  seen.check_unchanged(Schedule { number, starts_on: row.details.starts_on })
  if objections.to_withdrawing(db, tx.now, row) is some(objection) { fail calls.invalid(objection) }
  save_withdrawal(edit db, number, Withdrawal { grounds: :reason(reason), stamp: stamp(tx) })
  proof if before.is_valid() and before.is_open {
    rows.standing_are_rows(before)
    decisions.deciding_keeps_the_past(before.standing(), [number], [], day_in_tokyo(tx.now))
  }
}

// Publishing a correction calls this too. The caller has to check that it's allowed.
pub fn save_withdrawal(edit db: State, number: Int, withdrawal: Withdrawal) {
  spec before = old db
  claim identical(db, State { ..before, published: db.published })
  claim db.published.differs_only_at(before.published, number)
  claim before.published.row(number) is some(was)
    and identical(db.published.row(number), some(Published { ..was, withdrawal }))
  claim if before.is_numbered() {
    db.is_numbered() and identical(db.standing(), without(before.standing(), [number]))
  }

  var row = db.published.get(number) else panic("nothing leaves the record")
  spec was = row
  row.withdrawal = withdrawal
  spec now = row
  db.published.put(number, row)
  proof if before.is_numbered() { rows.withdrawing(before, db, was, now) }
}
