// What legal officers decide. Mutations take effect one at a time, so each check here sees whatever
// was published a moment before.
import calls { Seen }
import server/backend { Tx }
import ../share/dates { day_in_tokyo }
import ./access
import ./drafts { Version }
import ./enacting { are_published }
import ./meaning { agree_until }
import ./records { Draft, Reason }
import ./roles { Role }
import ./state { State, stamp }

export mutation open_rulebook(edit db: State, edit tx: Tx) {
  claim succeeds == ((old tx).role == Role.legal_officer.rank() and (old db).listed().size > 0)

  access.permit(tx.role, :decide)
  if db.published.size() == 0 { fail calls.invalid("Publish the original rules first.") }
  if db.amendments().is_empty() {
    fail calls.invalid(
      "No amendment stands, since all are withdrawn. Publish the original rules first."
    )
  }

  db.is_open = true
}

// Returns the amendment's number.
export mutation publish(edit db: State, edit tx: Tx, seen: Seen<Version>) -> Int {
  spec before = old db
  spec found = before.draft_under(seen.value.id)
  claim if succeeds and before.is_valid() { db.is_valid() }

  claim if succeeds and before.is_valid() and before.is_open {
    agree_until(db.listed(), before.listed(), day_in_tokyo((old tx).now))
  }

  // It's refused for these reasons, and for no other.
  claim if before.is_valid() {
    succeeds
      == ((old tx).role == Role.legal_officer.rank()
        and found is some(draft)
        and draft.stage == :submitted
        and draft.revision == seen.value.revision
        and before.allows([draft.amendment()], (old tx).now))
  }

  claim if succeeds {
    found is some(draft)
      and are_published(before, db, [draft], stamp(old tx))
      and result == before.published.size() + 1
  }

  draft = submitted(db, tx, seen)
  enacting.publish_all(edit db, tx, [draft])
  db.published.size()
}

export mutation send_back(edit db: State, edit tx: Tx, seen: Seen<Version>, reason: Reason) {
  draft = submitted(db, tx, seen)
  db.save_draft(tx, Draft { ..draft, stage: :returned }, :returned(reason))
}

// Returns the draft that an officer is deciding on.
pub fn submitted(db: State, tx: Tx, seen: Seen<Version>) -> Draft {
  draft = access.draft(db, tx.role, seen.value.id, :decide)
  if draft.stage != :submitted {
    fail calls.invalid("That draft is with the drafters, and isn't submitted.")
  }

  seen.check_unchanged(Version(draft))
  draft
}
