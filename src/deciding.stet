// What legal officers decide. Mutations take effect one at a time, so each check here sees whatever
// was published a moment before.
import calls { Seen }
import server/backend { Now, Tx, User }
import ../share/dates { day_in_tokyo }
import ./access
import ./amendments { Schedule }
import ./book_size { is_within_limit }
import ./drafts { Version }
import ./enacting { are_published, have_shown_originals }
import ./meaning { agree_until }
import ./records { Draft, Reason }
import ./roles { Role }
import ./state { State, stamp }
import ./stranding
import ./timeline { Citation }

// The drafts that could never be published as they are, if the rulebook were opened now.
export query stranded_by_opening(user: User, db: State, now: Now) -> List<Citation> {
  access.permit(user.role, :decide)
  stranding.stranded_by_opening(db, user.role, now)
}

export mutation open_rulebook(edit db: State, edit tx: Tx) {
  claim succeeds == ((old tx).role == Role.legal_officer.rank() and (old db).standing().size > 0)

  access.permit(tx.role, :decide)
  if db.published.size() == 0 { fail calls.invalid("Publish the original rules first.") }
  if db.load_standing().is_empty() {
    fail calls.invalid(
      "No amendment stands, since all are withdrawn. Publish the original rules first."
    )
  }

  db.is_open = true
}

// Returns the amendment's number. For a correction, `shown` has its original's date as it was when
// the officer was asked.
export mutation publish(
  edit db: State,
  edit tx: Tx,
  seen: Seen<Version>,
  shown: List<Schedule> = [],
) -> Int {
  spec before = old db
  spec found = before.draft_under(seen.value.id)
  claim if succeeds and before.is_valid() { db.is_valid() and is_within_limit(db.standing()) }

  claim if succeeds and before.is_valid() and before.is_open {
    agree_until(db.standing(), before.standing(), day_in_tokyo((old tx).now))
  }

  // It's refused for these reasons, and for no other.
  claim if before.is_valid() {
    succeeds
      == ((old tx).role == Role.legal_officer.rank()
        and found is some(draft)
        and draft.stage == :submitted
        and draft.revision == seen.value.revision
        and have_shown_originals(before, [draft], shown)
        and before.allows([draft.amendment()], (old tx).now))
  }

  claim if succeeds {
    found is some(draft)
      and are_published(before, db, [draft], stamp(old tx))
      and result == before.published.size() + 1
  }

  draft = submitted(db, tx, seen)
  enacting.publish_all(edit db, tx, [draft], shown)
  db.published.size()
}

export mutation send_back(edit db: State, edit tx: Tx, seen: Seen<Version>, reason: Reason) {
  draft = submitted(db, tx, seen)
  db.save_draft(tx, Draft { ..draft, stage: :returned }, :returned(reason))
}

// Returns the draft that an officer is deciding on.
pub fn submitted(db: State, tx: Tx, seen: Seen<Version>) -> Draft {
  draft = access.draft(db, tx.role, seen.value.id, :decide)
  if draft.stage != :submitted {
    fail calls.invalid("That draft is with the drafters, and isn't submitted.")
  }

  seen.check_unchanged(Version(draft))
  draft
}
