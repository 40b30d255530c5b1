// What legal officers decide. Mutations take effect one at a time, so each check here sees whatever
// was published a moment before.
import calls { Seen }
import server/backend { Tx }
import ./access
import ./drafts { Version }
import ./objections
import ./proofs/decisions
import ./proofs/rows
import ./records { Draft, Published, Reason }
import ./state { State, stamp }

export mutation open_rulebook(edit db: State, edit tx: Tx) {
  access.permit(tx.role, :decide)
  if db.published.size() == 0 { fail calls.invalid("Publish the original rules first.") }
  db.is_open = true
}

// Returns the amendment's number.
export mutation publish(edit db: State, edit tx: Tx, seen: Seen<Version>) -> Int {
  claim if succeeds and (old db).is_valid() { db.is_valid() }

  draft = submitted(db, tx, seen)
  if objections.to_publishing(db, tx.now, draft.amendment()) is some(objection) {
    fail calls.invalid(objection)
  }

  spec checked = draft.amendment()
  number = db.published.size() + 1
  row = Published {
    number,
    draft_id: seen.value.id,
    details: draft.details,
    instructions: draft.instructions(),
    stamp: stamp(tx),
  }

  spec added = row
  db.drafts.remove(seen.value.id)
  db.published.insert(number, row)
  proof if (old db).is_valid() {
    rows.publishing(old db, db, added)
    decisions.names_make_no_difference((old db).listed(), checked, added.amendment())
  }

  number
}

export mutation send_back(edit db: State, edit tx: Tx, seen: Seen<Version>, reason: Reason) {
  draft = submitted(db, tx, seen)
  db.save_draft(tx, Draft { ..draft, stage: :returned }, :returned(reason))
}

// Returns the draft that an officer is deciding on.
pub fn submitted(db: State, tx: Tx, seen: Seen<Version>) -> Draft {
  draft = access.draft(db, tx.role, seen.value.id, :decide)
  if draft.stage != :submitted {
    fail calls.invalid("That draft is with the drafters, and isn't submitted.")
  }

  seen.check_unchanged(Version(draft))
  draft
}
