// Turns submitted drafts into published amendments, whether there's one or several.
import calls
import server/backend { Tx }
import ./objections
import ./records { Draft, Published, Withdrawal }
import ./state { State, stamp }

// Only the end result is checked, since nobody can read the State partway through a change.
pub fn publish_all(edit db: State, tx: Tx, drafts: [Draft]) {
  if objections.to_publishing(db, tx.now, drafts.map(draft => draft.amendment()))
      is some(objection) {
    fail calls.invalid(objection)
  }

  for draft in drafts { enact(edit db, tx, draft) }
}

// Gives a draft the next number, and withdraws its original if it's a correction.
fn enact(edit db: State, tx: Tx, draft: Draft) {
  number = db.published.size() + 1
  if draft.corrects is some(original) {
    var row = db.published.get(original) else panic("nothing leaves the record")
    row.withdrawal = Withdrawal { grounds: :corrected_by(number), stamp: stamp(tx) }
    db.published.put(original, row)
  }

  db.drafts.remove(draft.id)
  db.published.insert(number, Published {
    number,
    draft_id: draft.id,
    details: draft.details,
    instructions: draft.instructions(),
    stamp: stamp(tx),
    corrects: draft.corrects,
  })
}
