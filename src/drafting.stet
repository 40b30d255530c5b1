// What drafters do to drafts.
import calls { Edit, Seen }
import server/backend { Tx }
import ../share/instructions { Instruction }
import ./access
import ./drafts { Version }
import ./objections
import ./records { Details, Draft, Item, most_instructions }
import ./state { State }

export mutation start(edit db: State, edit tx: Tx, details: Details) -> Text {
  access.permit(tx.role, :write_drafts)
  id = unused_id(db, edit tx)
  db.save_draft(tx, Draft { id, details }, :started)
  id
}

// Returns the id of a new draft that's a copy of this amendment.
export mutation start_correction(edit db: State, edit tx: Tx, number: Int) -> Text {
  access.permit(tx.role, :write_drafts)
  original = access.amendment(db, tx.role, number)
  if objections.to_changing(db, tx.now, original, "corrected") is some(objection) {
    fail calls.invalid(objection)
  }

  var draft = Draft { id: unused_id(db, edit tx), details: original.details, corrects: number }
  for instruction in original.instructions {
    draft.items.push(Item { id: tx.new_id(), instruction })
  }

  db.save_draft(tx, draft, :started)
  draft.id
}

fn unused_id(db: State, edit tx: Tx) -> Text {
  id = tx.new_id()
  if db.drafts.has(id) { panic("a new id isn't in use") }
  id
}

export mutation change_details(
  edit db: State,
  edit tx: Tx,
  id: Text,
  change: Edit<Details>,
) -> Details {
  draft = editable(db, tx, id)
  details = change.over(draft.details)
  db.save_draft(tx, Draft { ..draft, details }, :edited)
  details
}

export mutation add_instructions(edit db: State, edit tx: Tx, id: Text, added: List<Instruction>) {
  var draft = editable(db, tx, id)
  if draft.items.size + added.size > most_instructions {
    fail calls.invalid("An amendment can have up to {most_instructions} instructions.")
  }

  for instruction in added { draft.items.push(Item { id: tx.new_id(), instruction }) }
  db.save_draft(tx, draft, :edited)
}

export mutation change_instruction(
  edit db: State,
  edit tx: Tx,
  id: Text,
  item_id: Text,
  change: Edit<Instruction>,
) -> Instruction {
  var draft = editable(db, tx, id)
  at = position_of(draft, item_id)
  instruction = change.over(draft.items[at].instruction)
  draft.items[at].instruction = instruction
  db.save_draft(tx, draft, :edited)
  instruction
}

export mutation remove_instruction(edit db: State, edit tx: Tx, id: Text, seen: Seen<Item>) {
  var draft = editable(db, tx, id)
  seen.check_unchanged(draft.items.remove(position_of(draft, seen.value.id)))
  db.save_draft(tx, draft, :edited)
}

// Puts an instruction before another, or else at the end.
export mutation move_instruction(
  edit db: State,
  edit tx: Tx,
  id: Text,
  item_id: Text,
  before: Text?,
) {
  var draft = editable(db, tx, id)
  item = draft.items.remove(position_of(draft, item_id))
  at = if before is some(next) { position_of(draft, next) } else { draft.items.size }
  draft.items.insert(at, item)
  db.save_draft(tx, draft, :edited)
}

export mutation delete(edit db: State, edit tx: Tx, seen: Seen<Version>) {
  draft = editable(db, tx, seen.value.id)
  seen.check_unchanged(Version(draft))
  db.drafts.remove(draft.id)
}

export mutation submit(edit db: State, edit tx: Tx, seen: Seen<Version>) {
  draft = editable(db, tx, seen.value.id)
  seen.check_unchanged(Version(draft))
  if draft.items.is_empty() { fail calls.invalid("Add an instruction first.") }
  db.save_draft(tx, Draft { ..draft, stage: :submitted }, :submitted)
}

export mutation take_back(edit db: State, edit tx: Tx, seen: Seen<Version>) {
  draft = access.draft(db, tx.role, seen.value.id, :write_drafts)
  if draft.stage != :submitted {
    fail calls.invalid("That draft is already with the drafters.")
  }

  seen.check_unchanged(Version(draft))
  db.save_draft(tx, Draft { ..draft, stage: :drafting }, :taken_back)
}

fn editable(db: State, tx: Tx, id: Str) -> Draft {
  draft = access.draft(db, tx.role, id, :write_drafts)
  if draft.stage == :submitted {
    fail calls.invalid("That draft is with the legal officer. Take it back to change it.")
  }

  draft
}

fn position_of(draft: Draft, item_id: Str) -> Int {
  draft.items.find_where(item => item.id == item_id)
    else fail calls.not_found("That instruction has been removed.")
}
