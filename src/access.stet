// Who may see and do what. Queries and mutations get their rows from here, and don't test the user
// themselves. A `rank` is `user.role` in a query, and `tx.role` in a mutation.
import calls
import server/private_rows { Private }
import ../share/dates { day_in_tokyo }
import ./timeline { Amendment, Citation }
import ./records { Draft, Published, Stage }
import ./roles { Role }
import ./state { State }

pub table Action | refusal: Str {
  read_drafts    | "Only drafters and legal officers can see drafts."
  write_drafts   | "Only a drafter can do that."
  decide         | "Only a legal officer can do that."
}

table role_may(role: Role, action: Action) -> Bool {
  :drafter or :legal_officer | :read_drafts  => true
  :drafter                   | :write_drafts => true
  :legal_officer             | :decide       => true
  _                          | _             => false
}

pub fn may(rank: Int, action: Action) -> Bool { role_may(roles.with_rank(rank), action) }

pub fn permit(rank: Int, action: Action) {
  if not may(rank, action) { fail calls.forbidden(action.refusal) }
}

fn may_read_published(db: State, rank: Int) -> Bool { db.is_open or may(rank, :read_drafts) }

// Returns the number of each published amendment, withdrawn or not, in order.
pub fn numbers(db: State, rank: Int) -> List<Int> {
  if may_read_published(db, rank) { db.published.all().keys() } else { [] }
}

pub fn standing(db: State, rank: Int) -> List<Amendment> {
  claim identical(result, db.standing_for(rank))

  if may_read_published(db, rank) { db.load_standing() } else { [] }
}

pub fn amendment(db: State, rank: Int, number: Int) -> Published {
  if may_read_published(db, rank) and db.published.get(number) is some(found) { return found }
  fail calls.not_found("There is no Amendment No. {number}.")
}

pub fn citation(db: State, rank: Int, number: Int) -> Citation {
  amendment(db, rank, number).citation()
}

// This is the only way for a query or a mutation to look inside a draft.
pub fn unseal(rank: Int, stored: Private<Draft>) -> read Draft {
  from stored

  claim succeeds == (rank == Role.drafter.rank() or rank == Role.legal_officer.rank())

  permit(rank, :read_drafts)
  stored.read(private_rows.read_as(stored.owner)) else panic("an owner can read its own row")
}

pub fn drafts(db: State, rank: Int) -> List<Draft> {
  permit(rank, :read_drafts)
  db.drafts.all().values().map(stored => unseal(rank, stored))
}

// A draft that corrects the amendment whose number is `original`.
pub data Correction { original: Int, citation: Citation, stage: Stage }

// These are in the order that they were started, which is that of their ids. Anyone may ask, but
// there are none for those who can't see drafts. No row is copied, since each may be as large as
// the whole book.
pub fn corrections_under_way(db: State, rank: Int, now: Moment) -> List<Correction> {
  claim succeeds and if not may(rank, :read_drafts) { identical(result, []) }
  claim succeeds and every number: Int {
    result.any(it => it.original == number) == db.is_marked_for(rank, number, now)
  }

  if not may(rank, :read_drafts) { return [] }
  ids = db.drafts.all().keys()
  var found = List<Correction>()
  for at, id in ids {
    invariant every number: Int {
      found.any(it => it.original == number)
        == (db.published.row(number) is some(original)
          and db.is_pending(original, now)
          and any done in ids[..at] { db.draft_under(done)?.corrects == number })
    }

    correction = db.drafts.read(id, stored => under_way(db, now, unseal(rank, stored)))
      else panic("the table listed it")
    if correction is some(listed) { found.push(listed) }
  }

  found
}

fn under_way(db: State, now: Moment, draft: Draft) -> Correction? {
  original = try draft.corrects
  is_pending = db.published.read(original, row => db.is_pending(row, now))
    else panic("nothing leaves the record")
  if not is_pending { return none }
  Correction { original, citation: draft.citation(), stage: draft.stage }
}

// Whether opening would strand the draft that has this id, and that's how it's cited.
spec fn is_stranded_as(db: State, id: Str, named: Citation, now: Moment) -> Bool {
  db.draft_under(id) is some(draft)
    and draft.citation() == named
    and db.would_strand(draft.amendment(), now)
}

// These too are in the order that they were started, and no row is copied.
pub fn stranded_by_opening(db: State, rank: Int, now: Moment) -> List<Citation> {
  claim succeeds == may(rank, :read_drafts)
  claim if succeeds {
    every named: Citation {
      result.has(named) == any id: Text { is_stranded_as(db, id, named, now) }
    }
  }

  permit(rank, :read_drafts)
  ids = db.drafts.all().keys()
  var found = List<Citation>()
  for at, id in ids {
    invariant every named: Citation {
      found.has(named) == any done in ids[..at] { is_stranded_as(db, done, named, now) }
    }

    stranded = db.drafts.read(id, stored => if_stranded(db, now, unseal(rank, stored)))
      else panic("the table listed it")
    if stranded is some(citation) { found.push(citation) }
  }

  found
}

fn if_stranded(db: State, now: Moment, draft: Draft) -> Citation? {
  claim result
    == if db.would_strand(draft.amendment(), now) { some(draft.citation()) } else { none }

  if db.is_open { return none }
  var earliest = draft.details.starts_on
  if draft.corrects is some(number) {
    (stands, starts_on) = db.published.read(
      number,
      row => (row.withdrawal is none, row.details.starts_on),
    ) else panic("nothing leaves the record")
    if not stands { return none }
    earliest = min(earliest, starts_on)
  }

  if earliest <= day_in_tokyo(now) { draft.citation() } else { none }
}

// The role is tested first, so that an outsider can't tell which ids exist.
pub fn draft(db: State, rank: Int, id: Str, action: Action) -> Draft {
  permit(rank, action)
  found = unseal(rank, db.drafts.get(id) else fail calls.not_found(fate_of_draft(db, id)))
  if found.id != id { panic("a draft is saved under its own id") }
  found
}

fn fate_of_draft(db: State, id: Str) -> Text {
  row = db.published.all().first_where(row => row.read(it => it.draft_id == id))
    else return "That draft has been deleted."
  "That draft has been published, as Amendment No. {row.key()}."
}
