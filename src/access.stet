// Who may see and do what. A query or a mutation gets the rows that it shows from here, and doesn't
// test the user itself. Once a caller has been let in, the checks on a decision read the State
// directly. A `rank` is `user.role` in a query, and `tx.role` in a mutation.
import calls
import server/private_rows { Private }
import ./timeline { Amendment, Citation }
import ./records { Draft, Published }
import ./roles { Role }
import ./state { State }

pub table Action | refusal: Str {
  read_drafts    | "Only drafters and legal officers can see drafts."
  write_drafts   | "Only a drafter can do that."
  decide         | "Only a legal officer can do that."
}

table role_may(role: Role, action: Action) -> Bool {
  :drafter or :legal_officer | :read_drafts  => true
  :drafter                   | :write_drafts => true
  :legal_officer             | :decide       => true
  _                          | _             => false
}

pub fn may(rank: Int, action: Action) -> Bool { role_may(roles.with_rank(rank), action) }

pub fn permit(rank: Int, action: Action) {
  if not may(rank, action) { fail calls.forbidden(action.refusal) }
}

fn may_read_published(db: State, rank: Int) -> Bool { db.is_open or may(rank, :read_drafts) }

// Returns the number of each published amendment, withdrawn or not, in order.
pub fn numbers(db: State, rank: Int) -> List<Int> {
  if may_read_published(db, rank) { db.published.all().keys() } else { [] }
}

pub fn standing(db: State, rank: Int) -> List<Amendment> {
  claim identical(result, db.standing_for(rank))

  if may_read_published(db, rank) { db.load_standing() } else { [] }
}

pub fn amendment(db: State, rank: Int, number: Int) -> Published {
  if may_read_published(db, rank) and db.published.get(number) is some(found) { return found }
  fail calls.not_found("There is no Amendment No. {number}.")
}

pub fn citation(db: State, rank: Int, number: Int) -> Citation {
  amendment(db, rank, number).citation()
}

// This is the only way for a query or a mutation to look inside a draft.
pub fn unseal(rank: Int, stored: Private<Draft>) -> read Draft {
  from stored

  claim succeeds == (rank == Role.drafter.rank() or rank == Role.legal_officer.rank())

  permit(rank, :read_drafts)
  stored.read(private_rows.read_as(stored.owner)) else panic("an owner can read its own row")
}

pub fn drafts(db: State, rank: Int) -> List<Draft> {
  permit(rank, :read_drafts)
  db.drafts.all().values().map(stored => unseal(rank, stored))
}

// Returns what `pick` finds in each draft, in the order that they were started, which is that of
// their ids. No row is copied, since each may be as large as the whole book.
pub fn pick_from_drafts<T: Owned + Copy>(
  db: State,
  rank: Int,
  pick: pure fn(Draft) -> T?,
) -> List<T> {
  claim succeeds == may(rank, :read_drafts)

  // Nothing is made up, and nothing is left out.
  claim if succeeds {
    every found in result {
      any id: Text {
        db.draft_under(id) is some(draft) and identical(pick(draft), some(found))
      }
    }
  }

  claim if succeeds {
    every id: Text {
      if db.draft_under(id) is some(draft) and pick(draft) is some(found) {
        any it in result { identical(it, found) }
      }
    }
  }

  permit(rank, :read_drafts)
  ids = db.drafts.all().keys()
  var picked = List<T>()
  for at, id in ids {
    invariant every done in ids[..at] {
      if db.draft_under(done) is some(draft) and pick(draft) is some(found) {
        any it in picked { identical(it, found) }
      }
    }

    answer =
      db.drafts.read(id, stored => pick(unseal(rank, stored))) else panic("the table listed it")
    if answer is some(found) { picked.push(found) }
  }

  picked
}

// The role is tested first, so that an outsider can't tell which ids exist.
pub fn draft(db: State, rank: Int, id: Str, action: Action) -> Draft {
  permit(rank, action)
  found = unseal(rank, db.drafts.get(id) else fail calls.not_found(fate_of_draft(db, id)))
  if found.id != id { panic("a draft is saved under its own id") }
  found
}

fn fate_of_draft(db: State, id: Str) -> Text {
  row = db.published.all().first_where(row => row.read(it => it.draft_id == id))
    else return "That draft has been deleted."
  "That draft has been published, as Amendment No. {row.key()}."
}
