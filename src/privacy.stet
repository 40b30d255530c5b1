// Proves that no query tells an outsider anything about a draft, or about what's published until
// the rulebook is open. Nothing calls this code.
import calls { CallError }
import error
import time { Date }
import server/backend { Now, User }
import ./account
import ./amendments
import ./deciding
import ./drafts
import ./history
import ./objections
import ./postponing
import ./reading
import ./roles { Role }
import ./state { State }
import ./timeline { Citation }
import ./together
import ./withdrawing

// Every query that's given the State, with its parameters. Add a case for each new one.
pub type Query =
  | me
  | is_open
  | edition(date: Date?)
  | register
  | amendment(number: Int)
  | section_history(number: Text)
  | comparison(from: Date?, to: Date?)
  | draft_list
  | draft(id: Text)
  | wording_before(id: Text, item_id: Text?)
  | preview(number: Int, to: Date)
  | withdrawal_preview(number: Int)
  | plan(ids: List<Text>)
  | stranded

type Reply =
  | profile(account.Profile)
  | is_open(Bool)
  | edition(reading.Edition)
  | register(List<amendments.Summary>)
  | amendment(amendments.AmendmentPage)
  | revisions(List<history.Revision>)
  | comparison(history.Comparison)
  | draft_list(List<drafts.ListedDraft>)
  | draft(drafts.DraftPage)
  | sections(List<drafts.NumberedSection>)
  | preview(objections.Preview)
  | plan(together.Plan)
  | stranded(List<Citation>)
  | refused(CallError)
  | failed(error.Error)

fn answer(user: User, db: State, now: Now, asked: Query) -> Reply {
  match asked {
    :me => :profile(account.me(user, db))
    :is_open => :is_open(reading.is_open(user, db))
    :edition(date) => :edition(reading.edition(user, db, now, date))
    :register => :register(amendments.list(user, db, now))
    :amendment(number) => :amendment(amendments.one(user, db, now, number))
    :section_history(number) => :revisions(history.of_section(user, db, now, number))
    :comparison(from, to) => :comparison(history.compare(user, db, now, from, to))
    :draft_list => :draft_list(drafts.list(user, db, now))
    :draft(id) => :draft(drafts.one(user, db, now, id))
    :wording_before(id, item_id) => :sections(drafts.wording_before(user, db, id, item_id))
    :preview(number, to) => :preview(postponing.preview(user, db, now, number, to))
    :withdrawal_preview(number) => :preview(withdrawing.preview(user, db, now, number))
    :plan(ids) => :plan(together.preview(user, db, now, ids))
    :stranded => :stranded(deciding.stranded_by_opening(user, db, now))
  }
}

fn reply_to(user: User, db: State, now: Now, asked: Query) -> Reply {
  answer(user, db, now, asked) catch failure {
    match failure {
      CallError(refusal) => :refused(refusal)
      error.Error(problem) => :failed(problem)
    }
  }
}

// Swaps in any other drafts, and any other amendments if the rulebook isn't open yet.
pub fn outsiders_learn_nothing(
  user: User,
  edit db: State,
  other: State,
  now: Now,
  asked: Query,
) -> ProofOnly<Bool> fails nothing {
  claim result

  // This doesn't ask access.stet, or a mistake there would change the rule along with the code.
  if user.role == Role.drafter.rank() or user.role == Role.legal_officer.rank() {
    return proof_only(true)
  }

  before = reply_to(user, db, now, asked)
  db.drafts = copy other.drafts
  if not db.is_open { db.published = copy other.published }
  after = reply_to(user, db, now, asked)
  proof_only(identical(before, after))
}
