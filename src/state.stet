// What the server saves, and the rules that it follows. Rows are held in memory, and each change is
// synced to a log on disk before the reply is sent.
import time { Date }
import server/members
import server/private_rows { Private, read_as }
import server/saved_state
import server/store
import ../share/dates { day_in_tokyo }
import ./book_size { is_within_limit }
import ./day_order
import ./meaning { agree_until, have_distinct_originals, is_sound, with_drafts }
import ./proofs/decisions
import ./row_rules
import ./records { Draft, Event, Published, Stamp }
import ./roles { Role }
import ./timeline { Amendment }

// A form shows the message that follows each `where`.
pub type UserName = Text
  where not it.is_blank() and it.char_count() <= 100, "Enter a name of up to 100 characters."

pub type State {
  // By user id. Show these to others, and not email addresses.
  pub names: store.Table<Text, UserName> = store.Table(),
  pub drafts: store.Table<Text, Private<Draft>> = store.Table(),  // by id
  pub published: store.Table<Int, Published> = store.Table(),     // by number, withdrawn or not

  // Until this is set, the desk may enter past amendments, and nobody else can read any.
  pub is_open: Bool = false,
}

pub State is store.Tables

pub spec fn standing_among(rows: [(Int, Published)]) -> [Amendment] {
  rows.filter(((_, row)) => row.withdrawal is none).map(((_, row)) => row.amendment())
}

// The amendments that are published and aren't withdrawn, in the order of their numbers.
pub spec fn State.standing(self) -> [Amendment] { standing_among(@published.entries()) }

// The part of that which someone of this rank may read.
pub spec fn State.standing_for(self, rank: Int) -> [Amendment] {
  is_at_desk = rank == Role.drafter.rank() or rank == Role.legal_officer.rank()
  if @is_open or is_at_desk { @standing() } else { [] }
}

pub spec fn State.is_numbered(self) -> Bool {
  every key: Int {
    if @published.row(key) is some(row) { row.number == key and 1 <= key <= @published.size() }
  }
}

// A new server starts out like this, no change can undo it, and stored rows are tested for it.
pub spec fn State.is_valid(self) -> Bool { @is_numbered() and is_sound(@standing()) }

pub proof fn a_new_state_is_valid() {
  claim State {}.is_valid()

  decisions.nothing_in_order(day_order.last_day)
}

// Copies the amendments that stand. The withdrawn rows aren't even copied, since each may be as
// large as the whole book.
pub fn State.load_standing(self) -> List<Amendment> {
  claim identical(result, @standing())

  var found = List<Amendment>()
  for at, key in @published.all().keys() {
    invariant identical(found, standing_among(@published.entries()[..at]))

    if @published.read(key, row => row.withdrawal is none) == true {
      found.push(@published.read(key, row => row.amendment()) else panic("the table listed it"))
    }
  }

  found
}

// Looks at the amendment that a correction names, without copying it.
pub fn State.read_original<T: Owned>(self, number: Int, look: fn(Published) -> T) -> T {
  @published.read(number, look) else panic("nothing leaves the record")
}

// Whether the wording on this day can no longer change.
pub fn State.is_settled(self, day: Date, now: Moment) -> Bool {
  @is_open and day <= day_in_tokyo(now)
}

// Whether this amendment can still be postponed, withdrawn or corrected.
pub fn State.is_pending(self, row: Published, now: Moment) -> Bool {
  claim result
    == (row.withdrawal is none and (not @is_open or row.details.starts_on > day_in_tokyo(now)))

  row.withdrawal is none and not @is_settled(row.details.starts_on, now)
}

// Whether a draft's date is still to come, and its original is pending if it's a correction.
pub spec fn State.is_in_time(self, draft: Amendment, now: Moment) -> Bool {
  (not @is_open or draft.citation.starts_on > day_in_tokyo(now))
    and if draft.corrects is some(number) {
      @published.row(number) is some(original) and @is_pending(original, now)
    }
}

// Whether a draft is in time now, and wouldn't be if the rulebook were opened.
pub spec fn State.would_strand(self, draft: Amendment, now: Moment) -> Bool {
  @is_in_time(draft, now) and not State { ..self, is_open: true }.is_in_time(draft, now)
}

// Whether these drafts may be published as one act, in this order.
pub spec fn State.allows(self, drafts: [Amendment], now: Moment) -> Bool {
  (every draft in drafts { @is_in_time(draft, now) })
    and have_distinct_originals(drafts)
    and is_within_limit(with_drafts(@standing(), drafts))
    and is_sound(with_drafts(@standing(), drafts))
}

// Whether one of the amendments with these numbers was published from this draft.
fn State.has_published(self, draft_id: Str, first: Int, last: Int) -> Bool {
  claim result == any key in first..=last { @published.row(key)?.draft_id == draft_id }

  for key in first..=last {
    if @published.read(key, row => row.draft_id == draft_id) == true { return true }
  }

  false
}

// Every draft has this owner, since the whole desk shares them.
const desk = "desk"

// Only `rules` may call this, as a claim in main.stet sees to.
fn opened(stored: Private<Draft>?) -> Draft? {
  row = try stored
  row.read(read_as(row.owner)) else never
}

pub spec fn State.draft_under(self, id: Str) -> Draft? { opened(@drafts.row(id)) }

// Whether someone of this rank should see this amendment marked as being corrected.
pub spec fn State.is_marked_for(self, rank: Int, number: Int, now: Moment) -> Bool {
  (rank == Role.drafter.rank() or rank == Role.legal_officer.rank())
    and @published.row(number) is some(original)
    and @is_pending(original, now)
    and any id: Text { @draft_under(id)?.corrects == number }
}

pub fn stamp(tx: saved_state.Tx) -> Stamp {
  claim result.user_id == tx.user_id and result.at == tx.now

  Stamp { user_id: tx.user_id, at: tx.now }
}

pub fn State.save_draft(edit self, tx: saved_state.Tx, take draft: Draft, event: Event) {
  claim identical(self, State { ..old self, drafts: @drafts })
  claim @drafts.differs_only_at(old @drafts, draft.id)
  claim opened(@drafts.row(draft.id)) is some(saved)
    and identical(saved, Draft { ..draft, log: saved.log, revision: saved.revision })
    and saved.revision > draft.revision
    and saved.log.last()?.event == event

  draft.record(stamp(tx), event)
  @drafts.put(draft.id, Private(desk, draft))
}

pub const database = saved_state.Database<State>.new()

// Users sign in with an email address that they've shown is theirs. Their session is in a cookie.
pub const store_options: saved_state.Options = saved_state.Options {
  members: members.Options {
    token_transport: :cookie,
    names: :confirmed_emails,
    // So that an admin who leaves can be removed by another.
    top_role: Role.admin.rank(),
  },
}

pub State is saved_state.Stored {
  keeps_members = true
  keeps_jobs = true
  staff_role = Role.admin.rank()  // The lowest rank for an export that takes `Staff`.

  // This runs after every change, whichever mutation, job or sign-up made it. If a rule is broken,
  // nothing is saved.
  fn rules(before: State, after: State, edit tx: saved_state.Tx) {
    State { names, drafts, published, is_open } = after

    only_own_name = names.all_changes(before.names, (member_id, _, _) => member_id == tx.user_id)
    tx.guard_rule(
      "only an admin can set someone else's name",
      only_own_name or tx.role >= Role.admin.rank(),
    )

    is_drafter = tx.role == Role.drafter.rank()
    is_officer = tx.role == Role.legal_officer.rank()

    (next_number, last_number) = (before.published.size() + 1, published.size())
    drafts_in_order = drafts.all_changes(before.drafts, (id, old_row, new_row) => {
      (was, now) = (opened(old_row), opened(new_row))
      is_being_published = after.has_published(id, next_number, last_number)
      (is_drafter and row_rules.drafter_may(was, now))
        or (is_officer and row_rules.officer_may(was, now, is_being_published))
    })

    kept_drafts = tx.keeps_rule(
      "drafters write a draft, and officers decide on a submitted one",
      drafts_in_order,
    )
    proved require kept_drafts

    revised = drafts.all_changes(before.drafts, (_, old_row, new_row) => {
      row_rules.has_new_revision(opened(old_row), opened(new_row))
    })

    kept_revised = tx.keeps_rule("each change to a draft makes a new revision", revised)
    proved require kept_revised

    same_original = drafts.all_changes(before.drafts, (_, old_row, new_row) => {
      row_rules.has_same_original(opened(old_row), opened(new_row))
    })

    kept_original = tx.keeps_rule("what a draft corrects never changes", same_original)
    proved require kept_original

    by_officer = published.all_changes(before.published, (_, _, _) => is_officer)
    kept_by_officer =
      tx.keeps_rule("only a legal officer publishes, postpones or withdraws", by_officer)
    proved require kept_by_officer

    from_drafts = published.all_changes(before.published, (key, was, now) => {
      (none, some(added)) = (was, now) else return true
      draft = opened(before.drafts.get(added.draft_id)) else return false
      row_rules.is_published_from(added, draft)
        and not drafts.has(added.draft_id)
        and not after.has_published(added.draft_id, next_number, key - 1)
    })

    kept_from_drafts =
      tx.keeps_rule("publishing uses up a submitted draft, word for word", from_drafts)
    proved require kept_from_drafts

    // The order of the numbers decides which of one day's amendments applies first.
    in_turn = published.all_changes(before.published, (key, was, now) => {
      (none, some(added)) = (was, now) else return true
      next_number <= key <= last_number
        and added.stamp == stamp(tx)
        and added.postponements.is_empty()
        and added.withdrawal is none
    })

    kept_in_turn = tx.keeps_rule("a new amendment gets the next number, and a true stamp", in_turn)
    proved require kept_in_turn

    on_record = published.all_changes(before.published, (_, was, now) => {
      old_row = was else return true
      new_row = now else return false
      row_rules.is_postponed(old_row, new_row, stamp(tx))
        or row_rules.is_withdrawn(old_row, new_row, stamp(tx))
    })

    kept_on_record =
      tx.keeps_rule("a published amendment can only be postponed or withdrawn", on_record)
    proved require kept_on_record

    is_final = published.all_changes(before.published, (_, was, _) => was?.withdrawal is none)
    kept_final = tx.keeps_rule("a withdrawal is final", is_final)
    proved require kept_final

    // These two are the halves of a correction, so neither can be saved without the other.
    withdraws_original = published.all_changes(before.published, (key, was, now) => {
      (none, some(number)) = (was, now?.corrects) else return true
      before.published.has(number)
        and published.get(number)?.withdrawal?.grounds == some(:corrected_by(key))
        and before.published.get(number)?.withdrawal is none
    })

    kept_withdraws =
      tx.keeps_rule("publishing a correction withdraws its original", withdraws_original)
    proved require kept_withdraws

    has_correction = published.all_changes(before.published, (key, _, now) => {
      some(:corrected_by(number)) = now?.withdrawal?.grounds else return true
      not before.published.has(number) and published.get(number)?.corrects == key
    })

    kept_correction = tx.keeps_rule("an original links only to its own correction", has_correction)
    proved require kept_correction

    opened_by_officer = is_open == before.is_open or (is_open and is_officer)
    kept_open = tx.keeps_rule("a legal officer opens the rulebook, for good", opened_by_officer)
    proved require kept_open

    today = day_in_tokyo(tx.now)
    past_is_fixed = published.all_changes(before.published, (_, was, now) => {
      not before.is_open
        or (row_rules.is_still_to_come(was, today) and row_rules.is_still_to_come(now, today))
    })

    kept_past = tx.keeps_rule("an open rulebook's past never changes", past_is_fixed)
    proved require kept_past

    // No mutation breaks a published amendment, so none ever trips over `invariants`. And none
    // changes what's in force on a day that has begun, which is all that `reading.edition` goes by.
    if not tx.skips_proof {
      proved require if before.is_valid() { after.is_valid() }
      proved require if before.is_valid() and before.is_open {
        agree_until(after.standing(), before.standing(), today)
      }

      // This isn't one of `invariants`, since rows that are already over the limit have to load.
      proved require if before.is_valid() and published.size() > before.published.size() {
        is_within_limit(after.standing())
      }
    }
  }

  // This also tests the rows that a release starts with, which no proof about changes can cover.
  fn invariants(before: State, after: State, edit checks: saved_state.Checks) {
    is_unchanged = after.published.all_changes(before.published, (_, _, _) => false)
    if not is_unchanged { check_published(before, after, edit checks) }
    proved require if before.is_valid() and checks.have_passed() { after.is_valid() }
  }
}

// This replays the whole book, where a mutation follows only the sections that are named.
fn check_published(before: State, after: State, edit checks: saved_state.Checks) {
  count = after.published.size()
  is_numbered = after.published.all_changes(
    before.published,
    (key, _, row) => row?.number == key and 1 <= key <= count,
  )

  checks.guard_rule("amendments are saved under their numbers, from 1 up", is_numbered)

  standing = after.load_standing()
  checks.guard_rule("no section number is used twice", has_distinct_numbers(standing))
  checks.guard_rule("every published instruction applies", timeline.all_apply(standing))
}

// This follows from every instruction's applying, but doesn't rely on the code that applies them.
fn has_distinct_numbers(amendments: [Amendment]) -> Bool {
  inserted = amendments
    .flat_map(amendment => amendment.instructions.filter(it => it.change is :insert(_)))
    .map(instruction => Text(instruction.section))
  Set.of(inserted).size == inserted.size
}
