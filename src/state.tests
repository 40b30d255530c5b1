// These tests break each rule on purpose. The mutations never do, so nothing else would notice if a
// rule were weakened or removed.
import ./records { Details, Grounds, Item, Postponement, Stage, Withdrawal }
import ../share/instructions { Instruction, inserting, repealing, replacing }
import ../share/dates { date }

fn by_ann() -> Stamp {
  Stamp { user_id: "ann", at: date("2027-03-01").start_of_day() }
}

// Returns the rule that Ann would break by making this edit on 1 March 2027, if any.
fn broken_rule(before: State, role: Role, make_edit: fn(edit State)) -> Text? {
  var after = copy before
  var tx = saved_state.fake_tx("ann", by_ann().at, role.rank())
  make_edit(edit after)
  saved_state.run_rules(before, after, edit tx)
  tx.broken_rule.map(rule => "{rule}")
}

fn amendment(number: Int, starts_on: Str, instructions: List<Instruction>) -> Published {
  Published {
    number,
    draft_id: "a",
    details: Details { title: "Heights", purpose: "", starts_on: date(starts_on) },
    instructions,
    stamp: by_ann(),
  }
}

test "only an admin can set someone else's name" {
  expect broken_rule(State {}, :architect, db => db.names.put("ann", "Ann")) is none
  expect broken_rule(State {}, :admin, db => db.names.put("bo", "Bo")) is none
  expect broken_rule(State {}, :legal_officer, db => db.names.put("bo", "Bo"))
    == "only an admin can set someone else's name"
}

// Section 1's "10 m" becomes "12 m" on 1 April, and "15 m" on 1 July.
fn three_published() -> State {
  var db = State { is_open: true }
  db.published.put(1, amendment(1, "2020-04-01", [inserting("1", "Height", "At most 10 m.")]))
  db.published.put(2, amendment(2, "2027-04-01", [replacing("1", "10 m", "12 m")]))
  db.published.put(3, amendment(3, "2027-07-01", [replacing("1", "12 m", "15 m")]))
  db
}

fn with_draft(draft: Draft) -> State {
  var db = three_published()
  db.drafts.put("a", Private(desk, draft))
  db
}

fn draft_of(source: Published, stage: Stage) -> Draft {
  items = source.instructions.map(instruction => Item { id: "", instruction })
  Draft { id: "a", details: source.details, items, stage, corrects: source.corrects }
}

fn force_publish(edit db: State, added: Published) {
  db.drafts.remove("a")
  db.published.put(4, added)
}

fn adding(added: Published) -> Text? {
  broken_rule(
    with_draft(draft_of(added, :submitted)),
    :legal_officer,
    db => force_publish(edit db, added),
  )
}

fn publishing(starts_on: Str, instructions: List<Instruction>) -> Text? {
  adding(amendment(4, starts_on, instructions))
}

fn postpone(edit row: Published, to: Str) {
  from = row.details.starts_on
  row.details.starts_on = date(to)
  row.postponements.push(Postponement { from, to: date(to), reason: "Late.", stamp: by_ann() })
}

fn moving(number: Int, starts_on: Str, role: Role = :legal_officer) -> Text? {
  broken_rule(three_published(), role, db => {
    _ = db.published.update(number, row => postpone(edit row, starts_on))
  })
}

test "every published instruction applies" {
  rule = "every published instruction applies"
  expect publishing("2027-07-01", [repealing("1")]) is none
  expect publishing("2027-06-30", [repealing("1")]) == rule
  expect publishing("2027-08-01", [replacing("1", "15 m", "20 m", times: 2)]) == rule
  expect moving(2, "2027-07-01") is none
  expect moving(2, "2027-07-02") == rule
}

// The change runs `invariants`, which saved rows also have to pass as the server starts.
test "amendments that are already over the limit on size break no rule" {
  var db = State {}
  for number in 1..=4 {
    instructions =
      List.filled_by(500, at => inserting("{number}-{at + 1}", "Long", "x".repeat(10_000)))
    db.published.put(number, amendment(number, "2020-04-01", instructions))
  }

  expect book_size.size_after(db.load_standing(), []) > 16_000_000
  expect broken_rule(db, :legal_officer, state => {
    _ = state.published.update(4, row => postpone(edit row, "2027-07-01"))
  }) is none
}

test "no section number is used twice" {
  expect publishing("2027-08-01", [repealing("1"), inserting("1", "Signs", "No signs.")])
    == "no section number is used twice"
}

fn repeal() -> Published { amendment(4, "2027-08-01", [repealing("1")]) }

// Saves an edit to a draft for 1 August, as its next revision.
fn editing(stage: Stage, role: Role, make_edit: fn(edit Draft)) -> Text? {
  draft = draft_of(repeal(), stage)
  var edited = Draft { ..draft, revision: 1 }
  make_edit(edit edited)
  broken_rule(with_draft(draft), role, db => db.drafts.put("a", Private(desk, edited)))
}

fn rewording(stage: Stage, role: Role) -> Text? {
  editing(stage, role, draft => { draft.items = [] })
}

fn redating(stage: Stage, role: Role, to: Str, recorded: Str) -> Text? {
  editing(stage, role, draft => {
    draft.details.starts_on = date(to)
    draft.record(by_ann(), :postponed(date(recorded), "Not ready."))
  })
}

const draft_rule = "drafters write a draft, and officers decide on a submitted one"

test "only a drafter changes a draft's words, until it's submitted" {
  rule = draft_rule
  expect rewording(each(:drafting, :returned), :drafter) is none
  expect rewording(:drafting, each(:architect, :legal_officer, :admin)) == rule
  expect rewording(:submitted, each(:drafter, :legal_officer)) == rule
  expect broken_rule(
    with_draft(draft_of(repeal(), :submitted)),
    :drafter,
    db => db.drafts.remove("a"),
  ) == rule
}

test "a submitted draft's title and purpose are locked too" {
  role = each(Role.drafter, Role.legal_officer)
  expect editing(:submitted, role, draft => { draft.stage = :returned }) is none
  expect editing(:submitted, role, draft => { draft.details.title = "Other" }) == draft_rule
  expect editing(:submitted, role, draft => { draft.details.purpose = "Other" }) == draft_rule
}

test "only an officer moves a submitted draft's date, to a later one and with a reason" {
  (earlier, later) = ("2027-07-31", "2027-08-02")
  expect redating(:drafting, :drafter, earlier, earlier) is none
  expect redating(:submitted, :legal_officer, later, later) is none
  expect redating(:submitted, :legal_officer, earlier, earlier) == draft_rule
  expect redating(:submitted, :legal_officer, later, recorded: "2027-09-01") == draft_rule
  expect redating(:drafting, :legal_officer, later, later) == draft_rule
  expect redating(:submitted, :drafter, earlier, earlier) == draft_rule
  expect redating(:submitted, :drafter, later, later) == draft_rule
}

test "an officer removes only the draft that they publish" {
  var two_drafts = with_draft(draft_of(repeal(), :submitted))
  two_drafts.drafts.put("b", Private(desk, Draft { ..draft_of(repeal(), :submitted), id: "b" }))
  expect broken_rule(two_drafts, :legal_officer, db => force_publish(edit db, repeal())) is none
  expect broken_rule(two_drafts, :legal_officer, db => db.drafts.remove("a")) == draft_rule
  expect broken_rule(two_drafts, :legal_officer, db => {
    force_publish(edit db, repeal())
    db.drafts.remove("b")
  }) == draft_rule
}

test "each change to a draft makes a new revision" {
  expect editing(:drafting, :drafter, draft => {
    draft.items = []
    draft.revision = 0
  }) == "each change to a draft makes a new revision"
}

test "only a legal officer publishes, postpones or withdraws" {
  expect moving(3, "2027-08-01", role: each(:architect, :drafter, :admin))
    == "only a legal officer publishes, postpones or withdraws"
}

test "publishing uses up a submitted draft, word for word" {
  rule = "publishing uses up a submitted draft, word for word"
  (ready, unready) =
    (with_draft(draft_of(repeal(), :submitted)), with_draft(draft_of(repeal(), :drafting)))
  reworded = Published { ..repeal(), instructions: [] }
  expect broken_rule(ready, :legal_officer, db => force_publish(edit db, repeal())) is none
  expect broken_rule(ready, :legal_officer, db => force_publish(edit db, reworded)) == rule
  expect broken_rule(ready, :legal_officer, db => db.published.put(4, repeal())) == rule

  // This breaks the rule about drafts too, which is reported first.
  expect broken_rule(unready, :legal_officer, db => force_publish(edit db, repeal())) is not none
  expect not row_rules.is_published_from(repeal(), draft_of(repeal(), :drafting))
}

test "a published amendment can only be postponed or withdrawn" {
  rule = "a published amendment can only be postponed or withdrawn"
  reworded = amendment(3, "2027-07-01", [repealing("1")])
  expect moving(3, "2027-06-30") == rule
  expect broken_rule(three_published(), :legal_officer, db => db.published.remove(3)) == rule
  expect broken_rule(three_published(), :legal_officer, db => db.published.put(3, reworded)) == rule
}

test "a new amendment gets the next number, and a true stamp" {
  rule = "a new amendment gets the next number, and a true stamp"
  expect adding(Published { ..repeal(), stamp: Stamp { ..by_ann(), user_id: "bo" } }) == rule
  expect adding(Published { ..repeal(), stamp: Stamp { ..by_ann(), at: Moment.epoch() } }) == rule

  var with_a_past = repeal()
  postpone(edit with_a_past, "2027-09-01")
  expect adding(with_a_past) == rule
}

// Publishes draft "a" as No. 4, and one of the drafts "a" and "b" under another number.
fn adding_two(number: Int, draft_id: Str) -> Text? {
  second = Published { ..amendment(number, "2027-08-01", []), draft_id }
  var before = with_draft(draft_of(repeal(), :submitted))
  before.drafts.put("b", Private(desk, Draft { ..draft_of(second, :submitted), id: "b" }))
  broken_rule(before, :legal_officer, db => {
    force_publish(edit db, repeal())
    db.drafts.remove(draft_id)
    db.published.put(
      number,
      if draft_id == "a" { Published { ..repeal(), number } } else { second },
    )
  })
}

test "several drafts can be published at once, but each just once and with no number skipped" {
  expect adding_two(5, "b") is none
  expect adding_two(each(0, 6), "b") == draft_rule
  expect adding_two(0, "a") == "a new amendment gets the next number, and a true stamp"
  expect adding_two(5, "a") == "publishing uses up a submitted draft, word for word"
}

test "amendments are saved under their numbers, from 1 up" {
  rule = "amendments are saved under their numbers, from 1 up"
  expect adding(Published { ..repeal(), number: each(3, 5) }) == rule
}

// Postpones No. 3 for a second time, and then tampers with it.
fn tampering(tamper: fn(edit Published)) -> Text? {
  var before = three_published()
  _ = before.published.update(3, row => postpone(edit row, "2027-08-01"))
  broken_rule(before, :legal_officer, db => {
    _ = db.published.update(3, row => {
      postpone(edit row, "2027-09-01")
      tamper(edit row)
    })
  })
}

test "a postponement is recorded truly, and changes nothing else" {
  rule = "a published amendment can only be postponed or withdrawn"
  expect tampering(_ => {}) is none
  expect tampering(row => { row.number = 2 }) == rule
  expect tampering(row => { row.draft_id = "b" }) == rule
  expect tampering(row => { row.details.title = "Other" }) == rule
  expect tampering(row => { row.details.purpose = "Other" }) == rule
  expect tampering(row => { row.instructions = [] }) == rule
  expect tampering(row => { row.stamp.user_id = "bo" }) == rule
  expect tampering(row => { _ = row.postponements.remove(each(0, 1)) }) == rule
  expect tampering(row => { row.postponements[0].reason = "Other" }) == rule
  expect tampering(row => { row.postponements[1].from = date("2027-07-01") }) == rule
  expect tampering(row => { row.postponements[1].to = date("2027-10-01") }) == rule
  expect tampering(row => { row.postponements[1].stamp.user_id = "bo" }) == rule
  expect moving(3, "2027-07-01") == rule
}

test "a legal officer opens the rulebook, for good" {
  rule = "a legal officer opens the rulebook, for good"
  expect broken_rule(State {}, :legal_officer, db => { db.is_open = true }) is none
  expect broken_rule(State {}, each(:architect, :drafter, :admin), db => { db.is_open = true })
    == rule
  expect broken_rule(three_published(), :legal_officer, db => { db.is_open = false }) == rule
}

test "an open rulebook's past never changes" {
  rule = "an open rulebook's past never changes"
  roofs = inserting("2", "Roofs", "Green.")
  expect publishing("2027-03-02", [roofs]) is none
  expect publishing(each("2027-03-01", "2021-01-01"), [roofs]) == rule
  expect moving(1, "2027-03-15") == rule
}

// ## Withdrawing

fn withdraw(edit row: Published) {
  row.withdrawal = Withdrawal { grounds: :reason("Wrong."), stamp: by_ann() }
}

fn withdrawing(number: Int, role: Role, tamper: fn(edit Published)) -> Text? {
  broken_rule(three_published(), role, db => {
    _ = db.published.update(number, row => {
      withdraw(edit row)
      tamper(edit row)
    })
  })
}

test "a legal officer withdraws only what hasn't started, and what nothing relies on" {
  expect withdrawing(3, :legal_officer, _ => {}) is none
  expect withdrawing(3, each(:architect, :drafter, :admin), _ => {})
    == "only a legal officer publishes, postpones or withdraws"
  expect withdrawing(2, :legal_officer, _ => {}) == "every published instruction applies"
  expect withdrawing(1, :legal_officer, _ => {}) == "an open rulebook's past never changes"
}

test "a withdrawal is recorded truly, and changes nothing else" {
  rule = "a published amendment can only be postponed or withdrawn"
  by_bo = Withdrawal { grounds: :reason("Wrong."), stamp: Stamp { ..by_ann(), user_id: "bo" } }
  expect withdrawing(3, :legal_officer, row => { row.withdrawal = by_bo }) == rule
  expect withdrawing(3, :legal_officer, row => { row.instructions = [] }) == rule
  expect withdrawing(3, :legal_officer, row => postpone(edit row, "2027-09-01")) == rule

  var stillborn = repeal()
  withdraw(edit stillborn)
  expect adding(stillborn) == "a new amendment gets the next number, and a true stamp"
}

fn after_withdrawal(tamper: fn(edit Published)) -> Text? {
  var before = three_published()
  _ = before.published.update(3, withdraw)
  broken_rule(before, :legal_officer, db => { _ = db.published.update(3, tamper) })
}

test "a withdrawal is final" {
  other = Withdrawal { grounds: :reason("Other."), stamp: by_ann() }
  expect after_withdrawal(row => postpone(edit row, "2027-09-01")) == "a withdrawal is final"
  expect after_withdrawal(row => { row.withdrawal = other }) == "a withdrawal is final"
  expect after_withdrawal(row => { row.withdrawal = none })
    == "a published amendment can only be postponed or withdrawn"
}

// ## Correcting

test "what a draft corrects never changes" {
  expect editing(each(:drafting, :submitted), :drafter, draft => { draft.corrects = 3 })
    == "what a draft corrects never changes"
}

fn withdraw_for(edit db: State, original: Int, grounds: Grounds) {
  _ = db.published.update(original, row => {
    row.withdrawal = Withdrawal { grounds, stamp: by_ann() }
  })
}

// Publishes a correction of No. 3 as No. 4, along with this edit.
fn correcting(make_edit: fn(edit State)) -> Text? {
  correction = Published { ..repeal(), corrects: 3 }
  broken_rule(with_draft(draft_of(correction, :submitted)), :legal_officer, db => {
    force_publish(edit db, correction)
    make_edit(edit db)
  })
}

test "neither half of a correction is saved without the other" {
  (first, second) = (
    "publishing a correction withdraws its original",
    "an original links only to its own correction",
  )
  expect correcting(db => withdraw_for(edit db, 3, :corrected_by(4))) is none
  expect correcting(_ => {}) == first
  expect correcting(db => withdraw_for(edit db, 3, each(:corrected_by(2), :reason("Wrong."))))
    == first
  expect correcting(db => db.published.put(4, repeal()))
    == "publishing uses up a submitted draft, word for word"
  expect correcting(db => {
    withdraw_for(edit db, 3, :corrected_by(4))
    withdraw_for(edit db, 2, :corrected_by(4))
  }) == second

  expect broken_rule(
    three_published(),
    :legal_officer,
    db => withdraw_for(edit db, 3, :corrected_by(each(2, 4))),
  ) == second
}
