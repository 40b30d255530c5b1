// Runs drawn decisions through the real mutations, rules and queries, beside a plain model. The
// model's sections hold one letter each, and it finds a day's wording by living through every day.
import calls { Seen }
import time { Date }
import server/backend { Tx }
import server/saved_state
import ../share/dates { date }
import ../share/instructions { Instruction, inserting, repealing, replacing }
import ../share/rulebook { Section }
import ./access
import ./amendments { Schedule }
import ./corrections
import ./deciding
import ./drafting
import ./drafts { Version }
import ./history
import ./postponing
import ./proposals { steps_if_published }
import ./reading
import ./records { Draft }
import ./replay
import ./roles { Role }
import ./state { State }
import ./timeline { Citation }
import ./together
import ./withdrawing
import ./ward { details }

const last_day = 4

type Day = Int where 1 <= it <= last_day
type Number = Int where 1 <= it <= 3
type Letter = x | y
type Move = insert(Letter) | swap(from: Letter, to: Letter) | repeal
data Order { section: Number, move: Move }

// With no order of its own, a correction repeats its original's.
data Drawn { day: Day, order: Order?, corrects: u8? }

type Action =
  | publish(day: Day, order: Order)
  | publish_several(day: Day, first: Order, second: Order, third: Order?)
  | correct(drawn: Drawn)
  | correct_as_shown(drawn: Drawn, original_day: Day, beside: Drawn?)
  | publish_together(first: Drawn, second: Drawn, third: Drawn?)
  | leave_on_desk(drawn: Drawn)
  | delete_draft(which: u8)
  | withdraw(which: u8)
  | postpone(which: u8, to: Day)
  | open
  | next_day

type Actions = List<Action> where it.size <= 30

// ## The model

// Its number is its place among those that were accepted, from 1.
data Proposal { day: Int, orders: List<Order>, corrects: Int? = none, is_withdrawn: Bool = false }

data Model {
  accepted: List<Proposal> = [],
  // The drafts and their ids, in the order that they were started.
  desk: List<(Text, Proposal)> = [],
  drafts_started: Int = 0,
  today: Int = 0,
  is_open: Bool = false,
}

// A section, with each amendment that shaped it and the word that it left.
data Page { word: Text = "unused", shaped_by: List<(Int, Text)> = [] }

// Returns none if an order doesn't apply.
fn lived_through(proposals: [Proposal], until: Int) -> List<Page>? {
  var pages = List.filled(3, Page {})
  for day in 1..=until {
    for at, proposal in proposals {
      if proposal.day != day or proposal.is_withdrawn { continue }
      for order in proposal.orders {
        edit page = pages[order.section - 1]
        page.word = match order.move {
          :insert(letter) if page.word == "unused" => letter.name
          :swap(from, to) if page.word == from.name => to.name
          :repeal if page.word == "x" or page.word == "y" => "repealed"
          else => return none
        }

        page.shaped_by.retain(((number, _)) => number != at + 1)
        page.shaped_by.push((at + 1, page.word))
      }
    }
  }

  pages
}

fn Model.pages_on(self, day: Int) -> List<Page> {
  lived_through(@accepted, day) else panic("the model accepted them")
}

// Accepts these in place of what's published, unless that breaks one or touches a day that's fixed.
fn Model.accept(edit self, take proposals: List<Proposal>, first_changed: Int) -> Bool {
  if @is_open and first_changed <= @today { return false }
  if lived_through(proposals, last_day) is none { return false }
  @accepted = proposals
  true
}

fn Model.is_pending(self, at: Int) -> Bool {
  not @accepted[at].is_withdrawn and (not @is_open or @accepted[at].day > @today)
}

// What would be published after these, whether or not that's allowed.
fn Model.after(self, added: [Proposal]) -> List<Proposal> {
  var proposals = @accepted + added
  for at in added.filter_map(it => it.corrects) { proposals[at].is_withdrawn = true }
  proposals
}

// The officer saw each original on its own day, or else on `shown_day`.
fn Model.publish(edit self, added: [Proposal], shown_day: Int?) -> Bool {
  originals = added.filter_map(it => it.corrects)
  if shown_day is some(day) and originals.any(at => @accepted[at].day != day) { return false }
  if Set.of(originals).size < originals.size or not originals.all(at => @is_pending(at)) {
    return false
  }

  @accept(@after(added), added.map(it => it.day).min() else panic("there's at least one"))
}

fn Model.proposal(self, drawn: Drawn) -> Proposal {
  corrects = drawn.corrects.map(which => Int(which) % @accepted.size)
  orders: List<Order> = if drawn.order is some(order) {
    [order]
  } else {
    @accepted[corrects else 0].orders
  }

  Proposal { day: drawn.day, orders, corrects }
}

// ## The real thing

// Day 0 is the last of March.
fn real_date(day: Int) -> Date {
  date("2027-03-31").plus_days(day) else panic("it's in April")
}

// The last minute of that day in Tokyo.
fn real_time(day: Int) -> Moment { real_date(day).start_of_day() + 14h + 59m }

fn Order.instruction(self) -> Instruction {
  section: Text = "{@section}"
  match @move {
    :insert(letter) => inserting(section, "Heading", letter.name)
    :swap(from, to) => replacing(section, from.name, to.name)
    :repeal => repealing(section)
  }
}

// Does what the server does with a mutation, and returns false if it's refused.
fn saves<E>(
  edit db: State,
  role: Role,
  today: Int,
  change: fn(edit State, edit Tx) fails E,
) -> Bool {
  var after = copy db
  var tx = saved_state.fake_tx("ann", real_time(today), role.rank())
  change(edit after, edit tx) catch _ { return false }
  saved_state.run_rules(db, after, edit tx)
  expect tx.broken_rule is none
  db = after
  true
}

fn version_of(db: State, id: Str) -> Seen<Version> {
  Seen.of(Version(access.draft(db, Role.drafter.rank(), id, :read_drafts)))
}

// A correction is saved directly, as if it had been started while its original was pending.
fn submit(edit db: State, edit model: Model, proposal: Proposal) -> Seen<Version> {
  // A fake Tx has no count of the ids that it has given, so its own could repeat.
  id: Text = "draft {model.drafts_started.zero_pad(3)}"
  model.drafts_started += 1
  model.desk.push((id, proposal))
  draft = Draft {
    id,
    details: details("Drawn", "{real_date(proposal.day)}"),
    corrects: proposal.corrects.map(at => at + 1),
  }

  expect saves(edit db, :drafter, model.today, (edit state, edit tx) => {
    state.save_draft(tx, draft, :started)
    drafting.add_instructions(
      edit state,
      edit tx,
      id,
      proposal.orders.map(order => order.instruction()),
    )
    seen = version_of(state, id)
    drafting.submit(edit state, edit tx, seen)
  })

  version_of(db, id)
}

fn publish(edit db: State, edit model: Model, added: [Proposal], shown_day: Int? = none) {
  var chosen = List<Version>()
  for proposal in added { chosen.push(submit(edit db, edit model, proposal).value) }

  fits = lived_through(model.after(added), last_day) is not none
  drafts = chosen.map(it => access.draft(db, Role.drafter.rank(), it.id, :read_drafts).amendment())
  left = db.load_standing().filter(it => not it.citation.is_among(timeline.originals_of(drafts)))
  expect replay.misfits(steps_if_published(db.load_standing(), drafts)).is_empty() == fits
  expect timeline.all_apply(left + drafts) == fits

  shown = added.filter_map(it => it.corrects).map(at => Schedule {
    number: at + 1,
    starts_on: real_date(shown_day else model.accepted[at].day),
  })

  is_saved = saves(edit db, :legal_officer, model.today, (edit state, edit tx) => {
    if chosen.size == 1 {
      _ = deciding.publish(edit state, edit tx, Seen.of(chosen[0]), shown)
    } else {
      _ = together.publish(edit state, edit tx, Seen.of(chosen), shown)
    }
  })

  expect is_saved == model.publish(added, shown_day)
  if is_saved {
    model.desk.retain(((id, _)) => not chosen.any(it => it.id == id))
  }
}

fn delete_draft(edit db: State, edit model: Model, at: Int) {
  (id, _) = model.desk.remove(at)
  expect saves(edit db, :drafter, model.today, (edit state, edit tx) => {
    submitted = version_of(state, id)
    drafting.take_back(edit state, edit tx, submitted)
  })

  expect saves(edit db, :drafter, model.today, (edit state, edit tx) => {
    taken_back = version_of(state, id)
    drafting.delete(edit state, edit tx, taken_back)
  })
}

fn withdraw(edit db: State, edit model: Model, at: Int) {
  var proposals = copy model.accepted
  proposals[at].is_withdrawn = true
  day = proposals[at].day
  seen = Seen.of(Schedule { number: at + 1, starts_on: real_date(day) })
  is_saved = saves(edit db, :legal_officer, model.today, (edit state, edit tx) => {
    withdrawing.withdraw(edit state, edit tx, seen, "Wrong.")
  })

  expect is_saved == (model.is_pending(at) and model.accept(proposals, day))
}

fn postpone(edit db: State, edit model: Model, at: Int, to: Int) {
  var proposals = copy model.accepted
  from = replace(edit proposals[at].day, to)
  seen = Seen.of(Schedule { number: at + 1, starts_on: real_date(from) })
  is_saved = saves(edit db, :legal_officer, model.today, (edit state, edit tx) => {
    postponing.postpone(edit state, edit tx, seen, real_date(to), "Not ready.")
  })

  expect is_saved == (to > from and model.is_pending(at) and model.accept(proposals, from))
}

// ## Comparing them

fn word_of(section: Section?) -> Text {
  found = section else return "unused"
  if found.is_repealed { "repealed" } else { found.text }
}

fn number_of(citation: Citation) -> Int {
  :published(number) = citation.reference else panic("an architect was shown a draft")
  number
}

fn numbers(shaped_by: [(Int, Text)]) -> List<Int> { shaped_by.map(((number, _)) => number) }

fn expect_same_editions(db: State, model: Model) {
  (architect, now) = (backend.fake_user("aoi"), real_time(model.today))
  in_the_end = model.pages_on(last_day)
  for day in 0..=last_day {
    pages = model.pages_on(day)
    entries = reading.edition(architect, db, now, real_date(day)).entries
    used = [0, 1, 2].filter(at => pages[at].word != "unused")
    expect entries.map(entry => entry.number) == used.map(at => Text("{at + 1}"))
    for row, at in used {
      (entry, page) = (entries[row], pages[at])
      expect word_of(entry.section) == page.word
      expect entry.shaped_by.map(it => number_of(it)) == numbers(page.shaped_by)
      expect entry.next_change.map(it => number_of(it))
        == in_the_end[at].shaped_by.get(page.shaped_by.size)?.0
    }
  }
}

fn expect_same_histories(db: State, model: Model) {
  (architect, now) = (backend.fake_user("aoi"), real_time(model.today))
  (today, in_the_end) = (model.pages_on(model.today), model.pages_on(last_day))
  to_come = history.compare(architect, db, now, none, none).differences
  for at, page in in_the_end {
    number: Text = "{at + 1}"
    begun = today[at].shaped_by.size
    difference = to_come.first_where(it => it.number == number)
    expect (difference is none) == (today[at].word == page.word)
    if difference is some(found) {
      expect (word_of(found.before), word_of(found.after)) == (today[at].word, page.word)
      expect found.made_by.map(it => number_of(it)) == numbers(page.shaped_by[begun..])
    }

    if page.word == "unused" { continue }
    revisions = history.of_section(architect, db, now, number)
    expect revisions.map(it => (number_of(it.source), word_of(it.after))) == page.shaped_by
    for place, revision in revisions {
      expect revision.is_current == (place + 1 == begun)
      expect word_of(revision.before) == (page.shaped_by.get(place - 1)?.1 else "unused")
    }
  }
}

fn expect_same_register(db: State, model: Model) {
  (architect, now) = (backend.fake_user("aoi"), real_time(model.today))
  expect amendments.list(architect, db, now).size == model.accepted.size
  for at, proposal in model.accepted {
    page = amendments.one(architect, db, now, at + 1)
    expect page.under_way.is_empty() and not page.summary.is_being_corrected
    expect (page.summary.status == :withdrawn) == proposal.is_withdrawn
    expect page.effects.map(it => it.step.instruction)
      == proposal.orders.map(it => it.instruction())
    expect page.corrects.map(it => number_of(it) - 1) == proposal.corrects
    expect page.corrected_by.map(it => number_of(it) - 1)
      == model.accepted.find_where(it => it.corrects == at)
  }
}

// A fake user is always an architect, so this asks what the desk's queries do.
fn expect_same_corrections(db: State, model: Model) {
  found = corrections.under_way(db, Role.legal_officer.rank(), real_time(model.today))
  expect found.map(it => (it.original, it.citation.reference, it.citation.starts_on))
    == model.desk.filter_map(((id, draft)) => {
      at = try draft.corrects
      if not model.is_pending(at) { return none }
      some((at + 1, timeline.Reference.draft(id), real_date(draft.day)))
    })
}

fn expect_agreement(actions: [Action]) {
  var db = State {}, model = Model {}
  publish(edit db, edit model, [
    Proposal { day: 1, orders: [Order { section: 1, move: :insert(:x) }] },
  ])
  for action in actions {
    match action {
      :publish(day, order) => publish(edit db, edit model, [Proposal { day, orders: [order] }])
      :publish_several(day, first, second, third) => {
        var orders: List<Order> = [first, second]
        if third is some(order) { orders.push(order) }
        publish(edit db, edit model, [Proposal { day, orders }])
      }
      :correct(drawn) => {
        added = model.proposal(Drawn { ..drawn, corrects: drawn.corrects else 0 })
        publish(edit db, edit model, [added])
      }
      :correct_as_shown(drawn, original_day, beside) => {
        var added: List<Proposal> = [
          model.proposal(Drawn { ..drawn, corrects: drawn.corrects else 0 }),
        ]
        if beside is some(other) { added.insert(0, model.proposal(other)) }
        publish(edit db, edit model, added, shown_day: original_day)
      }
      :publish_together(first, second, third) => {
        var added: List<Proposal> = [model.proposal(first), model.proposal(second)]
        if third is some(drawn) { added.push(model.proposal(drawn)) }
        publish(edit db, edit model, added)
      }
      :leave_on_desk(drawn) => {
        proposal = model.proposal(drawn)
        _ = submit(edit db, edit model, proposal)
      }
      :delete_draft(which) => if not model.desk.is_empty() {
        delete_draft(edit db, edit model, which % model.desk.size)
      }
      :withdraw(which) => withdraw(edit db, edit model, which % model.accepted.size)
      :postpone(which, to) => postpone(edit db, edit model, which % model.accepted.size, to)
      :open => {
        one_stands = model.accepted.any(it => not it.is_withdrawn)
        expect saves(edit db, :legal_officer, model.today, deciding.open_rulebook) == one_stands
        if one_stands { model.is_open = true }
      }
      :next_day => model.today = min(model.today + 1, last_day)
    }

    expect_same_corrections(db, model)

    // This is what architects would read if the rulebook were opened now.
    opened = State { ..copy db, is_open: true }
    expect_same_editions(opened, model)
    expect_same_histories(opened, model)
    expect_same_register(opened, model)
  }
}

test "the same decisions are refused as in the model, and each day reads the same" (
  actions: Actions,
) {
  set_time_limit(120s)
  expect_agreement(actions)
}

// Drawn runs seldom build this much on one section.
test "a chain of amendments agrees with the model, whichever are postponed and to when" {
  (to_y, to_x) =
    (Order { section: 1, move: :swap(:x, :y) }, Order { section: 1, move: :swap(:y, :x) })
  expect_agreement([
    :publish(3, to_y),
    :publish_several(2, to_y, Order { section: 2, move: :insert(:y) }, to_x),
    :publish_several(3, to_x, Order { section: 2, move: :repeal }, none),
    :postpone(each(0, 1, 2, 3), each(2, 3, 4)),
    :postpone(each(0, 1, 2, 3), each(3, 4)),
  ])
}

test "a chain of amendments agrees with the model, whichever are corrected together or withdrawn" {
  expect_agreement([
    :publish(2, Order { section: 1, move: :swap(:x, :y) }),
    :publish(3, Order { section: 1, move: :swap(:y, :x) }),
    :open,
    :next_day,
    :publish_together(
      Drawn { day: each(2, 3, 4), order: none, corrects: each(0, 1, 2) },
      Drawn { day: each(1, 3), order: none, corrects: each(1, 2) },
      none,
    ),
    :withdraw(each(1, 2, 3, 4)),
  ])
}

test "the corrections under way agree with the model, whatever becomes of their originals" {
  expect_agreement([
    :publish(2, Order { section: 1, move: :swap(:x, :y) }),
    :leave_on_desk(Drawn { day: 4, order: none, corrects: each(0, 1) }),
    :leave_on_desk(Drawn { day: 3, order: none, corrects: 1 }),
    :next_day,
    :open,
    each(
      Action.postpone(1, 3),
      :withdraw(1),
      :delete_draft(0),
      :correct(Drawn { day: 3, order: none, corrects: 1 }),
    ),
    :next_day,
    :next_day,
  ])
}
