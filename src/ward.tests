// The people in most scenes, and short ways for them to do the usual things.
import calls { Edit, Seen }
import server/scenarios { TestClient }
import ./amendments { AmendmentPage, Schedule, Status }
import ./deciding
import ../share/dates { date }
import ../share/instructions { Instruction, inserting, replacing }
import ./drafting
import ./drafts { DraftPage, Version }
import ./people { invited }
import ./postponing
import ./reading { Entry }
import ./together { Plan }
import ./withdrawing
import ./records { Details, Item, Title }

pub data Ward { drafter: TestClient, officer: TestClient, architect: TestClient }

pub fn empty_ward() -> Ward {
  Ward {
    drafter: invited("daichi", :drafter).0,
    officer: invited("lena", :legal_officer).0,
    architect: invited("aoi").0,
  }
}

pub fn details(title: Title, starts_on: Str) -> Details {
  Details { title, purpose: "", starts_on: date(starts_on) }
}

// Returns the new draft's id.
pub fn Ward.draft(self, title: Title, starts_on: Str, instructions: List<Instruction>) -> Text {
  id = @drafter.send(Server.drafting.start(details(title, starts_on)))
  @drafter.send(Server.drafting.add_instructions(id, instructions))
  id
}

pub fn Ward.page(self, id: Str) -> DraftPage { @drafter.send(Server.drafts.one(id)) }

pub fn Ward.items(self, id: Str) -> List<Item> { @page(id).checked.map(row => row.item) }

pub fn Ward.seen(self, id: Str) -> Seen<Version> { Seen.of(@page(id).version) }

pub fn Ward.submit(
  self,
  title: Title,
  starts_on: Str,
  instructions: List<Instruction>,
) -> Seen<Version> {
  id = @draft(title, starts_on, instructions)
  @drafter.send(Server.drafting.submit(@seen(id)))
  @seen(id)
}

// Drafts an amendment, submits it and publishes it.
pub fn Ward.publish_new(self, title: Title, starts_on: Str, instructions: List<Instruction>) {
  _ = @officer.send(Server.deciding.publish(@submit(title, starts_on, instructions)))
}

// Returns the new draft's id.
pub fn Ward.start_correction(self, number: Int) -> Text {
  @drafter.send(Server.drafting.start_correction(number))
}

pub fn Ward.set_details(self, id: Str, title: Title, starts_on: Str) {
  change = Edit.of(@page(id).details, details(title, starts_on))
  _ = @drafter.send(Server.drafting.change_details(id, change))
}

// Submits a correction, in which these take the place of the original's date and instructions.
pub fn Ward.correct(
  self,
  number: Int,
  starts_on: Str,
  instructions: List<Instruction>,
) -> Seen<Version> {
  @resubmit(@start_correction(number), starts_on, instructions)
}

pub fn Ward.resubmit(
  self,
  id: Str,
  starts_on: Str,
  instructions: List<Instruction>,
) -> Seen<Version> {
  page = @page(id)
  if page.stage == :submitted { @drafter.send(Server.drafting.take_back(@seen(id))) }
  change = Edit.of(page.details, Details { ..page.details, starts_on: date(starts_on) })
  _ = @drafter.send(Server.drafting.change_details(id, change))
  for item in @items(id) {
    @drafter.send(Server.drafting.remove_instruction(id, Seen.of(item)))
  }

  @drafter.send(Server.drafting.add_instructions(id, instructions))
  @drafter.send(Server.drafting.submit(@seen(id)))
  @seen(id)
}

// The dates of these drafts' originals, as an officer would be shown them now.
pub fn Ward.shown(self, chosen: [Seen<Version>]) -> List<Schedule> {
  listed =
    @drafter.send(Server.drafts.list()).filter(row => chosen.any(it => it.value.id == row.id))
  listed.filter_map(row => row.corrects).map(number => Schedule {
    number,
    starts_on: @drafter.send(Server.amendments.one(number)).summary.starts_on,
  })
}

// Returns the amendment's number.
pub fn Ward.publish_submitted(self, seen: Seen<Version>) -> Int {
  @officer.send(Server.deciding.publish(seen, @shown([seen])))
}

pub fn Ward.plan(self, chosen: [Seen<Version>]) -> Plan {
  @officer.send(Server.together.preview(chosen.map(seen => seen.value.id)))
}

pub fn Ward.publish_together(self, chosen: [Seen<Version>]) -> List<Int> {
  @officer.send(Server.together.publish(Seen.of(chosen.map(seen => seen.value)), @shown(chosen)))
}

pub fn Ward.schedule(self, number: Int) -> Seen<Schedule> {
  Seen.of(Schedule {
    number,
    starts_on: @officer.send(Server.amendments.one(number)).summary.starts_on,
  })
}

pub fn Ward.postpone(self, number: Int, to: Str) {
  @officer.send(Server.postponing.postpone(@schedule(number), date(to), "Not ready."))
}

pub fn Ward.withdraw(self, number: Int) {
  @officer.send(Server.withdrawing.withdraw(@schedule(number), "Wrong section."))
}

pub fn Ward.open_rulebook(self) { @officer.send(Server.deciding.open_rulebook()) }

// Returns a section as an architect reads it on a day.
pub fn Ward.entry(self, number: Str, day: Str) -> Entry? {
  @architect.send(Server.reading.edition(date(day))).entries.first_where(it => it.number == number)
}

pub fn Ward.text(self, number: Str, day: Str) -> Text? { @entry(number, day)?.section.text }

pub fn Ward.shapers(self, number: Str, day: Str) -> List<Text> {
  entry = @entry(number, day) else return []
  entry.shaped_by.map(citation => citation.name())
}

pub fn Ward.statuses(self) -> List<Status> {
  @architect.send(Server.amendments.list()).map(row => row.status)
}

// Returns the titles of the amendments that an architect can read.
pub fn Ward.titles(self) -> List<Text> {
  @architect.send(Server.amendments.list()).map(row => row.title)
}

// A scene starts at 18:00 on 1 March 2027 in Tokyo.
pub fn ward_with_rules() -> Ward {
  ward = empty_ward()
  ward.publish_new("Building Rules", "2020-04-01", [
    inserting("1", "Purpose", "These Rules govern building."),
    inserting("2", "Height", "A house may be 10 m high, and a shop 10 m."),
    inserting("3", "Signs", "A sign may cover 2 m²."),
  ])

  ward.open_rulebook()
  ward
}

pub fn fee_rules(fee: Str = "1,000") -> List<Instruction> {
  [
    inserting("1", "Fee", "The fee is {fee} yen."),
    inserting("2", "Height", "A house may be 10 m high."),
    inserting("3", "Signs", "A sign may cover 2 m²."),
  ]
}

pub fn ward_with_fee() -> Ward {
  ward = empty_ward()
  ward.publish_new("Building Rules", "2020-04-01", fee_rules())
  ward.open_rulebook()
  ward
}

pub fn fence(height: Str) -> List<Instruction> {
  [inserting("4", "Fences", "A fence may be {height} high.")]
}

// No. 2 inserts section 4 from 1 July, with a slip, and No. 3 relies on it.
pub fn ward_with_fense(raised_on: Str) -> Ward {
  ward = ward_with_fee()
  ward.publish_new("Fences", "2027-07-01", [inserting("4", "Fences", "A fense may be 2 m high.")])
  ward.publish_new("Higher fences", raised_on, [replacing("4", "2 m", "3 m")])
  ward
}

// The fee is to rise in 2028 and 2029. These are a draft for an interim fee, and a correction that
// makes No. 2 follow from it.
pub fn Ward.interim_fee(self) -> (Seen<Version>, Seen<Version>) {
  @publish_new("Fee for 2028", "2028-04-01", [replacing("1", "1,000", "1,500")])
  @publish_new("Fee for 2029", "2029-04-01", [replacing("1", "1,500", "2,000")])
  interim = @submit("Interim fee", "2027-06-01", [replacing("1", "1,000", "1,200")])
  (interim, @correct(2, "2028-04-01", [replacing("1", "1,200", "1,500")]))
}

// No. 1 has a fee and a height, and No. 2 raises the height from 1 July.
pub fn ward_with_taller_houses(is_open: Bool = true) -> Ward {
  ward = empty_ward()
  ward.publish_new("Building Rules", "2020-04-01", fee_rules()[..2])
  ward.publish_new("Taller houses", "2027-07-01", [replacing("2", "10 m", "12 m")])
  if is_open { ward.open_rulebook() }
  ward
}

// Publishes four amendments to section 9, which count for 15,995,307 but are quick to send.
pub fn Ward.fill(self) {
  word = "-".repeat(99) + "|"
  all: List<Instruction> = [inserting("9", "Filling", word.repeat(100))]
    + List.filled(1_508, replacing("9", word, word, times: 100))
  for instructions in all.chunks(500) { @publish_new("Filling", "2027-12-01", instructions) }
}
