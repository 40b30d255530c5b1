// Showing that a correction of an amendment is under way.
import test_tabs { BrowserTab, css }
import server/scenarios { TestClient, becomes_true, wait }
import ../share/dates { date }
import ../share/instructions { replacing }
import ./account { signed_in }
import ./deciding
import ./drafting
import ./main { play }
import ./people { invited }
import ./postponing
import ./ward { Ward, ward_with_taller_houses }
import ./reading

with scenarios, test_tabs

const taller = replacing("2", "10 m", "12 m")

// What's on an amendment's screen, once that has had time to follow a change.
fn listed(tab: BrowserTab) -> List<Text> {
  wait(5s)
  rows = tab.texts(css(".under-way li"))
  expect tab.is_visible("Being corrected") == not rows.is_empty()
  rows
}

// Someone has the list of amendments and today's rulebook open.
data Tabs { register: BrowserTab, rulebook: BrowserTab }

fn Tabs.new(reader: TestClient) -> Tabs {
  Tabs { register: reader.open_tab("/amendments"), rulebook: reader.open_tab("/") }
}

// Each row and each line that has a mark.
fn Tabs.marked(self) -> List<Text> {
  wait(5s)
  found = @register.texts(css("tr:has(.being-corrected)"))
    + @rulebook.texts(css(".next-change:has(.being-corrected)"))
  expect found.size
    == @register.count(css(".being-corrected")) + @rulebook.count(css(".being-corrected"))
  found
}

const second_is_marked: List<Text> = [
  "2 Taller houses Being corrected 2 1 July 2027 Upcoming",
  "Next changed on 1 July 2027, by No. 2 Being corrected",
]

test "open screens show a correction once it's started, to the whole desk" {
  play(() => {
    ward = ward_with_taller_houses()
    reader = if each(true, false) { copy ward.officer } else { invited("emi", :drafter).0 }
    (screen, tabs) = (reader.open_tab("/amendments/2"), Tabs(reader))
    expect listed(screen) == [] and tabs.marked() == []

    id = ward.start_correction(2)
    expect listed(screen) == ["Taller houses Being drafted To start on 1 July 2027"]
    expect screen.count(css(".under-way ~ .card")) == 1
    expect tabs.marked() == second_is_marked
    expect tabs.rulebook.count(css("#section-2 .being-corrected")) == 1
    screen.click(css(".under-way a"))
    expect screen.address() == "/drafts/{id}"
    screen.visit("/amendments/1")
    expect listed(screen) == []
  })
}

test "a correction is listed with its own title, stage and date, whatever its verdict" {
  play(() => {
    ward = ward_with_taller_houses()
    screen = ward.officer.open_tab("/amendments/2")
    id = ward.start_correction(2)
    ward.set_details(id, "Taller houses, 13 m", "2027-08-01")
    seen = ward.resubmit(id, "2027-08-01", [replacing("2", "10 m", "13 m")])
    expect listed(screen) == ["Taller houses, 13 m Submitted To start on 1 August 2027"]
    expect_original_unchanged(ward, screen)

    ward.officer.send(Server.postponing.postpone_draft(seen, date("2027-09-01"), "Not ready."))
    ward.officer.send(Server.deciding.send_back(ward.seen(id), "Ask first."))
    expect listed(screen) == ["Taller houses, 13 m Returned To start on 1 September 2027"]
    expect_original_unchanged(ward, screen)

    _ = ward.resubmit(id, "2027-09-01", [replacing("2", "11 m", "13 m")])
    expect ward.page(id).verdict == :mismatched
    expect listed(screen) == ["Taller houses, 13 m Submitted To start on 1 September 2027"]
    expect_original_unchanged(ward, screen)
  })
}

fn expect_original_unchanged(ward: Ward, screen: BrowserTab) {
  expect screen.texts(css("hgroup span")) == ["Upcoming", "From 1 July 2027"]
  entries = ward.officer.send(Server.reading.edition(date("2027-07-01"))).entries
  expect entries[1].section.text == "A house may be 12 m high."
}

test "corrections are listed in the order that they were started, until they're deleted" {
  play(() => {
    ward = ward_with_taller_houses()
    (screen, tabs) = (ward.officer.open_tab("/amendments/2"), Tabs(ward.officer))
    first = ward.start_correction(2)
    ward.set_details(first, "Z", "2027-07-01")
    second = ward.start_correction(2)
    ward.set_details(second, "A", "2027-06-01")
    ward.set_details(first, "Z", "2027-07-02")
    (z, a) = ("Z Being drafted To start on 2 July 2027", "A Being drafted To start on 1 June 2027")
    expect listed(screen) == [z, a] and tabs.marked() == second_is_marked

    ward.drafter.send(Server.drafting.delete(ward.seen(first)))
    expect listed(screen) == [a] and tabs.marked() == second_is_marked
    ward.drafter.send(Server.drafting.delete(ward.seen(second)))
    expect listed(screen) == [] and tabs.marked() == []
  })
}

test "an ordinary draft marks nothing, and a line is marked only if it names the original" {
  play(() => {
    ward = ward_with_taller_houses()
    (screen, tabs) = (ward.officer.open_tab("/amendments/2"), Tabs(ward.officer))
    seen = ward.submit("Taller still", "2027-10-01", [replacing("2", "12 m", "15 m")])
    expect listed(screen) == [] and tabs.marked() == []

    _ = ward.start_correction(ward.publish_submitted(seen))
    row: Text = "3 Taller still Being corrected 2 1 October 2027 Upcoming"
    expect listed(screen) == [] and tabs.marked() == [row]
    expect tabs.rulebook.texts(css(".next-change")) == ["Next changed on 1 July 2027, by No. 2"]
    tabs.rulebook.type("Wording on", "2027-07-01")
    expect tabs.marked() == [row, "Next changed on 1 October 2027, by No. 3 Being corrected"]
    tabs.rulebook.type("Wording on", "2027-10-01")
    expect tabs.marked() == [row]
  })
}

test "publishing one correction ends the other, and neither amendment is marked" {
  play(() => {
    ward = ward_with_taller_houses()
    (one, other) =
      (ward.correct(2, "2027-07-01", [taller]), ward.correct(2, "2027-07-01", [taller]))
    (screen, tabs) = (ward.officer.open_tab("/amendments/2"), Tabs(ward.officer))
    expect listed(screen).size == 2 and tabs.marked() == second_is_marked

    expect ward.publish_submitted(one) == 3 and ward.page(other.value.id).stage == :submitted
    expect listed(screen) == [] and screen.texts(css(".badge")) == ["Withdrawn"]
    expect tabs.marked() == []
    screen.click("No. 3, Taller houses")
    expect screen.address() == "/amendments/3" and listed(screen) == []
  })
}

test "the dialog for withdrawing warns of a correction, and the officer withdraws anyway" {
  play(() => {
    ward = ward_with_taller_houses()
    id = ward.start_correction(2)
    ward.set_details(id, "Taller houses, 13 m", "2027-07-01")
    ward.drafter.send(Server.drafting.submit(ward.seen(id)))
    (screen, tabs) = (ward.officer.open_tab("/amendments/2"), Tabs(ward.officer))
    screen.click("Withdraw")
    expect screen.texts(css(".stranded p, .stranded li")) == [
      "Being corrected. If it's withdrawn, this correction could then never be published:",
      "Taller houses, 13 m",
    ]

    screen.type("Reason", "Not wanted.")
    screen.click("Withdraw it")
    expect screen.texts(css(".badge")) == ["Withdrawn"]
    expect listed(screen) == [] and tabs.marked() == []
    screen.visit("/drafts")
    expect screen.texts(css("tbody tr"))
      == ["Taller houses, 13 m Corrects No. 2 2 1 July 2027 Submitted Nothing left to correct"]
  })
}

test "an open dialog warns of corrections as they're started, and keeps what was typed" {
  play(() => {
    ward = ward_with_taller_houses()
    screen = ward.officer.open_tab("/amendments/2")
    screen.click("Withdraw")
    screen.type("Reason", "Not wanted.")
    expect screen.count(css(".stranded")) == 0

    for title in ["Z", "A"] {
      ward.set_details(ward.start_correction(2), title, "2027-07-01")
    }

    wait(5s)
    expect screen.texts(css(".stranded li")) == ["Z", "A"]
    expect screen.has_text(css("dialog"), "these corrections could then never be published")
    expect screen.value("Reason") == "Not wanted." and screen.is_focused("Reason")
    screen.click("Withdraw it")
    expect ward.statuses() == [:in_force, :withdrawn]
  })
}

test "open screens lose their marks when the amendment starts, at midnight in Tokyo" {
  play(() => {
    ward = ward_with_taller_houses()
    higher = replacing("1", "1,000", "1,200")
    ward.publish_new("Higher fee", "2027-03-02", [higher])
    _ = ward.correct(3, "2027-07-01", [higher])
    wait(5h + 58m)
    (screen, tabs) = (ward.officer.open_tab("/amendments/3"), Tabs(ward.officer))
    expect tabs.marked() == [
      "3 Higher fee Being corrected 1 2 March 2027 Upcoming",
      "Next changed on 2 March 2027, by No. 3 Being corrected",
    ]
    expect listed(screen) == ["Higher fee Submitted To start on 1 July 2027"]

    expect becomes_true(3m, () => screen.is_visible("In force"))
    expect listed(screen) == [] and tabs.marked() == []
  })
}

test "an amendment that's in force can be marked until the rulebook is opened" {
  play(() => {
    ward = ward_with_taller_houses(is_open: false)
    _ = ward.start_correction(1)
    (screen, tabs) = (ward.drafter.open_tab("/amendments/1"), Tabs(ward.drafter))
    expect listed(screen) == ["Building Rules Being drafted To start on 1 April 2020"]
    expect tabs.marked() == ["1 Building Rules Being corrected 1, 2 1 April 2020 In force"]

    ward.open_rulebook()
    expect listed(screen) == [] and tabs.marked() == []
  })
}

test "nobody outside the desk is shown a mark, since a correction is a draft" {
  play(() => {
    ward = ward_with_taller_houses()
    outsider = if each(true, false) { copy ward.architect } else { signed_in("admin") }
    (screen, tabs) = (outsider.open_tab("/amendments/2"), Tabs(outsider))
    before = screen.screen()
    _ = ward.correct(2, "2027-07-01", [taller])
    expect listed(screen) == [] and screen.screen() == before and tabs.marked() == []
  })
}

test "the marks fit on a phone, beside the longest title" {
  play(() => {
    ward = ward_with_taller_houses()
    ward.set_details(ward.start_correction(2), "W".repeat(200), "2027-09-21")
    tab = ward.officer.open_tab("/amendments/2")
    tab.resize(320, 700)
    expect not tab.overflows_horizontally(css("main"))
    tab.click("Withdraw")
    expect not tab.overflows_horizontally(css("dialog"))
    tab.click("Cancel")
    for address in ["/amendments", "/"] {
      tab.visit(address)
      expect tab.is_visible("Being corrected") and not tab.overflows_horizontally(css("main"))
    }
  })
}
