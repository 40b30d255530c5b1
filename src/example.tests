// The example in README.md, step by step, once its three people have been invited.
import test_tabs { BrowserTab, css }
import server/scenarios
import ./main { play }
import ./ward { empty_ward }

with scenarios, test_tabs

const sections = """
  Section 1 Fee
  The fee is 1,000 yen.

  Section 2 Height
  A house may be 10 m high.
  """

fn start_draft(tab: BrowserTab, title: Str, starts_on: Str) {
  tab.click("Drafts")
  tab.click("New draft")
  tab.type("Title", title)
  tab.type("Starting date", starts_on)
  tab.click("Start drafting")
}

fn publish(tab: BrowserTab, title: Str) {
  tab.click("Drafts")
  tab.click(css(".row-link", text: title))
  tab.click("Publish")
  tab.click("Publish it")
}

test "the example runs as README.md shows it" {
  play(() => {
    ward = empty_ward()
    (drafter, officer) = (ward.drafter.open_tab("/"), ward.officer.open_tab("/"))
    start_draft(drafter, "Building Rules", "2020-04-01")
    drafter.click("Paste sections")
    drafter.type("Sections", sections)
    drafter.click("Insert them")
    drafter.click("Submit")
    publish(officer, "Building Rules")
    expect officer.address() == "/amendments/1"

    start_draft(drafter, "Taller houses", "2027-07-01")
    drafter.click("Add an instruction")
    drafter.click("Replace words")
    drafter.type("Section", "2")
    drafter.type("Replace these exact words", "10 m")
    drafter.type("With", "12 m")
    drafter.click("Add")
    drafter.click("Submit")
    publish(officer, "Taller houses")
    officer.click("Open the rulebook")
    officer.click("Open it")

    architect = ward.architect.open_tab("/")
    for (day, text, last_line) in [
      ("2027-06-30", "A house may be 10 m high.", "Next changed on 1 July 2027, by No. 2"),
      ("2027-07-01", "A house may be 12 m high.", "Amended by No. 2, 1 July 2027"),
    ] {
      architect.type("Wording on", day)
      expect architect.texts(css("#section-2 .law")) == [text]
      expect architect.texts(css("#section-2 :is(li, .next-change)")).last() == last_line
    }
  })
}
