// The question before the rulebook is opened names the drafts that opening would strand.
import test_tabs { BrowserTab, css }
import server/scenarios { wait }
import ../share/dates { written }
import ../share/instructions { inserting, replacing }
import ./deciding
import ./drafting
import ./drafts
import ./main { play }
import ./records { Stage }
import ./ward { Ward, ward_with_taller_houses }

with scenarios, test_tabs

const usual_question = "Open the rulebook to architects? From then on, no amendment can be given a date that has passed. This can't be undone. Cancel Open it"

fn asking(ward: Ward) -> BrowserTab {
  tab = ward.officer.open_tab("/")
  tab.click("Drafts")
  tab.click("Open the rulebook")
  tab
}

// This gives the page time to hear of a change.
fn named(tab: BrowserTab) -> List<Text> {
  wait(5s)
  tab.texts(css("dialog li"))
}

test "the question names the drafts that are dated today or earlier, as they come and go" {
  play(() => {
    ward = ward_with_taller_houses(is_open: false)
    fee = ward.submit("Fee of 2023", "2023-04-01", [replacing("1", "1,000", "1,200")])
    todays = ward.draft("Today's", "2027-03-01", [])
    _ = ward.draft("Tomorrow's", "2027-03-02", [])
    tab = asking(ward)
    expect named(tab) == ["Fee of 2023, dated 1 April 2023", "Today's, dated 1 March 2027"]
    expect tab.has_text(css("dialog"), "could then never be published as they are")
    ward.drafter.send(Server.drafting.delete(ward.seen(todays)))
    expect named(tab) == ["Fee of 2023, dated 1 April 2023"]

    tab.click("Cancel")
    expect ward.publish_submitted(fee) == 3 and ward.titles().is_empty()
    tab.click("Open the rulebook")
    expect tab.texts(css("dialog")) == [usual_question]
    tab.click("Open it")
    expect ward.text("1", "2023-04-01") == "The fee is 1,200 yen."
  })
}

test "the question names corrections that it would strand, and is only a warning" {
  play(() => {
    ward = ward_with_taller_houses(is_open: false)
    (a, b) = (ward.start_correction(1), ward.start_correction(2))
    ward.set_details(a, "A", "2027-06-01")
    ward.set_details(b, "B", "2027-07-01")
    tab = asking(ward)
    expect named(tab) == ["A, dated 1 June 2027"]
    ward.set_details(b, "B", "2027-02-01")
    expect named(tab) == ["A, dated 1 June 2027", "B, dated 1 February 2027"]
    ward.withdraw(2)
    expect named(tab) == ["A, dated 1 June 2027"]

    tab.click("Open it")
    expect ward.page(a).verdict == :original_started and tab.is_visible("Too late to correct")
    expect tab.count(css("dialog")) == 0 and tab.has_text(css("body"), "The rulebook is open.")
  })
}

test "with nothing to strand, the question says no more, and can be declined" {
  play(() => {
    ward = ward_with_taller_houses(is_open: false)
    tab = asking(ward)
    expect tab.texts(css("dialog")) == [usual_question]
    expect tab.is_focused("Cancel")
    match each("escape", "back", "cancel") {
      "escape" => tab.press("escape")
      "back" => tab.back()
      else => tab.click("Cancel")
    }

    expect tab.count(css("dialog")) == 0 and ward.titles().is_empty()
  })
}

// This doesn't say which drafts are stranded. It opens the rulebook, and sees whose check changes.
test "the question names just the drafts that opening turns out to strand, even after midnight" {
  set_time_limit(2m)
  play(() => {
    ward = ward_with_taller_houses(is_open: false)
    ward.publish_new("Signs", "2027-03-02", [inserting("3", "Signs", "No signs.")])
    ward.publish_new("Roofs", "2025-04-01", [inserting("4", "Roofs", "Green.")])
    for at, day in ["2023-04-01", "2027-03-01", "2027-03-02", "2027-03-03"] {
      var ids: List<Text> = [ward.draft("Fee", day, [replacing("1", "1,000", "1,200")])]
      for number in 1..=4 {
        id = ward.start_correction(number)
        ward.set_details(id, "Correction of {number}", day)
        ids.push(id)
      }

      for place, id in ids {
        stage = Stage.all[(at + place) % Stage.all.size]
        if stage != :drafting { ward.drafter.send(Server.drafting.submit(ward.seen(id))) }
        if stage == :returned {
          ward.officer.send(Server.deciding.send_back(ward.seen(id), "No."))
        }
      }
    }

    ward.withdraw(4)
    wait(5h + 55m)
    tab = asking(ward)
    wait(each(0s, 7m))
    (warned_of, before) = (named(tab), ward.officer.send(Server.drafts.list()))
    tab.click("Open it")
    stranded = ward.officer.send(Server.drafts.list())
      .filter(row => not before.any(was => was.id == row.id and was.verdict == row.verdict))

    expect stranded.size >= 10
    expect warned_of.sorted()
      == stranded.map(row => Text("{row.title}, dated {written(row.starts_on)}")).sorted()
  })
}

test "one stranded draft is named in the singular, and one Escape leaves the rulebook closed" {
  play(() => {
    ward = ward_with_taller_houses(is_open: false)
    _ = ward.submit("Fee of 2023", "2023-04-01", [replacing("1", "1,000", "1,200")])
    tab = asking(ward)
    expect named(tab) == ["Fee of 2023, dated 1 April 2023"]
    expect tab.texts(css(".stranded p")) == [
      "This draft could then never be published as it is. It is dated today or earlier, or corrects an amendment that has started.",
    ]

    tab.press("escape")
    expect tab.count(css("dialog")) == 0 and ward.titles().is_empty()
  })
}
