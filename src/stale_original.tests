// No correction is published over a postponement that the officer wasn't shown.
import tasks
import test_tabs { BrowserTab, css }
import server/scenarios { wait }
import ../share/dates { date, written }
import ../share/instructions { inserting, replacing }
import ./deciding
import ./drafts
import ./main { play }
import ./people { invited }
import ./postponing
import ./ward { Ward, ward_with_taller_houses }

with scenarios, test_tabs

fn correct_to_13_m(ward: Ward) -> Text {
  ward.correct(2, "2027-07-01", [replacing("2", "10 m", "13 m")]).value.id
}

fn colleague_at(address: Str) -> BrowserTab { invited("ken", :legal_officer).0.open_tab(address) }

fn asking_together(ward: Ward) -> BrowserTab {
  fee = ward.submit("Fee", "2027-10-01", [replacing("1", "1,000", "1,200")]).value.id
  tab = colleague_at("/together?drafts={correct_to_13_m(ward)},{fee}")
  tab.click("Publish together")
  tab
}

fn submitted_count(ward: Ward) -> Int {
  ward.officer.send(Server.drafts.list()).count(row => row.stage == :submitted)
}

fn gives_both_dates(tab: BrowserTab) -> Bool {
  tab.has_text(css("dialog"), "1 July 2027") and tab.has_text(css("dialog"), "1 April 2028")
}

test "a correction is stopped if its original is postponed behind the question, and asked afresh" {
  play(() => {
    ward = ward_with_taller_houses()
    tab = colleague_at("/drafts/{correct_to_13_m(ward)}")
    tab.click("Publish")
    ward.postpone(2, "2028-04-01")
    wait(each(0s, 5s))
    tab.click("Publish it")
    expect submitted_count(ward) == 1
    expect ward.text("2", "2027-07-01") == "A house may be 10 m high."
    expect tab.has_text(css("body"), "No. 2 has been postponed")

    tab.click("Publish")
    expect gives_both_dates(tab)
    tab.click("Publish it")
    expect tab.address() == "/amendments/3"
    expect ward.text("2", "2027-07-01") == "A house may be 13 m high."
  })
}

test "publishing together is stopped whole if an original is postponed behind the question" {
  play(() => {
    ward = ward_with_taller_houses()
    tab = asking_together(ward)
    ward.postpone(2, "2028-04-01")
    wait(each(0s, 5s))
    tab.click("Publish them")
    expect submitted_count(ward) == 2 and tab.has_text(css("body"), "No. 2 has been postponed")

    tab.click("Publish together")
    expect gives_both_dates(tab)
    tab.click("Publish them")
    expect tab.has_text(css("body"), "Published as No. 3, No. 4.")
  })
}

test "publishing isn't stopped when it's another amendment that's postponed" {
  play(() => {
    ward = ward_with_taller_houses()
    ward.publish_new("Signs", "2027-08-01", [inserting("3", "Signs", "No signs.")])
    tab = asking_together(ward)
    ward.postpone(3, "2027-09-01")
    wait(each(0s, 5s))
    tab.click("Publish them")
    expect tab.has_text(css("body"), "Published as No. 4, No. 5.")
  })
}

test "nothing else that's done to a correction is stopped by its original's postponement" {
  play(() => {
    ward = ward_with_taller_houses()
    address: Text = "/drafts/{correct_to_13_m(ward)}"
    (tab, desk) = (colleague_at(address), ward.drafter.open_tab(address))
    ward.postpone(2, "2028-04-01")
    wait(each(0s, 5s))
    if each(true, false) {
      desk.click("Take back")
    } else {
      tab.click("Return")
      tab.type("Reason", "Follow No. 2.")
      tab.click("Return it")
    }

    expect submitted_count(ward) == 0
  })
}

test "the question gives the original's date just when it differs, whether it's earlier or later" {
  play(() => {
    (ward, starts_on) = (ward_with_taller_houses(), each("2027-06-01", "2027-07-01", "2027-08-01"))
    id = ward.correct(2, starts_on, [replacing("2", "10 m", "13 m")]).value.id
    tab = ward.officer.open_tab("/drafts/{id}")
    tab.click("Publish")
    expect tab.has_text(css("dialog"), "It starts on {written(date(starts_on))}.")
    expect tab.has_text(css("dialog"), "No. 2 is dated 1 July 2027") == (starts_on != "2027-07-01")
    tab.click("Publish it")
    expect tab.address() == "/amendments/3"
  })
}

test "one officer publishes a correction as another postpones its original, and just one succeeds" {
  play(() => {
    ward = ward_with_taller_houses()
    ken = invited("ken", :legal_officer).0
    seen = ward.seen(correct_to_13_m(ward))
    publishing = Server.deciding.publish(seen, ward.shown([seen]))
    moving = Server.postponing.postpone(ward.schedule(2), date("2028-04-01"), "Not ready.")
    simulate(only: [], () => {
      replies = tasks.map_index(2, i => if i == 0 {
        ken.post_call(publishing)
      } else {
        ward.officer.post_call(moving)
      })

      expect replies.count(reply => reply.status() < 300) == 1
    })
  })
}
