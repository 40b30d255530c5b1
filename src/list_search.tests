// A list's search goes by what its rows show.
import test_tabs { BrowserTab, css }
import server/scenarios { wait }
import ../share/instructions { inserting, repealing, replacing }
import ./account { signed_in }
import ./amendments { Status }
import ./drafts { Verdict }
import ./people { invited }
import ./records { Stage }
import ./roles { Role }
import ./main { play }
import ./ward { ward_with_taller_houses }
import ./deciding

with scenarios, test_tabs

fn titles_found(tab: BrowserTab, search: Str) -> List<Text> {
  tab.type("Search", search)
  tab.texts(css(".row-link"))
}

test "an amendment is found by its date, as that's shown" {
  play(() => {
    tab = ward_with_taller_houses().architect.open_tab("/amendments")
    for search in ["July", "1 July 2027", "Upcoming"] {
      expect titles_found(tab, search) == ["Taller houses"]
    }

    expect titles_found(tab, "April") == ["Building Rules"]
  })
}

test "an amendment is found by its date in figures, and the list is filtered by status" {
  play(() => {
    ward = ward_with_taller_houses()
    ward.publish_new("Fee", "2027-10-01", [replacing("1", "1,000", "1,200")])
    ward.withdraw(3)
    tab = ward.architect.open_tab("/amendments")
    expect titles_found(tab, "2027-07-01") == ["Taller houses"]
    expect titles_found(tab, "2027") == ["Fee", "Taller houses"]

    tab.type("Search", "")
    tab.click("Filter by Status")
    tab.click(css("label", text: "Withdrawn 1"))
    expect tab.texts(css(".row-link")) == ["Fee"]
  })
}

test "a draft is found by its date and its check, as they're shown" {
  play(() => {
    ward = ward_with_taller_houses()
    _ = ward.draft("Fee", "2027-10-01", [replacing("1", "1,000", "1,200")])
    _ = ward.draft("Lower", "2027-05-01", [replacing("2", "10 m", "9 m")])
    tab = ward.drafter.open_tab("/drafts")
    expect titles_found(tab, "Would break") == ["Lower"]
    expect titles_found(tab, "Applies cleanly") == ["Fee"]
    expect titles_found(tab, "October") == ["Fee"]
    expect titles_found(tab, "undermines").is_empty() and titles_found(tab, "ready").is_empty()

    // Neither column sorts by the words that it shows.
    expect titles_found(tab, "") == ["Lower", "Fee"]
    tab.click("Check")
    expect tab.texts(css(".row-link")) == ["Fee", "Lower"]
    tab.click("Starts")
    expect tab.texts(css(".row-link")) == ["Lower", "Fee"]
  })
}

// ## Every word of every row

// Each word that any row shows, and each of the program's own names for a case, finds just the rows
// that show it. Figures are left out, since a date is also found as 2027-07-01.
fn expect_found_as_shown(tab: BrowserTab, case_names: [Str]) {
  rows = tab.texts(css("tbody tr"))
  var words = Set.of(case_names.map(name => Text(name)))
  for row in rows {
    expect rows_found(tab, row).has(row)
    for word in row.words() {
      if not word.bytes.any(byte => byte.is_digit()) { words.add(word.utf8_lossy()) }
    }
  }

  for word in words {
    expect (word, rows_found(tab, word))
      == (word, rows.filter(row => row.lower_ascii().contains(word.lower_ascii())))
  }
}

fn rows_found(tab: BrowserTab, search: Str) -> List<Text> {
  tab.type("Search", search)
  if tab.is_visible("No results") { [] } else { tab.texts(css("tbody tr")) }
}

test "amendments of every kind are found by just what their rows show" {
  play(() => {
    ward = ward_with_taller_houses()
    ward.publish_new("Free", "2027-09-01", [repealing("1")])
    ward.withdraw(3)
    _ = ward.start_correction(2)
    tab = ward.drafter.open_tab("/amendments")
    expect_found_as_shown(tab, Status.all.map(status => status.name))
  })
}

test "drafts of every kind are found by just what their rows show" {
  set_time_limit(2m)
  play(() => {
    ward = ward_with_taller_houses()
    ward.publish_new("Homes", "2027-03-02", [replacing("2", "house", "home")])
    ward.publish_new("Free", "2027-09-01", [repealing("1")])
    for number in [3, 4] { _ = ward.start_correction(number) }

    ward.withdraw(4)
    _ = ward.draft("Blank", "2028-01-01", [])
    _ = ward.draft("Late", "2027-02-01", [repealing("1")])
    _ = ward.draft("Slip", "2027-11-01", [repealing("9")])
    _ = ward.submit("Fee", "2027-10-01", [replacing("1", "1,000", "1,200")])
    lower = ward.submit("Lower", "2027-05-01", [replacing("2", "10 m", "9 m")])
    ward.officer.send(Server.deciding.send_back(lower, "See No. 2."))
    ward.fill()
    _ = ward.draft("Long", "2027-12-01", [inserting("5", "Long", "建".repeat(9_000))])
    wait(6h)
    verdicts = ward.drafter.send(Server.drafts.list()).map(row => row.verdict)
    expect Verdict.all.all(verdict => verdicts.has(verdict))

    tab = ward.drafter.open_tab("/drafts")
    expect tab.is_visible("Clashes with another draft")
    expect_found_as_shown(tab, Verdict.all.map(it => it.name) + Stage.all.map(it => it.name))
  })
}

test "people of every kind are found by just what their rows show" {
  play(() => {
    (admin, (_, id)) = (signed_in("admin"), invited("lena", :legal_officer))
    admin.send(Server.people.set_disabled(id, true))
    _ = admin.send(Server.people.invite("Ann", "ann@example.com", :drafter))
    expect_found_as_shown(admin.open_tab("/people"), Role.all.map(role => role.name))
  })
}
