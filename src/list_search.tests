// Searching the lists of amendments and of drafts.
import test_tabs { BrowserTab, css }
import server/scenarios
import ../share/instructions { replacing }
import ./main { play }
import ./ward { ward_with_taller_houses }

with scenarios, test_tabs

fn titles_found(tab: BrowserTab, search: Str) -> List<Text> {
  tab.type("Search", search)
  tab.texts(css(".row-link"))
}

test "an amendment is found by its date, as that's shown" {
  play(() => {
    tab = ward_with_taller_houses().architect.open_tab("/amendments")
    for search in ["July", "1 July 2027", "Upcoming"] {
      expect titles_found(tab, search) == ["Taller houses"]
    }

    expect titles_found(tab, "April") == ["Building Rules"]
  })
}

test "a draft is found by its date and its check, as they're shown" {
  play(() => {
    ward = ward_with_taller_houses()
    _ = ward.draft("Fee", "2027-10-01", [replacing("1", "1,000", "1,200")])
    _ = ward.draft("Lower", "2027-05-01", [replacing("2", "10 m", "9 m")])
    tab = ward.drafter.open_tab("/drafts")
    expect titles_found(tab, "Would break") == ["Lower"]
    expect titles_found(tab, "Applies cleanly") == ["Fee"]
    expect titles_found(tab, "October") == ["Fee"]
    expect titles_found(tab, "undermines").is_empty() and titles_found(tab, "ready").is_empty()

    // Neither column sorts by the words that it shows.
    expect titles_found(tab, "") == ["Lower", "Fee"]
    tab.click("Check")
    expect tab.texts(css(".row-link")) == ["Fee", "Lower"]
    tab.click("Starts")
    expect tab.texts(css(".row-link")) == ["Lower", "Fee"]
  })
}
