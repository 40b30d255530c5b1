import test_tabs { css }
import server/scenarios
import ../share/dates { date }
import ../share/instructions { inserting, repealing, replacing }
import ./main { play }
import ./reading { amended_ward }
import ./ward { ward_with_taller_houses }

with scenarios, test_tabs

test "a section's history has one entry for each amendment, and marks today's" {
  play(() => {
    tab = amended_ward().architect.open_tab("/")
    tab.click("History of section 2")
    expect tab.texts(css("article h2"))
      == ["From 1 July 2027", "From 2 March 2027", "From 1 April 2020"]
    expect tab.texts(css("article hgroup p")) == [
      "Amended by No. 2, Stores",
      "Amended by No. 3, Taller",
      "Inserted by No. 1, Building Rules",
    ]
    expect tab.texts(css(".current h2")) == ["From 1 April 2020"]
    expect tab.texts(css("del")) == ["shop", "10", "10"]
    expect tab.texts(css(".redline ins")) == ["store", "limits", "12", "12"]
    tab.visit("/sections/99")
    expect tab.is_visible("There is no such section.")
  })
}

test "a comparison starts with what's to come, and takes any two days in either order" {
  play(() => {
    tab = amended_ward().architect.open_tab("/compare")
    expect tab.texts(css(".tally")) == ["4 sections change from 1 March 2027 to 1 July 2027."]
    expect tab.texts(css(".made-by")) == [
      "Amended · see No. 3, No. 2",
      "Inserted · see No. 3",
      "Repealed · see No. 2",
      "Inserted · see No. 3",
    ]

    tab.type("From", "2028-01-01")
    tab.type("To", "2027-03-02")
    expect tab.texts(css(".tally")) == ["2 sections change from 2 March 2027 to 1 January 2028."]
    expect tab.texts(css("article h2")) == ["Section 2", "Section 3"]
    expect tab.texts(css(".made-by")) == ["Amended · see No. 2", "Repealed · see No. 2"]
    expect tab.texts(css("ins")) == ["store"]
  })
}

test "words that are changed and changed back make no difference" {
  play(() => {
    ward = amended_ward()
    ward.publish_new("Shops again", "2027-08-01", [replacing("2", "store", "shop")])
    comparison = ward.architect.send(Server.history.compare(date("2027-06-30"), none))
    expect comparison.differences.map(difference => difference.number) == ["3"]
  })
}

test "a section that's inserted and repealed between two days is listed, and its text isn't found" {
  play(() => {
    ward = ward_with_taller_houses()
    ward.publish_new("Signs", "2027-08-01", [inserting("3", "Signs", "No signs.")])
    ward.publish_new("Any signs", "2027-09-01", [repealing("3")])
    tab = ward.architect.open_tab("/compare?from=2027-07-01&to=2027-09-01")
    expect tab.texts(css("article h2")) == ["Section 3"]
    expect tab.texts(css(".made-by")) == ["Inserted and repealed · see No. 3, No. 4"]

    tab.visit("/?date=2027-09-01")
    for search in ["Signs", "3"] {
      tab.type("Search", search)
      expect tab.texts(css("section h2")) == ["Section 3 Signs"]
      expect tab.texts(css(".law")) == ["Repealed."]
    }

    tab.type("Search", "No signs")
    expect tab.count(css("section h2")) == 0
    expect tab.is_visible("No section has “No signs” on this day.")
  })
}

test "where one amendment inserts and repeals a section, only its history says both" {
  play(() => {
    ward = ward_with_taller_houses()
    ward.publish_new("Signs", "2027-08-01", [inserting("3", "Signs", "No signs."), repealing("3")])
    tab = ward.architect.open_tab("/?date=2027-08-01")
    expect tab.texts(css("#section-3 li")) == ["Repealed by No. 3, 1 August 2027"]
    tab.click("History of section 3")
    expect tab.texts(css("article hgroup p")) == ["Inserted and repealed by No. 3, Signs"]
  })
}
