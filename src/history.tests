import test_tabs { css }
import server/scenarios
import ../share/dates { date }
import ../share/instructions { replacing }
import ./main { play }
import ./reading { amended_ward }

with scenarios, test_tabs

test "a section's history has one entry for each amendment, and marks today's" {
  play(() => {
    tab = amended_ward().architect.open_tab("/")
    tab.click("History of section 2")
    expect tab.texts(css("article h2"))
      == ["From 1 July 2027", "From 2 March 2027", "From 1 April 2020"]
    expect tab.texts(css("article hgroup p")) == [
      "Amended by No. 2, Stores",
      "Amended by No. 3, Taller",
      "Inserted by No. 1, Building Rules",
    ]
    expect tab.texts(css(".current h2")) == ["From 1 April 2020"]
    expect tab.texts(css("del")) == ["shop", "10", "10"]
    expect tab.texts(css(".redline ins")) == ["store", "limits", "12", "12"]
    tab.visit("/sections/99")
    expect tab.is_visible("There is no such section.")
  })
}

test "a comparison starts with what's to come, and takes any two days in either order" {
  play(() => {
    tab = amended_ward().architect.open_tab("/compare")
    expect tab.texts(css(".tally")) == ["4 sections change from 1 March 2027 to 1 July 2027."]
    expect tab.texts(css(".made-by")) == [
      "Amended · see No. 3, No. 2",
      "Inserted · see No. 3",
      "Repealed · see No. 2",
      "Inserted · see No. 3",
    ]

    tab.type("From", "2028-01-01")
    tab.type("To", "2027-03-02")
    expect tab.texts(css(".tally")) == ["2 sections change from 2 March 2027 to 1 January 2028."]
    expect tab.texts(css("article h2")) == ["Section 2", "Section 3"]
    expect tab.texts(css(".made-by")) == ["Amended · see No. 2", "Repealed · see No. 2"]
    expect tab.texts(css("ins")) == ["store"]
  })
}

test "words that are changed and changed back make no difference" {
  play(() => {
    ward = amended_ward()
    ward.publish("Shops again", "2027-08-01", [replacing("2", "store", "shop")])
    comparison = ward.architect.send(Server.history.compare(date("2027-06-30"), none))
    expect comparison.differences.map(difference => difference.number) == ["3"]
  })
}
