import test_tabs { css, open_tab }
import server/scenarios { anonymous }
import ./history
import ../share/dates { date }
import ./reading { amended_ward }
import ./ward { empty_ward }
import ../share/instructions { inserting }
import ./account { join_by_form }
import ./main { play }

test "the register is empty at first, and needs an account" with scenarios, test_tabs {
  play(() => {
    expect anonymous().send(Server.amendments.list()) fails e and e.kind is :signed_out
    tab = open_tab("/amendments")
    join_by_form(tab, "ann")
    expect tab.is_visible("There are no amendments to read yet.")
  })
}

test "the register lists amendments by their dates, and each shows what it changed"
    with scenarios, test_tabs {
  play(() => {
    tab = amended_ward().architect.open_tab("/amendments")
    expect tab.texts(css("tbody td")) == [
      "2", "Stores", "2, 3", "1 July 2027", "Upcoming",
      "3", "Taller", "2, 2-2, 10", "2 March 2027", "Upcoming",
      "1", "Building Rules", "1, 2, 3", "1 April 2020", "In force",
    ]

    tab.click("Stores")
    expect tab.texts(css(".sentence"))
      == ["In section 2, replace “shop” (occurring once) with “store”.", "Repeal section 3."]
    expect tab.texts(css("del")) == ["shop", "Signs A sign may cover 2 m²."]
    expect tab.texts(css("ins")) == ["store"]
    expect tab.has_text(css("main"), "A house may be 12 m high")
    expect tab.texts(css(".record small")) == ["lena, 1 March 2027"]
  })
}

test "only the desk can read an amendment before the rulebook is open" with scenarios {
  play(() => {
    ward = empty_ward()
    ward.publish_new("Building Rules", "1983-04-01", [inserting("1", "Signs", "No signs.")])
    expect ward.drafter.send(Server.amendments.one(1)).effects.size == 1
    expect ward.architect.send(Server.amendments.one(1)) fails e and e.kind is :not_found
    expect ward.architect.send(Server.reading.edition(none)).entries.is_empty()
    expect ward.architect.send(Server.history.of_section("1")) fails e and e.kind is :not_found
    expect ward.architect.send(Server.history.compare(date("1980-01-01"), none)).differences
      .is_empty()
  })
}
