import test_tabs { css }
import server/scenarios { becomes_true, wait }
import ../share/instructions { inserting, repealing, replacing }
import ./main { play }
import ./ward { Ward, ward_with_rules, ward_with_taller_houses }

with scenarios, test_tabs

// No. 3 starts before No. 2, and changes section 2 twice.
pub fn amended_ward() -> Ward {
  ward = ward_with_rules()
  ward.publish_new("Stores", "2027-07-01", [replacing("2", "shop", "store"), repealing("3")])
  ward.publish_new("Taller", "2027-03-02", [
    replacing("2", "10 m", "12 m", times: 2),
    replacing("2", "Height", "Height limits", part: :heading),
    inserting("10", "Fees", "There are none."),
    inserting("2-2", "Roofs", "A roof is green."),
  ])

  ward
}

test "an architect chooses a date, and reads its wording and what shaped each section" {
  play(() => {
    tab = amended_ward().architect.open_tab("/")
    expect tab.value("Wording on") == "2027-03-01"
    expect tab.texts(css(".law")) == [
      "These Rules govern building.",
      "A house may be 10 m high, and a shop 10 m.",
      "A sign may cover 2 m².",
    ]
    expect tab.texts(css("#section-2 li")) == ["Inserted by No. 1, 1 April 2020"]
    expect tab.texts(css(".next-change"))
      == ["Next changed on 2 March 2027, by No. 3", "Next changed on 1 July 2027, by No. 2"]

    tab.type("Wording on", "2027-07-01")
    tab.reload()
    expect tab.texts(css("section h2")) == [
      "Section 1 Purpose",
      "Section 2 Height limits",
      "Section 2-2 Roofs",
      "Section 3 Signs",
      "Section 10 Fees",
    ]
    expect tab.texts(css("#section-2 .law")) == ["A house may be 12 m high, and a store 12 m."]
    expect tab.texts(css("#section-2 li")) == [
      "Inserted by No. 1, 1 April 2020",
      "Amended by No. 3, 2 March 2027",
      "Amended by No. 2, 1 July 2027",
    ]
    expect tab.texts(css("#section-3 .law")) == ["Repealed."]
    expect tab.texts(css("#section-3 li"))[1] == "Repealed by No. 2, 1 July 2027"
    expect tab.count(css(".next-change")) == 0
    expect tab.texts(css(".section-index span")) == ["1", "2", "2-2", "3", "10"]
    expect tab.texts(css(".section-index .repealed span")) == ["3"]
    expect tab.count(css(".versions .badge")) == 2
    expect tab.texts(css(".tally")) == ["4 sections · 3 amendments applied"]
    expect tab.is_visible("A future day: this wording may still change")
  })
}

test "the buttons step through the versions" {
  play(() => {
    tab = amended_ward().architect.open_tab("/?date=2020-03-31")
    expect tab.is_visible("The rules begin on 1 April 2020.")
      and tab.is_disabled("Previous version")
    tab.click("Next version")
    tab.click("Next version")
    expect tab.texts(css(".as-of")) == ["as in force on 2 March 2027"]
    expect tab.texts(css(".tally")) == ["5 sections · 2 amendments applied"]
    expect tab.texts(css(".versions .applied b")) == ["2 March 2027", "1 April 2020"]
    tab.click(css(".versions b", text: "1 July 2027"))
    expect tab.is_disabled("Next version")

    tab.type("Wording on", "2027-12-25")
    tab.click("Previous version")
    expect tab.value("Wording on") == "2027-03-02"
    tab.click("Today")
    expect tab.value("Wording on") == "2027-03-01"
  })
}

test "a search marks its matches, and doesn't find repealed words" {
  play(() => {
    tab = amended_ward().architect.open_tab("/?date=2027-07-01")
    tab.type("Search", "roof")
    expect tab.texts(css("section h2")) == ["Section 2-2 Roofs"]
    expect tab.texts(css("mark")) == ["Roof", "roof"]
      and tab.texts(css(".law")) == ["A roof is green."]
    tab.type("Search", "cover")
    expect tab.is_visible("No section has “cover” on this day.")
  })
}

test "an open page turns to the new wording at midnight in Tokyo" {
  play(() => {
    ward = amended_ward()
    wait(5h + 58m)
    tab = ward.architect.open_tab("/")
    expect tab.is_visible("A house may be 10 m high, and a shop 10 m.")
    expect becomes_true(3m, () => tab.is_visible("A house may be 12 m high, and a shop 12 m."))
  })
}

test "a date can be typed a key at a time" {
  play(() => {
    tab = amended_ward().architect.open_tab("/")
    tab.focus("Wording on")
    for digit in "07072027".chars { tab.press("{digit}") }
    expect becomes_true(5s, () => tab.is_visible("as in force on 7 July 2027"))
  })
}

// It's still 1 March in UTC.
test "every screen agrees that an amendment is in force from its first minute" {
  play(() => {
    ward = amended_ward()
    wait(6h)
    ward.publish_new("No fees", "2027-03-03", [repealing("10")])
    tab = ward.architect.open_tab("/?date=2027-03-01")
    expect tab.is_visible("A past day: the rules have been amended since")
    tab.visit("/amendments")
    expect tab.texts(css("tbody .badge")) == ["Upcoming", "Upcoming", "In force", "In force"]
    tab.visit("/sections/2")
    expect tab.texts(css(".current h2")) == ["From 2 March 2027"]
    tab.visit("/amendments/4")
    expect tab.texts(css(".record small")) == ["lena, 2 March 2027"]
  })
}

test "a search that's typed with a Japanese keyboard finds the same sections" {
  play(() => {
    tab = amended_ward().architect.open_tab("/?date=2027-07-01")
    tab.type("Search", each("roof\u{3000}", "\u{3000}ｒｏｏｆ", "２－２", "2-2\u{3000}"))
    expect tab.texts(css("section h2")) == ["Section 2-2 Roofs"]
  })
}

test "a search finds look-alike characters, though an instruction doesn't" {
  play(() => {
    ward = ward_with_taller_houses()
    ward.publish_new("From a PDF", "2027-07-01", [
      inserting("4", "Eaves", "軒の\u{2FBC}さ"),
      inserting("5", "Ward", "葛\u{E0100}飾区"),
      inserting("6", "Cars", "カ\u{3099}レーシ\u{3099}"),
    ])

    tab = ward.architect.open_tab("/?date=2027-07-01")
    for (search, section, marked) in [
      ("高さ", "Section 4 Eaves", "\u{2FBC}さ"),
      ("葛飾区", "Section 5 Ward", "葛\u{E0100}飾区"),
      ("ガレージ", "Section 6 Cars", "カ\u{3099}レーシ\u{3099}"),
      ("ｶﾞﾚｰｼﾞ", "Section 6 Cars", "カ\u{3099}レーシ\u{3099}"),
      ("HOUSE", "Section 2 Height", "house"),
    ] {
      tab.type("Search", search)
      expect tab.texts(css("section h2")) == [section] and tab.texts(css("mark")) == [marked]
    }

    tab.type("Search", "カレーシ")
    expect tab.is_visible("No section has “カレーシ” on this day.")
    expect ward.text("4", "2027-07-01") == "軒の\u{2FBC}さ"
    id = ward.draft("Width", "2027-10-01", [replacing("4", "高さ", "幅")])
    expect ward.page(id).verdict == :mismatched
  })
}
