import test_tabs { css }
import server/scenarios { becomes_true }
import ../share/instructions { inserting, repealing, replacing }
import ./main { play }
import ./ward { ward_with_rules }

with scenarios, test_tabs

test "the list gives each draft's verdict, and an architect can't open it" {
  play(() => {
    ward = ward_with_rules()
    ward.publish_new("Larger signs", "2027-07-01", [replacing("3", "2 m²", "3 m²")])
    _ = ward.draft("Late", "2027-03-01", [repealing("1")])
    _ = ward.draft("Blank", "2027-04-04", [])
    _ = ward.submit("Stores", "2027-04-01", [replacing("2", "shop", "store")])
    _ = ward.draft("Taller", "2027-04-02", [replacing("2", "10 m", "12 m")])
    _ = ward.draft("No signs", "2027-04-03", [repealing("3")])
    expect ward.officer.open_tab("/drafts").texts(css("tbody tr")) == [
      "Late 1 1 March 2027 Being drafted Its date has passed",
      "Stores 2 1 April 2027 Submitted Applies cleanly",
      "Taller 2 2 April 2027 Being drafted Doesn't match the rules",
      "No signs 3 3 April 2027 Being drafted Would break a published amendment",
      "Blank 4 April 2027 Being drafted No instructions yet",
    ]

    outsider = ward.architect.open_tab("/drafts")
    expect outsider.is_visible("Only drafters and legal officers can see drafts.")
    outsider.visit("/")
    expect not outsider.is_visible("Drafts")
  })
}

test "an open draft shows what it would undermine as soon as that's published" {
  play(() => {
    ward = ward_with_rules()
    id = ward.draft("Sheds", "2027-04-01", [replacing("2", "high,", "high, a shed 10 m,")])
    tab = ward.drafter.open_tab("/drafts/{id}")
    expect tab.has_text(css(".verdict"), "Applies cleanly")

    ward.publish_new("Taller", "2027-07-01", [
      repealing("3"),
      replacing("2", "10 m", "12 m", times: 2),
    ])
    expect becomes_true(
      5s,
      () => tab.has_text(css(".verdict"), "Would break a published amendment"),
    )
    expect tab.texts(css(".conflict .step p")) == [
      "1 April 2027 · Changes it first",
      "Draft, Sheds, instruction 1",
      "In section 2, replace “high,” (occurring once) with “high, a shed 10 m,”.",
      "1 July 2027 · Wouldn't apply",
      "No. 2, Taller, instruction 2",
      "In section 2, replace “10 m” (occurring twice) with “12 m”.",
    ]
    expect tab.texts(css(".mismatch")) == ["Those words occur 3 times in section 2 by then."]
    expect tab.texts(css("mark")) == ["10 m", "10 m", "10 m"]
  })
}

test "an instruction that doesn't match says why, and which amendment got there first" {
  play(() => {
    ward = ward_with_rules()
    ward.publish_new("No signs", "2027-04-01", [repealing("3")])
    id = ward.draft("Signs", "2027-07-01", [
      replacing("2", "shop", "store"), replacing("3", "2", "3"),
    ])
    tab = ward.drafter.open_tab("/drafts/{id}")
    expect tab.has_text(css(".verdict"), "1 instruction wouldn't apply on 1 July 2027.")
    expect tab.texts(css("ins")) == ["store"]
    expect tab.texts(css(".mismatch")) == ["Section 3 has been repealed by then."]
    expect tab.texts(css(".cause"))
      == ["It's undermined by instruction 1 of No. 2, No signs, from 1 April 2027."]
  })
}

test "drafts that clash or depend on each other say so before either is published" {
  play(() => {
    ward = ward_with_rules()
    _ = ward.draft("No signs", "2027-04-01", [repealing("3"), inserting("4", "Roofs", "Green.")])
    _ = ward.draft("Flat roofs", "2027-05-01", [replacing("4", "Green", "Flat")])
    _ = ward.draft("Larger signs", "2027-07-01", [replacing("3", "2 m²", "3 m²")])
    tab = ward.officer.open_tab("/drafts")
    expect tab.texts(css(".checks .status")) == [
      "Applies cleanly",
      "Clashes with another draft",
      "Doesn't match the rules",
      "Applies cleanly",
      "Clashes with another draft",
    ]

    tab.click("No signs")
    expect tab.texts(css(".step a")) == ["Draft, No signs", "Draft, Larger signs"]
    tab.back()
    tab.click("Flat roofs")
    expect tab.texts(css(".waits a")) == ["Draft, No signs"]
  })
}

test "a draft is blamed for what it breaks, though a published amendment comes in between" {
  play(() => {
    ward = ward_with_rules()
    ward.publish_new("Sheds", "2027-05-01", [replacing("2", "high,", "high, a shed 10 m,")])
    ward.publish_new("Taller", "2027-07-01", [replacing("2", "10 m", "12 m", times: 3)])
    id = ward.draft("Barns", "2027-04-01", [
      replacing("2", "A house", "A barn or 10 m tower or house"),
      replacing("2", "shop", "store"),
    ])
    tab = ward.drafter.open_tab("/drafts/{id}")
    expect tab.texts(css(".step a")) == ["Draft, Barns", "No. 3, Taller"]
    expect tab.has_text(css(".conflict"), "Draft, Barns, instruction 1")
  })
}

test "a long run of faults is cut short and counted, and no clashing draft is left out" {
  play(() => {
    ward = ward_with_rules()
    ward.publish_new("Signs", "2027-07-01", List.filled(51, replacing("3", "sign", "sign")))
    _ = ward.draft("Houses", "2027-08-01", List.filled(52, replacing("2", "house", "house")))
    _ = ward.draft("Stores", "2027-09-01", [replacing("2", "shop", "store")])
    id = ward.draft("Repeals", "2027-04-01", [repealing("2"), repealing("3")])
    tab = ward.drafter.open_tab("/drafts/{id}")
    expect tab.texts(css(".unshown"))
      == ["Only 50 of the 51 are shown.", "Only 51 of the 53 are shown."]
    expect tab.count(css(".conflict")) == 101
    expect tab.texts(css(".broken a")).last() == "Draft, Stores"
  })
}
