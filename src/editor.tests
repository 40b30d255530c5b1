// A drafter writes instructions on the page.
import test_tabs { css }
import server/scenarios
import ../share/instructions { SectionText, inserting, repealing, replacing }
import ./main { play }
import ./ward { ward_with_rules }

with scenarios, test_tabs

test "the preview tries a replacement on the wording of the draft's starting date" {
  play(() => {
    ward = ward_with_rules()
    ward.publish_new("Taller", "2027-04-01", [replacing("2", "10 m", "12 m", times: 2)])
    ward.publish_new("Stores", "2027-09-01", [replacing("2", "shop", "store")])
    id = ward.draft("Taller still", "2027-04-01", [])
    tab = ward.drafter.open_tab("/drafts/{id}")
    tab.click("Add an instruction")
    tab.click("Replace words")
    tab.type("Section", each("heig", "２\u{3000}"))
    tab.click("2 · Height")
    expect tab.texts(css(".preview .law"))
      == ["Height", "A house may be 12 m high, and a shop 12 m."]

    tab.type("Replace these exact words", "12 m")
    tab.type("With", "15 m")
    expect tab.is_visible("Those words occur twice in section 2 by then.")
    expect tab.texts(css("mark")) == ["12 m", "12 m"]
    tab.type("Times they occur", "2")
    expect tab.is_visible("This applies.") and tab.texts(css("ins")) == ["15", "15"]

    tab.click("Add")
    expect ward.items(id).map(item => item.instruction)
      == [replacing("2", "12 m", "15 m", times: 2)]
    expect tab.count(css("dialog")) == 0
  })
}

test "a drafter repeals a section, and is warned off its number" {
  play(() => {
    ward = ward_with_rules()
    id = ward.draft("Roofs", "2027-04-01", [])
    tab = ward.drafter.open_tab("/drafts/{id}")
    tab.click("Add an instruction")
    tab.click("Repeal a section")
    tab.type("Section", "3")
    tab.click("Add")

    tab.click("Add an instruction")
    tab.click("Insert a section")
    tab.type("Heading", "Roofs")
    tab.type("Text", "A roof is green.")
    tab.type("New section's number", "3")
    expect tab.is_visible("Section 3 has been repealed, and its number can never be reused.")
    tab.type("New section's number", "03")
    tab.click("Add")
    expect tab.is_visible("Enter a number such as 12 or 12-2.")
    tab.type("New section's number", "3-2")
    tab.click("Add")
    expect ward.items(id).map(item => item.instruction)
      == [repealing("3"), inserting("3-2", "Roofs", "A roof is green.")]
  })
}

test "a drafter reorders, edits and removes instructions" {
  play(() => {
    ward = ward_with_rules()
    id = ward.draft("Stores", "2027-04-01", [
      replacing("2", "store", "mall"), replacing("2", "shop", "store"),
    ])
    tab = ward.drafter.open_tab("/drafts/{id}")
    expect tab.has_text(css(".cause"), "It would apply after instruction 2")
    tab.press_in("Move instruction 1", "space")
    tab.press("arrowdown")
    tab.press("space")
    expect tab.has_text(css(".verdict"), "Applies cleanly")

    tab.click("Edit instruction 2")
    tab.type("With", "market")
    expect tab.texts(css(".preview del")) == ["store"]
    tab.click("Save")
    expect tab.texts(css("ins")) == ["store", "market"]
    tab.click("Remove instruction 2")
    tab.click("Remove it")
    expect tab.texts(css("ins")) == ["store"]
  })
}

test "a drafter pastes several sections at once" {
  play(() => {
    ward = ward_with_rules()
    tab = ward.drafter.open_tab("/drafts/{ward.draft("Outside", "2027-04-01", [])}")
    tab.click("Paste sections")
    tab.type("Sections", "Roofs are green.")
    expect tab.is_visible("Begin with a line such as “Section 1 Purpose”.")
      and tab.is_disabled("Insert them")
    tab.type("Sections", "Section 4 Roofs\nGreen.\n\nSection 5 Walls\nLow.")
    expect tab.is_visible("Found 2 sections.")
    expect tab.texts(css(".found-sections li")) == ["4 Roofs", "5 Walls"]
    tab.click("Insert them")
    expect tab.texts(css(".sentence")) == ["Insert section 4 (Roofs).", "Insert section 5 (Walls)."]
  })
}

test "the dialog lists each pasted section by number and heading, unless one is refused" {
  play(() => {
    ward = ward_with_rules()
    id = ward.draft("Outside", "2027-04-01", [])
    tab = ward.drafter.open_tab("/drafts/{id}")
    tab.click("Paste sections")
    unfinished = "Section 4 Roofs\nA roof is green.\n\nSection 5 Fences, walls, etc."
    tab.type("Sections", unfinished)
    expect tab.is_visible("Section 5 needs a text of up to 10,000 characters.")
    expect tab.is_disabled("Insert them") and tab.count(css(".found-sections")) == 0

    tab.type(
      "Sections",
      "{unfinished}\nA fence may be 2 m high.\n\nSection 6 Gates\nA gate opens inward.",
    )
    expect tab.texts(css(".found-sections li")) == ["4 Roofs", "5 Fences, walls, etc.", "6 Gates"]
    expect tab.count(css(".lookalikes")) == 0 and ward.items(id).is_empty()
    tab.click("Insert them")
    expect ward.items(id).map(item => item.instruction) == [
      inserting("4", "Roofs", "A roof is green."),
      inserting("5", "Fences, walls, etc.", "A fence may be 2 m high."),
      inserting("6", "Gates", "A gate opens inward."),
    ]
  })
}

test "pasted lines that were kept as text are pointed out, and can still be inserted" {
  play(() => {
    ward = ward_with_rules()
    id = ward.draft("Outside", "2027-04-01", [])
    tab = ward.drafter.open_tab("/drafts/{id}")
    tab.click("Paste sections")
    roofs: SectionText = "A roof is green.\nSection 5 Fences\nLow.\n\nSection 06 Gates\nWide."
    sheds: SectionText = "Section 4 は物置に適用する。"
    tab.type("Sections", "Section 4 Roofs\n{roofs}\n\nSection\t7\u{3000}物置\n{sheds}")
    expect tab.texts(css(".found-sections li")) == ["4 Roofs", "7 物置"]
    expect tab.is_visible("3 lines start like a section, but will be kept as text.")
    expect tab.texts(css(".lookalikes li")) == [
      "In section 4: “Section 5 Fences”",
      "In section 4: “Section 06 Gates”",
      "In section 7: “Section 4 は物置に適用する。”",
    ]

    tab.click("Insert them")
    expect ward.items(id).map(item => item.instruction)
      == [inserting("4", "Roofs", roofs), inserting("7", "物置", sheds)]
  })
}

test "an instruction's preview leaves out those that follow it" {
  play(() => {
    ward = ward_with_rules()
    id = ward.draft("Stores", "2027-04-01", [replacing("2", "shop", "store"), repealing("2")])
    tab = ward.drafter.open_tab("/drafts/{id}")
    tab.click("Edit instruction 1")
    expect tab.is_visible("This applies.")
  })
}

test "Enter after a section's number doesn't swap it for one whose heading has that number" {
  play(() => {
    ward = ward_with_rules()
    ward.publish_new("Stairs", "2027-03-05", [
      inserting("2-2", "Houses over 3 storeys", "Two stairs."),
    ])
    id = ward.draft("No signs", "2027-04-01", [])
    tab = ward.drafter.open_tab("/drafts/{id}")
    tab.click("Add an instruction")
    tab.click("Repeal a section")
    tab.type("Section", "3")
    tab.press("enter")
    expect ward.items(id).map(item => item.instruction) == [repealing("3")]
  })
}

// Section 1 is repealed, and 4 may be one that another draft will insert.
test "Enter keeps any number that's typed, and picks the first match for a heading" {
  play(() => {
    ward = ward_with_rules()
    ward.publish_new("More", "2027-03-05", [
      repealing("1"),
      inserting("1-2", "Houses of 2 or 3 storeys", "Two stairs."),
      inserting("40", "Fees", "There are none."),
    ])

    tab = ward.drafter.open_tab("/drafts/{ward.draft("Words", "2027-04-01", [])}")
    tab.click("Add an instruction")
    tab.click("Replace words")
    for typed in ["1", "1-2", "2", "3", "4", "40", "３", " 3"] {
      tab.type("Section", typed)
      tab.press("enter")
      expect tab.value("Section") == typed
    }

    tab.type("Section", "sign")
    tab.press("enter")
    expect tab.value("Section") == "3"
  })
}

test "a section is offered by its heading, though that has a look-alike character" {
  play(() => {
    ward = ward_with_rules()
    ward.publish_new("Eaves", "2027-03-05", [inserting("4", "軒の\u{2FBC}さ", "Low.")])
    tab = ward.drafter.open_tab("/drafts/{ward.draft("Words", "2027-04-01", [])}")
    tab.click("Add an instruction")
    tab.click("Replace words")
    tab.type("Section", "高さ")
    tab.press("enter")
    expect tab.value("Section") == "4"
  })
}
