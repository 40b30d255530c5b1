// An instruction's words aren't found inside a number or a Latin word, wherever it's tried.
import test_tabs { css }
import server/scenarios
import ../share/instructions { inserting, replacing }
import ./main { play }
import ./ward { Ward, empty_ward }

with scenarios, test_tabs

fn ward_with_walls() -> Ward {
  ward = empty_ward()
  ward.publish_new("Building Rules", "2020-04-01", [
    inserting("1", "Walls", "A wall stands 5 m from the road, and a shed 3 m."),
    inserting("3", "Gaps of 5 m or 25 m", "Leave 5 m, 15 m, 1.5 m, 5 mm and 5 m²."),
  ])

  ward.open_rulebook()
  ward
}

test "a draft that would leave a published amendment just part of a number is refused" {
  play(() => {
    ward = ward_with_walls()
    ward.publish_new("Six", "2027-07-01", [replacing("1", "5 m", "6 m")])
    seen = ward.submit("Fifteen", "2027-04-01", [replacing("1", "5 m", "15 m")])
    tab = ward.officer.open_tab("/drafts/{seen.value.id}")
    expect tab.has_text(css(".verdict"), "Would break a published amendment")
    expect tab.has_text(css(".conflict .broken"), "No. 2, Six, instruction 1")
    expect tab.texts(css(".mismatch"))
      == ["Those words are only part of a longer number or word in section 1 by then."]
    expect tab.count(css("mark")) == 0

    expect ward.publish_submitted(seen) fails e
      and e.message.starts_with("That would break instruction 1 of Amendment No. 2")
    expect ward.text("1", "2027-07-01") == "A wall stands 6 m from the road, and a shed 3 m."
  })
}

test "an amendment can be postponed past one that puts its words inside a longer number" {
  play(() => {
    ward = ward_with_walls()
    ward.publish_new("Walls", "2027-04-01", [replacing("1", "5 m", "6 m")])
    ward.publish_new("Sheds", "2027-07-01", [replacing("1", "3 m", "15 m")])
    ward.postpone(2, "2027-10-01")
    expect ward.text("1", "2027-07-01") == "A wall stands 5 m from the road, and a shed 15 m."
    expect ward.text("1", "2027-10-01") == "A wall stands 6 m from the road, and a shed 15 m."
  })
}

test "a draft clashes with one that lengthens its number, and not with one that adds a longer" {
  play(() => {
    ward = ward_with_walls()
    six = ward.draft("Six", "2027-07-01", [replacing("1", "5 m", "6 m")])
    _ = ward.draft("Sheds", "2027-04-01", [replacing("1", "3 m", "15 m")])
    expect ward.page(six).relations.clashes.count == 0

    _ = ward.draft("Walls", "2027-04-01", [replacing("1", "5 m", "15 m")])
    expect ward.page(six).relations.clashes.shown.map(fault => fault.mismatch) == [:only_part]
  })
}

test "the editor counts, marks and changes only whole numbers and words" {
  play(() => {
    ward = ward_with_walls()
    id = ward.draft("Gaps", "2027-04-01", [replacing("3", "5 m", "6 m", times: 5)])
    tab = ward.drafter.open_tab("/drafts/{id}")
    tab.click("Edit instruction 1")
    expect tab.texts(css(".preview .status")) == ["Those words occur once in section 3 by then."]
    expect tab.texts(css(".preview mark")) == ["5 m"]
    expect tab.texts(css(".preview .law"))
      == ["Gaps of 5 m or 25 m", "Leave 5 m, 15 m, 1.5 m, 5 mm and 5 m²."]

    tab.type("In the section's", "Heading")
    expect tab.texts(css(".preview mark")) == ["5 m"] and tab.count(css(".preview b mark")) == 1

    tab.type("In the section's", "Text")
    tab.type("Times they occur", "1")
    expect tab.is_visible("This applies.") and tab.texts(css(".preview ins")) == ["6"]
  })
}
