// An instruction's words aren't found inside a number or a Latin word, wherever it's tried.
import test_tabs { css }
import server/scenarios
import ../share/dates { date }
import ../share/instructions { inserting, replacing }
import ./deciding
import ./main { play }
import ./reading
import ./ward { Ward, empty_ward }

with scenarios, test_tabs

fn ward_with_walls() -> Ward {
  ward = empty_ward()
  ward.publish("Building Rules", "2020-04-01", [
    inserting("1", "Walls", "A wall stands 5 m from the road, and a shed 3 m."),
  ])

  ward.officer.send(Server.deciding.open_rulebook())
  ward
}

fn walls_on(ward: Ward, day: Str) -> Text {
  ward.architect.send(Server.reading.edition(date(day))).entries[0].section.text
}

test "a draft that would leave a published amendment just part of a number is refused" {
  play(() => {
    ward = ward_with_walls()
    ward.publish("Six", "2027-07-01", [replacing("1", "5 m", "6 m")])
    seen = ward.submit("Fifteen", "2027-04-01", [replacing("1", "5 m", "15 m")])
    tab = ward.officer.open_tab("/drafts/{seen.value.id}")
    expect tab.has_text(css(".verdict"), "Would break a published amendment")
    expect tab.has_text(css(".conflict .broken"), "No. 2, Six, instruction 1")
    expect tab.texts(css(".mismatch"))
      == ["Those words are only part of a longer number or word in section 1 by then."]

    expect ward.officer.send(Server.deciding.publish(seen)) fails e
      and e.message.starts_with("That would break instruction 1 of Amendment No. 2")
    expect walls_on(ward, "2027-07-01") == "A wall stands 6 m from the road, and a shed 3 m."
  })
}
