import tasks
import test_tabs { css }
import server/scenarios
import ../share/instructions { Instruction, inserting, repealing, replacing }
import ../share/rulebook { Rulebook }
import ./deciding
import ./drafts
import ./main { play }
import ./people { invited }
import ./ward { Ward, ward_with_taller_houses }

// Nos. 1 and 2 count for 1,055 and 508, so this has room for 3,130 more.
fn full_ward() -> Ward {
  ward = ward_with_taller_houses()
  ward.fill()
  ward
}

fn counting_for(size: Int, section: Str = "3") -> List<Instruction> {
  [inserting(section, "高さ", "𠮷".repeat(size - 502))]
}

test "the limit can be reached but not passed, and a withdrawal makes room" with scenarios {
  set_time_limit(2m)
  play(() => {
    ward = full_ward()
    seen = ward.submit("Too large", "2027-07-01", counting_for(3_131, section: "4"))
    expect ward.publish_submitted(seen) fails e
      and e.message
        == "That would bring the amendments that stand to 16,000,001 characters, which is over the limit of 16,000,000 that keeps the rulebook readable."
    expect ward.page(seen.value.id).stage == :submitted

    ward.publish_new("Just fits", "2027-07-01", counting_for(3_130))
    expect ward.publish_new("Free", "2027-07-01", [repealing("1")]) fails e
      and e.message.contains("16,000,500")
    ward.withdraw(7)
    ward.withdraw(2)
    expect ward.publish_submitted(seen) == 8
  })
}

test "a correction counts in place of its original, and drafts that are published together add up"
    with scenarios {
  set_time_limit(2m)
  play(() => {
    ward = full_ward()
    other = ward.submit("Other", "2027-07-01", counting_for(1_000, section: "4"))
    correction = ward.correct(2, "2027-07-01", counting_for(2_639))
    expect ward.plan([correction, other]).objection?.contains("16,000,001") == true
    expect ward.publish_together([correction, other]) fails e and e.message.contains("16,000,001")
    expect ward.officer.send(Server.drafts.list()).map(row => (row.stage, row.verdict))
      == [(:submitted, :ready), (:submitted, :ready)]

    id = correction.value.id
    expect ward.publish_submitted(ward.resubmit(id, "2027-07-01", counting_for(3_639))) fails e
      and e.message.contains("16,000,001")
    expect ward.publish_together([ward.resubmit(id, "2027-07-01", counting_for(2_638)), other])
      == [7, 8]
  })
}

test "two officers each publish what would just fit, and the other draft's screen says why it can't"
    with scenarios, test_tabs {
  set_time_limit(2m)
  play(() => {
    ward = full_ward()
    officers = [copy ward.officer, invited("ken", :legal_officer).0]
    rivals =
      ["3", "4"].map(section => ward.submit("Large", "2027-07-01", counting_for(2_000, section)))
    replies = tasks.map_index(2, i => officers[i].post_call(Server.deciding.publish(rivals[i])))
    expect replies.count(reply => reply.status() == 200) == 1

    tab = ward.officer.open_tab("/drafts")
    tab.click("Large")
    expect tab.texts(css(".verdict")) == [
      "Too large to publish. It would take the amendments that stand over the limit of 16,000,000 characters that keeps the rulebook readable.",
    ]
    expect tab.is_disabled("Publish")
  })
}

test "a draft that's too large and doesn't match is checked for its words, and refused for its size"
    with scenarios, test_tabs {
  set_time_limit(2m)
  play(() => {
    ward = full_ward()
    seen = ward.submit("Long", "2027-10-01", [
      inserting("3", "Long", "建".repeat(9_000)),
      repealing("8"),
    ])
    expect ward.officer.open_tab("/drafts").texts(css(".checks")) == ["Doesn't match the rules"]
    expect ward.publish_submitted(seen) fails e
      and e.message.starts_with(
        "That would bring the amendments that stand to 16,006,874 characters"
      )
  })
}

type Copies = Int where 0 <= it <= 120

// Each step replaces every 、 with some more of them.
test "no wording is larger than the instructions that make it" (
  first: Copies,
  steps: List<Copies>,
) {
  var instructions: List<Instruction> = [inserting("1", "高さ", "、".repeat(first + 1))]
  var book = Rulebook()
  book.apply(instructions[0])
  for copies in steps {
    times = book.section("1")?.text.char_count() else panic("it was inserted")
    if times > 999 { break }
    instruction = replacing("1", "、", "、".repeat(copies), times: times)
    book.apply(instruction) catch _ { continue }
    instructions.push(instruction)
  }

  section = book.section("1") else panic("it was inserted")
  expect section.heading.char_count() + section.text.char_count() <= instructions.sum(size_of)
}
