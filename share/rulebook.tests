import ./instructions { inserting, repealing, replacing }

fn small_book() -> Rulebook {
  var book = Rulebook()
  book.apply(inserting("1", "Height", "A wall is 5 m high, or 15 m by a road, or 1000 cm."))
  book.apply(inserting("2", "Signs", "No signs."))
  book.apply(repealing("2"))
  book
}

fn after(instruction: Instruction) -> Section {
  var book = small_book()
  book.apply(instruction)
  book.section(instruction.section) else panic("it was just amended")
}

test "a replacement changes every occurrence, even inside a longer word" {
  expect after(replacing("1", "5 m", "6 m", times: 2)).text
    == "A wall is 6 m high, or 16 m by a road, or 1000 cm."
}

test "the wording and the number of occurrences have to be exact" {
  expect after(replacing("1", "5 m", "6 m", times: each(1, 3))) fails Mismatch.wrong_count(2)
  expect after(replacing("1", each("a wall", "A  wall", "５ m"), "x")) fails Mismatch.wrong_count(0)
  expect after(replacing("1", "00", "50")) fails Mismatch.overlapping
}

test "a heading and a text are amended separately" {
  expect after(replacing("1", "Height", "Walls", part: :heading)).heading == "Walls"
  expect after(replacing("1", "Height", "Walls")) fails Mismatch.wrong_count(0)
}

test "words can be deleted, but what's left has to be a heading or a text" {
  expect after(replacing("1", ", or 1000 cm", "")).text == "A wall is 5 m high, or 15 m by a road."
  expect after(replacing("1", "Height", " ", part: :heading)) fails Mismatch.left_blank
  expect after(replacing("1", "Height", "高".repeat(200), part: :heading)).heading.size == 600
  expect after(replacing("1", "Height", "x".repeat(201), part: :heading)) fails Mismatch.too_long
  expect after(replacing("1", "5 m", "x".repeat(5_000), times: 2)) fails Mismatch.too_long
}

test "a number is used once, and only a standing section can be changed" {
  expect after(inserting("1", "Other", "Text.")) fails Mismatch.number_in_use
  expect after(inserting("2", "Other", "Text.")) fails Mismatch.number_retired
  expect after(inserting("2-2", "Other", "Text.")).text == "Text."
  expect after(each(repealing("2"), replacing("2", "No", "Few"))) fails Mismatch.repealed
  expect after(each(repealing("3"), replacing("3", "No", "Few"))) fails Mismatch.no_such_section
}

test "Japanese is amended like any other text" {
  section = Section { heading: "高さ", text: "建築物の高さは、十メートル以下とする。" }
  expect amended(section, replacing("1", "十メートル", "十二メートル").change).text
    == "建築物の高さは、十二メートル以下とする。"
}

// With only two letters, matches and overlaps are common.
fn spelled(letters: [Bool]) -> Text {
  letters.map(it => Text(if it { "a" } else { "条" })).join("")
}

test "a replacement applies just when a letter-by-letter search agrees with it" (
  letters: List<Bool>,
  first: Bool,
  more: List<Bool>,
) {
  var sought: List<Bool> = [first]
  sought.extend(more[..min(more.size, 2)])
  text = letters[..min(letters.size, 12)]
  var starts = List<Int>()
  for at in 0..text.size {
    if at + sought.size <= text.size and text[at..at + sought.size] == sought { starts.push(at) }
  }

  are_apart = starts.all(a => starts.all(b => a == b or (a - b).abs() >= sought.size))
  section = Section { heading: "Heading", text: spelled(text) }
  for times in 1..=12 {
    change = replacing("1", spelled(sought), "x", times: times).change
    expect (mismatch_of(section, change) is none) == (are_apart and starts.size == times)
  }
}
