import ./instructions { NewWords, Occurrences, OldWords, inserting, repealing, replacing }

fn small_book() -> Rulebook {
  var book = Rulebook()
  book.apply(inserting("1", "Height", "A wall is 5 m high, or 15 m by a road, or 1000 cm."))
  book.apply(inserting("2", "Signs", "No signs."))
  book.apply(repealing("2"))
  book
}

fn after(instruction: Instruction) -> Section {
  var book = small_book()
  book.apply(instruction)
  book.section(instruction.section) else panic("it was just amended")
}

test "a replacement changes every occurrence" {
  expect after(replacing("1", "or", "and", times: 2)).text
    == "A wall is 5 m high, and 15 m by a road, and 1000 cm."
}

test "the wording and the number of occurrences have to be exact" {
  expect after(replacing("1", "or", "and", times: each(1, 3))) fails Mismatch.wrong_count(2)
  expect after(replacing("1", each("a wall", "A  wall", "５ m"), "x")) fails Mismatch.wrong_count(0)
  expect after(replacing("1", "00", "50")) fails Mismatch.only_part
}

test "a heading and a text are amended separately" {
  expect after(replacing("1", "Height", "Walls", part: :heading)).heading == "Walls"
  expect after(replacing("1", "Height", "Walls")) fails Mismatch.wrong_count(0)
}

test "words can be deleted, but what's left has to be a heading or a text" {
  expect after(replacing("1", ", or 1000 cm", "")).text == "A wall is 5 m high, or 15 m by a road."
  expect after(replacing("1", "Height", " ", part: :heading)) fails Mismatch.left_blank
  expect after(replacing("1", "Height", "高".repeat(200), part: :heading)).heading.size == 600
  expect after(replacing("1", "Height", "x".repeat(201), part: :heading)) fails Mismatch.too_long
  expect after(replacing("1", "or", "x".repeat(5_000), times: 2)) fails Mismatch.too_long
}

test "a number is used once, and only a standing section can be changed" {
  expect after(inserting("1", "Other", "Text.")) fails Mismatch.number_in_use
  expect after(inserting("2", "Other", "Text.")) fails Mismatch.number_retired
  expect after(inserting("2-2", "Other", "Text.")).text == "Text."
  expect after(each(repealing("2"), replacing("2", "No", "Few"))) fails Mismatch.repealed
  expect after(each(repealing("3"), replacing("3", "No", "Few"))) fails Mismatch.no_such_section
}

test "Japanese is amended like any other text" {
  section = Section { heading: "高さ", text: "建築物の高さは、十メートル以下とする。" }
  expect amended(section, replacing("1", "十メートル", "十二メートル").change).text
    == "建築物の高さは、十二メートル以下とする。"
}

fn reworded_text(
  text: Str,
  old_words: OldWords,
  new_words: NewWords,
  times: Occurrences = 1,
) -> Text {
  amended(
    Section { heading: "Heading", text },
    replacing("1", old_words, new_words, times: times).change,
  ).text
}

test "“5 m” isn't in a longer number, or before a longer unit" {
  text = "Leave 5 m, 15 m, 1.5 m, 5 mm and 5 m²."
  expect reworded_text(text, "5 m", "6 m") == "Leave 6 m, 15 m, 1.5 m, 5 mm and 5 m²."
  expect reworded_text(text, "5 m", "6 m", times: 5) fails Mismatch.wrong_count(1)
}

test "kanji and full-width figures make numbers too" {
  text = "高さは五メートル以下とし、幅は一・五メートル、奥行は十五メートル、間口は１５ｍとする。"
  expect reworded_text(text, "五メートル", "六メートル")
    == "高さは六メートル以下とし、幅は一・五メートル、奥行は十五メートル、間口は１５ｍとする。"
  expect reworded_text(text, "５ｍ", "６ｍ") fails Mismatch.only_part
  expect reworded_text(text, "１５", "１６").ends_with("間口は１６ｍとする。")
}

test "a comma or a full stop is in a number only between two figures" {
  text = "A lot of 1,000 m² may have 2 sheds, each 4m high. The limit is 2."
  expect reworded_text(text, each("000", "1", ",000"), "9") fails Mismatch.only_part
  expect reworded_text(text, "1,000", "900").starts_with("A lot of 900 m² may")
  expect reworded_text(text, "4", "5").contains("each 5m high")
  expect reworded_text(text, "2", "3", times: 2)
    == "A lot of 1,000 m² may have 3 sheds, each 4m high. The limit is 3."
}

test "a Latin word is whole, and a Japanese one isn't" {
  text = "An uninhabitable 特殊建築物 is marked ああああ."
  expect reworded_text(text, "habitable", "usable") fails Mismatch.only_part
  expect reworded_text(text, "建築物", "工作物")
    == "An uninhabitable 特殊工作物 is marked ああああ."
  expect reworded_text(text, "ああ", "い", times: 2) fails Mismatch.overlapping
}

test "a place inside a number makes no overlap, and doesn't hide the occurrence that it touches" {
  expect reworded_text("15 5 5", "5 5", "6") == "15 6"
  expect reworded_text("5 5 51", "5 5", "6") == "6 51"
  expect reworded_text("5 5 5", "5 5", "6") fails Mismatch.overlapping
}

// With only two letters, which join nothing, matches and overlaps are common.
fn spelled(letters: [Bool]) -> Text {
  letters.map(it => Text(if it { "é" } else { "条" })).join("")
}

test "a replacement applies just when a letter-by-letter search agrees with it" (
  letters: List<Bool>,
  first: Bool,
  more: List<Bool>,
) {
  var sought: List<Bool> = [first]
  sought.extend(more[..min(more.size, 2)])
  text = letters[..min(letters.size, 12)]
  var starts = List<Int>()
  for at in 0..text.size {
    if at + sought.size <= text.size and text[at..at + sought.size] == sought { starts.push(at) }
  }

  are_apart = starts.all(a => starts.all(b => a == b or (a - b).abs() >= sought.size))
  section = Section { heading: "Heading", text: spelled(text) }
  for times in 1..=12 {
    change = replacing("1", spelled(sought), "x", times: times).change
    expect (mismatch_of(section, change) is none) == (are_apart and starts.size == times)
  }
}

// ## Against a plain model, which reads a text as numbers, Latin words and single characters

const figures = "0123456789０１２３４５６７８９〇一二三四五六七八九十百千万"
const separators = ".,．，・"
const narrow_letters = "ABCDEFGHIJKLMNOPQRSTUVWXYZabcdefghijklmnopqrstuvwxyz²³"
const wide_letters = "ＡＢＣＤＥＦＧＨＩＪＫＬＭＮＯＰＱＲＳＴＵＶＷＸＹＺａｂｃｄｅｆｇｈｉｊｋｌｍｎｏｐｑｒｓｔｕｖｗｘｙｚ"

// Each of these looks like one of those, or has the next code point, and joins nothing.
const others = " 条/:@[`\{\u{ff0f}：＠［\u{ff40}\u{ff5b}¹±´é億零、。･-㎡𠮷"

fn units_of(chars: [Text]) -> List<Text> {
  var units = List<Text>(), last_kind = "other"
  for at, char in chars {
    is_between_figures = 0 < at < chars.size - 1
      and figures.contains(chars[at - 1])
      and figures.contains(chars[at + 1])
    kind: Text = if figures.contains(char) or (separators.contains(char) and is_between_figures) {
      "number"
    } else if narrow_letters.contains(char) or wide_letters.contains(char) {
      "word"
    } else {
      "other"
    }

    if kind != "other" and kind == last_kind {
      units[units.size - 1].add(char)
    } else {
      units.push(char)
    }

    last_kind = kind
  }

  units
}

// Returns each run of whole units that spells these words.
fn runs_spelling(units: [Text], words: Str) -> List<(Int, Int)> {
  var runs = List<(Int, Int)>()
  for start in 0..units.size {
    for end in start + 1..=units.size {
      if units[start..end].join("") == words { runs.push((start, end)) }
    }
  }

  runs
}

// Tries every stretch of a text as the words to replace.
fn expect_whole_units(chars: [Text], part: Part) {
  (units, text) = (units_of(chars), chars.join(""))
  section = Section { heading: text, text }
  for start in 0..chars.size {
    for end in start + 1..=chars.size {
      words = chars[start..end].join("")
      runs = runs_spelling(units, words)
      are_apart = runs.all(a => runs.all(b => a == b or a.1 <= b.0 or b.1 <= a.0))
      for times in 1..=chars.size {
        change = replacing("1", words, "*", times: times, part: part).change
        mismatch = mismatch_of(section, change)
        expect (mismatch is none) == (are_apart and runs.size == times)
        expect (mismatch is some(:only_part)) == runs.is_empty()
      }

      if runs.is_empty() or not are_apart { continue }
      var expected = List<Text>()
      for at, unit in units {
        if runs.any(run => run.0 == at) { expected.push("*") }
        if not runs.any(run => run.0 <= at < run.1) { expected.push(unit) }
      }

      change = replacing("1", words, "*", times: runs.size, part: part).change
      expect amended(section, change).words_in(part) == expected.join("")
    }
  }
}

fn chars_of(text: Str) -> List<Text> { text.char_list().map(char => Text("{char}")) }

// A text is drawn from one character of each kind, so that the same words often come again.
type Slot = Int where 0 <= it < 5
type Slots = List<Slot> where it.size <= 10

test "a replacement takes whole numbers and whole Latin words, and nothing else is joined" (
  slots: Slots,
  choice: u8,
  part: Part,
) {
  kinds = [figures, separators, narrow_letters, wide_letters, others].map(it => chars_of(it))
  expect_whole_units(slots.map(slot => copy kinds[slot][choice % kinds[slot].size]), part)
}

test "every character is joined to its neighbours as its kind is" {
  for char in chars_of("{figures}{separators}{narrow_letters}{wide_letters}{others}") {
    expect_whole_units(chars_of("1{char}2 a{char}b"), :text)
  }
}
