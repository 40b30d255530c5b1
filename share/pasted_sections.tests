import ./instructions { inserting }

expect read_sections(" \n").is_empty()

test "each section keeps its paragraphs, even one that mentions another section" {
  pasted = "\nSection 1. Purpose\r\nOne.\r\n\r\nSection 2 applies too.\n\n\nSection 1-2 Green roofs\nTwo.\n"
  expect read_sections(pasted) == [
    inserting("1", "Purpose", "One.\n\nSection 2 applies too."),
    inserting("1-2", "Green roofs", "Two."),
  ]
}

test "what's missing is named" {
  expect read_sections("Preamble\n\nSection 1 Purpose\nOne.") fails e
    and e.message.starts_with("Begin with")
  expect read_sections("Section 1\nOne.") fails e
    and e.message.starts_with("Section 1 needs a heading")
  expect read_sections("Section 1 Purpose\n") fails e
    and e.message.starts_with("Section 1 needs a text")
}

test "a heading may end with a full stop" {
  pasted = "Section 4 Roofs\nA roof is green.\n\nSection 5 Fences, walls, etc.\nA fence may be 2 m high.\n\nSection 6 Gates\nA gate opens inward."
  expect read_sections(pasted) == [
    inserting("4", "Roofs", "A roof is green."),
    inserting("5", "Fences, walls, etc.", "A fence may be 2 m high."),
    inserting("6", "Gates", "A gate opens inward."),
  ]
}

test "the first section may have a full stop after both its number and its heading" {
  expect read_sections("Section 1. Purpose, etc.\nThese Rules govern building.")
    == [inserting("1", "Purpose, etc.", "These Rules govern building.")]
}

test "a tab or a full-width space separates the parts of a section's first line" {
  pasted = "Section 1 目的\n建築を定める。\n\nSection 2\u{3000}高さ\n十メートル。\n\nSection\t2-2\tSetbacks\nOne\u{3000}metre."
  expect read_sections(pasted) == [
    inserting("1", "目的", "建築を定める。"),
    inserting("2", "高さ", "十メートル。"),
    inserting("2-2", "Setbacks", "One\u{3000}metre."),
  ]
}

test "a sentence about another section is text" {
  text: SectionText = "A roof is green.\n\nSection 9 does not apply to—\n(a) a shed; or\n(b) a porch.\n\nSection 7 は物置に適用する。"
  expect read_sections("Section 4 Roofs\n{text}") == [inserting("4", "Roofs", text)]
}

test "a section needs a blank line before it, and a section number" {
  text: SectionText = "A roof is green.\nSection 5 Fences\nLow.\n\nSection 06 Gates\nWide."
  expect read_sections("Section 4 Roofs\n{text}") == [inserting("4", "Roofs", text)]
}

test "a last heading with no text is refused, and isn't taken for text" {
  expect read_sections("Section 4 Roofs\nA roof is green.\n\nSection 5 Fences, etc.") fails e
    and e.message.starts_with("Section 5 needs a text")
}
