import ./instructions { inserting }

expect read_sections(" \n").is_empty()

test "each section keeps its paragraphs, even one that mentions another section" {
  pasted = "\nSection 1. Purpose\r\nOne.\r\n\r\nSection 2 applies too.\n\n\nSection 1-2 Green roofs\nTwo.\n"
  expect read_sections(pasted) == [
    inserting("1", "Purpose", "One.\n\nSection 2 applies too."),
    inserting("1-2", "Green roofs", "Two."),
  ]
}

test "what's missing is named" {
  expect read_sections("Preamble\n\nSection 1 Purpose\nOne.") fails e
    and e.message.starts_with("Begin with")
  expect read_sections("Section 1\nOne.") fails e
    and e.message.starts_with("Section 1 needs a heading")
  expect read_sections("Section 1 Purpose\n") fails e
    and e.message.starts_with("Section 1 needs a text")
}
