// Short ways for tests to write instructions.

pub fn inserting(section: SectionNumber, heading: Heading, text: SectionText) -> Instruction {
  Instruction { section, change: :insert(Wording { heading, text }) }
}

pub fn replacing(
  section: SectionNumber,
  old_words: OldWords,
  new_words: NewWords,
  times: Occurrences = 1,
  part: Part = :text,
) -> Instruction {
  Instruction {
    section,
    change: :replace(Replacement { part, old_words, new_words, occurrences: times }),
  }
}

pub fn repealing(section: SectionNumber) -> Instruction { Instruction { section, change: :repeal } }

expect sections_named([repealing("10"), replacing("9", "a", "b"), repealing("9")]) == ["9", "10"]
