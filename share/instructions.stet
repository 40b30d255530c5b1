// The three things that an amendment can do to a section. A form shows the message after a `where`.
import ./section_numbers { SectionNumber, place_in_book }

pub const longest_heading = 200
pub const longest_text = 10_000

pub type Heading = Text
  where not it.is_blank() and it.char_count() <= longest_heading,
    "Enter a heading of up to 200 characters."

pub type SectionText = Text
  where not it.is_blank() and it.char_count() <= longest_text,
    "Enter a text of up to 10,000 characters."

pub type OldWords = Text
  where not it.is_empty() and it.char_count() <= longest_text, "Enter the words to replace."

pub type NewWords = Text where it.char_count() <= longest_text, "Use up to 10,000 characters."
pub type Occurrences = Int where 1 <= it <= 999, "Enter a number from 1 to 999."

pub type Part = text | heading

pub data Wording { heading: Heading, text: SectionText }

pub data Replacement {
  part: Part = :text,
  old_words: OldWords,
  new_words: NewWords,
  occurrences: Occurrences = 1,
}

pub type Change = replace(Replacement) | insert(Wording) | repeal

pub data Instruction { section: SectionNumber, change: Change }

// Returns each section's number once, in the order of the book.
pub fn sections_named(instructions: [Instruction]) -> List<Text> {
  claim every number: Text {
    result.count_of(number) == if instructions.any(it => it.section == number) { 1 } else { 0 }
  }

  var numbers = List<Text>()
  for at, instruction in instructions {
    invariant every number: Text {
      numbers.count_of(number)
        == if instructions[..at].any(it => it.section == number) { 1 } else { 0 }
    }

    if not numbers.has(instruction.section) { numbers.push(instruction.section) }
  }

  numbers.sorted_by(number => place_in_book(number))
}
