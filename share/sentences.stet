// Instructions and their mismatches in words, for the page and for the server's refusals.
import ./instructions { Instruction }
import ./rulebook { Mismatch }

pub fn times(count: Int) -> Text {
  match count {
    1 => "once"
    2 => "twice"
    else => "{count} times"
  }
}

pub fn describe(instruction: Instruction) -> Text {
  match instruction.change {
    :insert(wording) => "Insert section {instruction.section} ({wording.heading})."
    :repeal => "Repeal section {instruction.section}."
    :replace(named) => {
      words: Text = "“{named.old_words}” (occurring {times(named.occurrences)})"
      if named.new_words.is_empty() { return "In {place(instruction)}, delete {words}." }
      "In {place(instruction)}, replace {words} with “{named.new_words}”."
    }
  }
}

pub fn explain(instruction: Instruction, mismatch: Mismatch) -> Text {
  number = instruction.section
  match mismatch {
    :no_such_section => "There is no section {number} by then."
    :repealed => "Section {number} has been repealed by then."
    :number_in_use => "There is already a section {number} by then."
    :number_retired => "Section {number} has been repealed, and its number can never be reused."
    :wrong_count(0) => "Those words aren't in {place(instruction)} by then."
    :wrong_count(found) => "Those words occur {times(found)} in {place(instruction)} by then."
    :only_part =>
      "Those words are only part of a longer number or word in {place(instruction)} by then."
    :overlapping => "Occurrences of those words overlap, so it's unclear which is meant."
    :left_blank => "That would leave {place(instruction)} blank."
    :too_long => "That would make {place(instruction)} too long."
  }
}

fn place(instruction: Instruction) -> Text {
  if instruction.change is :replace(named) and named.part is :heading {
    return "the heading of section {instruction.section}"
  }

  "section {instruction.section}"
}
