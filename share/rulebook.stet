// What one instruction does to the rulebook. The server decides with this code, and the editor
// previews with it.
import ./instructions { Change, Instruction, Part, Replacement, longest_heading, longest_text }
import ./section_numbers { place_in_book }

// A repealed section keeps its place in the book, which is what keeps its number taken.
pub data Section { heading: Text, text: Text, is_repealed: Bool = false }

// Why an instruction doesn't apply.
pub type Mismatch =
  | no_such_section
  | repealed
  | number_in_use
  | number_retired
  | wrong_count(found: Int)
  | overlapping
  | left_blank
  | too_long

pub fn Section.words_in(self, part: Part) -> Str {
  match part {
    :text => @text
    :heading => @heading
  }
}

// Returns what a change makes of a section, which is none if it has never existed.
pub fn amended(before: Section?, change: Change) -> Section fails Mismatch {
  // Nothing applies to a repealed section, so its number can't be reused.
  claim if before is some(section) and section.is_repealed { fails }

  claim if change is :insert(wording) {
    succeeds == (before is none)
      and (fails or result == Section { heading: wording.heading, text: wording.text })
  }

  claim if change is :repeal {
    succeeds == (before is some(section) and not section.is_repealed)
      and (fails or result.is_repealed)
  }

  claim if succeeds and change is :replace(named) {
    before is some(section)
      and section.words_in(named.part).count(named.old_words) == named.occurrences
      and not result.is_repealed
      and every part: Part {
        if part == named.part {
          result.words_in(part) == section.words_in(part).replace(named.old_words, named.new_words)
        } else {
          result.words_in(part) == section.words_in(part)
        }
      }
  }

  match change {
    :insert(wording) => {
      check_number_is_free(before)
      Section { heading: wording.heading, text: wording.text }
    }
    :replace(replacement) => replaced(standing(before), replacement)
    :repeal => Section { ..standing(before), is_repealed: true }
  }
}

fn check_number_is_free(holder: Section?) {
  section = holder else return
  fail if section.is_repealed { Mismatch.number_retired } else { Mismatch.number_in_use }
}

fn standing(found: Section?) -> Section {
  section = found else fail Mismatch.no_such_section
  if section.is_repealed { fail Mismatch.repealed }
  section
}

fn replaced(section: Section, replacement: Replacement) -> Section {
  Replacement { part, old_words, new_words, occurrences } = replacement
  words = section.words_in(part)
  found = words.count(old_words)
  if found != occurrences { fail Mismatch.wrong_count(found) }
  if has_overlap(words, old_words) { fail Mismatch.overlapping }

  reworded = words.replace(old_words, new_words)
  if reworded.is_blank() { fail Mismatch.left_blank }
  if reworded.char_count() > longest(part) { fail Mismatch.too_long }
  match part {
    :text => Section { ..section, text: reworded }
    :heading => Section { ..section, heading: reworded }
  }
}

table longest(part: Part) -> Int {
  :text    => longest_text
  :heading => longest_heading
}

// "00" can be read at two places in "1000", and an instruction can't say which it means.
fn has_overlap(text: [u8], words: [u8]) -> Bool {
  var start = text.find_bytes(words) else return false
  while start < text.size {
    gap = 1 + (text[start + 1..].find_bytes(words) else return false)
    if gap < words.size { return true }
    start += gap
  }

  false
}

pub fn mismatch_of(section: Section?, change: Change) -> Mismatch? {
  _ = amended(section, change) catch mismatch { return mismatch }
  none
}

// `apply` is the only way to change one.
pub type Rulebook { pub readonly sections: Map<Text, Section> = Map() }

pub fn Rulebook.new() -> Rulebook { Rulebook {} }

pub fn Rulebook.section(self, number: Str) -> Section? { @sections.get(number) }

pub fn Rulebook.numbers(self) -> List<Text> {
  @sections.keys().sorted_by(number => place_in_book(number))
}

pub fn Rulebook.apply(edit self, instruction: Instruction) {
  claim if fails { identical(self, old self) }
  claim every number: Text {
    number == instruction.section or @sections.get(number) == (old @sections).get(number)
  }

  // Someone who cites a repealed section is never led to another rule.
  claim every number, section in old @sections {
    if section.is_repealed { @sections.get(number) == section }
  }

  section = amended(@section(instruction.section), instruction.change)
  @sections[instruction.section] = section
}
