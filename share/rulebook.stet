// What one instruction does to the rulebook. The server decides with this code, and the editor
// previews with it.
import ./instructions { Change, Instruction, Part, Replacement, longest_heading, longest_text }
import ./matching_rule { overlaps, rewritten, times_in }
import ./occurrences { Found }
import ./section_numbers { place_in_book }

// A repealed section keeps its place in the book, which is what keeps its number taken.
pub data Section { heading: Text, text: Text, is_repealed: Bool = false }

// Why an instruction doesn't apply.
pub type Mismatch =
  | no_such_section
  | repealed
  | number_in_use
  | number_retired
  | wrong_count(found: Int)
  | only_part  // The words are there, but only inside longer numbers or Latin words.
  | overlapping
  | left_blank
  | too_long

pub fn Section.words_in(self, part: Part) -> Str {
  claim result == if part == :heading { @heading } else { @text }

  match part {
    :text => @text
    :heading => @heading
  }
}

spec fn reworded(words: Str, named: Replacement) -> Text {
  rewritten(words, named.old_words, named.new_words, 0).utf8_lossy()
}

// The limits are written out, so that a slip in the code's own would show.
spec fn can_replace(section: Section, named: Replacement) -> Bool {
  words = section.words_in(named.part)
  after = reworded(words, named)
  times_in(words, named.old_words) == named.occurrences
    and not overlaps(words, named.old_words)
    and (any letter in utf8_chars(after) { not is_blank_char(letter) })
    and after.char_count() <= if named.part == :heading { 200 } else { 10_000 }
}

pub spec fn applies(before: Section?, change: Change) -> Bool {
  section = before else return change is :insert(_)
  not section.is_repealed and match change {
    :insert(_) => false
    :replace(named) => can_replace(section, named)
    :repeal => true
  }
}

// What a change leaves of a section. One that doesn't apply changes nothing.
pub spec fn outcome(before: Section?, change: Change) -> Section? {
  if not applies(before, change) { return before }
  match (before, change) {
    (_, :insert(wording)) => Section { heading: wording.heading, text: wording.text }
    (some(section), :repeal) => Section { ..section, is_repealed: true }
    (some(section), :replace(named)) => match named.part {
      :text => Section { ..section, text: reworded(section.text, named) }
      :heading => Section { ..section, heading: reworded(section.heading, named) }
    }
    (none, _) => never
  }
}

// Returns what a change makes of a section, which is none if it has never existed.
pub fn amended(before: Section?, change: Change) -> Section fails Mismatch {
  claim succeeds == applies(before, change)
  claim if succeeds { result == outcome(before, change) }

  // Nothing applies to a repealed section, so its number can't be reused.
  claim if before is some(section) and section.is_repealed { fails }

  claim if change is :insert(wording) {
    succeeds == (before is none)
      and (fails or result == Section { heading: wording.heading, text: wording.text })
  }

  claim if change is :repeal {
    succeeds == (before is some(section) and not section.is_repealed)
      and (fails or result.is_repealed)
  }

  claim if succeeds and change is :replace(named) {
    before is some(section)
      and times_in(section.words_in(named.part), named.old_words) == named.occurrences
      and not result.is_repealed
      and every part: Part {
        if part == named.part {
          result.words_in(part)
            == rewritten(section.words_in(part), named.old_words, named.new_words, 0)
        } else {
          result.words_in(part) == section.words_in(part)
        }
      }
  }

  match change {
    :insert(wording) => {
      check_number_is_free(before)
      Section { heading: wording.heading, text: wording.text }
    }
    :replace(replacement) => replaced(unrepealed(before), replacement)
    :repeal => Section { ..unrepealed(before), is_repealed: true }
  }
}

fn check_number_is_free(holder: Section?) {
  section = holder else return
  fail if section.is_repealed { Mismatch.number_retired } else { Mismatch.number_in_use }
}

fn unrepealed(found: Section?) -> Section {
  section = found else fail Mismatch.no_such_section
  if section.is_repealed { fail Mismatch.repealed }
  section
}

fn replaced(section: Section, replacement: Replacement) -> Section {
  Replacement { part, old_words, new_words, occurrences: times } = replacement
  words = section.words_in(part)
  Found { between, has_overlap } = occurrences.find(words, old_words)
  found = between.size - 1
  if found == 0 and words.contains(old_words) { fail Mismatch.only_part }
  if found != times { fail Mismatch.wrong_count(found) }

  // "ああ" can be read at two places in "あああ", and an instruction can't say which it means.
  if has_overlap { fail Mismatch.overlapping }

  // The result could be 40 MB, so it's sized before it's built. A character is at most four bytes.
  size = between.sum(it => it.size) + found * new_words.size
  if size > 4 * longest(part) { fail Mismatch.too_long }

  after = between.join(new_words)
  if after.is_blank() { fail Mismatch.left_blank }
  if after.char_count() > longest(part) { fail Mismatch.too_long }
  match part {
    :text => Section { ..section, text: after }
    :heading => Section { ..section, heading: after }
  }
}

table longest(part: Part) -> Int {
  :text    => longest_text
  :heading => longest_heading
}

pub fn mismatch_of(section: Section?, change: Change) -> Mismatch? {
  _ = amended(section, change) catch mismatch { return mismatch }
  none
}

// `apply` is the only way to change one.
pub type Rulebook { pub readonly sections: Map<Text, Section> = Map() }

pub fn Rulebook.new() -> Rulebook { Rulebook {} }

pub fn Rulebook.section(self, number: Str) -> Section? { @sections.get(number) }

pub fn Rulebook.numbers(self) -> List<Text> {
  claim every number: Text {
    result.count_of(number) == if @sections.has(number) { 1 } else { 0 }
  }

  @sections.keys().sorted_by(number => place_in_book(number))
}

pub fn Rulebook.apply(edit self, instruction: Instruction) {
  spec before = (old @sections).get(instruction.section)
  claim succeeds == applies(before, instruction.change)
  claim @sections.get(instruction.section) == outcome(before, instruction.change)
  claim if fails { identical(self, old self) }
  claim every number: Text {
    number == instruction.section or @sections.get(number) == (old @sections).get(number)
  }

  // Someone who cites a repealed section is never led to another rule.
  claim every number, section in old @sections {
    if section.is_repealed { @sections.get(number) == section }
  }

  section = amended(@section(instruction.section), instruction.change)
  @sections[instruction.section] = section
}
