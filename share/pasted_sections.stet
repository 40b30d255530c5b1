// Reads a run of sections, so that the original rules needn't be typed in one at a time.
import unicode
import ./instructions { Heading, Instruction, SectionText, Wording }
import ./section_numbers { SectionNumber }

pub data Unreadable { message: Text }

data Block { number: SectionNumber, heading: Text, lines: List<Text> = [] }

// Returns an instruction to insert each section.
pub fn read_sections(pasted: Str) -> List<Instruction> {
  var blocks = List<Block>(), follows_blank = true
  for line in pasted.lines() {
    if follows_blank and opening(line) is some(block) {
      blocks.push(block)
    } else if not blocks.is_empty() {
      blocks[blocks.size - 1].lines.push(line)
    } else if not line.is_blank() {
      fail Unreadable { message: "Begin with a line such as “Section 1 Purpose”." }
    }

    follows_blank = line.is_blank()
  }

  blocks.map(block => block.instruction())
}

fn opening(line: Str) -> Block? {
  (first_word, rest) = split_first_word(unicode.trim(line))
  if first_word != "Section" { return none }
  (number, heading) = split_first_word(rest)
  if is_sentence(heading) { return none }
  Block { number: try SectionNumber.of(Text(number.trim_suffix("."))), heading }
}

fn split_first_word(text: Str) -> (Str, Str) {
  (word, rest) = unicode.split_prefix_where(text, c => c is not ' ' | '\t' | '\u{3000}')
  (word, unicode.trim(rest))
}

// A full stop tells nothing, since many headings end in "etc.".
fn is_sentence(words: Str) -> Bool { words.get(0) is some('a'..='z') or words.ends_with("。") }

fn Block.instruction(self) -> Instruction {
  heading = Heading.of(@heading)
    else fail Unreadable { message: "Section {@number} needs a heading of up to 200 characters." }
  text = SectionText.of(@text())
    else fail Unreadable { message: "Section {@number} needs a text of up to 10,000 characters." }
  Instruction { section: @number, change: :insert(Wording { heading, text }) }
}

// This keeps a full-width space at the start, which is how a Japanese paragraph is indented.
fn Block.text(self) -> Text {
  first = @lines.find_where(line => not line.is_blank()) else return ""
  last = @lines.find_last_where(line => not line.is_blank()) else return ""
  joined = @lines[first..last + 1].join("\n")
  (text, _) = unicode.split_suffix_where(joined.trim_start(), c => c.is_space())
  text
}

// A line that starts as a section does, but is in the text of `section`.
pub data Lookalike { section: SectionNumber, line: Text }

pub fn lookalikes_in(instructions: [Instruction]) -> List<Lookalike> {
  var found = List<Lookalike>()
  for instruction in instructions {
    :insert(wording) = instruction.change else continue
    for line in wording.text.lines() {
      if starts_like_section(line) {
        found.push(Lookalike { section: instruction.section, line: unicode.trim(line) })
      }
    }
  }

  found
}

// This is looser than `opening`, so that a full-width digit or an unseen character can't hide a
// section.
fn starts_like_section(line: Str) -> Bool {
  after_word = from_first_visible(line).strip_prefix("Section") else return false
  var rest = from_first_visible(after_word)
  rest.next_char() is some(c) and unicode.is_digit(c)
}

fn from_first_visible(text: Str) -> Str {
  unicode.split_prefix_where(text, c => c.is_space() or unicode.is_default_ignorable(c)).1
}
