// Reads a run of sections, so that the original rules needn't be typed in one at a time.
import ./instructions { Heading, Instruction, SectionText, Wording }
import ./section_numbers { SectionNumber }

pub data Unreadable { message: Text }

data Block { number: SectionNumber, heading: Text, lines: List<Text> = [] }

// Returns an instruction to insert each section.
pub fn read_sections(pasted: Str) -> List<Instruction> {
  var blocks = List<Block>(), follows_blank = true
  for line in pasted.lines() {
    if follows_blank and opening(line) is some(block) {
      blocks.push(block)
    } else if not blocks.is_empty() {
      blocks[blocks.size - 1].lines.push(line)
    } else if not line.is_blank() {
      fail Unreadable { message: "Begin with a line such as “Section 1 Purpose”." }
    }

    follows_blank = line.is_blank()
  }

  blocks.map(block => block.instruction())
}

// A line that ends as a sentence does, such as "Section 4 applies to sheds.", is just text.
fn opening(line: Str) -> Block? {
  rest = try line.trim().strip_prefix("Section ")
  if rest.ends_with(".") or rest.ends_with(":") or rest.ends_with("。") { return none }
  (number, heading) = rest.cut(' ')
  Block {
    number: try SectionNumber.of(Text(number.trim_suffix("."))),
    heading: (heading else "").trim(),
  }
}

fn Block.instruction(self) -> Instruction {
  heading = Heading.of(@heading)
    else fail Unreadable { message: "Section {@number} needs a heading of up to 200 characters." }
  text = SectionText.of(Text(@lines.join("\n").trim()))
    else fail Unreadable { message: "Section {@number} needs a text of up to 10,000 characters." }
  Instruction { section: @number, change: :insert(Wording { heading, text }) }
}
