import sim { one_of }
import unicode
import ./instructions { inserting }

expect read_sections(" \n").is_empty()

test "each section keeps its paragraphs, even one that mentions another section" {
  pasted = "\nSection 1. Purpose\r\nOne.\r\n\r\nSection 2 applies too.\n\n\nSection 1-2 Green roofs\nTwo.\n"
  expect read_sections(pasted) == [
    inserting("1", "Purpose", "One.\n\nSection 2 applies too."),
    inserting("1-2", "Green roofs", "Two."),
  ]
}

test "what's missing is named" {
  expect read_sections("Preamble\n\nSection 1 Purpose\nOne.") fails e
    and e.message.starts_with("Begin with")
  expect read_sections("Section 1\nOne.") fails e
    and e.message.starts_with("Section 1 needs a heading")
  expect read_sections("Section 1 Purpose\n") fails e
    and e.message.starts_with("Section 1 needs a text")
}

test "a heading may end with a full stop" {
  pasted = "Section 4 Roofs\nA roof is green.\n\nSection 5 Fences, walls, etc.\nA fence may be 2 m high.\n\nSection 6 Gates\nA gate opens inward."
  expect read_sections(pasted) == [
    inserting("4", "Roofs", "A roof is green."),
    inserting("5", "Fences, walls, etc.", "A fence may be 2 m high."),
    inserting("6", "Gates", "A gate opens inward."),
  ]
}

test "the first section may have a full stop after both its number and its heading" {
  expect read_sections("Section 1. Purpose, etc.\nThese Rules govern building.")
    == [inserting("1", "Purpose, etc.", "These Rules govern building.")]
}

test "a tab or a full-width space separates the parts of a section's first line" {
  pasted = "Section 1 目的\n建築を定める。\n\nSection 2\u{3000}高さ\n十メートル。\n\nSection\t2-2\tSetbacks\nOne\u{3000}metre."
  expect read_sections(pasted) == [
    inserting("1", "目的", "建築を定める。"),
    inserting("2", "高さ", "十メートル。"),
    inserting("2-2", "Setbacks", "One\u{3000}metre."),
  ]
}

test "a sentence about another section is text" {
  text: SectionText = "A roof is green.\n\nSection 9 does not apply to—\n(a) a shed; or\n(b) a porch.\n\nSection 7 は物置に適用する。"
  read = read_sections("Section 4 Roofs\n{text}")
  expect read == [inserting("4", "Roofs", text)]
  expect lookalikes_in(read) == [
    Lookalike { section: "4", line: "Section 9 does not apply to—" },
    Lookalike { section: "4", line: "Section 7 は物置に適用する。" },
  ]
}

test "a section needs a blank line before it, and a section number" {
  text: SectionText = "A roof is green.\nSection 5 Fences\nLow.\n\nSection 06 Gates\nWide."
  read = read_sections("Section 4 Roofs\n{text}")
  expect read == [inserting("4", "Roofs", text)]
  expect lookalikes_in(read) == [
    Lookalike { section: "4", line: "Section 5 Fences" },
    Lookalike { section: "4", line: "Section 06 Gates" },
  ]
}

test "a last heading with no text is refused, and isn't taken for text" {
  expect read_sections("Section 4 Roofs\nA roof is green.\n\nSection 5 Fences, etc.") fails e
    and e.message.starts_with("Section 5 needs a text")
}

test "a heading or a text that's too long is refused, and never cut short" {
  (heading, text) = ("高".repeat(200), "建".repeat(10_000))
  expect read_sections("Section 1 {heading}\n{text}")
    == [inserting("1", Heading(heading), SectionText(text))]
  expect read_sections("Section 1 {heading}さ\n{text}") fails e
    and e.message.starts_with("Section 1 needs a heading")
  expect read_sections("Section 1 {heading}\n{text}築") fails e
    and e.message.starts_with("Section 1 needs a text")
}

test "a label with no heading is refused, however it ends" {
  ending = each("", ".", "\t", ".\u{3000}")
  expect read_sections("Section 4 Roofs\nGreen.\n\nSection 5{ending}\nLow.") fails e
    and e.message.starts_with("Section 5 needs a heading")
}

test "a label that's hidden by an odd digit or space is pointed out" {
  line = each(
    "Section ５ Fences",
    "Section5 Fences",
    "Section 5塀",
    "Section\u{a0}5 Fences",
    "\u{200b}Section 5 Fences",
  )
  read = read_sections("Section 4 Roofs\nGreen.\n\n{line}\nLow.")
  expect lookalikes_in(read) == [Lookalike { section: "4", line }]
}

// ## Drawn rulebooks, which are written from the rule in README.md

const numbers: List<SectionNumber> = ["1", "20", "2-2", "9999-10-2-3"]
const separators: List<Text> = [" ", "\t", "\u{3000}", " \u{3000}\t "]
const margins: List<Text> = ["", "", " ", "\t", "\u{3000}"]
const small_beginnings: List<Text> = ["applies", "does not", "zones"]

const other_beginnings: List<Text> = [
  "Awnings",
  "Zones",
  "高さ",
  "2 storeys",
  "(a)",
  "é",
  "`",
  "\{",
]

const middles: List<Text> = ["", ", walls", "\u{3000}塀", "\tunder Section 3", "。門"]
const endings: List<Text> = ["", ", etc.", ":", ";", "—", "、"]

fn drawn_words(beginnings: [Text]) -> Text {
  "{one_of(beginnings)}{one_of(middles)}{one_of(endings)}"
}

fn labeled(number: Str, words: Str) -> Text {
  stop = one_of(["", "."])
  "Section{one_of(separators)}{number}{stop}{one_of(separators)}{words}"
}

fn blank_line() -> Text {
  "\n{one_of(["", " \t", "\u{3000}", "\u{a0}", "\u{200b}", "\n"])}\n"
}

// What may follow the first line of a text. Most miss beginning a section in just one way.
type Passage = line | paragraph | no_blank_line | bad_number | small_letter | japanese_stop

fn Passage.drawn(self) -> Text {
  heading = drawn_words(other_beginnings)
  number = one_of(numbers)
  match self {
    :line => "\n" + one_of(margins) + heading
    :paragraph => blank_line() + one_of(["Sections 1 And 2", "Section A", "See Section 1 Roofs"])
    :no_blank_line => "\n" + one_of(margins) + labeled(number, heading)
    :bad_number => blank_line() + labeled(one_of(["06", "5A", "5-", "5.2", "10000", "５"]), heading)
    :small_letter => blank_line() + labeled(number, drawn_words(small_beginnings))
    :japanese_stop => blank_line() + labeled(number, "{heading}。")
  }
}

// These always fit in a text's 10,000 characters.
type Passages = List<Passage> where it.size <= 20

// What a drafter would paste, the sections that they mean by it, and the lines to point out.
data DrawnRulebook { pasted: Text, meant: List<Instruction>, lookalikes: List<Lookalike> }

fn drawn_rulebook(outline: [Passages]) -> DrawnRulebook {
  var pasted = Text(one_of(["", "\n", "\u{3000}\n\n"])), meant = List<Instruction>()
  var lookalikes = List<Lookalike>()
  for passages in outline {
    number = one_of(numbers)
    heading = drawn_words(other_beginnings)

    // A Japanese paragraph is indented by a full-width space, which is part of its text.
    var text = Text(one_of(["A roof is green.", "\u{3000}建築を定める。"]))
    for passage in passages {
      drawn = passage.drawn()
      text += one_of(margins) + drawn
      if passage is :line | :paragraph { continue }
      line = drawn.lines().last() else panic("a passage has a line")
      lookalikes.push(Lookalike { section: number, line: unicode.trim(line) })
    }

    pasted += "{one_of(margins)}{labeled(number, heading)}{one_of(margins)}"
    pasted += "{one_of([Text("\n"), blank_line()])}{text}{one_of(margins)}{blank_line()}"
    meant.push(inserting(number, Heading(heading), SectionText(text)))
  }

  DrawnRulebook { pasted: pasted.replace("\n", one_of(["\n", "\r\n"])), meant, lookalikes }
}

test "sections that are laid out by the rule come back the same" (outline: List<Passages>) {
  drawn = drawn_rulebook(outline)
  expect read_sections(drawn.pasted) == drawn.meant
}

test "each line that starts like a section is pointed out, with its holder" (
  outline: List<Passages>,
) {
  drawn = drawn_rulebook(outline)
  expect lookalikes_in(read_sections(drawn.pasted)) == drawn.lookalikes
}

// ## Drawn scraps, which are laid out by no rule

table Scrap  | text: Str {
  opening    | "\n\nSection 2 Walls\nLow."
  label      | "\n\nSection 3-2"
  word       | "Section"
  digit      | "4"
  stop       | "."
  maru       | "。"
  capital    | " Roofs"
  small      | " applies"
  kanji      | "高さ"
  line_break | "\n"
  windows    | "\r\n"
  space      | " "
  tab        | "\t"
  wide       | "\u{3000}"
  no_break   | "\u{a0}"
}

test "pasting never loses, repeats or reorders words" (scraps: List<Scrap>) {
  // A refusal inserts nothing. Leaving out the scrap that caused it lets the rest be tried.
  var accepted = "Section 1 Purpose\nOne."
  for scrap in scraps {
    pasted = "{accepted}{scrap.text} End\nLast."
    read = read_sections(pasted) catch _ { continue }
    accepted += scrap.text

    var words = unicode.words(pasted).map(word => Text(word))
    for instruction in read {
      :insert(wording) = instruction.change else panic("pasting only inserts")
      own = unicode.words(wording.heading) + unicode.words(wording.text)
      expect words[0] == "Section" and words[1].trim_suffix(".") == instruction.section
      expect words[2..2 + own.size].join(" ") == own.join(" ")
      words.remove_range(0, 2 + own.size)
    }

    expect words.is_empty()
  }
}
