// Puts amendments in order, and works out the wording on any day. Every list of amendments that's
// passed here is in the order that they were, or would be, published.
import time { Date }
import ../share/instructions { Instruction }
import ../share/rulebook { Rulebook }

pub type Reference = published(number: Int) | draft(id: Text)

// What's needed to cite an amendment, and to link to it.
pub data Citation { reference: Reference, title: Text, starts_on: Date }

pub fn Citation.name(self) -> Text {
  match @reference {
    :published(number) => "Amendment No. {number}"
    :draft(_) => "the draft “{@title}”"
  }
}

pub data Amendment { citation: Citation, instructions: List<Instruction> }

// One instruction, and where it comes from. An amendment's first has the position 1.
pub data Step { source: Citation, position: Int, instruction: Instruction }

// Returns a step for each of its instructions, or just for those that name one of `sections`.
pub fn Amendment.steps(self, sections: read Set<Text>? = none) -> List<Step> {
  var steps = List<Step>()
  for index, instruction in @instructions {
    if sections is some(wanted) and not wanted.has(instruction.section) { continue }
    steps.push(Step { source: @citation, position: index + 1, instruction })
  }

  steps
}

pub fn Amendment.sections(self) -> Set<Text> {
  Set.of(@instructions.map(instruction => Text(instruction.section)))
}

// The sort is stable, so the steps of one day stay in the order of publication.
pub fn in_order(take steps: List<Step>) -> List<Step> {
  claim is_permutation(result, old steps)
  claim every i in 1..result.size {
    result[i - 1].source.starts_on.day_number() <= result[i].source.starts_on.day_number()
  }

  claim keeps_ties(
    result,
    old steps,
    (a, b) => a.source.starts_on.day_number() < b.source.starts_on.day_number(),
  )

  steps.sort_by(step => step.source.starts_on.day_number())
  steps
}

pub fn in_force_on(amendments: [Amendment], day: Date) -> List<Amendment> {
  amendments.filter(amendment => amendment.citation.starts_on <= day)
}

fn replayed(amendments: [Amendment]) -> Rulebook {
  var book = Rulebook()
  for step in in_order(amendments.flat_map(amendment => amendment.steps())) {
    book.apply(step.instruction)
  }

  book
}

pub fn all_apply(amendments: [Amendment]) -> Bool {
  _ = replayed(amendments) catch _ { return false }
  true
}

pub fn wording_on(published: [Amendment], day: Date) -> Rulebook {
  replayed(in_force_on(published, day)) catch _ {
    panic("State's invariants say that they all apply")
  }
}

// ## The past
// State's rules only let an amendment be published or postponed for days that are still to come.
// These show that this leaves every other day's wording as it was.

pub proof fn publishing_keeps_earlier_days(
  before: [Amendment],
  after: [Amendment],
  added: Amendment,
  day: Date,
) {
  require identical(after, before + [added]) and day < added.citation.starts_on
  claim identical(in_force_on(after, day), in_force_on(before, day))
}

pub proof fn postponing_keeps_earlier_days(
  before: [Amendment],
  after: [Amendment],
  at: Int,
  moved: Amendment,
  day: Date,
) {
  require 0 <= at < before.size and identical(after, before[..at] + [moved] + before[at + 1..])
  require day < before[at].citation.starts_on and day < moved.citation.starts_on
  claim identical(in_force_on(after, day), in_force_on(before, day))
}
