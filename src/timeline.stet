// Puts amendments in order, and works out the wording on any day. Every list of amendments that's
// passed here is in the order that they were, or would be, published.
import time { Date }
import ../share/instructions { Instruction }
import ../share/rulebook { Rulebook }

pub type Reference = published(number: Int) | draft(id: Text)

// What's needed to cite an amendment, and to link to it.
pub data Citation { reference: Reference, title: Text, starts_on: Date }

pub fn Citation.name(self) -> Text {
  match @reference {
    :published(number) => "Amendment No. {number}"
    :draft(_) => "the draft “{@title}”"
  }
}

pub data Amendment { citation: Citation, instructions: List<Instruction> }

// One instruction, and where it comes from. An amendment's first has the position 1.
pub data Step { source: Citation, position: Int, instruction: Instruction }

// The sort is stable, so those that start on the same day stay in the order of publication.
pub fn in_order(amendments: [Amendment]) -> List<Amendment> {
  claim is_permutation(result, amendments)
  claim every i in 1..result.size {
    result[i - 1].citation.starts_on.day_number() <= result[i].citation.starts_on.day_number()
  }

  amendments.sorted_by(amendment => amendment.citation.starts_on.day_number())
}

// Returns every instruction, in the order that they apply.
pub fn steps(amendments: [Amendment]) -> List<Step> {
  var ordered = List<Step>()
  for amendment in in_order(amendments) {
    for index, instruction in amendment.instructions {
      ordered.push(Step { source: amendment.citation, position: index + 1, instruction })
    }
  }

  ordered
}

pub fn in_force_on(amendments: [Amendment], day: Date) -> List<Amendment> {
  amendments.filter(amendment => amendment.citation.starts_on <= day)
}

fn replayed(amendments: [Amendment]) -> Rulebook {
  var book = Rulebook()
  for step in steps(amendments) { book.apply(step.instruction) }
  book
}

pub fn all_apply(amendments: [Amendment]) -> Bool {
  _ = replayed(amendments) catch _ { return false }
  true
}

pub fn wording_on(published: [Amendment], day: Date) -> Rulebook {
  replayed(in_force_on(published, day)) catch _ {
    panic("State's invariants say that they all apply")
  }
}

// ## The past
// State's rules only let an amendment be published or postponed for days that are still to come.
// These show that this leaves every other day's wording as it was.

pub proof fn publishing_keeps_earlier_days(
  before: [Amendment],
  after: [Amendment],
  added: Amendment,
  day: Date,
) {
  require identical(after, before + [added]) and day < added.citation.starts_on
  claim identical(in_force_on(after, day), in_force_on(before, day))
}

pub proof fn postponing_keeps_earlier_days(
  before: [Amendment],
  after: [Amendment],
  at: Int,
  moved: Amendment,
  day: Date,
) {
  require 0 <= at < before.size and identical(after, before[..at] + [moved] + before[at + 1..])
  require day < before[at].citation.starts_on and day < moved.citation.starts_on
  claim identical(in_force_on(after, day), in_force_on(before, day))
}
