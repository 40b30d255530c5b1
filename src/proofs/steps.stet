// Lemmas that connect a list of steps, which has every section's changes, to one section's history.
import ../../share/rulebook { Rulebook, applies, outcome }
import ../day_order { by_day, first_day, last_day }
import ../meaning { Cited, all_fit, in_date_order, left_by }
import ../timeline { Step }

// The changes that these steps make to one section, in the order given.
pub spec fn changes_in(steps: [Step], number: Str) -> [Cited] {
  steps
    .filter(step => step.instruction.section == number)
    .map(step => Cited { source: step.source, change: step.instruction.change })
}

// Whether every step applies, if they're taken in the order given.
pub spec fn all_steps_fit(steps: [Step]) -> Bool {
  every number: Text { all_fit(changes_in(steps, number)) }
}

// The same, if they're taken in the order of their dates.
pub spec fn fit_by_date(steps: [Step]) -> Bool {
  every number: Text { all_fit(in_date_order(changes_in(steps, number), last_day)) }
}

pub spec fn is_left_by(book: Rulebook, steps: [Step]) -> Bool {
  every number: Text {
    book.sections.get(number) == left_by(changes_in(steps, number))
  }
}

proof fn joining(a: [Step], b: [Step], number: Str) {
  claim identical(changes_in(a + b, number), changes_in(a, number) + changes_in(b, number))
}

proof fn one_day(steps: [Step], number: Str, day: Int) {
  claim identical(
    changes_in(steps.filter(step => step.source.starts_on.day_number() == day), number),
    changes_in(steps, number).filter(cited => cited.source.starts_on.day_number() == day),
  )
}

// It makes no difference whether a section is picked out before sorting or after.
pub proof fn sorting(steps: [Step], number: Str, until: Int) {
  decreases until - first_day + 1
  claim identical(
    changes_in(by_day(steps, step => step.source.starts_on.day_number(), until), number),
    in_date_order(changes_in(steps, number), until),
  )

  if until >= first_day {
    sorting(steps, number, until - 1)
    one_day(steps, number, until)
  }
}

proof fn one_more_change(steps: [Step], at: Int, number: Str) {
  require 0 <= at < steps.size

  spec done = changes_in(steps[..at], number)
  spec next = changes_in(steps[..at + 1], number)
  spec instruction = steps[at].instruction
  claim if instruction.section == number {
    left_by(next) == outcome(left_by(done), instruction.change)
      and all_fit(next) == (all_fit(done) and applies(left_by(done), instruction.change))
  } else {
    identical(next, done)
  }

  joining(steps[..at], [steps[at]], number)
}

pub proof fn one_more_step(steps: [Step], at: Int) {
  require 0 <= at < steps.size

  spec instruction = steps[at].instruction
  spec found = left_by(changes_in(steps[..at], instruction.section))
  claim all_steps_fit(steps[..at + 1])
    == (all_steps_fit(steps[..at]) and applies(found, instruction.change))
  claim every number: Text {
    left_by(changes_in(steps[..at + 1], number))
      == if number == instruction.section {
        outcome(found, instruction.change)
      } else {
        left_by(changes_in(steps[..at], number))
      }
  }

  one_more_change(steps, at, instruction.section)
  prove every number: Text {
    number == instruction.section
      or identical(changes_in(steps[..at + 1], number), changes_in(steps[..at], number))
  }
}

pub proof fn earlier_steps_fit(steps: [Step], count: Int) {
  require 0 <= count <= steps.size
  decreases steps.size - count
  claim if all_steps_fit(steps) { all_steps_fit(steps[..count]) }

  if count < steps.size {
    earlier_steps_fit(steps, count + 1)
    one_more_step(steps, count)
  }
}
