// Puts amendments in order, and works out the wording on any day. Every list of amendments that's
// passed here is in the order that they were, or would be, published.
import time { Date }
import ../share/instructions { Instruction }
import ../share/rulebook { Rulebook }
import ./day_order { last_day }
import ./meaning {
  changes_by, changes_to, history, in_date_order, is_sound, left_by, section_on, without,
}
import ./proofs/days
import ./proofs/steps as step_lemmas
import ./proofs/steps { all_steps_fit, changes_in, is_left_by }

pub type Reference = published(number: Int) | draft(id: Text)

// What's needed to cite an amendment, and to link to it.
pub data Citation { reference: Reference, title: Text, starts_on: Date }

pub fn Citation.name(self) -> Text {
  match @reference {
    :published(number) => "Amendment No. {number}"
    :draft(_) => "the draft “{@title}”"
  }
}

pub fn Citation.is_among(self, numbers: [Int]) -> Bool {
  @reference is :published(number) and numbers.has(number)
}

pub data Amendment {
  citation: Citation,
  instructions: List<Instruction>,

  // For a draft that's a correction, the number of its original. Once it's published this is none,
  // since there's nothing left for it to withdraw.
  corrects: Int? = none,
}

pub fn originals_of(drafts: [Amendment]) -> List<Int> { drafts.filter_map(draft => draft.corrects) }

// One instruction, and where it comes from. An amendment's first has the position 1.
pub data Step { source: Citation, position: Int, instruction: Instruction }

// Returns a step for each of its instructions, or just for those that name one of `sections`.
pub fn Amendment.steps(self, sections: read Set<Text>? = none) -> List<Step> {
  claim every number: Text {
    identical(
      changes_in(result, number),
      if sections is some(wanted) and not wanted.has(number) {
        []
      } else {
        changes_by(self, number)
      },
    )
  }

  var steps = List<Step>()
  for index, instruction in @instructions {
    invariant every number: Text {
      identical(
        changes_in(steps, number),
        if sections is some(wanted) and not wanted.has(number) {
          []
        } else {
          @instructions[..index]
            .filter(it => it.section == number)
            .map(it => meaning.Cited { source: @citation, change: it.change })
        },
      )
    }

    if sections is some(wanted) and not wanted.has(instruction.section) { continue }
    steps.push(Step { source: @citation, position: index + 1, instruction })
  }

  steps
}

// The section that each of its instructions names.
pub fn Amendment.numbers_named(self) -> List<Text> {
  @instructions.map(instruction => Text(instruction.section))
}

pub fn Amendment.sections(self) -> Set<Text> {
  claim every number: Text {
    result.has(number) == @instructions.any(it => it.section == number)
  }

  Set.of(@numbers_named())
}

// The sort is stable, so the steps of one day stay in the order of publication.
pub fn in_order(take steps: List<Step>) -> List<Step> {
  claim is_permutation(result, old steps)
  claim every i in 1..result.size {
    result[i - 1].source.starts_on.day_number() <= result[i].source.starts_on.day_number()
  }

  claim keeps_ties(
    result,
    old steps,
    (a, b) => a.source.starts_on.day_number() < b.source.starts_on.day_number(),
  )

  claim every number: Text {
    identical(changes_in(result, number), in_date_order(changes_in(old steps, number), last_day))
  } by {
    step_lemmas.sorting(old steps, number, last_day)
  }

  steps.sort_by(step => step.source.starts_on.day_number())
  proof day_order.sorting_is_by_day(
    steps,
    old steps,
    step => step.source.starts_on.day_number(),
    (a, b) => a.source.starts_on.day_number() < b.source.starts_on.day_number(),
  )

  steps
}

pub fn in_force_on(amendments: [Amendment], day: Date) -> List<Amendment> {
  amendments.filter(amendment => amendment.citation.starts_on <= day)
}

pub fn all_steps(amendments: [Amendment]) -> List<Step> {
  claim every number: Text {
    identical(changes_in(result, number), changes_to(amendments, number))
  }

  amendments.flat_map(amendment => amendment.steps())
}

// Following just some sections is enough, since an instruction changes no section but its own.
// `except` has the numbers of any amendments to leave out.
pub fn steps_in(amendments: [Amendment], sections: Set<Text>, except: [Int] = []) -> List<Step> {
  claim every number: Text {
    identical(
      changes_in(result, number),
      if sections.has(number) { changes_to(without(amendments, except), number) } else { [] },
    )
  }

  amendments.flat_map(it => if it.citation.is_among(except) { [] } else { it.steps(sections) })
}

fn replayed(amendments: [Amendment]) -> Rulebook {
  claim succeeds == is_sound(amendments)
  claim if succeeds {
    every number: Text {
      result.sections.get(number) == left_by(history(amendments, number))
    }
  }

  steps = in_order(all_steps(amendments))
  var book = Rulebook()
  for at, step in steps {
    invariant all_steps_fit(steps[..at]) and is_left_by(book, steps[..at])

    proof step_lemmas.one_more_step(steps, at)
    proof step_lemmas.earlier_steps_fit(steps, at + 1)
    book.apply(step.instruction)
  }

  book
}

pub fn all_apply(amendments: [Amendment]) -> Bool {
  claim result == is_sound(amendments)

  _ = replayed(amendments) catch _ { return false }
  true
}

pub fn wording_on(standing: [Amendment], day: Date) -> Rulebook {
  claim every number: Text {
    result.sections.get(number) == section_on(standing, number, day)
  }

  replayed(in_force_on(standing, day)) catch _ {
    // This can't be reached for a sound book.
    prove not is_sound(standing) by {
      if is_sound(standing) { days.every_day_can_be_read(standing, day) }
    }

    panic("State's invariants say that they all apply")
  }
}
