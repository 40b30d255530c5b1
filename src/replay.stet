// Applies steps that may not all fit, and says what each one did.
import ../share/rulebook { Mismatch, Rulebook, Section }
import ./proofs/steps as step_lemmas
import ./proofs/steps { all_steps_fit, fit_by_date, is_left_by }
import ./timeline { Amendment, Citation, Reference, Step, steps_in }

// What one step did to its section. If it has a mismatch, it did nothing.
pub data Effect { step: Step, before: Section?, after: Section?, mismatch: Mismatch? }

pub fn Effect.applied(self) -> Bool { @mismatch is none }

pub fn Effect.is_by(self, amendments: [Reference]) -> Bool {
  amendments.has(@step.source.reference)
}

// A step that doesn't apply. It's all that a decision needs, and is cheap to find.
pub data Misfit { step: Step, mismatch: Mismatch }

// Applies steps that are given in the order of publication. It goes on past a mismatch, so that a
// drafter sees them all at once.
pub fn misfits(take steps: List<Step>) -> List<Misfit> {
  claim result.is_empty() == fit_by_date(old steps)

  ordered = timeline.in_order(steps)
  var book = Rulebook(), found = List<Misfit>()
  for at, step in ordered {
    invariant is_left_by(book, ordered[..at])
    invariant found.is_empty() == all_steps_fit(ordered[..at])

    proof step_lemmas.one_more_step(ordered, at)
    book.apply(step.instruction) catch mismatch { found.push(Misfit { step, mismatch }) }
  }

  found
}

// The same, with the wording around each step. That takes far more memory, so ask for just one
// section's steps, or `only` one amendment's.
pub fn effects(take steps: List<Step>, only: Citation? = none) -> List<Effect> {
  var book = Rulebook(), found = List<Effect>()
  for step in take timeline.in_order(steps) {
    number = copy step.instruction.section
    before = book.section(number)
    var mismatch: Mismatch? = none
    book.apply(step.instruction) catch reason { mismatch = reason }
    if only is none or only == step.source {
      found.push(Effect { step, before, after: book.section(number), mismatch })
    }
  }

  found
}

// Returns an effect for each instruction of `subject`, which is one of `amendments`.
pub fn own_effects(amendments: [Amendment], subject: Amendment) -> List<Effect> {
  effects(steps_in(amendments, subject.sections()), only: subject.citation)
}

// Shows steps apart from any wording, so only an insertion has a section to show.
pub fn as_written(steps: [Step]) -> List<Effect> {
  steps.map(step => {
    change = step.instruction.change
    after = if change is :insert(it) {
      some(Section { heading: it.heading, text: it.text })
    } else {
      none
    }

    Effect { step, before: none, after, mismatch: none }
  })
}
