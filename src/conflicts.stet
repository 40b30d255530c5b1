// Finds the instructions that wouldn't apply, and the amendment that's to blame for each.
import time { Date }
import ../share/instructions { Instruction }
import ../share/rulebook { Mismatch, Rulebook, Section, mismatch_of }
import ./meaning { changes_to, is_one_of, is_sound, with_new_date }
import ./proofs/decisions
import ./proofs/steps as step_lemmas
import ./proofs/steps { all_steps_fit, changes_in, is_left_by, fit_by_date }
import ./timeline { Amendment, Reference, Step }

// What one step did to its section. If it has a mismatch, it did nothing.
pub data Effect { step: Step, before: Section?, after: Section?, mismatch: Mismatch? }

pub type Cause =
  | undermined_by(Step)  // This earlier step changes the section first.
  | comes_before(Step)   // It needs this later one.

pub data Fault { step: Step, mismatch: Mismatch, found: Section?, cause: Cause? }

// Following just some sections is enough, since an instruction changes no section but its own.
pub fn steps_in(amendments: [Amendment], sections: Set<Text>) -> List<Step> {
  claim every number: Text {
    identical(
      changes_in(result, number),
      if sections.has(number) { changes_to(amendments, number) } else { [] },
    )
  }

  amendments.flat_map(amendment => amendment.steps(sections))
}

// Applies steps that are given in the order of publication. It goes on past a mismatch, so that a
// drafter sees them all at once.
pub fn effects(take steps: List<Step>) -> List<Effect> {
  claim result.all(effect => effect.mismatch is none) == fit_by_date(old steps)

  ordered = timeline.in_order(steps)
  var book = Rulebook(), found = List<Effect>()
  for at, step in ordered {
    invariant is_left_by(book, ordered[..at])
    invariant found.all(effect => effect.mismatch is none) == all_steps_fit(ordered[..at])

    proof step_lemmas.one_more_step(ordered, at)
    number = step.instruction.section
    before = book.section(number)
    var mismatch: Mismatch? = none
    book.apply(step.instruction) catch reason { mismatch = reason }
    found.push(Effect { step, before, after: book.section(number), mismatch })
  }

  found
}

// Returns an effect for each instruction of `subject`, which is one of `amendments`.
pub fn own_effects(amendments: [Amendment], subject: Amendment) -> List<Effect> {
  effects(steps_in(amendments, subject.sections()))
    .filter(effect => effect.step.source == subject.citation)
}

// `proposed` names the amendments that are being added or moved.
pub fn faults(take steps: List<Step>, proposed: [Reference]) -> List<Fault> {
  claim result.is_empty() == fit_by_date(old steps)

  history = effects(steps)
  var found = List<Fault>()
  for at, effect in history {
    invariant found.is_empty() == history[..at].all(it => it.mismatch is none)

    mismatch = effect.mismatch else continue
    found.push(Fault {
      step: effect.step,
      mismatch,
      found: effect.before,
      cause: cause(history, at, proposed),
    })
  }

  found
}

pub fn faults_if_published(published: [Amendment], draft: Amendment) -> List<Fault> {
  claim if is_sound(published) { result.is_empty() == is_sound(published + [draft]) }

  sections = draft.sections()
  (settled, added) = (steps_in(published, sections), draft.steps())
  proof if is_sound(published) {
    decisions.publishing(published, draft, sections, settled, added)
  }

  faults(settled + added, [draft.citation.reference])
}

pub fn faults_if_moved(published: [Amendment], moved: Amendment, to: Date) -> List<Fault> {
  claim if is_sound(published) and is_one_of(moved, published) {
    result.is_empty() == is_sound(with_new_date(published, moved.citation, to))
  }

  sections = moved.sections()
  var steps = steps_in(published, sections)
  spec unmoved = steps
  for edit step in steps {
    if step.source == moved.citation { step.source.starts_on = to }
  }

  proof if is_sound(published) and is_one_of(moved, published) {
    decisions.postponing(published, moved, to, sections, unmoved, steps)
  }

  faults(steps, [moved.citation.reference])
}

// What's published applies, so only a proposal can be to blame for another amendment's fault.
fn cause(history: [Effect], at: Int, proposed: [Reference]) -> Cause? {
  suspects = proposed.filter(reference => reference != history[at].step.source.reference)
  if suspects.is_empty() { cause_in_the_book(history, at) } else { culprit(history, at, suspects) }
}

// Prefers the step that bears on the instruction's own words. If none does, the harm was done by
// way of a third amendment, and the nearest step stands for it.
fn culprit(history: [Effect], at: Int, suspects: [Reference]) -> Cause? {
  Instruction { section, change } = history[at].step.instruction
  earlier = applied_to(section, history[..at]).filter(it => suspects.has(it.step.source.reference))
  spoiler =
    earlier.last_where(it => mismatch_of(it.before, change) != mismatch_of(it.after, change))
  if (spoiler else earlier.last()) is some(effect) { return :undermined_by(effect.step) }

  later = history[at + 1..].filter(it => {
    it.step.instruction.section == section and suspects.has(it.step.source.reference)
  })

  enabler = later.first_where(effect => mismatch_of(effect.after, change) is none)
  :comes_before((try (enabler else later.first())).step)
}

// Why a proposal's own instruction doesn't apply. There's no cause if it never would have.
fn cause_in_the_book(history: [Effect], at: Int) -> Cause? {
  instruction = history[at].step.instruction
  earlier = applied_to(instruction.section, history[..at])
  if earlier.last() is some(last) and last.after?.is_repealed == true {
    return :undermined_by(last.step)
  }

  spoiler = earlier.last_where(effect => mismatch_of(effect.before, instruction.change) is none)
  if spoiler is some(effect) { return :undermined_by(effect.step) }

  later = applied_to(instruction.section, history[at + 1..])
  enabler = try later.first_where(effect => mismatch_of(effect.after, instruction.change) is none)
  :comes_before(enabler.step)
}

fn applied_to(section: Str, history: [Effect]) -> List<Effect> {
  history.filter(effect => effect.step.instruction.section == section and effect.mismatch is none)
}
