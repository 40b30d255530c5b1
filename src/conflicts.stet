// Finds the instructions that wouldn't apply, and the amendment that's to blame for each.
import time { Date }
import ../share/instructions { sections_named }
import ../share/rulebook { Mismatch, Rulebook, Section, mismatch_of }
import ./timeline { Amendment, Step }

// What one step did to its section. If it has a mismatch, it did nothing.
pub data Effect { step: Step, before: Section?, after: Section?, mismatch: Mismatch? }

pub type Cause =
  | undermined_by(Step)  // It would have applied, until this earlier step.
  | comes_before(Step)   // It would apply after this later one.

pub data Fault { step: Step, mismatch: Mismatch, found: Section?, cause: Cause? }

// Following just some sections is enough, since an instruction changes no section but its own.
pub fn steps_in(amendments: [Amendment], sections: Set<Text>) -> List<Step> {
  amendments.flat_map(amendment => amendment.steps(sections))
}

// Applies steps that are given in the order of publication. It goes on past a mismatch, so that a
// drafter sees them all at once.
pub fn effects(take steps: List<Step>) -> List<Effect> {
  var book = Rulebook(), found = List<Effect>()
  for step in timeline.in_order(steps) {
    number = step.instruction.section
    before = book.section(number)
    var mismatch: Mismatch? = none
    book.apply(step.instruction) catch reason { mismatch = reason }
    found.push(Effect { step, before, after: book.section(number), mismatch })
  }

  found
}

// Returns an effect for each instruction of `subject`, which is one of `amendments`.
pub fn own_effects(amendments: [Amendment], subject: Amendment) -> List<Effect> {
  effects(steps_in(amendments, subject.sections()))
    .filter(effect => effect.step.source == subject.citation)
}

pub fn faults(take steps: List<Step>) -> List<Fault> {
  history = effects(steps)
  var found = List<Fault>()
  for at, effect in history {
    mismatch = effect.mismatch else continue
    found.push(Fault {
      step: effect.step,
      mismatch,
      found: effect.before,
      cause: cause(history, at),
    })
  }

  found
}

pub fn faults_if_published(published: [Amendment], draft: Amendment) -> List<Fault> {
  faults(steps_in(published, draft.sections()) + draft.steps())
}

pub fn faults_if_moved(published: [Amendment], moved: Amendment, to: Date) -> List<Fault> {
  var steps = steps_in(published, moved.sections())
  for edit step in steps {
    if step.source == moved.citation { step.source.starts_on = to }
  }

  faults(steps)
}

fn cause(history: [Effect], at: Int) -> Cause? {
  instruction = history[at].step.instruction
  earlier = changes_to(instruction.section, history[..at])
  if earlier.last() is some(last) and last.after?.is_repealed == true {
    return :undermined_by(last.step)
  }

  spoiler = earlier.last_where(effect => mismatch_of(effect.before, instruction.change) is none)
  if spoiler is some(effect) { return :undermined_by(effect.step) }

  later = changes_to(instruction.section, history[at + 1..])
  enabler = try later.first_where(effect => mismatch_of(effect.after, instruction.change) is none)
  :comes_before(enabler.step)
}

fn changes_to(section: Str, history: [Effect]) -> List<Effect> {
  history.filter(effect => effect.step.instruction.section == section and effect.mismatch is none)
}
