// Finds the instructions that wouldn't apply, and the amendment that's to blame for each.
import time { Date }
import ../share/instructions { sections_named }
import ../share/rulebook { Mismatch, Rulebook, Section, mismatch_of }
import ./timeline { Amendment, Step }

// What one step did to its section. If it has a mismatch, it did nothing.
pub data Effect { step: Step, before: Section?, after: Section?, mismatch: Mismatch? }

pub type Cause =
  | undermined_by(Step)  // It would have applied, until this earlier step.
  | comes_before(Step)   // It would apply after this later one.

pub data Fault { step: Step, mismatch: Mismatch, found: Section?, cause: Cause? }

// Follows just these sections through time, which is enough since an instruction changes no section
// but its own. It goes on past a mismatch, so that a drafter sees them all at once.
pub fn effects(amendments: [Amendment], sections: [Text]) -> List<Effect> {
  wanted = Set.of(sections)
  var book = Rulebook(), found = List<Effect>()
  for step in timeline.steps(amendments) {
    number = step.instruction.section
    if not wanted.has(number) { continue }
    before = book.section(number)
    var mismatch: Mismatch? = none
    book.apply(step.instruction) catch reason { mismatch = reason }
    found.push(Effect { step, before, after: book.section(number), mismatch })
  }

  found
}

// Returns an effect for each instruction of `subject`, which is one of `amendments`.
pub fn own_effects(amendments: [Amendment], subject: Amendment) -> List<Effect> {
  effects(amendments, sections_named(subject.instructions))
    .filter(effect => effect.step.source == subject.citation)
}

// Returns the faults in the sections that `changed` names. It's one of `amendments`, and if they
// all applied before it was added or moved, there can be no others.
pub fn faults(amendments: [Amendment], changed: Amendment) -> List<Fault> {
  history = effects(amendments, sections_named(changed.instructions))
  var found = List<Fault>()
  for at, effect in history {
    mismatch = effect.mismatch else continue
    found.push(Fault {
      step: effect.step,
      mismatch,
      found: effect.before,
      cause: cause(history, at),
    })
  }

  found
}

pub fn faults_if_published(published: List<Amendment>, draft: Amendment) -> List<Fault> {
  faults(published + [draft], draft)
}

pub fn faults_if_moved(take published: List<Amendment>, moved: Amendment, to: Date) -> List<Fault> {
  for edit amendment in published {
    if amendment.citation == moved.citation { amendment.citation.starts_on = to }
  }

  faults(published, moved)
}

fn cause(history: [Effect], at: Int) -> Cause? {
  instruction = history[at].step.instruction
  earlier = changes_to(instruction.section, history[..at])
  if earlier.last() is some(last) and last.after?.is_repealed == true {
    return :undermined_by(last.step)
  }

  spoiler = earlier.last_where(effect => mismatch_of(effect.before, instruction.change) is none)
  if spoiler is some(effect) { return :undermined_by(effect.step) }

  later = changes_to(instruction.section, history[at + 1..])
  enabler = try later.first_where(effect => mismatch_of(effect.after, instruction.change) is none)
  :comes_before(enabler.step)
}

fn changes_to(section: Str, history: [Effect]) -> List<Effect> {
  history.filter(effect => effect.step.instruction.section == section and effect.mismatch is none)
}
