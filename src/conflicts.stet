// Explains the instructions that wouldn't apply, and finds the amendment that's to blame for each.
import ../share/instructions { Change, sections_named }
import ../share/rulebook { Mismatch, Section, mismatch_of }
import ./proposals { sections_touched }
import ./replay { Effect, Misfit, effects }
import ./timeline { Amendment, Citation, Reference, Step }

pub type Cause =
  | undermined_by(Step)     // This earlier step changes the section first.
  | comes_before(Step)      // It needs this later one.
  | withdrawn_by(Citation)  // It needs the amendment that this correction withdraws.

// A misfit as it's shown, with the wording that it met and what's to blame.
pub data Fault { step: Step, mismatch: Mismatch, found: Section?, cause: Cause? }

// Each fault quotes a whole section, so thousands of them wouldn't fit in a reply.
pub const most_shown = 50

pub data Report { count: Int = 0, shown: List<Fault> = [] }

pub fn Report.add(edit self, take more: Report) {
  @count += more.count
  @shown.append(take more.shown)
}

// An amendment that would be published, postponed or withdrawn, and so may be to blame. A
// correction can also break an instruction in its original's sections, where it may have no step.
pub type Suspect {
  pub readonly citation: Citation,
  pub readonly sections_withdrawn: Set<Text> = Set(),
}

pub fn Suspect.of_draft(standing: [Amendment], draft: Amendment) -> Suspect {
  original = draft.corrects else return Suspect { citation: draft.citation }
  Suspect {
    citation: draft.citation,
    sections_withdrawn: sections_touched(standing, [original], []),
  }
}

pub fn Suspect.of_published(citation: Citation) -> Suspect { Suspect { citation } }

// Says why these misfits of `steps` don't apply, with one section's history in memory at a time.
pub fn explained(found: [Misfit], steps: [Step], suspects: [Suspect]) -> List<Fault> {
  var faults = List<(Int, Fault)>()
  for number in sections_named(found.map(misfit => misfit.step.instruction)) {
    history = effects(steps.filter(step => step.instruction.section == number))
    for at, effect in history {
      Effect { step, before, mismatch: some(mismatch), .. } = effect else continue
      place = found.find_where(misfit => misfit.step == step) else continue
      fault = Fault { step, mismatch, found: before, cause: cause(history, at, suspects) }
      faults.push((place, fault))
    }
  }

  faults.sort_by(((place, _)) => place)
  faults.map(((_, fault)) => fault)
}

// Explains as many of them as there's room to show.
pub fn report(
  found: [Misfit],
  steps: [Step],
  suspects: [Suspect],
  room: Size = most_shown,
) -> Report {
  Report { count: found.size, shown: explained(found[..min(room, found.size)], steps, suspects) }
}

// `history` is one section's. What stands applies, so only a suspect can be to blame for another
// amendment's fault. Of several corrections that could be, it's the first.
fn cause(history: [Effect], at: Int, suspects: [Suspect]) -> Cause? {
  step = history[at].step
  others = suspects.map(it => it.citation.reference).filter(it => it != step.source.reference)
  if others.is_empty() { return cause_in_the_book(history, at) }
  if culprit(history, at, others) is some(found) { return found }

  correction = try suspects.first_where(it => {
    others.has(it.citation.reference) and it.sections_withdrawn.has(step.instruction.section)
  })

  :withdrawn_by(correction.citation)
}

// Prefers the step that bears on the instruction's own words. If none does, the harm was done by
// way of a third amendment, and the nearest step stands for it.
fn culprit(history: [Effect], at: Int, suspects: [Reference]) -> Cause? {
  change = history[at].step.instruction.change
  (earlier, later) = (history[..at], history[at + 1..])
  spoiler = earlier.last_where(it => {
    it.is_by(suspects) and obstacle(it.before, change) != obstacle(it.after, change)
  })

  if (spoiler else earlier.last_where(it => it.is_by(suspects) and it.applied())) is some(effect) {
    return :undermined_by(effect.step)
  }

  enabler = later.first_where(it => it.is_by(suspects) and mismatch_of(it.after, change) is none)
  :comes_before((try (enabler else later.first_where(it => it.is_by(suspects)))).step)
}

// A place inside a longer number or word doesn't count, so adding or removing one spoils nothing.
fn obstacle(section: Section?, change: Change) -> Mismatch? {
  mismatch = try mismatch_of(section, change)
  if mismatch is :only_part { :wrong_count(0) } else { mismatch }
}

// Why a suspect's own instruction doesn't apply. There's no cause if it never would have.
fn cause_in_the_book(history: [Effect], at: Int) -> Cause? {
  change = history[at].step.instruction.change
  (earlier, later) = (history[..at], history[at + 1..])
  spoiler = earlier.last_where(it => {
    it.applied() and (it.after?.is_repealed == true or mismatch_of(it.before, change) is none)
  })

  if spoiler is some(effect) { return :undermined_by(effect.step) }

  enabler = try later.first_where(it => it.applied() and mismatch_of(it.after, change) is none)
  :comes_before(enabler.step)
}
