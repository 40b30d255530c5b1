// Explains the instructions that wouldn't apply, and finds the amendment that's to blame for each.
import ../share/instructions { Change, sections_named }
import ../share/rulebook { Mismatch, Section, mismatch_of }
import ./proposals { sections_withdrawn }
import ./replay { Effect, Misfit, effects }
import ./timeline { Amendment, Citation, Reference, Step }

pub type Cause =
  | undermined_by(Step)     // This earlier step changes the section first.
  | comes_before(Step)      // It needs this later one.
  | withdrawn_by(Citation)  // It needs the amendment that this correction withdraws.

// A misfit as it's shown, with the wording that it met and what's to blame.
pub data Fault { step: Step, mismatch: Mismatch, found: Section?, cause: Cause? }

// Each fault quotes a whole section, so thousands of them wouldn't fit in a reply.
pub const most_shown = 50

pub data Report { count: Int = 0, shown: List<Fault> = [] }

pub fn Report.add(edit self, take more: Report) {
  @count += more.count
  @shown.append(take more.shown)
}

// A correction can break an instruction in a section where it has no step to blame.
pub fn Report.blame_correction(edit self, standing: [Amendment], draft: Amendment) {
  sections = sections_withdrawn(standing, draft)
  for edit fault in @shown {
    is_own = fault.step.source == draft.citation
    if fault.cause is none and not is_own and sections.has(fault.step.instruction.section) {
      fault.cause = :withdrawn_by(draft.citation)
    }
  }
}

// Says why these misfits of `steps` don't apply, with one section's history in memory at a time.
// `proposed` names the amendments that are being added, moved or withdrawn.
pub fn explained(found: [Misfit], steps: [Step], proposed: [Reference]) -> List<Fault> {
  var faults = List<(Int, Fault)>()
  for number in sections_named(found.map(misfit => misfit.step.instruction)) {
    history = effects(steps.filter(step => step.instruction.section == number))
    for at, effect in history {
      Effect { step, before, mismatch: some(mismatch), .. } = effect else continue
      place = found.find_where(misfit => misfit.step == step) else continue
      fault = Fault { step, mismatch, found: before, cause: cause(history, at, proposed) }
      faults.push((place, fault))
    }
  }

  faults.sort_by(((place, _)) => place)
  faults.map(((_, fault)) => fault)
}

// Explains as many of them as there's room to show.
pub fn report(
  found: [Misfit],
  steps: [Step],
  proposed: [Reference],
  room: Size = most_shown,
) -> Report {
  Report { count: found.size, shown: explained(found[..min(room, found.size)], steps, proposed) }
}

// `history` is one section's. What stands applies, so only a proposal can be to blame for
// another amendment's fault.
fn cause(history: [Effect], at: Int, proposed: [Reference]) -> Cause? {
  suspects = proposed.filter(reference => reference != history[at].step.source.reference)
  if suspects.is_empty() { cause_in_the_book(history, at) } else { culprit(history, at, suspects) }
}

// Prefers the step that bears on the instruction's own words. If none does, the harm was done by
// way of a third amendment, and the nearest step stands for it.
fn culprit(history: [Effect], at: Int, suspects: [Reference]) -> Cause? {
  change = history[at].step.instruction.change
  (earlier, later) = (history[..at], history[at + 1..])
  spoiler = earlier.last_where(it => {
    it.is_by(suspects) and obstacle(it.before, change) != obstacle(it.after, change)
  })

  if (spoiler else earlier.last_where(it => it.is_by(suspects) and it.applied())) is some(effect) {
    return :undermined_by(effect.step)
  }

  enabler = later.first_where(it => it.is_by(suspects) and mismatch_of(it.after, change) is none)
  :comes_before((try (enabler else later.first_where(it => it.is_by(suspects)))).step)
}

// A place inside a longer number or word doesn't count, so adding or removing one spoils nothing.
fn obstacle(section: Section?, change: Change) -> Mismatch? {
  mismatch = try mismatch_of(section, change)
  if mismatch is :only_part { :wrong_count(0) } else { mismatch }
}

// Why a proposal's own instruction doesn't apply. There's no cause if it never would have.
fn cause_in_the_book(history: [Effect], at: Int) -> Cause? {
  change = history[at].step.instruction.change
  (earlier, later) = (history[..at], history[at + 1..])
  spoiler = earlier.last_where(it => {
    it.applied() and (it.after?.is_repealed == true or mismatch_of(it.before, change) is none)
  })

  if spoiler is some(effect) { return :undermined_by(effect.step) }

  enabler = try later.first_where(it => it.applied() and mismatch_of(it.after, change) is none)
  :comes_before(enabler.step)
}
