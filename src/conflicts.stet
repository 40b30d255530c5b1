// Finds the instructions that wouldn't apply, and the amendment that's to blame for each.
import time { Date }
import ../share/instructions { Change, sections_named }
import ../share/rulebook { Mismatch, Rulebook, Section, mismatch_of }
import ./meaning { changes_to, is_one_of, is_sound, with_drafts, with_new_date, without }
import ./proofs/decisions
import ./proofs/steps as step_lemmas
import ./proofs/steps { all_steps_fit, changes_in, is_left_by, fit_by_date }
import ./timeline { Amendment, Citation, Reference, Step }

// What one step did to its section. If it has a mismatch, it did nothing.
pub data Effect { step: Step, before: Section?, after: Section?, mismatch: Mismatch? }

pub type Cause =
  | undermined_by(Step)     // This earlier step changes the section first.
  | comes_before(Step)      // It needs this later one.
  | withdrawn_by(Citation)  // It needs the amendment that this correction withdraws.

// A step that doesn't apply. It's all that a decision needs, and is cheap to find.
pub data Misfit { step: Step, mismatch: Mismatch }

// A misfit as it's shown, with the wording that it met and what's to blame.
pub data Fault { step: Step, mismatch: Mismatch, found: Section?, cause: Cause? }

// Each fault quotes a whole section, so thousands of them wouldn't fit in a reply.
pub const most_shown = 50

pub data Report { count: Int = 0, shown: List<Fault> = [] }

pub fn Report.add(edit self, take more: Report) {
  @count += more.count
  @shown.append(take more.shown)
}

// A correction can break an instruction in a section where it has no step to blame.
pub fn Report.blame_correction(edit self, standing: [Amendment], draft: Amendment) {
  sections = sections_withdrawn(standing, draft)
  for edit fault in @shown {
    is_own = fault.step.source == draft.citation
    if fault.cause is none and not is_own and sections.has(fault.step.instruction.section) {
      fault.cause = :withdrawn_by(draft.citation)
    }
  }
}

// Following just some sections is enough, since an instruction changes no section but its own.
pub fn steps_in(amendments: [Amendment], sections: Set<Text>) -> List<Step> {
  claim every number: Text {
    identical(
      changes_in(result, number),
      if sections.has(number) { changes_to(amendments, number) } else { [] },
    )
  }

  amendments.flat_map(amendment => amendment.steps(sections))
}

// Applies steps that are given in the order of publication. It goes on past a mismatch, so that a
// drafter sees them all at once.
pub fn misfits(take steps: List<Step>) -> List<Misfit> {
  claim result.is_empty() == fit_by_date(old steps)

  ordered = timeline.in_order(steps)
  var book = Rulebook(), found = List<Misfit>()
  for at, step in ordered {
    invariant is_left_by(book, ordered[..at])
    invariant found.is_empty() == all_steps_fit(ordered[..at])

    proof step_lemmas.one_more_step(ordered, at)
    book.apply(step.instruction) catch mismatch { found.push(Misfit { step, mismatch }) }
  }

  found
}

// The same, with the wording around each step. That takes far more memory, so ask for just one
// section's steps, or `only` one amendment's.
pub fn effects(take steps: List<Step>, only: Citation? = none) -> List<Effect> {
  var book = Rulebook(), found = List<Effect>()
  for step in take timeline.in_order(steps) {
    number = copy step.instruction.section
    before = book.section(number)
    var mismatch: Mismatch? = none
    book.apply(step.instruction) catch reason { mismatch = reason }
    if only is none or only == step.source {
      found.push(Effect { step, before, after: book.section(number), mismatch })
    }
  }

  found
}

// Returns an effect for each instruction of `subject`, which is one of `amendments`.
pub fn own_effects(amendments: [Amendment], subject: Amendment) -> List<Effect> {
  effects(steps_in(amendments, subject.sections()), only: subject.citation)
}

// Shows steps apart from any wording, so only an insertion has a section to show.
pub fn as_written(steps: [Step]) -> List<Effect> {
  steps.map(step => {
    change = step.instruction.change
    after = if change is :insert(it) {
      some(Section { heading: it.heading, text: it.text })
    } else {
      none
    }

    Effect { step, before: none, after, mismatch: none }
  })
}

// The book on a day, without the amendment that a correction withdraws. Some of what's left may not
// apply until the correction is published, and that changes nothing.
pub fn wording_met_by(draft: Amendment, standing: [Amendment]) -> Rulebook {
  withdrawn = timeline.originals_of([draft])
  steps = standing.flat_map(it => {
    if it.citation.is_among(withdrawn) or it.citation.starts_on > draft.citation.starts_on {
      []
    } else {
      it.steps()
    }
  })

  var book = Rulebook()
  for step in take timeline.in_order(steps) {
    book.apply(step.instruction) catch _ {}
  }

  book
}

// Says why these misfits of `steps` don't apply, with one section's history in memory at a time.
// `proposed` names the amendments that are being added, moved or withdrawn.
pub fn explained(found: [Misfit], steps: [Step], proposed: [Reference]) -> List<Fault> {
  var faults = List<(Int, Fault)>()
  for number in sections_named(found.map(misfit => misfit.step.instruction)) {
    history = effects(steps.filter(step => step.instruction.section == number))
    for at, effect in history {
      Effect { step, before, mismatch: some(mismatch), .. } = effect else continue
      place = found.find_where(misfit => misfit.step == step) else continue
      fault = Fault { step, mismatch, found: before, cause: cause(history, at, proposed) }
      faults.push((place, fault))
    }
  }

  faults.sort_by(((place, _)) => place)
  faults.map(((_, fault)) => fault)
}

// Explains as many of them as there's room to show.
pub fn report(
  found: [Misfit],
  steps: [Step],
  proposed: [Reference],
  room: Size = most_shown,
) -> Report {
  Report { count: found.size, shown: explained(found[..min(room, found.size)], steps, proposed) }
}

// Returns the steps that decide whether the book would still apply, if the amendments that have
// these numbers were withdrawn and those drafts were published.
pub fn steps_after(standing: [Amendment], withdrawn: [Int], drafts: [Amendment]) -> List<Step> {
  claim if is_sound(standing) {
    fit_by_date(result) == is_sound(without(standing, withdrawn) + drafts)
  }

  sections = sections_touched(standing, withdrawn, drafts)
  (left, added) = (steps_left(standing, withdrawn, sections), timeline.all_steps(drafts))
  proof if is_sound(standing) {
    decisions.deciding(standing, withdrawn, drafts, sections, left, added)
  }

  left + added
}

fn steps_left(standing: [Amendment], withdrawn: [Int], sections: Set<Text>) -> List<Step> {
  claim every number: Text {
    identical(
      changes_in(result, number),
      if sections.has(number) { changes_to(without(standing, withdrawn), number) } else { [] },
    )
  }

  standing.flat_map(it => if it.citation.is_among(withdrawn) { [] } else { it.steps(sections) })
}

pub fn sections_withdrawn(standing: [Amendment], draft: Amendment) -> Set<Text> {
  sections_touched(standing, [draft.corrects else return Set()], [])
}

pub fn sections_touched(standing: [Amendment], withdrawn: [Int], drafts: [Amendment]) -> Set<Text> {
  claim decisions.are_touched(result, standing, withdrawn, drafts)

  Set.of(
    standing.flat_map(it => if it.citation.is_among(withdrawn) { it.numbers_named() } else { [] })
      + drafts.flat_map(it => it.numbers_named())
  )
}

pub fn steps_if_published(standing: [Amendment], draft: Amendment) -> List<Step> {
  claim if is_sound(standing) {
    fit_by_date(result) == is_sound(with_drafts(standing, [draft]))
  }

  steps_if_all_published(standing, [draft])
}

pub fn steps_if_all_published(standing: [Amendment], drafts: [Amendment]) -> List<Step> {
  claim if is_sound(standing) {
    fit_by_date(result) == is_sound(with_drafts(standing, drafts))
  }

  steps_after(standing, timeline.originals_of(drafts), drafts)
}

pub fn steps_if_moved(standing: [Amendment], moved: Amendment, to: Date) -> List<Step> {
  claim if is_sound(standing) and is_one_of(moved, standing) {
    fit_by_date(result) == is_sound(with_new_date(standing, moved.citation, to))
  }

  sections = moved.sections()
  var steps = steps_in(standing, sections)
  spec unmoved = steps
  for edit step in steps {
    if step.source == moved.citation { step.source.starts_on = to }
  }

  proof if is_sound(standing) and is_one_of(moved, standing) {
    decisions.postponing(standing, moved, to, sections, unmoved, steps)
  }

  steps
}

// `history` is one section's. What's published applies, so only a proposal can be to blame for
// another amendment's fault.
fn cause(history: [Effect], at: Int, proposed: [Reference]) -> Cause? {
  suspects = proposed.filter(reference => reference != history[at].step.source.reference)
  if suspects.is_empty() { cause_in_the_book(history, at) } else { culprit(history, at, suspects) }
}

// Prefers the step that bears on the instruction's own words. If none does, the harm was done by
// way of a third amendment, and the nearest step stands for it.
fn culprit(history: [Effect], at: Int, suspects: [Reference]) -> Cause? {
  change = history[at].step.instruction.change
  (earlier, later) = (history[..at], history[at + 1..])
  spoiler = earlier.last_where(it => {
    it.is_by(suspects) and obstacle(it.before, change) != obstacle(it.after, change)
  })

  if (spoiler else earlier.last_where(it => it.is_by(suspects) and it.applied())) is some(effect) {
    return :undermined_by(effect.step)
  }

  enabler = later.first_where(it => it.is_by(suspects) and mismatch_of(it.after, change) is none)
  :comes_before((try (enabler else later.first_where(it => it.is_by(suspects)))).step)
}

// A place inside a longer number or word doesn't count, so adding or removing one spoils nothing.
fn obstacle(section: Section?, change: Change) -> Mismatch? {
  mismatch = try mismatch_of(section, change)
  if mismatch is :only_part { :wrong_count(0) } else { mismatch }
}

// Why a proposal's own instruction doesn't apply. There's no cause if it never would have.
fn cause_in_the_book(history: [Effect], at: Int) -> Cause? {
  change = history[at].step.instruction.change
  (earlier, later) = (history[..at], history[at + 1..])
  spoiler = earlier.last_where(it => {
    it.applied() and (it.after?.is_repealed == true or mismatch_of(it.before, change) is none)
  })

  if spoiler is some(effect) { return :undermined_by(effect.step) }

  enabler = try later.first_where(it => it.applied() and mismatch_of(it.after, change) is none)
  :comes_before(enabler.step)
}

fn Effect.applied(self) -> Bool { @mismatch is none }

fn Effect.is_by(self, amendments: [Reference]) -> Bool { amendments.has(@step.source.reference) }
