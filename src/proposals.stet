// For each decision that an officer can make, the steps that show whether the book would still
// apply after it. They're just those in the sections that it touches.
import time { Date }
import ./meaning { is_one_of, is_sound, with_drafts, with_new_date, without }
import ./proofs/decisions
import ./proofs/steps { fit_by_date }
import ./timeline { Amendment, Step, steps_in }

// The drafts are published as one act, which withdraws whatever they correct.
pub fn steps_if_published(standing: [Amendment], drafts: [Amendment]) -> List<Step> {
  claim if is_sound(standing) {
    fit_by_date(result) == is_sound(with_drafts(standing, drafts))
  }

  exchanging(standing, timeline.originals_of(drafts), drafts)
}

pub fn steps_if_withdrawn(standing: [Amendment], number: Int) -> List<Step> {
  claim if is_sound(standing) { fit_by_date(result) == is_sound(without(standing, [number])) }

  exchanging(standing, [number], [])
}

pub fn steps_if_postponed(standing: [Amendment], moved: Amendment, to: Date) -> List<Step> {
  claim if is_sound(standing) and is_one_of(moved, standing) {
    fit_by_date(result) == is_sound(with_new_date(standing, moved.citation, to))
  }

  sections = moved.sections()
  var steps = steps_in(standing, sections)
  spec unmoved = steps
  for edit step in steps {
    if step.source == moved.citation { step.source.starts_on = to }
  }

  proof if is_sound(standing) and is_one_of(moved, standing) {
    decisions.postponing(standing, moved, to, sections, unmoved, steps)
  }

  steps
}

// The amendments that have these numbers go, and those drafts come in.
fn exchanging(standing: [Amendment], withdrawn: [Int], drafts: [Amendment]) -> List<Step> {
  claim if is_sound(standing) {
    fit_by_date(result) == is_sound(without(standing, withdrawn) + drafts)
  }

  sections = sections_touched(standing, withdrawn, drafts)
  (left, added) = (steps_in(standing, sections, except: withdrawn), timeline.all_steps(drafts))
  proof if is_sound(standing) {
    decisions.deciding(standing, withdrawn, drafts, sections, left, added)
  }

  left + added
}

pub fn sections_touched(standing: [Amendment], withdrawn: [Int], drafts: [Amendment]) -> Set<Text> {
  claim decisions.are_touched(result, standing, withdrawn, drafts)

  Set.of(
    standing.flat_map(it => if it.citation.is_among(withdrawn) { it.numbers_named() } else { [] })
      + drafts.flat_map(it => it.numbers_named())
  )
}
