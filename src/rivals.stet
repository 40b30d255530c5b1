// How two drafts would fare together. This only warns, since either may never be published. Each
// correction is supposed to withdraw its original.
import ./conflicts { Misfit, Report, misfits }
import ./timeline { Amendment, Citation, Step, originals_of }

pub data Relations {
  // The instructions that apply now, and wouldn't if both of two drafts were published.
  clashes: Report = Report {},

  // The other corrections of this one's original, which all clash with it.
  same_original: List<Citation> = [],

  // The drafts that this one would apply after, if it doesn't now.
  waits_for: List<Citation> = [],

  // The drafts that apply together with this one, where neither does alone.
  partners: List<Citation> = [],
}

// `drafts` may include `draft` itself. Up to `most_shown` clashes are explained for each of them,
// so that none is hidden.
pub fn relations(published: [Amendment], draft: Amendment, drafts: [Amendment]) -> Relations {
  ground = ground_of(published, draft)
  failing = misfits_with(published, [draft]).map(misfit => Text(misfit.step.instruction.section))

  var found = Relations {}
  for other in drafts {
    if other.citation == draft.citation { continue }
    if share_an_original(draft, other) {
      found.same_original.push(other.citation)
      continue
    }

    var meeting = meet(published, draft, ground, other, conflicts.most_shown)
    meeting.clashes.blame_correction(published, other)
    meeting.clashes.blame_correction(published, draft)
    found.clashes.add(meeting.clashes)
    if failing.is_empty() or not failing.all(number => meeting.sections.has(number)) { continue }
    if (meeting.fits_after or meeting.fits_before) and needs_it_too(published, draft, other) {
      found.partners.push(other.citation)
    } else if meeting.fits_after {
      found.waits_for.push(other.citation)
    }
  }

  found
}

pub fn has_clash(published: [Amendment], draft: Amendment, drafts: [Amendment]) -> Bool {
  ground = ground_of(published, draft)
  drafts.any(other => {
    other.citation != draft.citation
      and (share_an_original(draft, other)
        or meet(published, draft, ground, other, 0).clashes.count > 0)
  })
}

fn share_an_original(a: Amendment, b: Amendment) -> Bool {
  a.withdraws is not none and a.withdraws == b.withdraws
}

fn misfits_with(published: [Amendment], drafts: [Amendment]) -> List<Misfit> {
  misfits(conflicts.steps_if_all_published(published, drafts))
}

// Whether `other` doesn't apply alone, and does with this draft.
fn needs_it_too(published: [Amendment], draft: Amendment, other: Amendment) -> Bool {
  not misfits_with(published, [other]).is_empty()
    and (misfits_with(published, [other, draft]).is_empty()
      or misfits_with(published, [draft, other]).is_empty())
}

// The sections that a draft or its original names, with their published steps and the draft's own.
data Ground { sections: Set<Text>, settled: Map<Text, List<Step>>, ours: Map<Text, List<Step>> }

fn ground_of(published: [Amendment], draft: Amendment) -> Ground {
  sections = conflicts.sections_touched(published, originals_of([draft]), [draft])
  settled = by_section(conflicts.steps_in(published, sections))
  Ground { sections, settled, ours: by_section(draft.steps()) }
}

fn by_section(take steps: List<Step>) -> Map<Text, List<Step>> {
  var grouped = Map<Text, List<Step>>()
  for step in take steps {
    grouped.get_or_insert(copy step.instruction.section, []).push(step)
  }

  grouped
}

// How two drafts fare in the sections that both touch. Neither can affect the other elsewhere.
data Meeting {
  sections: Set<Text> = Set(),
  fits_after: Bool = true,   // Everything applies there if ours is published second,
  fits_before: Bool = true,  // or if it's published first.
  clashes: Report = Report {},
}

// What one draft does in one section.
data Side { withdraws: Int?, steps: [Step] }

fn meet(
  published: [Amendment],
  draft: Amendment,
  ground: Ground,
  other: Amendment,
  most_shown: Int,
) -> Meeting {
  var theirs = by_section(other.steps(ground.sections))
  for number in conflicts.sections_withdrawn(published, other) {
    if ground.sections.has(number) { _ = theirs.get_or_insert(number, []) }
  }

  var meeting = Meeting {}
  for number, their_steps in theirs {
    meeting.sections.add(number)
    meeting.add_section(
      ground.settled.get(number) else [],
      Side { withdraws: draft.withdraws, steps: ground.ours.get(number) else [] },
      Side { withdraws: other.withdraws, steps: their_steps },
      [draft.citation, other.citation],
      most_shown,
    )
  }

  meeting
}

fn steps_with(settled: [Step], sides: [Side]) -> List<Step> {
  withdrawn = sides.filter_map(side => side.withdraws)
  var steps = settled.filter(step => not step.source.is_among(withdrawn))
  for side in sides { steps.extend(side.steps) }
  steps
}

fn Meeting.add_section(
  edit self,
  settled: [Step],
  ours: Side,
  theirs: Side,
  both: [Citation; 2],
  most_shown: Int,
) {
  var orders: List<List<Step>> = [steps_with(settled, [theirs, ours])]

  // The order of publication only matters if they start on the same day.
  if both[0].starts_on == both[1].starts_on { orders.push(steps_with(settled, [ours, theirs])) }
  outcomes = orders.map(steps => misfits(steps))
  @fits_after = @fits_after and outcomes[0].is_empty()
  @fits_before = @fits_before and outcomes[outcomes.size - 1].is_empty()
  if outcomes.all(found => found.is_empty()) { return }

  var known = misfits(steps_with(settled, [ours])) + misfits(steps_with(settled, [theirs]))
  for at, steps in orders {
    added = outcomes[at].filter(misfit => not known.any(it => it.step == misfit.step))
    room = most_shown - @clashes.shown.size
    @clashes.add(conflicts.report(added, steps, both.map(it => it.reference), room: room))
    known.append(added)
  }
}
