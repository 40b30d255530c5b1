// How two drafts would fare together. This only warns, since either may never be published. Each
// correction is supposed to withdraw its original.
import ./conflicts { Report, Suspect }
import ./proposals
import ./replay { Misfit, misfits }
import ./timeline { Amendment, Citation, Step }

pub data Relations {
  // The instructions that apply now, and wouldn't if both of two drafts were published.
  clashes: Report = Report {},

  // The other corrections of this one's original, which all clash with it.
  same_original: List<Citation> = [],

  // The drafts that this one would apply after, if it doesn't now.
  waits_for: List<Citation> = [],

  // The drafts that apply together with this one, where neither does alone.
  partners: List<Citation> = [],
}

// `drafts` may include `draft` itself. Up to `most_shown` clashes are explained for each of them,
// so that none is hidden.
pub fn relations(standing: [Amendment], draft: Amendment, drafts: [Amendment]) -> Relations {
  ground = ground_of(standing, draft)
  failing = misfits_with(standing, [draft]).map(misfit => Text(misfit.step.instruction.section))

  var found = Relations {}
  for other in drafts {
    if other.citation == draft.citation { continue }
    if share_an_original(draft, other) {
      found.same_original.push(other.citation)
      continue
    }

    meeting = meet(standing, draft, ground, other, conflicts.most_shown)
    found.clashes.add(meeting.clashes)
    if failing.is_empty() or not failing.all(number => meeting.sections.has(number)) { continue }
    if (meeting.fits_after or meeting.fits_before) and needs_it_too(standing, draft, other) {
      found.partners.push(other.citation)
    } else if meeting.fits_after {
      found.waits_for.push(other.citation)
    }
  }

  found
}

pub fn has_clash(standing: [Amendment], draft: Amendment, drafts: [Amendment]) -> Bool {
  ground = ground_of(standing, draft)
  drafts.any(other => {
    other.citation != draft.citation
      and (share_an_original(draft, other)
        or meet(standing, draft, ground, other, 0).clashes.count > 0)
  })
}

fn share_an_original(a: Amendment, b: Amendment) -> Bool {
  a.corrects is not none and a.corrects == b.corrects
}

fn misfits_with(standing: [Amendment], drafts: [Amendment]) -> List<Misfit> {
  misfits(proposals.steps_if_published(standing, drafts))
}

// Whether `other` doesn't apply alone, and does with this draft.
fn needs_it_too(standing: [Amendment], draft: Amendment, other: Amendment) -> Bool {
  not misfits_with(standing, [other]).is_empty()
    and (misfits_with(standing, [other, draft]).is_empty()
      or misfits_with(standing, [draft, other]).is_empty())
}

// The sections that a draft or its original names, with the steps that stand there and its own.
data Ground {
  suspect: Suspect,
  sections: Set<Text>,
  standing: Map<Text, List<Step>>,
  ours: Map<Text, List<Step>>,
}

fn ground_of(standing: [Amendment], draft: Amendment) -> Ground {
  suspect = Suspect.of_draft(standing, draft)
  var sections = draft.sections()
  for number in suspect.sections_withdrawn { sections.add(number) }
  steps = timeline.steps_in(standing, sections)
  Ground { suspect, sections, standing: by_section(steps), ours: by_section(draft.steps()) }
}

fn by_section(take steps: List<Step>) -> Map<Text, List<Step>> {
  var grouped = Map<Text, List<Step>>()
  for step in take steps {
    grouped.get_or_insert(copy step.instruction.section, []).push(step)
  }

  grouped
}

// How two drafts fare in the sections that both touch. Neither can affect the other elsewhere.
data Meeting {
  sections: Set<Text> = Set(),
  fits_after: Bool = true,   // Everything applies there if ours is published second,
  fits_before: Bool = true,  // or if it's published first.
  clashes: Report = Report {},
}

// What one draft does in one section.
data Side { corrects: Int?, steps: [Step] }

fn meet(
  standing: [Amendment],
  draft: Amendment,
  ground: Ground,
  other: Amendment,
  most_shown: Int,
) -> Meeting {
  // If each withdraws something that an instruction could rely on, the other draft is blamed.
  both = [Suspect.of_draft(standing, other), ground.suspect]
  var theirs = by_section(other.steps(ground.sections))
  for number in both[0].sections_withdrawn {
    if ground.sections.has(number) { _ = theirs.get_or_insert(number, []) }
  }

  var meeting = Meeting {}
  for number, their_steps in theirs {
    meeting.sections.add(number)
    meeting.add_section(
      ground.standing.get(number) else [],
      Side { corrects: draft.corrects, steps: ground.ours.get(number) else [] },
      Side { corrects: other.corrects, steps: their_steps },
      both,
      most_shown,
    )
  }

  meeting
}

fn steps_with(standing: [Step], sides: [Side]) -> List<Step> {
  withdrawn = sides.filter_map(side => side.corrects)
  var steps = standing.filter(step => not step.source.is_among(withdrawn))
  for side in sides { steps.extend(side.steps) }
  steps
}

fn Meeting.add_section(
  edit self,
  standing: [Step],
  ours: Side,
  theirs: Side,
  both: [Suspect; 2],
  most_shown: Int,
) {
  var orders: List<List<Step>> = [steps_with(standing, [theirs, ours])]

  // The order of publication only matters if they start on the same day.
  if both[0].citation.starts_on == both[1].citation.starts_on {
    orders.push(steps_with(standing, [ours, theirs]))
  }

  outcomes = orders.map(steps => misfits(steps))
  @fits_after = @fits_after and outcomes[0].is_empty()
  @fits_before = @fits_before and outcomes[outcomes.size - 1].is_empty()
  if outcomes.all(found => found.is_empty()) { return }

  var known = misfits(steps_with(standing, [ours])) + misfits(steps_with(standing, [theirs]))
  for at, steps in orders {
    added = outcomes[at].filter(misfit => not known.any(it => it.step == misfit.step))
    room = most_shown - @clashes.shown.size
    @clashes.add(conflicts.report(added, steps, both, room: room))
    known.append(added)
  }
}
