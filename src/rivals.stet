// How two drafts would fare together. This only warns, since either may never be published.
import ./conflicts { Report, misfits }
import ./timeline { Amendment, Citation, Step }

pub data Relations {
  // The instructions that apply now, and wouldn't if both of two drafts were published.
  clashes: Report = Report {},

  // The drafts that this one would apply after, if it doesn't now.
  waits_for: List<Citation> = [],
}

// `drafts` may include `draft` itself. `most_shown` is for each of them, so that none is hidden.
pub fn relations(
  published: [Amendment],
  draft: Amendment,
  drafts: [Amendment],
  most_shown: Size = conflicts.most_shown,
) -> Relations {
  sections = draft.sections()
  settled = by_section(conflicts.steps_in(published, sections))
  ours = by_section(draft.steps())
  failing = misfits(conflicts.steps_if_published(published, draft))
    .map(misfit => Text(misfit.step.instruction.section))

  var found = Relations {}
  for other in drafts {
    if other.citation == draft.citation { continue }

    // Neither can affect the other in a section that only one of them names.
    theirs = by_section(other.steps(sections))
    var mended = Set<Text>(), room = most_shown
    for number, their_steps in theirs {
      our_steps = ours.get(number) else panic("the draft names it")
      meeting = meet(settled.get(number) else [], our_steps, their_steps, room)
      if meeting.all_apply { mended.add(number) }
      room -= meeting.clashes.shown.size
      found.clashes.add(meeting.clashes)
    }

    is_mended = mended.size == theirs.size and failing.all(number => mended.has(number))
    if is_mended and not failing.is_empty() { found.waits_for.push(other.citation) }
  }

  found
}

fn by_section(take steps: List<Step>) -> Map<Text, List<Step>> {
  var grouped = Map<Text, List<Step>>()
  for step in take steps {
    grouped.get_or_insert(copy step.instruction.section, []).push(step)
  }

  grouped
}

// How two drafts fare in one section. `all_apply` supposes that theirs is published first.
data Meeting { all_apply: Bool, clashes: Report = Report {} }

fn meet(settled: [Step], ours: [Step], theirs: [Step], most_shown: Int) -> Meeting {
  (draft, other) = (ours[0].source, theirs[0].source)
  var orders: List<List<Step>> = [settled + theirs + ours]
  var meeting = Meeting { all_apply: misfits(orders[0]).is_empty() }

  // The order of publication only matters if they start on the same day.
  if draft.starts_on == other.starts_on {
    orders.push(settled + ours + theirs)
  } else if meeting.all_apply {
    return meeting
  }

  var known = misfits(settled + ours) + misfits(settled + theirs)
  for steps in orders {
    added = misfits(steps).filter(misfit => not known.any(it => it.step == misfit.step))
    room = most_shown - meeting.clashes.shown.size
    meeting.clashes.add(
      conflicts.report(added, steps, [draft.reference, other.reference], room: room)
    )
    known.append(added)
  }

  meeting
}
