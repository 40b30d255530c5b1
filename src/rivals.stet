// How two drafts would fare together. This only warns, since either may never be published.
import ../share/instructions { sections_named }
import ./conflicts { Fault }
import ./timeline { Amendment, Citation }

pub data Relations {
  // The instructions that apply now, and wouldn't if both of two drafts were published.
  clashes: List<Fault> = [],

  // The drafts that this one would apply after, if it doesn't now.
  waits_for: List<Citation> = [],
}

// `drafts` may include `draft` itself.
pub fn relations(published: [Amendment], draft: Amendment, drafts: [Amendment]) -> Relations {
  sections = draft.sections()
  (settled, ours) = (conflicts.steps_in(published, sections), draft.steps())
  alone = conflicts.faults(settled + ours, [draft.citation.reference])
  var found = Relations {}
  for other in drafts {
    theirs = other.steps(sections)
    if other.citation == draft.citation or theirs.is_empty() { continue }

    both = [draft.citation.reference, other.citation.reference]

    // The order of publication only matters if they start on the same day.
    other_first = conflicts.faults(copy settled + theirs + ours, both)
    this_first = conflicts.faults(copy settled + ours + theirs, both)
    if other_first.is_empty() and not alone.is_empty() { found.waits_for.push(other.citation) }

    var known = alone + conflicts.faults(copy settled + theirs, [other.citation.reference])
    for fault in other_first + this_first {
      if known.any(it => it.step == fault.step) { continue }
      known.push(fault)
      found.clashes.push(fault)
    }
  }

  found
}
