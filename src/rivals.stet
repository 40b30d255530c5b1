// How two drafts would fare together. This only warns, since either may never be published.
import ../share/instructions { sections_named }
import ./conflicts { Fault }
import ./timeline { Amendment, Citation }

pub data Relations {
  // The instructions that apply now, and wouldn't if both of two drafts were published.
  clashes: List<Fault> = [],

  // The drafts that this one would apply after, if it doesn't now.
  waits_for: List<Citation> = [],
}

// `drafts` may include `draft` itself.
pub fn relations(published: List<Amendment>, draft: Amendment, drafts: [Amendment]) -> Relations {
  sections = Set.of(sections_named(draft.instructions))
  alone = conflicts.faults_if_published(published, draft)
  var found = Relations {}
  for other in drafts {
    if other.citation == draft.citation { continue }
    if not other.instructions.any(instruction => sections.has(instruction.section)) { continue }

    // The order of publication only matters if they start on the same day.
    other_first = conflicts.faults(published + [other, draft], draft)
    this_first = conflicts.faults(published + [draft, other], draft)
    if other_first.is_empty() and not alone.is_empty() { found.waits_for.push(other.citation) }

    var known = alone + conflicts.faults_if_published(published, other)
    for fault in other_first + this_first {
      if known.any(it => it.step == fault.step) { continue }
      known.push(fault)
      found.clashes.push(fault)
    }
  }

  found
}
