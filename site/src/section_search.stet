// Which of a day's sections a search finds.
import ../../share/searching
import ../../src/reading { Entry }

// A section's words as they're searched. A repealed one is only found by its number and heading.
pub type Folded { heading: Text, text: Text }

pub fn folded_words(entry: Entry) -> Folded {
  Folded {
    heading: searching.fold(entry.section.heading),
    text: if entry.section.is_repealed { "" } else { searching.fold(entry.section.text) },
  }
}

// `folded` has the words of each entry, in the same order.
pub fn matching(entries: [Entry], folded: [Folded], search: Str) -> List<Entry> {
  sought = searching.fold(search)
  var found = List<Entry>()
  for at, entry in entries {
    if entry.number == sought
        or folded[at].heading.contains(sought)
        or folded[at].text.contains(sought) {
      found.push(entry)
    }
  }

  found
}
