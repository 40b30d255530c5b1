// One section of the combined text, with the amendments that shaped it.
import icons { Icon }
import ../../share/dates { written }
import ../../share/searching
import ../../src/reading { Entry }
import ./badges { BeingCorrectedBadge }
import ./citations { ShortLink, verb }

pub view SectionEntry(entry: Entry, search: Str, being_corrected: List<Int>) {
  <section id="section-{entry.number}" class.repealed={entry.section.is_repealed}>
    <header>
      <h2>
        <span class="section-number">"Section {entry.number} "</span>
        <Highlighted text={entry.section.heading} search={search}/>
      </h2>
      <a
        class="button small ghost"
        href="/sections/{entry.number}"
        aria-label="History of section {entry.number}"
      >
        <Icon name={icons.history}/><span class="wide-only">"History"</span>
      </a>
    </header>
    <p class="law">
      if entry.section.is_repealed {
        "Repealed."
      } else {
        <Highlighted text={entry.section.text} search={search}/>
      }
    </p>
    <ul class="sources" aria-label="Amendments to section {entry.number}">
      for index, citation in entry.shaped_by key index {
        // Here an amendment that both inserts and repeals the section is only cited for the repeal.
        repeals = entry.section.is_repealed and index == entry.shaped_by.size - 1
        <li>
          "{verb(index == 0 and not repeals, repeals)} by "
          <ShortLink citation={citation}/>
          ", {written(citation.starts_on)}"
        </li>
      }
    </ul>
    if entry.next_change is some(next) {
      is_marked = next.reference is :published(number) and being_corrected.has(number)
      <p class="status warning next-change" class.marked={is_marked}>
        "Next changed on {written(next.starts_on)}, by "<ShortLink citation={next}/>
        if is_marked { " "<BeingCorrectedBadge/> }
      </p>
    }
  </section>
}

view Highlighted(text: Str, search: Str) {
  live spans = searching.find_all(text, search)

  for index, span in @spans key index {
    from = if index == 0 { 0 } else { @spans[index - 1].end }
    {text[from..span.start]}
    <mark>{text[span.start..span.end]}</mark>
  }
  {text[(@spans.last()?.end else 0)..]}
}
