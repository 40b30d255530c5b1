// The two lists beside the rulebook: its sections, and its amendments through time.
import time { Date }
import ../../share/dates { written }
import ../../src/reading { Edition, Entry }
import ./citations { short_name }

pub view Contents(entries: List<Entry>) {
  <nav class="margin section-index" aria-label="Contents">
    <h2 class="eyebrow">"Contents"</h2>
    for entry in entries {
      <a href="#section-{entry.number}" class.repealed={entry.section.is_repealed}>
        <span class="muted">{entry.number}</span>
        {entry.section.heading}
      </a>
    }
  </nav>
}

pub view Versions(edition: Edition, on.pick: Date) {
  <nav class="margin versions" aria-label="Versions">
    <h2 class="eyebrow">"Versions"</h2>
    for citation in edition.amendments.reversed() key short_name(citation) {
      <button
        class="plain"
        class.applied={citation.starts_on <= edition.day}
        on.click={on.pick(citation.starts_on)}
      >
        <b>{written(citation.starts_on)}</b>
        <small>"{short_name(citation)} · {citation.title}"</small>
        if citation.starts_on > edition.today { <span class="badge warning">"Upcoming"</span> }
      </button>
    }
  </nav>
}
