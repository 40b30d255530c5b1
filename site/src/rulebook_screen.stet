// The combined text on a day that the reader chooses. The day and the search are in the address.
import icons { Icon }
import time { Date }
import unicode
import ../../share/dates { written }
import ../../src/reading { Edition }
import ./layout { Shell }
import ./rulebook_margins { Contents, Versions }
import ./section_entry { SectionEntry }
import ./section_search { folded_words, matching }

view RulebookScreen(edit date: Date? = none, edit search: Text = "") at "/" in Shell {
  live edition = await Server.reading.edition(@date)

  <title>"Building Rules on {written(@edition.day)}"</title>
  if @edition.amendments.is_empty() {
    <main class="flow">
      <div class="empty">
        <Icon name={icons.book_open}/>
        <h1>"There are no rules to read yet"</h1>
        <p>
          "A drafter enters the original rules as the first amendment. A legal officer then publishes it, and opens the rulebook."
        </p>
      </div>
    </main>
  } else {
    <main class="reader">
      <div class="toolbar row">
        <DayPicker edition={@edition} date={edit @date}/>
        <input
          type="search"
          aria-label="Search"
          placeholder="Search this wording"
          value={edit @search}
        />
      </div>
      <Sections edition={@edition} search={@search}/>
      <Versions edition={@edition} on.pick={@date = value}/>
    </main>
  }
}

// This is a view of its own because the screen's live values are all worked out again when its
// address changes, as it does at each key of a search.
view Sections(edition: Edition, search: Str) {
  live sought: Text = unicode.trim(search)

  // The wording is folded when it's first searched, and then kept.
  live folded = edition.entries.map(folded_words)
  live found = if @sought.is_empty() {
    edition.entries
  } else {
    matching(edition.entries, @folded, @sought)
  }

  <Contents entries={@found}/>
  <article class="paper">
    <Masthead edition={edition}/>
    for entry in @found {
      <SectionEntry entry={entry} search={@sought} being_corrected={edition.being_corrected}/>
    }
    if edition.entries.is_empty() {
      <p class="empty">"The rules begin on {written(edition.amendments[0].starts_on)}."</p>
    } else if @found.is_empty() {
      <p class="empty">"No section has “{@sought}” on this day."</p>
    }
  </article>
}

view DayPicker(edition: Edition, edit date: Date?) {
  live starts = edition.amendments.map(citation => citation.starts_on)
  live current = @starts.last_where(day => day <= edition.day) else edition.day
  live earlier = @starts.last_where(day => day < @current)
  live later = @starts.first_where(day => day > edition.day)

  <div class="day-picker">
    <label for="day">"Wording on"</label>
    <input id="day" type="date" value={@date else edition.today} on.change={@date = value}/>
    <button
      class="icon"
      aria-label="Previous version"
      data-tip="Previous version"
      disabled={@earlier is none}
      on.click={@date = @earlier}
    >
      <Icon name={icons.chevron_left}/>
    </button>
    <button
      class="icon"
      aria-label="Next version"
      data-tip="Next version"
      disabled={@later is none}
      on.click={@date = @later}
    >
      <Icon name={icons.chevron_right}/>
    </button>
    <button disabled={edition.day == edition.today} on.click={@date = none}>"Today"</button>
  </div>
}

view Masthead(edition: Edition) {
  live unrepealed = edition.entries.count(entry => not entry.section.is_repealed)
  live applied = edition.amendments.count(citation => citation.starts_on <= edition.day)

  <header class="masthead">
    <h1>"Building Rules"</h1>
    <p class="as-of">"as in force on {written(edition.day)}"</p>
    <p class="muted tally">
      "{@unrepealed.with_noun("section", "sections")} · {@applied.with_noun("amendment", "amendments")} applied"
    </p>
    if edition.day > edition.today {
      <p class="badge warning">"A future day: this wording may still change"</p>
    } else if edition.amendments.any(it => edition.day < it.starts_on <= edition.today) {
      <p class="badge warning">"A past day: the rules have been amended since"</p>
    }
  </header>
}
