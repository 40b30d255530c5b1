// The rulebook as it reads on a day.
import time { Date }
import server/backend { Now, User }
import ../share/dates { day_in_tokyo }
import ../share/instructions { sections_named }
import ../share/rulebook { Section }
import ./access
import ./state { State }
import ./timeline { Amendment, Citation }

pub data Entry {
  key number: Text,
  section: Section,
  shaped_by: List<Citation>,  // The first of these inserted it.
  next_change: Citation?,
}

// `amendments` has all that are published, in the order that they apply.
pub data Edition { day: Date, today: Date, entries: List<Entry>, amendments: List<Citation> }

export query is_open(_: User, db: State) -> Bool { db.is_open }

// With no date, this is today's.
export query edition(user: User, db: State, now: Now, date: Date?) -> Edition {
  today = day_in_tokyo(now)
  day = date else today
  amendments = access.amendments(db, user.role)
  citations = amendments.map(amendment => amendment.citation).sorted_by(it => it.starts_on)
  Edition { day, today, entries: entries_on(amendments, day), amendments: citations }
}

pub fn entries_on(amendments: [Amendment], day: Date) -> List<Entry> {
  book = timeline.wording_on(amendments, day)
  citations = citations_by_section(amendments)
  book.numbers().map(number => {
    cited = citations.get(number) else panic("an amendment inserted it")
    Entry {
      number,
      section: book.section(number) else panic("the book listed it"),
      shaped_by: cited.filter(citation => citation.starts_on <= day),
      next_change: cited.first_where(citation => citation.starts_on > day),
    }
  })
}

fn citations_by_section(amendments: [Amendment]) -> Map<Text, List<Citation>> {
  var citations = Map<Text, List<Citation>>()
  for amendment in amendments {
    for number in sections_named(amendment.instructions) {
      citations.get_or_insert(number, []).push(amendment.citation)
    }
  }

  for _, edit cited in citations { cited.sort_by(citation => citation.starts_on) }
  citations
}
