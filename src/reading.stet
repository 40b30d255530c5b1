// The rulebook as it reads on a day.
import time { Date }
import server/backend { Now, User }
import ../share/dates { day_in_tokyo }
import ../share/instructions { sections_named }
import ../share/rulebook { Section }
import ./access
import ./corrections
import ./meaning { agree_until, citing, citing_by_day, section_on, shapers_on }
import ./proofs/citations as citation_lemmas
import ./state { State }
import ./timeline { Amendment, Citation }

pub data Entry {
  key number: Text,
  section: Section,
  shaped_by: List<Citation>,  // The first of these inserted it.
  next_change: Citation?,
}

pub data Edition {
  day: Date,
  today: Date,
  entries: List<Entry>,
  amendments: List<Citation>,  // Those that stand, in the order that they apply.
  being_corrected: List<Int>,  // The original of each correction that's under way.
}

export query is_open(_: User, db: State) -> Bool { db.is_open }

// Whether these are the sections of a day, once each, with their wording and what shaped it.
pub spec fn are_entries_on(entries: [Entry], standing: [Amendment], day: Date) -> Bool {
  (every entry in entries {
    entry.section == section_on(standing, entry.number, day)
      and identical(entry.shaped_by, shapers_on(standing, entry.number, day))
  })
    and every number: Text {
      entries.map(entry => entry.number).count_of(number)
        == if section_on(standing, number, day) is none { 0 } else { 1 }
    }
}

// With no date, this is today's.
export query edition(user: User, db: State, now: Now, date: Date?) -> Edition {
  claim succeeds and result.day == (date else day_in_tokyo(now))
  claim succeeds and are_entries_on(result.entries, db.standing_for(user.role), result.day)
  claim succeeds and every number: Int {
    result.being_corrected.has(number) == db.is_marked_for(user.role, number, now)
  }

  today = day_in_tokyo(now)
  day = date else today
  standing = access.standing(db, user.role)
  citations = standing.map(amendment => amendment.citation).sorted_by(it => it.starts_on)
  being_corrected = corrections.under_way(db, user.role, now).map(it => it.original)
  Edition { day, today, entries: entries_on(standing, day), amendments: citations, being_corrected }
}

// What an architect has read for a day is what they'll read for it later. `State.rules` proves
// `agree_until` of every change to an open rulebook, up to the day of that change. The two states
// can be swapped, so no section is added either.
pub proof fn a_past_edition_stays_the_same(
  user: User,
  a: State,
  b: State,
  now: Now,
  later: Now,
  day: Date,
  last: Date,
) {
  require a.is_open, b.is_open, agree_until(a.standing(), b.standing(), last), day <= last
  claim if edition(user, a, now, day) returns first
      and edition(user, b, later, day) returns second {
    every was in first.entries {
      any entry in second.entries {
        entry.number == was.number
          and entry.section == was.section
          and entry.shaped_by == was.shaped_by
      }
    }
  }
}

pub fn entries_on(standing: [Amendment], day: Date) -> List<Entry> {
  claim are_entries_on(result, standing, day)

  book = timeline.wording_on(standing, day)
  citations = citations_by_section(standing)
  prove every number: Text {
    if citations.get(number) is some(cited) {
      identical(
        cited.filter(citation => citation.starts_on <= day),
        shapers_on(standing, number, day),
      )
    }
  } by {
    citation_lemmas.shapers_come_first(standing, number, day)
  }

  numbers = book.numbers()
  entries = numbers.map(number => {
    cited = citations.get(number) else panic("an amendment inserted it")
    Entry {
      number,
      section: book.section(number) else panic("the book listed it"),
      shaped_by: cited.filter(citation => citation.starts_on <= day),
      next_change: cited.first_where(citation => citation.starts_on > day),
    }
  })

  prove identical(entries.map(entry => entry.number), numbers)
  entries
}

fn citations_by_section(standing: [Amendment]) -> Map<Text, List<Citation>> {
  claim every number: Text {
    if result.get(number) is some(cited) { identical(cited, citing_by_day(standing, number)) }
  }

  var citations = Map<Text, List<Citation>>()
  for at, amendment in standing {
    invariant every number: Text {
      identical(citations.get(number) else [], citing(standing[..at], number))
    }

    named = sections_named(amendment.instructions)
    for done, number in named {
      invariant every other: Text {
        identical(
          citations.get(other) else [],
          citing(standing[..at], other)
            + if named[..done].count_of(other) > 0 { [amendment.citation] } else { [] },
        )
      }

      prove named[..done].count_of(number) == 0
      citations.get_or_insert(number, []).push(amendment.citation)
    }
  }

  for _number, edit cited in citations {
    invariant every number: Text {
      if citations.get(number) is some(listed) {
        identical(
          listed,
          if _rest.has(number) {
            citing(standing, number)
          } else {
            citing_by_day(standing, number)
          },
        )
      }
    }

    spec unsorted = cited
    cited.sort_by(citation => citation.starts_on)
    proof citation_lemmas.sorting(cited, unsorted)
  }

  citations
}
