// How the wording has changed: one section through time, or the whole book between two days.
import calls
import time { Date }
import server/backend { Now, User }
import ../share/dates { day_in_tokyo }
import ../share/rulebook { Section }
import ./access
import ./reading
import ./replay
import ./state { State }
import ./timeline { Amendment, Citation }

// All that one amendment did to a section.
pub data Revision { source: Citation, before: Section?, after: Section, is_current: Bool = false }

// The oldest comes first.
export query of_section(user: User, db: State, now: Now, number: Text) -> List<Revision> {
  revisions_of(access.standing(db, user.role), number, day_in_tokyo(now))
}

pub fn revisions_of(standing: [Amendment], number: Text, today: Date) -> List<Revision> {
  steps = timeline.steps_in(standing, Set.of([number]))
  var revisions = List<Revision>()
  for effect in replay.effects(steps) {
    after = effect.after else panic("every published instruction applies")
    if revisions.last()?.source == effect.step.source {
      revisions[revisions.size - 1].after = after
    } else {
      revisions.push(Revision { source: effect.step.source, before: effect.before, after })
    }
  }

  if revisions.is_empty() { fail calls.not_found("There is no such section.") }
  current = revisions.find_last_where(revision => revision.source.starts_on <= today)
  if current is some(at) { revisions[at].is_current = true }
  revisions
}

pub data Difference { key number: Text, before: Section?, after: Section, made_by: List<Citation> }
pub data Comparison { from: Date, to: Date, differences: List<Difference> }

// With no dates, this shows all that's still to come. It compares the earlier day with the later,
// whichever is given first.
export query compare(user: User, db: State, now: Now, from: Date?, to: Date?) -> Comparison {
  today = day_in_tokyo(now)
  standing = access.standing(db, user.role)
  last_start = standing.map(amendment => amendment.citation.starts_on).max() else today
  (one, other) = (from else today, to else max(today, last_start))
  earlier = min(one, other)

  old_book = timeline.wording_on(standing, earlier)
  differences = reading.entries_on(standing, max(one, other)).map(entry => Difference {
    number: entry.number,
    before: old_book.section(entry.number),
    after: entry.section,
    made_by: entry.shaped_by.filter(citation => citation.starts_on > earlier),
  })

  Comparison { from: one, to: other, differences: differences.filter(it => it.before != it.after) }
}
