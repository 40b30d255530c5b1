// What saving one row does to the list of published amendments.
import ../meaning { is_one_of, with_new_date }
import ../records { Published }
import ../state { State }

pub proof fn citations_are_distinct(db: State, number: Int, row: Published) {
  require db.is_numbered(), identical(db.published.row(number), some(row))
  claim is_one_of(row.amendment(), db.listed())
}

pub proof fn publishing(before: State, after: State, added: Published) {
  require before.is_numbered(), added.number == before.published.size() + 1
  require after.published.differs_only_at(before.published, added.number)
  require identical(after.published.row(added.number), some(added))
  claim after.is_numbered()
  claim identical(after.listed(), before.listed() + [added.amendment()])

  prove identical(after.published.entries(), before.published.entries() + [(added.number, added)])
}

pub proof fn postponing(before: State, after: State, was: Published, now: Published) {
  require before.is_numbered(), identical(before.published.row(was.number), some(was))
  require after.published.differs_only_at(before.published, was.number)
  require identical(after.published.row(was.number), some(now))
  require now.number == was.number,
    now.instructions == was.instructions,
    now.details.title == was.details.title
  claim after.is_numbered()
  claim identical(
    after.listed(),
    with_new_date(before.listed(), was.citation(), now.details.starts_on),
  )
}
