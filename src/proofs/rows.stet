// What saving one row does to the list of the amendments that stand.
import ../meaning { is_one_of, with_new_date, without }
import ../records { Published }
import ../state { State, standing_among }
import ../timeline { Citation }

// Each amendment in the list comes from the row that has its number.
pub proof fn standing_are_rows(db: State) {
  require db.is_numbered()
  claim every it in db.standing() {
    it.citation.reference is :published(number)
      and db.published.row(number) is some(row)
      and identical(it, row.amendment())
  }
}

pub proof fn citations_are_distinct(db: State, number: Int, row: Published) {
  require db.is_numbered(), identical(db.published.row(number), some(row))
  claim is_one_of(row.amendment(), db.standing())

  standing_are_rows(db)
}

pub proof fn publishing(before: State, after: State, added: Published) {
  require before.is_numbered(),
    added.number == before.published.size() + 1,
    added.withdrawal is none
  require after.published.differs_only_at(before.published, added.number)
  require identical(after.published.row(added.number), some(added))
  claim after.is_numbered()
  claim identical(after.standing(), before.standing() + [added.amendment()])

  prove identical(after.published.entries(), before.published.entries() + [(added.number, added)])
}

// Whether the only difference is that one row has taken the place of another.
spec fn is_swap(
  before: [(Int, Published)],
  after: [(Int, Published)],
  was: Published,
  now: Published,
) -> Bool {
  after.size == before.size and every i in 0..before.size {
    if before[i].1.number == was.number {
      identical(before[i].1, was) and identical(after[i].1, now)
    } else {
      identical(after[i].1, before[i].1)
    }
  }
}

proof fn swapping(before: State, after: State, was: Published, now: Published) {
  require before.is_numbered(), identical(before.published.row(was.number), some(was))
  require after.published.differs_only_at(before.published, was.number)
  require identical(after.published.row(was.number), some(now)), now.number == was.number
  claim after.is_numbered()
  claim is_swap(before.published.entries(), after.published.entries(), was, now)
}

pub proof fn postponing(before: State, after: State, was: Published, now: Published) {
  require before.is_numbered(), identical(before.published.row(was.number), some(was))
  require after.published.differs_only_at(before.published, was.number)
  require identical(after.published.row(was.number), some(now))
  require now.number == was.number,
    now.instructions == was.instructions,
    now.details.title == was.details.title,
    now.withdrawal == was.withdrawal
  claim after.is_numbered()
  claim identical(
    after.standing(),
    with_new_date(before.standing(), was.citation(), now.details.starts_on),
  )

  swapping(before, after, was, now)
  postponing_among(before.published.entries(), after.published.entries(), was, now)
}

proof fn postponing_among(
  before: [(Int, Published)],
  after: [(Int, Published)],
  was: Published,
  now: Published,
) {
  require is_swap(before, after, was, now)
  require now.number == was.number,
    now.instructions == was.instructions,
    now.details.title == was.details.title,
    now.withdrawal == was.withdrawal
  claim identical(
    standing_among(after),
    with_new_date(standing_among(before), was.citation(), now.details.starts_on),
  )

  if before.size > 0 {
    postponing_among(before[..before.size - 1], after[..after.size - 1], was, now)
  }
}

pub proof fn withdrawing(before: State, after: State, was: Published, now: Published) {
  require before.is_numbered(), identical(before.published.row(was.number), some(was))
  require after.published.differs_only_at(before.published, was.number)
  require identical(after.published.row(was.number), some(now))
  require now.number == was.number, now.withdrawal is not none
  claim after.is_numbered()
  claim identical(after.standing(), without(before.standing(), [was.number]))

  swapping(before, after, was, now)
  withdrawing_among(before.published.entries(), after.published.entries(), was, now)
}

proof fn withdrawing_among(
  before: [(Int, Published)],
  after: [(Int, Published)],
  was: Published,
  now: Published,
) {
  require is_swap(before, after, was, now), now.withdrawal is not none
  claim identical(standing_among(after), without(standing_among(before), [was.number]))

  if before.size > 0 {
    withdrawing_among(before[..before.size - 1], after[..after.size - 1], was, now)
  }
}
