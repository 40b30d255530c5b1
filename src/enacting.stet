// Turns submitted drafts into published amendments, whether there's one or several. A correction's
// original is withdrawn in the same change.
import calls
import server/backend { Tx }
import ../share/dates { day_in_tokyo, written }
import ./amendments { Schedule }
import ./book_size { is_within_limit }
import ./meaning { agree_until, without }
import ./objections
import ./proofs/decisions
import ./proofs/rows
import ./records { Draft, Published, Stamp, Withdrawal }
import ./state { State, stamp }
import ./timeline { Amendment }
import ./withdrawing { save_withdrawal }

spec fn is_made_from(row: Published?, draft: Draft, number: Int, by: Stamp) -> Bool {
  row is some(it)
    and it.number == number
    and it.draft_id == draft.id
    and it.details == draft.details
    and it.instructions == draft.items.map(item => item.instruction)
    and it.corrects == draft.corrects
    and it.stamp == by
    and it.postponements.is_empty()
    and it.withdrawal is none
}

spec fn is_corrected(was: Published?, now: Published?, number: Int, by: Stamp) -> Bool {
  (was, now) is (some(old_row), some(new_row))
    and old_row.withdrawal is none
    and identical(new_row, Published { ..old_row, withdrawal: new_row.withdrawal })
    and new_row.withdrawal is some(Withdrawal { grounds: :corrected_by(correction), stamp: when })
    and correction == number
    and when == by
}

// Whether all of these drafts are published, word for word and under the next numbers in order,
// all of their originals are withdrawn, and nothing else has changed.
pub spec fn are_published(before: State, after: State, drafts: [Draft], by: Stamp) -> Bool {
  count = before.published.size()
  identical(after, State { ..before, published: after.published, drafts: after.drafts })
    and after.published.size() == count + drafts.size
    and (every key: Int {
      (was, now) = (before.published.row(key), after.published.row(key))
      if count < key <= count + drafts.size {
        draft = drafts[key - count - 1]
        was is none
          and is_made_from(now, draft, key, by)
          and if draft.corrects is some(original) {
            is_corrected(before.published.row(original), after.published.row(original), key, by)
          }
      } else {
        identical(now, was)
          or (now?.withdrawal?.grounds is some(:corrected_by(number))
            and count < number <= count + drafts.size
            and drafts[number - count - 1].corrects == key)
      }
    })
    and (every draft in drafts { after.drafts.row(draft.id) is none })
    and every id: Text {
      (any draft in drafts { draft.id == id })
        or identical(after.drafts.row(id), before.drafts.row(id))
    }
}

// Whether each of these that's a correction would withdraw its original from a date that the
// officer was shown.
pub spec fn have_shown_originals(db: State, drafts: [Draft], shown: [Schedule]) -> Bool {
  every draft in drafts {
    if draft.corrects is some(number) {
      db.published.row(number) is some(original) and any it in shown {
        it.number == number and it.starts_on == original.details.starts_on
      }
    }
  }
}

// Only the end result is checked, since nobody can read the State partway through a change.
pub fn publish_all(edit db: State, tx: Tx, drafts: [Draft], shown: [Schedule]) {
  spec before = old db
  claim if before.is_valid() {
    succeeds
      == (have_shown_originals(before, drafts, shown)
        and before.allows(drafts.map(it => it.amendment()), tx.now))
  }

  // No correction undoes a postponement that the officer wasn't shown.
  claim if succeeds { have_shown_originals(before, drafts, shown) }

  claim if succeeds { are_published(before, db, drafts, stamp(tx)) }
  claim if succeeds {
    every draft in drafts { before.is_in_time(draft.amendment(), tx.now) }
  }

  claim if succeeds and before.is_valid() { db.is_valid() and is_within_limit(db.standing()) }
  claim if succeeds and before.is_valid() and before.is_open {
    agree_until(db.standing(), before.standing(), day_in_tokyo(tx.now))
  }

  check_originals(db, drafts, shown)
  proposed = drafts.map(draft => draft.amendment())
  if objections.to_publishing(db, tx.now, proposed) is some(objection) {
    fail calls.invalid(objection)
  }

  spec checked = proposed
  spec var added: [Amendment] = []
  for at, draft in drafts {
    invariant are_published(before, db, drafts[..at], stamp(tx))
    invariant decisions.differ_only_in_name(checked[..at], added)
    invariant every it in added {
      it.citation.reference is :published(number) and number > before.published.size()
    }

    invariant if before.is_numbered() {
      db.is_numbered()
        and identical(
          db.standing(),
          without(before.standing(), checked[..at].filter_map(it => it.corrects)) + added,
        )
    }

    number = db.published.size() + 1
    if draft.corrects is some(original) {
      withdrawal = Withdrawal { grounds: :corrected_by(number), stamp: stamp(tx) }
      save_withdrawal(edit db, original, withdrawal)
      proof if before.is_numbered() {
        decisions.withdrawing_one_more(
          before.standing(),
          checked[..at].filter_map(it => it.corrects),
          added,
          original,
        )
      }
    }

    row = Published {
      number,
      draft_id: draft.id,
      details: draft.details,
      instructions: draft.instructions(),
      stamp: stamp(tx),
      corrects: draft.corrects,
    }

    spec added = added + [row.amendment()]
    add(edit db, row)
  }

  proof if before.is_valid() {
    withdrawn = checked.filter_map(it => it.corrects)
    decisions.names_make_no_difference(without(before.standing(), withdrawn), checked, added)
    book_size.names_make_no_difference(without(before.standing(), withdrawn), checked, added)
    rows.standing_are_rows(before)
    if before.is_open {
      prove every number in withdrawn {
        before.published.row(number) is some(row) and row.details.starts_on > day_in_tokyo(tx.now)
      }

      prove every i in 0..added.size { checked[i].citation.starts_on > day_in_tokyo(tx.now) }
      decisions.deciding_keeps_the_past(before.standing(), withdrawn, added, day_in_tokyo(tx.now))
    }
  }
}

fn check_originals(db: State, drafts: [Draft], shown: [Schedule]) {
  claim succeeds == have_shown_originals(db, drafts, shown)

  for draft in drafts {
    number = draft.corrects else continue
    starts_on = db.read_original(number, row => row.details.starts_on)
    if not shown.has(Schedule { number, starts_on }) {
      fail calls.invalid(
        "Nothing was published, because Amendment No. {number} has been postponed to {written(starts_on)} since you saw it. Please check the dates and try again."
      ).with_code("changed_elsewhere")
    }
  }
}

fn add(edit db: State, take row: Published) {
  spec before = old db
  spec added = old row
  proved require row.number == db.published.size() + 1 and row.withdrawal is none
  claim identical(db, State { ..before, published: db.published, drafts: db.drafts })
  claim db.published.differs_only_at(before.published, added.number)
  claim before.published.row(added.number) is none
    and identical(db.published.row(added.number), some(added))
  claim db.drafts.differs_only_at(before.drafts, added.draft_id)
    and db.drafts.row(added.draft_id) is none
  claim if before.is_numbered() {
    db.is_numbered() and identical(db.standing(), before.standing() + [added.amendment()])
  }

  db.drafts.remove(row.draft_id)
  db.published.insert(row.number, row)
  proof if before.is_numbered() { rows.publishing(before, db, added) }
}
