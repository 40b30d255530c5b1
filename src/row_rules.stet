// How one row may change, for `State.rules`. A row is none before it's added and after it's
// removed.
import time { Date }
import ./records { Draft, Published }

pub fn drafter_may(was: Draft?, now: Draft?) -> Bool {
  old_draft = was else return true
  old_draft.stage != :submitted
    or (now is some(new_draft) and have_same_words(old_draft, new_draft))
}

// An officer removes a draft by publishing it.
pub fn officer_may(was: Draft?, now: Draft?) -> Bool {
  old_draft = was else return false
  if old_draft.stage != :submitted { return false }
  have_same_words(old_draft, now else return true)
}

fn have_same_words(a: Draft, b: Draft) -> Bool {
  a.items == b.items
    and a.details.title == b.details.title
    and a.details.purpose == b.details.purpose
}

pub fn is_published_from(amendment: Published, draft: Draft) -> Bool {
  draft.stage == :submitted
    and amendment.details == draft.details
    and amendment.instructions == draft.instructions()
}

pub fn is_at_most_postponed(was: Published?, now: Published?) -> Bool {
  old_row = was else return true
  new_row = now else return false
  new_row.number == old_row.number
    and new_row.instructions == old_row.instructions
    and new_row.details.title == old_row.details.title
    and new_row.details.purpose == old_row.details.purpose
    and new_row.details.starts_on >= old_row.details.starts_on
}

pub fn is_still_to_come(row: Published?, today: Date) -> Bool {
  amendment = row else return true
  amendment.details.starts_on > today
}
