// How one row may change, for `State.rules`. A row is none before it's added and after it's
// removed.
import time { Date }
import ./records { Draft, Postponement, Published, Stamp }

// A submitted draft can only be taken back, as it stands.
pub fn drafter_may(was: Draft?, now: Draft?) -> Bool {
  old_draft = was else return true
  if old_draft.stage != :submitted { return true }
  new_draft = now else return false
  have_same_words(old_draft, new_draft)
    and new_draft.details.starts_on == old_draft.details.starts_on
}

// An officer publishes a submitted draft, returns it, or postpones it and records why.
pub fn officer_may(was: Draft?, now: Draft?, is_being_published: Bool) -> Bool {
  old_draft = was else return false
  if old_draft.stage != :submitted { return false }
  new_draft = now else return is_being_published
  (from, to) = (old_draft.details.starts_on, new_draft.details.starts_on)
  is_recorded = new_draft.log.last()?.event is some(:postponed(day, _)) and day == to
  have_same_words(old_draft, new_draft) and (to == from or (to > from and is_recorded))
}

// An officer names the revision that they saw, so no other wording may ever have it.
pub fn has_new_revision(was: Draft?, now: Draft?) -> Bool {
  (some(old_draft), some(new_draft)) = (was, now) else return true
  new_draft.revision > old_draft.revision
}

pub fn has_same_original(was: Draft?, now: Draft?) -> Bool {
  (some(old_draft), some(new_draft)) = (was, now) else return true
  new_draft.corrects == old_draft.corrects
}

fn have_same_words(a: Draft, b: Draft) -> Bool {
  a.items == b.items
    and a.details.title == b.details.title
    and a.details.purpose == b.details.purpose
}

pub fn is_published_from(amendment: Published, draft: Draft) -> Bool {
  draft.stage == :submitted
    and amendment.details == draft.details
    and amendment.instructions == draft.instructions()
    and amendment.corrects == draft.corrects
}

// Nothing changes but the date, and the record gains a line that says who moved it, and from when.
pub fn is_postponed(was: Published, now: Published, stamp: Stamp) -> Bool {
  (from, to) = (was.details.starts_on, now.details.starts_on)
  reason = now.postponements.last()?.reason else return false
  var expected = copy was
  expected.details.starts_on = to
  expected.postponements.push(Postponement { from, to, reason, stamp })
  to > from and now == expected
}

// Nothing changes but that the record says who withdrew it, and when.
pub fn is_withdrawn(was: Published, now: Published, stamp: Stamp) -> Bool {
  now.withdrawal?.stamp == stamp and now == Published { ..was, withdrawal: now.withdrawal }
}

pub fn is_still_to_come(row: Published?, today: Date) -> Bool {
  amendment = row else return true
  amendment.details.starts_on > today
}
