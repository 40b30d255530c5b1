// The drafts that could be published now, and never could as they are once the rulebook was open.
import ../share/dates { day_in_tokyo }
import ./access
import ./records { Draft }
import ./state { State }
import ./timeline { Citation }

// Whether opening would strand the draft that has this id, and that's how it's cited.
spec fn is_stranded_as(db: State, id: Str, named: Citation, now: Moment) -> Bool {
  db.draft_under(id) is some(draft)
    and draft.citation() == named
    and db.would_strand(draft.amendment(), now)
}

// These are in the order that they were started.
pub fn stranded_by_opening(db: State, rank: Int, now: Moment) -> List<Citation> {
  claim succeeds == access.may(rank, :read_drafts)
  claim if succeeds {
    every named: Citation {
      result.has(named) == any id: Text { is_stranded_as(db, id, named, now) }
    }
  }

  access.pick_from_drafts(db, rank, draft => if_stranded(db, now, draft))
}

fn if_stranded(db: State, now: Moment, draft: Draft) -> Citation? {
  claim result
    == if db.would_strand(draft.amendment(), now) { some(draft.citation()) } else { none }

  if db.is_open { return none }
  var earliest = draft.details.starts_on
  if draft.corrects is some(number) {
    (stands, starts_on) =
      db.read_original(number, row => (row.withdrawal is none, row.details.starts_on))
    if not stands { return none }
    earliest = min(earliest, starts_on)
  }

  if earliest <= day_in_tokyo(now) { draft.citation() } else { none }
}
