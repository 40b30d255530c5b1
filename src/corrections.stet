// The corrections that are under way, which mark their originals as "Being corrected".
import ./access
import ./records { Draft, Stage }
import ./state { State }
import ./timeline { Citation }

// A draft that corrects the amendment whose number is `original`.
pub data Correction { original: Int, citation: Citation, stage: Stage }

// These are in the order that they were started. Anyone may ask, but there are none for those who
// can't see drafts.
pub fn under_way(db: State, rank: Int, now: Moment) -> List<Correction> {
  claim succeeds and if not access.may(rank, :read_drafts) { identical(result, []) }
  claim succeeds and every number: Int {
    result.any(it => it.original == number) == db.is_marked_for(rank, number, now)
  }

  if not access.may(rank, :read_drafts) { return [] }
  access.pick_from_drafts(db, rank, draft => if_under_way(db, now, draft))
}

fn if_under_way(db: State, now: Moment, draft: Draft) -> Correction? {
  original = try draft.corrects
  if not db.read_original(original, row => db.is_pending(row, now)) { return none }
  Correction { original, citation: draft.citation(), stage: draft.stage }
}
