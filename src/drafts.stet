// Drafts as the desk sees them, each checked against what's published.
import fields
import time { Date }
import server/backend { Now, User }
import ./rivals { Relations }
import ../share/rulebook { Rulebook, Section }
import ./timeline { Amendment, Citation }
import ../share/book_limit { size_limit }
import ../share/instructions { sections_named }
import ./access
import ./book_size { size_after }
import ./conflicts { Cause, Report, Suspect }
import ./proposals { steps_if_published }
import ./record_lines { RecordLine }
import ./records { Details, Draft, Item, Stage }
import ./replay { Effect }
import ./state { State }

// A decision about a draft names this, so that it's refused if the draft has changed unseen.
pub data Version { id: Text, revision: Int }

pub fn Version.new(draft: Draft) -> Version { Version { id: draft.id, revision: draft.revision } }

// Whether a draft could be published now, or else the first thing to mend.
pub type Verdict =
  | ready
  | empty
  | too_late
  | mismatched
  | undermines
  | too_large
  | original_started
  | original_withdrawn

fn verdict(db: State, now: Moment, standing: [Amendment], draft: Amendment) -> Verdict {
  if lapse(db, now, draft) is some(found) { return found }
  if draft.instructions.is_empty() { return :empty }
  if db.is_settled(draft.citation.starts_on, now) { return :too_late }
  misfits = replay.misfits(steps_if_published(standing, [draft]))
  if misfits.any(misfit => misfit.step.source == draft.citation) { return :mismatched }
  if not misfits.is_empty() { return :undermines }
  if size_after(standing, [draft]) > size_limit { :too_large } else { :ready }
}

// Why a correction can never be published, if its original is no longer pending.
fn lapse(db: State, now: Moment, draft: Amendment) -> Verdict? {
  (is_pending, is_withdrawn) = db.read_original(
    try draft.corrects,
    row => (db.is_pending(row, now), row.withdrawal is not none),
  )
  if is_pending { return none }
  if is_withdrawn { :original_withdrawn } else { :original_started }
}

pub data ListedDraft {
  id: Text,
  title: Text,
  sections: Text,
  starts_on: Date,
  stage: Stage,
  verdict: Verdict,
  has_clash: Bool,
  corrects: Int?,
}

pub ListedDraft is fields.Fields

export query list(user: User, db: State, now: Now) -> List<ListedDraft> {
  standing = access.standing(db, user.role)
  drafts = access.drafts(db, user.role)
  on_desk = drafts.map(draft => draft.amendment())
  drafts.map(draft => {
    amendment = draft.amendment()
    ListedDraft {
      id: draft.id,
      title: draft.details.title,
      sections: sections_named(amendment.instructions).join(", "),
      starts_on: draft.details.starts_on,
      stage: draft.stage,
      verdict: verdict(db, now, standing, amendment),
      has_clash: rivals.has_clash(standing, amendment, on_desk),
      corrects: draft.corrects,
    }
  })
}

pub data CheckedItem { item: Item, effect: Effect, cause: Cause? }

pub data DraftPage {
  version: Version,
  stage: Stage,
  details: Details,
  original: Citation?,  // What it corrects, as that stands now.
  checked: List<CheckedItem>,
  undermined: Report,  // The published instructions that it would break.
  verdict: Verdict,
  relations: Relations,
  record: List<RecordLine>,
}

export query one(user: User, db: State, now: Now, id: Text) -> DraftPage {
  draft = access.draft(db, user.role, id, :read_drafts)
  (standing, amendment) = (access.standing(db, user.role), draft.amendment())

  // This comes first, so that the other drafts are out of memory before the page is built.
  relations = relations_of(
    db,
    now,
    standing,
    amendment,
    access.drafts(db, user.role).map(other => other.amendment()),
  )

  (causes, undermined) = explain(standing, amendment)
  effects = replay.effects(steps_if_published(standing, [amendment]), only: amendment.citation)
  DraftPage {
    version: Version(draft),
    stage: draft.stage,
    details: draft.details,
    original: draft.corrects.map(number => access.citation(db, user.role, number)),
    checked: effects.map(effect => CheckedItem {
      item: draft.items[effect.step.position - 1],
      effect,
      cause: causes.get(effect.step.position),
    }),
    undermined,
    verdict: verdict(db, now, standing, amendment),
    relations,
    record: record_lines.of_draft(db, draft),
  }
}

// Nobody is told to wait for a correction that can never be published, or to publish one.
fn relations_of(
  db: State,
  now: Moment,
  standing: [Amendment],
  draft: Amendment,
  on_desk: [Amendment],
) -> Relations {
  lapsed = on_desk.filter_map(it => lapse(db, now, it).map(_ => it.citation))
  var relations = rivals.relations(standing, draft, on_desk)
  relations.waits_for.retain(other => not lapsed.has(other) and not lapsed.has(draft.citation))
  relations.partners.retain(other => not lapsed.has(other) and not lapsed.has(draft.citation))
  relations
}

// Returns the causes of a draft's own faults, by position, and what else it would break.
fn explain(standing: [Amendment], draft: Amendment) -> (Map<Int, Cause>, Report) {
  steps = steps_if_published(standing, [draft])
  suspects = [Suspect.of_draft(standing, draft)]
  misfits = replay.misfits(steps)
  own = misfits.filter(misfit => misfit.step.source == draft.citation)
  others = misfits.filter(misfit => misfit.step.source != draft.citation)
  var causes = Map<Int, Cause>()
  for fault in conflicts.explained(own, steps, suspects) {
    if fault.cause is some(cause) { causes[fault.step.position] = cause }
  }

  (causes, conflicts.report(others, steps, suspects))
}

pub data NumberedSection { number: Text, section: Section }

// Returns the rulebook as one of a draft's instructions would find it, or else as a new one would.
export query wording_before(
  user: User,
  db: State,
  id: Text,
  item_id: Text?,
) -> List<NumberedSection> {
  draft = access.draft(db, user.role, id, :read_drafts)
  sections_before(access.standing(db, user.role), draft, item_id)
}

fn sections_before(standing: [Amendment], draft: Draft, item_id: Text?) -> List<NumberedSection> {
  var book = wording_met_by(draft.amendment(), standing)
  for item in draft.items {
    if item.id == item_id { break }
    book.apply(item.instruction) catch _ {}  // The draft's own screen reports its mismatches.
  }

  book.numbers().map(number => NumberedSection {
    number,
    section: book.section(number) else panic("the book listed it"),
  })
}

// The book on a day, without the amendment that a correction withdraws. Some of what's left may not
// apply until the correction is published, and that changes nothing.
fn wording_met_by(draft: Amendment, standing: [Amendment]) -> Rulebook {
  withdrawn = timeline.originals_of([draft])
  steps = standing.flat_map(it => {
    if it.citation.is_among(withdrawn) or it.citation.starts_on > draft.citation.starts_on {
      []
    } else {
      it.steps()
    }
  })

  var book = Rulebook()
  for step in take timeline.in_order(steps) {
    book.apply(step.instruction) catch _ {}
  }

  book
}
