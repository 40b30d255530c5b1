// Drafts as the desk sees them, each checked against what's published.
import fields
import time { Date }
import server/backend { Now, User }
import ./rivals { Relations }
import ../share/rulebook { Section }
import ./timeline { Amendment }
import ../share/instructions { sections_named }
import ./access
import ./conflicts { Effect, Fault }
import ./record_lines { RecordLine }
import ./records { Details, Draft, Item, Stage }
import ./state { State }

// A decision about a draft names this, so that it's refused if the draft has changed unseen.
pub data Version { id: Text, revision: Int }

pub fn Version.new(draft: Draft) -> Version { Version { id: draft.id, revision: draft.revision } }

// Whether a draft could be published now, or else the first thing to mend.
pub type Verdict = ready | empty | too_late | mismatched | undermines

fn verdict(db: State, now: Moment, draft: Draft, faults: [Fault]) -> Verdict {
  if draft.items.is_empty() { return :empty }
  if db.is_settled(draft.details.starts_on, now) { return :too_late }
  if faults.any(fault => fault.step.source == draft.citation()) { return :mismatched }
  if faults.is_empty() { :ready } else { :undermines }
}

pub data ListedDraft {
  id: Text,
  title: Text,
  sections: Text,
  starts_on: Date,
  stage: Stage,
  verdict: Verdict,
  has_clash: Bool,
}

pub ListedDraft is fields.Fields

export query list(user: User, db: State, now: Now) -> List<ListedDraft> {
  published = access.amendments(db, user.role)
  drafts = access.drafts(db, user.role)
  on_desk = drafts.map(draft => draft.amendment())
  drafts.map(draft => ListedDraft {
    id: draft.id,
    title: draft.details.title,
    sections: sections_named(draft.instructions()).join(", "),
    starts_on: draft.details.starts_on,
    stage: draft.stage,
    verdict: verdict(db, now, draft, conflicts.faults_if_published(published, draft.amendment())),
    has_clash: not rivals.relations(published, draft.amendment(), on_desk).clashes.is_empty(),
  })
}

pub data CheckedItem { item: Item, effect: Effect, fault: Fault? }

pub data DraftPage {
  version: Version,
  stage: Stage,
  details: Details,
  checked: List<CheckedItem>,
  undermined: List<Fault>,  // The published instructions that it would break.
  verdict: Verdict,
  relations: Relations,
  record: List<RecordLine>,
}

export query one(user: User, db: State, now: Now, id: Text) -> DraftPage {
  draft = access.draft(db, user.role, id, :read_drafts)
  (published, amendment) = (access.amendments(db, user.role), draft.amendment())
  faults = conflicts.faults_if_published(published, amendment)
  on_desk = access.drafts(db, user.role).map(other => other.amendment())
  DraftPage {
    version: Version(draft),
    stage: draft.stage,
    details: draft.details,
    checked: conflicts.own_effects(published + [amendment], amendment).map(effect => CheckedItem {
      item: draft.items[effect.step.position - 1],
      effect,
      fault: faults.first_where(fault => fault.step == effect.step),
    }),
    undermined: faults.filter(fault => fault.step.source != amendment.citation),
    verdict: verdict(db, now, draft, faults),
    relations: rivals.relations(published, amendment, on_desk),
    record: record_lines.of_draft(db, draft),
  }
}

pub data NumberedSection { number: Text, section: Section }

// Returns the rulebook as one of a draft's instructions would find it, or else as a new one would.
export query wording_before(
  user: User,
  db: State,
  id: Text,
  item_id: Text?,
) -> List<NumberedSection> {
  draft = access.draft(db, user.role, id, :read_drafts)
  sections_before(access.amendments(db, user.role), draft, item_id)
}

fn sections_before(published: [Amendment], draft: Draft, item_id: Text?) -> List<NumberedSection> {
  var book = timeline.wording_on(published, draft.details.starts_on)
  for item in draft.items {
    if item.id == item_id { break }
    book.apply(item.instruction) catch _ {}  // The draft's own screen reports its mismatches.
  }

  book.numbers().map(number => NumberedSection {
    number,
    section: book.section(number) else panic("the book listed it"),
  })
}
