// Drafts, as the desk sees them.
import server/backend { User }
import ./access
import ./records { Details, Draft, Item, Stage }
import ./state { State }

// A decision about a draft names this, so that it's refused if the draft has changed unseen.
pub data Version { id: Text, revision: Int }

pub fn Version.new(draft: Draft) -> Version { Version { id: draft.id, revision: draft.revision } }

pub data DraftPage { version: Version, stage: Stage, details: Details, items: List<Item> }

export query one(user: User, db: State, id: Text) -> DraftPage {
  draft = access.draft(db, user.role, id, :read_drafts)
  DraftPage {
    version: Version(draft),
    stage: draft.stage,
    details: draft.details,
    items: draft.items,
  }
}
