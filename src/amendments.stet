// The register of published amendments.
import fields
import time { Date }
import server/backend { Now, User }
import ./conflicts { Effect }
import ./record_lines { RecordLine }
import ../share/dates { day_in_tokyo }
import ../share/instructions { sections_named }
import ./access
import ./records { Published }
import ./state { State }

pub type Status = in_force | upcoming

pub data Summary { number: Int, title: Text, starts_on: Date, status: Status, sections: Text }

pub Summary is fields.Fields

fn summary(amendment: Published, today: Date) -> Summary {
  Summary {
    number: amendment.number,
    title: amendment.details.title,
    starts_on: amendment.details.starts_on,
    status: if amendment.details.starts_on <= today { :in_force } else { :upcoming },
    sections: sections_named(amendment.instructions).join(", "),
  }
}

export query list(user: User, db: State, now: Now) -> List<Summary> {
  access.published(db, user.role).map(amendment => summary(amendment, day_in_tokyo(now)))
}

pub data AmendmentPage {
  summary: Summary,
  purpose: Text,
  effects: List<Effect>,
  record: List<RecordLine>,
  may_postpone: Bool,
}

export query one(user: User, db: State, now: Now, number: Int) -> AmendmentPage {
  published = access.amendment(db, user.role, number)
  AmendmentPage {
    summary: summary(published, day_in_tokyo(now)),
    purpose: published.details.purpose,
    effects: conflicts.own_effects(access.amendments(db, user.role), published.amendment()),
    record: record_lines.of_published(db, published),
    may_postpone: access.may(user.role, :decide)
      and not db.is_settled(published.details.starts_on, now),
  }
}
