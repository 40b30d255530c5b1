// The register of published amendments.
import fields
import time { Date }
import server/backend { Now, User }
import ./record_lines { RecordLine }
import ../share/dates { day_in_tokyo }
import ../share/instructions { sections_named }
import ./access
import ./corrections { Correction }
import ./records { Published }
import ./replay { Effect }
import ./state { State }
import ./timeline { Citation }

// When a published amendment starts, as the officer saw it. A decision about that amendment names
// this, so that it's refused if the date has moved unseen.
pub data Schedule { number: Int, starts_on: Date }

pub type Status = in_force | upcoming | withdrawn

pub data Summary {
  number: Int,
  title: Text,
  starts_on: Date,
  status: Status,
  sections: Text,
  is_being_corrected: Bool,
}

pub Summary is fields.Fields

fn status(amendment: Published, today: Date) -> Status {
  if amendment.withdrawal is not none { return :withdrawn }
  if amendment.details.starts_on <= today { :in_force } else { :upcoming }
}

fn summary(amendment: Published, today: Date, under_way: [Correction]) -> Summary {
  Summary {
    number: amendment.number,
    title: amendment.details.title,
    starts_on: amendment.details.starts_on,
    status: status(amendment, today),
    sections: sections_named(amendment.instructions).join(", "),
    is_being_corrected: under_way.any(correction => correction.original == amendment.number),
  }
}

export query list(user: User, db: State, now: Now) -> List<Summary> {
  claim if succeeds {
    every row in result {
      row.is_being_corrected == db.is_marked_for(user.role, row.number, now)
    }
  }

  under_way = corrections.under_way(db, user.role, now)
  access.numbers(db, user.role)
    .map(number => summary(access.amendment(db, user.role, number), day_in_tokyo(now), under_way))
}

pub data AmendmentPage {
  summary: Summary,
  purpose: Text,
  effects: List<Effect>,
  record: List<RecordLine>,
  corrects: Citation?,
  corrected_by: Citation?,
  under_way: List<Correction>,
  may_correct: Bool,
  may_decide: Bool,  // Whether this reader may postpone it or withdraw it.
}

export query one(user: User, db: State, now: Now, number: Int) -> AmendmentPage {
  claim if succeeds {
    result.under_way.is_empty() != db.is_marked_for(user.role, number, now)
  }

  published = access.amendment(db, user.role, number)
  under_way = corrections.under_way(db, user.role, now).filter(it => it.original == number)
  AmendmentPage {
    summary: summary(published, day_in_tokyo(now), under_way),
    purpose: published.details.purpose,
    effects: if published.withdrawal is none {
      replay.own_effects(access.standing(db, user.role), published.amendment())
    } else {
      replay.as_written(published.amendment().steps())
    },
    record: record_lines.of_published(db, published),
    corrects: if published.corrects is some(original) {
      access.citation(db, user.role, original)
    } else {
      none
    },
    corrected_by: if published.withdrawal?.grounds is some(:corrected_by(correction)) {
      access.citation(db, user.role, correction)
    } else {
      none
    },
    under_way,
    may_correct: access.may(user.role, :write_drafts) and db.is_pending(published, now),
    may_decide: access.may(user.role, :decide) and db.is_pending(published, now),
  }
}
