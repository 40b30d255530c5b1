// A legal officer's publishing several drafts as one act.
import calls { Seen }
import server/backend { Now, Tx, User }
import ../share/batches { count_rule, is_allowed_count }
import ../share/dates { day_in_tokyo }
import ./access
import ./amendments { Schedule }
import ./book_size { is_within_limit }
import ./conflicts { Report, Suspect, most_shown }
import ./deciding
import ./drafts { Version }
import ./enacting { are_published, have_shown_originals }
import ./meaning { agree_until }
import ./objections
import ./proposals
import ./records { Draft }
import ./replay { Effect }
import ./roles { Role }
import ./state { State, stamp }
import ./timeline { Amendment, Citation }

// One of the drafts, as it would be published.
pub data Planned {
  version: Version,
  citation: Citation,
  purpose: Text,
  number: Int,
  original: Citation?,  // What it would withdraw.
  instruction_count: Int,
  first_instructions: List<Effect>,
}

pub data Plan { planned: List<Planned>, objection: Text?, faults: Report }

export query preview(user: User, db: State, now: Now, ids: List<Text>) -> Plan {
  access.permit(user.role, :decide)
  check_choice(ids)
  plan_of(db, user.role, now, ids)
}

// A draft that has been taken back is an objection and not a refusal, so that the screen stays.
fn plan_of(db: State, rank: Int, now: Moment, ids: [Text]) -> Plan {
  var planned = List<Planned>(), chosen = List<Amendment>(), unsubmitted: Text? = none
  for at, id in ids {
    draft = access.draft(db, rank, id, :decide)
    if draft.stage != :submitted {
      unsubmitted = "“{draft.details.title}” is with the drafters, and isn't submitted."
    }

    amendment = draft.amendment()
    planned.push(Planned {
      version: Version(draft),
      citation: draft.citation(),
      purpose: draft.details.purpose,
      number: db.published.size() + 1 + at,
      original: draft.corrects.map(number => access.citation(db, rank, number)),
      instruction_count: draft.items.size,
      first_instructions: replay.as_written(amendment.steps()[..min(most_shown, draft.items.size)]),
    })

    chosen.push(amendment)
  }

  objection = if unsubmitted is none {
    objections.to_publishing(db, now, chosen)
  } else {
    unsubmitted
  }

  faults = if objection is none { Report {} } else { faults_of(access.standing(db, rank), chosen) }
  Plan { planned, objection, faults }
}

// A draft's own fault may be just a slip, so the other drafts aren't blamed for that unless they
// take its words. They're always to blame for a published amendment's.
fn faults_of(standing: [Amendment], chosen: [Amendment]) -> Report {
  steps = proposals.steps_if_published(standing, chosen)
  misfits = replay.misfits(steps)
  var faults =
    conflicts.report(misfits.filter(it => it.step.source.reference is :draft(_)), steps, [])
  broken = misfits.filter(it => it.step.source.reference is :published(_))
  faults.add(conflicts.report(broken, steps, chosen.map(it => Suspect.of_draft(standing, it))))
  faults
}

// Returns the amendments' numbers. `shown` has the date of each original that they correct, as it
// was when the officer was asked.
export mutation publish(
  edit db: State,
  edit tx: Tx,
  seen: Seen<List<Version>>,
  shown: List<Schedule> = [],
) -> List<Int> {
  spec before = old db
  spec named = seen.value
  spec found = named.filter_map(version => before.draft_under(version.id))
  claim if succeeds and before.is_valid() { db.is_valid() and is_within_limit(db.standing()) }

  claim if succeeds and before.is_valid() and before.is_open {
    agree_until(db.standing(), before.standing(), day_in_tokyo((old tx).now))
  }

  // It's refused for these reasons, and for no other.
  claim if before.is_valid() {
    succeeds
      == ((old tx).role == Role.legal_officer.rank()
        and 2 <= named.size <= 10
        and (every j in 0..named.size {
          every i in 0..j { named[i].id != named[j].id }
        })
        and (every version in named {
          before.draft_under(version.id) is some(draft)
            and draft.stage == :submitted
            and draft.revision == version.revision
        })
        and have_shown_originals(before, found, shown)
        and before.allows(found.map(draft => draft.amendment()), (old tx).now))
  }

  claim if succeeds {
    are_published(before, db, found, stamp(old tx))
      and result.size == named.size
      and every at, number in result { number == before.published.size() + 1 + at }
  }

  // `State.rules` needs this of any saved rows, valid or not.
  claim if succeeds {
    (old tx).role == Role.legal_officer.rank() and every j, draft in found {
      identical(before.draft_under(draft.id), some(draft))
        and draft.stage == :submitted
        and before.is_in_time(draft.amendment(), (old tx).now)
        and every i in 0..j { found[i].id != draft.id }
    }
  }

  access.permit(tx.role, :decide)
  check_choice(seen.value.map(version => version.id))
  chosen = all_submitted(db, tx, seen.value)
  first = db.published.size() + 1
  enacting.publish_all(edit db, tx, chosen, shown)
  List.filled_by(chosen.size, at => first + at)
}

fn all_submitted(db: State, tx: Tx, named: [Version]) -> List<Draft> {
  claim if tx.role == Role.legal_officer.rank() {
    succeeds == every version in named {
      db.draft_under(version.id) is some(draft)
        and draft.stage == :submitted
        and draft.revision == version.revision
    }
  }

  claim if succeeds {
    identical(result, named.filter_map(version => db.draft_under(version.id)))
  }

  claim if succeeds {
    result.size == named.size and every at, draft in result {
      draft.id == named[at].id
        and draft.stage == :submitted
        and identical(db.draft_under(draft.id), some(draft))
    }
  }

  var chosen = List<Draft>()
  for at, version in named {
    invariant identical(chosen, named[..at].filter_map(it => db.draft_under(it.id)))
    invariant chosen.size == at and every i, draft in chosen {
      draft.id == named[i].id
        and draft.revision == named[i].revision
        and draft.stage == :submitted
        and identical(db.draft_under(draft.id), some(draft))
    }

    chosen.push(deciding.submitted(db, tx, Seen.of(version)))
  }

  chosen
}

fn check_choice(ids: [Text]) {
  claim succeeds
    == (2 <= ids.size <= 10 and every j in 0..ids.size {
      every i in 0..j { ids[i] != ids[j] }
    })

  if not is_allowed_count(ids.size) { fail calls.invalid(count_rule) }
  for at, id in ids {
    if ids[..at].has(id) { fail calls.invalid("Name each draft just once.") }
  }
}
