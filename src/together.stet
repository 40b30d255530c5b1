// A legal officer's publishing several drafts as one act.
import calls { Seen }
import server/backend { Now, Tx, User }
import ../share/batches { count_rule, is_allowed_count }
import ./access
import ./conflicts { Effect, Report, most_shown }
import ./deciding
import ./drafts { Version }
import ./enacting
import ./objections
import ./records { Draft }
import ./state { State }
import ./timeline { Amendment, Citation }

// One of the drafts, as it would be published.
pub data Planned {
  version: Version,
  citation: Citation,
  purpose: Text,
  number: Int,
  original: Citation?,  // What it would withdraw.
  instruction_count: Int,
  first_instructions: List<Effect>,
}

pub data Plan { planned: List<Planned>, objection: Text?, faults: Report }

// A draft that has been taken back is an objection and not a refusal, so that the screen stays.
export query preview(user: User, db: State, now: Now, ids: List<Text>) -> Plan {
  access.permit(user.role, :decide)
  check_choice(ids)
  var planned = List<Planned>(), chosen = List<Amendment>(), unsubmitted: Text? = none
  for at, id in ids {
    draft = access.draft(db, user.role, id, :decide)
    if draft.stage != :submitted {
      unsubmitted = "“{draft.details.title}” is with the drafters, and isn't submitted."
    }

    amendment = draft.amendment()
    planned.push(Planned {
      version: Version(draft),
      citation: draft.citation(),
      purpose: draft.details.purpose,
      number: db.published.size() + 1 + at,
      original: draft.corrects.map(number => access.citation(db, user.role, number)),
      instruction_count: draft.items.size,
      first_instructions: conflicts.as_written(
        amendment.steps()[..min(most_shown, draft.items.size)]
      ),
    })

    chosen.push(amendment)
  }

  objection = if unsubmitted is none {
    objections.to_publishing(db, now, chosen)
  } else {
    unsubmitted
  }

  faults = if objection is none { Report {} } else { faults_of(db.amendments(), chosen) }
  Plan { planned, objection, faults }
}

// A draft's own fault may be just a slip, so the other drafts aren't blamed for that unless they
// take its words. They're always to blame for a published amendment's.
fn faults_of(published: [Amendment], chosen: [Amendment]) -> Report {
  steps = conflicts.steps_if_all_published(published, chosen)
  misfits = conflicts.misfits(steps)
  var faults =
    conflicts.report(misfits.filter(it => it.step.source.reference is :draft(_)), steps, [])
  broken = misfits.filter(it => it.step.source.reference is :published(_))
  var undermined = conflicts.report(broken, steps, chosen.map(draft => draft.citation.reference))
  for draft in chosen { undermined.blame_correction(published, draft) }
  faults.add(undermined)
  faults
}

// Returns the amendments' numbers.
export mutation publish(edit db: State, edit tx: Tx, seen: Seen<List<Version>>) -> List<Int> {
  access.permit(tx.role, :decide)
  check_choice(seen.value.map(version => version.id))
  var chosen = List<Draft>()
  for version in seen.value { chosen.push(deciding.submitted(db, tx, Seen.of(version))) }
  first = db.published.size() + 1
  enacting.publish_all(edit db, tx, chosen)
  List.filled_by(chosen.size, at => first + at)
}

fn check_choice(ids: [Text]) {
  if not is_allowed_count(ids.size) { fail calls.invalid(count_rule) }
  for at, id in ids {
    if ids[..at].has(id) { fail calls.invalid("Name each draft just once.") }
  }
}
