// Who did what to an amendment, in words.
import time { Date }
import ../share/dates { day_in_tokyo, time_in_tokyo, written }
import ./account
import ./records { Draft, Published, Stamp }
import ./state { State }

pub data RecordLine { what: Text, reason: Text?, who: Text, day: Date, time: Text? = none }

fn line(db: State, stamp: Stamp, what: Text, reason: Text? = none) -> RecordLine {
  RecordLine { what, reason, who: account.name_of(db, stamp.user_id), day: day_in_tokyo(stamp.at) }
}

pub fn of_published(db: State, amendment: Published) -> List<RecordLine> {
  var lines = [line(db, amendment.stamp, "Published")] + amendment.postponements.map(it => {
    line(db, it.stamp, "Postponed from {written(it.from)} to {written(it.to)}", it.reason)
  })

  // Someone may have relied on the amendment earlier that day, so this line gives the time too.
  if amendment.withdrawal is some(it) {
    reason: Text = match it.grounds {
      :reason(given) => given
      :corrected_by(number) => "Corrected by Amendment No. {number}."
    }

    lines.push(RecordLine {
      ..line(db, it.stamp, "Withdrawn", reason),
      time: time_in_tokyo(it.stamp.at),
    })
  }

  lines
}

pub fn of_draft(db: State, draft: Draft) -> List<RecordLine> {
  draft.log.map(entry => match entry.event {
    :started => line(db, entry.stamp, "Started")
    :edited => line(db, entry.stamp, "Edited")
    :submitted => line(db, entry.stamp, "Submitted")
    :taken_back => line(db, entry.stamp, "Taken back")
    :returned(reason) => line(db, entry.stamp, "Returned", reason)
    :postponed(to, reason) => line(db, entry.stamp, "Postponed to {written(to)}", reason)
  })
}
