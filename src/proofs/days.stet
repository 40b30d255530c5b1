// What follows for a reader who goes from one day to another.
import time { Date }
import ../day_order { first_day, last_day }
import ../meaning {
  Cited, all_fit, changes_by, changes_to, history, in_date_order, is_sound, left_by, section_on,
  started_by,
}
import ../timeline { Amendment }

// If all that stands applies, then so does the part that's in force on any day.
pub proof fn every_day_can_be_read(amendments: [Amendment], day: Date) {
  require is_sound(amendments)
  claim is_sound(started_by(amendments, day))

  prove every number: Text { all_fit(history(started_by(amendments, day), number)) } by {
    history_until(amendments, number, day)
    history_only_grows(changes_to(amendments, number), day.day_number(), last_day)
    a_prefix(history(started_by(amendments, day), number), history(amendments, number))
  }
}

// Someone who cites a repealed section is never led to another rule, on any later day.
pub proof fn a_repeal_is_final(amendments: [Amendment], number: Str, day: Date, later: Date) {
  require day <= later, section_on(amendments, number, day)?.is_repealed == true
  claim section_on(amendments, number, later) == section_on(amendments, number, day)

  history_until(amendments, number, day)
  history_until(amendments, number, later)
  history_only_grows(changes_to(amendments, number), day.day_number(), later.day_number())
  a_prefix(
    history(started_by(amendments, day), number),
    history(started_by(amendments, later), number),
  )
}

// No two instructions insert the same number, whatever their dates and whatever comes between.
pub proof fn a_number_is_used_once(amendments: [Amendment], number: Text) {
  require is_sound(amendments)
  claim changes_to(amendments, number).count(cited => cited.change is :insert(_)) <= 1

  insertions_that_fit(history(amendments, number))
  insertions_until(changes_to(amendments, number), last_day)
}

proof fn insertions_that_fit(changes: [Cited]) {
  require all_fit(changes)
  claim changes.count(cited => cited.change is :insert(_))
    == if left_by(changes) is none { 0 } else { 1 }

  if changes.size > 0 { insertions_that_fit(changes[..changes.size - 1]) }
}

proof fn insertions_until(changes: [Cited], until: Int) {
  decreases until - first_day + 1
  claim in_date_order(changes, until).count(cited => cited.change is :insert(_)) == changes.count(
    cited => cited.change is :insert(_) and cited.source.starts_on.day_number() <= until
  )

  if until >= first_day { insertions_until(changes, until - 1) }
}

proof fn a_prefix(start: [Cited], whole: [Cited]) {
  require start.size <= whole.size, identical(start, whole[..start.size])
  decreases whole.size
  claim if all_fit(whole) { all_fit(start) }
  claim if left_by(start)?.is_repealed == true { left_by(whole) == left_by(start) }

  if start.size < whole.size { a_prefix(start, whole[..whole.size - 1]) }
}

proof fn history_only_grows(changes: [Cited], day: Int, later: Int) {
  require day <= later
  decreases later - day

  spec start = in_date_order(changes, day)
  spec whole = in_date_order(changes, later)
  claim start.size <= whole.size and identical(start, whole[..start.size])

  if day < later { history_only_grows(changes, day, later - 1) }
}

// Leaving out the amendments that haven't started is the same as stopping at that day.
proof fn history_until(amendments: [Amendment], number: Str, day: Date) {
  claim identical(
    history(started_by(amendments, day), number),
    in_date_order(changes_to(amendments, number), day.day_number()),
  )

  changes_until(amendments, number, day)
  stopping_early(changes_to(amendments, number), day.day_number(), last_day)
}

proof fn changes_until(amendments: [Amendment], number: Str, day: Date) {
  claim identical(
    changes_to(started_by(amendments, day), number),
    changes_to(amendments, number)
      .filter(cited => cited.source.starts_on.day_number() <= day.day_number()),
  )

  if amendments.size > 0 {
    (earlier, last) = (amendments[..amendments.size - 1], amendments[amendments.size - 1])
    changes_until(earlier, number, day)
    one_amendment_until(last, number, day)
  }
}

proof fn one_amendment_until(amendment: Amendment, number: Str, day: Date) {
  spec changes = changes_by(amendment, number)
  claim identical(
    changes.filter(cited => cited.source.starts_on.day_number() <= day.day_number()),
    if amendment.citation.starts_on <= day { changes } else { [] },
  )
}

proof fn one_day_until(changes: [Cited], day: Int, on: Int) {
  claim identical(
    changes
      .filter(cited => cited.source.starts_on.day_number() <= day)
      .filter(cited => cited.source.starts_on.day_number() == on),
    if on <= day {
      changes.filter(cited => cited.source.starts_on.day_number() == on)
    } else {
      []
    },
  )
}

proof fn stopping_early(changes: [Cited], day: Int, until: Int) {
  decreases until - first_day + 1
  claim identical(
    in_date_order(changes.filter(cited => cited.source.starts_on.day_number() <= day), until),
    in_date_order(changes, min(day, until)),
  )

  if until >= first_day {
    stopping_early(changes, day, until - 1)
    one_day_until(changes, day, until)
  }
}
