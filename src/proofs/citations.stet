// Lemmas about the list of amendments that's shown beside a section.
import time { Date }
import ../day_order { by_day, first_day, last_day }
import ../meaning { citing, citing_by_day, shapers_on, started_by }
import ../timeline { Amendment, Citation }

pub proof fn sorting(sorted: [Citation], cited: [Citation]) {
  require sorted.sorted((a, b) => a.starts_on < b.starts_on)
  require keeps_ties(sorted, cited, (a, b) => a.starts_on < b.starts_on)
  claim identical(sorted, by_day(cited, it => it.starts_on.day_number(), last_day))

  day_order.sorting_is_by_day(
    sorted,
    cited,
    it => it.starts_on.day_number(),
    (a, b) => a.starts_on < b.starts_on,
  )
}

pub proof fn shapers_come_first(amendments: [Amendment], number: Str, day: Date) {
  spec sorted = citing_by_day(amendments, number)
  claim identical(sorted.filter(it => it.starts_on <= day), shapers_on(amendments, number, day))

  citing_until(amendments, number, day)
  filtering(citing(amendments, number), day, last_day)
}

proof fn citing_until(amendments: [Amendment], number: Str, day: Date) {
  claim identical(
    citing(started_by(amendments, day), number),
    citing(amendments, number).filter(it => it.starts_on <= day),
  )
}

proof fn filtering_one_day(cited: [Citation], day: Date, on: Int) {
  claim identical(
    cited.filter(it => it.starts_on.day_number() == on).filter(it => it.starts_on <= day),
    cited.filter(it => it.starts_on <= day).filter(it => it.starts_on.day_number() == on),
  )
}

proof fn filtering(cited: [Citation], day: Date, until: Int) {
  decreases until - first_day + 1
  claim identical(
    by_day(cited, it => it.starts_on.day_number(), until).filter(it => it.starts_on <= day),
    by_day(cited.filter(it => it.starts_on <= day), it => it.starts_on.day_number(), until),
  )

  if until >= first_day {
    filtering(cited, day, until - 1)
    filtering_one_day(cited, day, until)
  }
}
