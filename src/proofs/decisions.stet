// Lemmas about publishing, postponing and withdrawing amendments.
import time { Date }
import ../day_order { last_day }
import ../meaning {
  Cited, agree_until, all_fit, changes_by, changes_to, history, in_date_order, is_one_of, is_sound,
  redated, started_by, with_new_date, without,
}
import ../timeline { Amendment, Citation, Step }
import ./steps { changes_in, fit_by_date }

// ## Following just the sections that it names
// That's enough, since every other section's history stays as it was.

spec fn are_named_by(sections: Set<Text>, amendment: Amendment) -> Bool {
  every number: Text {
    sections.has(number) == amendment.instructions.any(it => it.section == number)
  }
}

spec fn follow(followed: [Step], sections: Set<Text>, amendments: [Amendment]) -> Bool {
  every number: Text {
    identical(
      changes_in(followed, number),
      if sections.has(number) { changes_to(amendments, number) } else { [] },
    )
  }
}

proof fn following_is_enough(
  followed: [Step],
  sections: Set<Text>,
  before: [Amendment],
  after: [Amendment],
) {
  require is_sound(before), follow(followed, sections, after)
  require every number: Text {
    sections.has(number) or identical(changes_to(after, number), changes_to(before, number))
  }

  claim fit_by_date(followed) == is_sound(after)

  nothing_in_order(last_day)
}

pub proof fn nothing_in_order(until: Int) {
  decreases until - day_order.first_day + 1
  claim in_date_order([], until).size == 0

  if until >= day_order.first_day { nothing_in_order(until - 1) }
}

spec fn names(amendment: Amendment, number: Str) -> Bool {
  amendment.instructions.any(it => it.section == number)
}

// Whether these include every section that's named by a draft, or by what's to be withdrawn.
pub spec fn are_touched(
  sections: Set<Text>,
  standing: [Amendment],
  withdrawn: [Int],
  drafts: [Amendment],
) -> Bool {
  (every gone in standing {
    if gone.citation.is_among(withdrawn) {
      every it in gone.instructions { sections.has(it.section) }
    }
  })
    and every draft in drafts {
      every it in draft.instructions { sections.has(it.section) }
    }
}

proof fn untouched(standing: [Amendment], withdrawn: [Int], number: Str) {
  require every gone in standing {
    if gone.citation.is_among(withdrawn) { not names(gone, number) }
  }

  claim identical(changes_to(without(standing, withdrawn), number), changes_to(standing, number))

  if standing.size > 0 { untouched(standing[..standing.size - 1], withdrawn, number) }
}

proof fn unnamed(drafts: [Amendment], number: Str) {
  require every draft in drafts { not names(draft, number) }
  claim changes_to(drafts, number).size == 0

  if drafts.size > 0 { unnamed(drafts[..drafts.size - 1], number) }
}

pub proof fn deciding(
  standing: [Amendment],
  withdrawn: [Int],
  drafts: [Amendment],
  sections: Set<Text>,
  left: [Step],
  added: [Step],
) {
  require is_sound(standing), are_touched(sections, standing, withdrawn, drafts)
  require follow(left, sections, without(standing, withdrawn))
  require every number: Text {
    identical(changes_in(added, number), changes_to(drafts, number))
  }

  claim fit_by_date(left + added) == is_sound(without(standing, withdrawn) + drafts)

  prove every number: Text {
    if not sections.has(number) { changes_to(drafts, number).size == 0 }
  } by {
    unnamed(drafts, number)
  }

  prove every number: Text {
    if not sections.has(number) {
      identical(changes_to(without(standing, withdrawn), number), changes_to(standing, number))
    }
  } by {
    untouched(standing, withdrawn, number)
  }

  following_is_enough(left + added, sections, standing, without(standing, withdrawn) + drafts)
}

spec fn moving(changes: [Cited], moved: Citation, to: Date) -> [Cited] {
  changes.map(cited => Cited { ..cited, source: redated(cited.source, moved, to) })
}

proof fn moving_steps(unmoved: [Step], moved: Citation, to: Date, number: Str) {
  claim identical(
    changes_in(
      unmoved.map(step => Step { ..step, source: redated(step.source, moved, to) }),
      number,
    ),
    moving(changes_in(unmoved, number), moved, to),
  )
}

proof fn moving_one(amendment: Amendment, moved: Citation, to: Date, number: Str) {
  claim identical(
    changes_by(Amendment { ..amendment, citation: redated(amendment.citation, moved, to) }, number),
    moving(changes_by(amendment, number), moved, to),
  )
}

proof fn moving_amendments(amendments: [Amendment], moved: Citation, to: Date, number: Str) {
  claim identical(
    changes_to(with_new_date(amendments, moved, to), number),
    moving(changes_to(amendments, number), moved, to),
  )

  if amendments.size > 0 {
    (earlier, last) = (amendments[..amendments.size - 1], amendments[amendments.size - 1])
    moving_amendments(earlier, moved, to, number)
    moving_one(last, moved, to, number)
    prove identical(
      with_new_date(amendments, moved, to),
      with_new_date(earlier, moved, to)
        + [Amendment { ..last, citation: redated(last.citation, moved, to) }],
    )
  }
}

proof fn moving_leaves_others(amendments: [Amendment], moved: Amendment, to: Date, number: Str) {
  require is_one_of(moved, amendments), changes_by(moved, number).size == 0
  claim identical(
    changes_to(with_new_date(amendments, moved.citation, to), number),
    changes_to(amendments, number),
  )
}

pub proof fn postponing(
  standing: [Amendment],
  moved: Amendment,
  to: Date,
  sections: Set<Text>,
  unmoved: [Step],
  followed: [Step],
) {
  require is_sound(standing), is_one_of(moved, standing)
  require are_named_by(sections, moved), follow(unmoved, sections, standing)
  require identical(followed, unmoved.map(step => Step {
    ..step,
    source: redated(step.source, moved.citation, to),
  }))

  claim fit_by_date(followed) == is_sound(with_new_date(standing, moved.citation, to))

  after = with_new_date(standing, moved.citation, to)
  prove every number: Text {
    identical(
      changes_in(followed, number),
      if sections.has(number) { changes_to(after, number) } else { [] },
    )
  } by {
    moving_steps(unmoved, moved.citation, to, number)
    moving_amendments(standing, moved.citation, to, number)
  }

  prove every number: Text {
    sections.has(number) or identical(changes_to(after, number), changes_to(standing, number))
  } by {
    moving_leaves_others(standing, moved, to, number)
  }

  following_is_enough(followed, sections, standing, after)
}

// ## Its name
// A draft is checked under its own name, and then published under a number.

pub spec fn differ_only_in_name(a: [Amendment], b: [Amendment]) -> Bool {
  a.size == b.size and every i in 0..a.size {
    identical(a[i].instructions, b[i].instructions)
      and a[i].citation.starts_on == b[i].citation.starts_on
  }
}

pub proof fn names_make_no_difference(standing: [Amendment], a: [Amendment], b: [Amendment]) {
  require differ_only_in_name(a, b)
  claim is_sound(standing + a) == is_sound(standing + b)

  prove every number: Text {
    all_fit(history(standing + a, number)) == all_fit(history(standing + b, number))
  } by {
    (ours, theirs) = (changes_to(standing + a, number), changes_to(standing + b, number))
    alike_changes(a, b, number)
    alike_joined(
      changes_to(standing, number),
      changes_to(a, number),
      changes_to(standing, number),
      changes_to(b, number),
    )
    alike_in_order(ours, theirs, last_day)
    alike_fit(in_date_order(ours, last_day), in_date_order(theirs, last_day))
  }
}

proof fn alike_changes(a: [Amendment], b: [Amendment], number: Str) {
  require differ_only_in_name(a, b)
  claim are_alike(changes_to(a, number), changes_to(b, number))

  if a.size > 0 {
    last = a.size - 1
    alike_changes(a[..last], b[..last], number)
    alike_joined(
      changes_to(a[..last], number),
      changes_by(a[last], number),
      changes_to(b[..last], number),
      changes_by(b[last], number),
    )
  }
}

proof fn alike_joined(a: [Cited], more_a: [Cited], b: [Cited], more_b: [Cited]) {
  require are_alike(a, b), are_alike(more_a, more_b)
  claim are_alike(a + more_a, b + more_b)
}

// The same changes on the same days, whoever makes them.
spec fn are_alike(a: [Cited], b: [Cited]) -> Bool {
  a.size == b.size and every i in 0..a.size {
    identical(a[i].change, b[i].change) and a[i].source.starts_on == b[i].source.starts_on
  }
}

proof fn alike_on(a: [Cited], b: [Cited], day: Int) {
  require are_alike(a, b)
  claim are_alike(
    a.filter(cited => cited.source.starts_on.day_number() == day),
    b.filter(cited => cited.source.starts_on.day_number() == day),
  )

  if a.size > 0 { alike_on(a[..a.size - 1], b[..b.size - 1], day) }
}

proof fn alike_in_order(a: [Cited], b: [Cited], until: Int) {
  require are_alike(a, b)
  decreases until - day_order.first_day + 1
  claim are_alike(in_date_order(a, until), in_date_order(b, until))

  if until >= day_order.first_day {
    alike_in_order(a, b, until - 1)
    alike_on(a, b, until)
  }
}

proof fn alike_fit(a: [Cited], b: [Cited]) {
  require are_alike(a, b)
  claim all_fit(a) == all_fit(b) and meaning.left_by(a) == meaning.left_by(b)

  if a.size > 0 { alike_fit(a[..a.size - 1], b[..b.size - 1]) }
}

// ## The past

pub proof fn deciding_keeps_the_past(
  standing: [Amendment],
  withdrawn: [Int],
  added: [Amendment],
  today: Date,
) {
  require every gone in standing {
    if gone.citation.is_among(withdrawn) { today < gone.citation.starts_on }
  }

  require every it in added { today < it.citation.starts_on }
  claim agree_until(without(standing, withdrawn) + added, standing, today)

  prove every day: Date {
    if day <= today {
      identical(started_by(without(standing, withdrawn) + added, day), started_by(standing, day))
    }
  } by {
    withdrawing_keeps_a_day(standing, withdrawn, day)
    prove started_by(added, day).size == 0
  }
}

proof fn withdrawing_keeps_a_day(standing: [Amendment], withdrawn: [Int], day: Date) {
  require every gone in standing {
    if gone.citation.is_among(withdrawn) { day < gone.citation.starts_on }
  }

  claim identical(started_by(without(standing, withdrawn), day), started_by(standing, day))

  if standing.size > 0 {
    withdrawing_keeps_a_day(standing[..standing.size - 1], withdrawn, day)
  }
}

pub proof fn postponing_keeps_the_past(
  standing: [Amendment],
  moved: Citation,
  to: Date,
  today: Date,
) {
  require today < moved.starts_on, today < to
  claim agree_until(with_new_date(standing, moved, to), standing, today)

  prove every day: Date {
    if day <= today {
      identical(started_by(with_new_date(standing, moved, to), day), started_by(standing, day))
    }
  } by {
    postponing_keeps_a_day(standing, moved, to, day)
  }
}

proof fn postponing_keeps_a_day(standing: [Amendment], moved: Citation, to: Date, day: Date) {
  claim if day < moved.starts_on and day < to {
    identical(started_by(with_new_date(standing, moved, to), day), started_by(standing, day))
  }
}

// ## One withdrawal after another

pub proof fn withdrawing_one_more(
  standing: [Amendment],
  withdrawn: [Int],
  added: [Amendment],
  number: Int,
) {
  require every it in added { it.citation.reference != :published(number) }
  claim identical(
    without(without(standing, withdrawn) + added, [number]),
    without(standing, withdrawn + [number]) + added,
  )

  prove identical(without(added, [number]), added)

  withdrawing_twice(standing, withdrawn, number)
}

proof fn withdrawing_twice(standing: [Amendment], withdrawn: [Int], number: Int) {
  claim identical(
    without(without(standing, withdrawn), [number]),
    without(standing, withdrawn + [number]),
  )

  if standing.size > 0 {
    withdrawing_twice(standing[..standing.size - 1], withdrawn, number)
  }
}
