// What amendments mean, written for claims and never run. It follows one section at a time, and
// calls none of the code that replays them. Every list of amendments here is in the order of
// publication.
import time { Date }
import ../share/instructions { Change }
import ../share/rulebook { Section, applies, outcome }
import ./day_order { by_day, last_day }
import ./timeline { Amendment, Citation }

// A change to some section, and the amendment that makes it.
pub spec data Cited { source: Citation, change: Change }

pub spec fn changes_by(amendment: Amendment, number: Str) -> [Cited] {
  amendment.instructions
    .filter(instruction => instruction.section == number)
    .map(instruction => Cited { source: amendment.citation, change: instruction.change })
}

pub spec fn changes_to(amendments: [Amendment], number: Str) -> [Cited] {
  amendments.flat_map(amendment => changes_by(amendment, number))
}

pub spec fn in_date_order(changes: [Cited], until: Int) -> [Cited] {
  by_day(changes, cited => cited.source.starts_on.day_number(), until)
}

// Every change to a section, in the order that they apply.
pub spec fn history(amendments: [Amendment], number: Str) -> [Cited] {
  in_date_order(changes_to(amendments, number), last_day)
}

// The section that these changes leave, if any has inserted it.
pub spec fn left_by(changes: [Cited]) -> Section? {
  last = changes.last() else return none
  outcome(left_by(changes[..changes.size - 1]), last.change)
}

// Whether each of these applies to what the earlier ones leave.
pub spec fn all_fit(changes: [Cited]) -> Bool {
  last = changes.last() else return true
  earlier = changes[..changes.size - 1]
  all_fit(earlier) and applies(left_by(earlier), last.change)
}

// Whether every instruction of every amendment applies.
pub spec fn is_sound(amendments: [Amendment]) -> Bool {
  every number: Text { all_fit(history(amendments, number)) }
}

pub spec fn started_by(amendments: [Amendment], day: Date) -> [Amendment] {
  amendments.filter(amendment => amendment.citation.starts_on <= day)
}

// How a section reads on a day.
pub spec fn section_on(amendments: [Amendment], number: Str, day: Date) -> Section? {
  left_by(history(started_by(amendments, day), number))
}

// The amendments that name a section.
pub spec fn citing(amendments: [Amendment], number: Str) -> [Citation] {
  amendments
    .filter(amendment => amendment.instructions.any(it => it.section == number))
    .map(amendment => amendment.citation)
}

pub spec fn citing_by_day(amendments: [Amendment], number: Str) -> [Citation] {
  by_day(citing(amendments, number), it => it.starts_on.day_number(), last_day)
}

// The amendments that have shaped a section by a day, in the order that they applied.
pub spec fn shapers_on(amendments: [Amendment], number: Str, day: Date) -> [Citation] {
  citing_by_day(started_by(amendments, day), number)
}

// Whether the same amendments are in force, in the same order, on every day up to `last`.
pub spec fn agree_until(a: [Amendment], b: [Amendment], last: Date) -> Bool {
  every day: Date {
    if day <= last { identical(started_by(a, day), started_by(b, day)) }
  }
}

// Whether a citation stands for this one of the amendments, and no other.
pub spec fn is_one_of(amendment: Amendment, amendments: [Amendment]) -> Bool {
  every other in amendments {
    if other.citation == amendment.citation { other == amendment }
  }
}

// What's left once the amendments that have these numbers are withdrawn.
pub spec fn without(amendments: [Amendment], withdrawn: [Int]) -> [Amendment] {
  amendments.filter(
    it => not (it.citation.reference is :published(number) and withdrawn.has(number))
  )
}

// Publishing a correction withdraws its original.
pub spec fn with_drafts(amendments: [Amendment], drafts: [Amendment]) -> [Amendment] {
  without(amendments, drafts.filter_map(draft => draft.corrects)) + drafts
}

pub spec fn have_distinct_originals(drafts: [Amendment]) -> Bool {
  every j in 0..drafts.size {
    every i in 0..j {
      drafts[j].corrects is none or drafts[i].corrects != drafts[j].corrects
    }
  }
}

pub spec fn redated(citation: Citation, moved: Citation, to: Date) -> Citation {
  if citation == moved { Citation { ..citation, starts_on: to } } else { citation }
}

// A postponed amendment keeps its place in the order of publication.
pub spec fn with_new_date(amendments: [Amendment], moved: Citation, to: Date) -> [Amendment] {
  amendments.map(amendment => Amendment {
    ..amendment,
    citation: redated(amendment.citation, moved, to),
  })
}
