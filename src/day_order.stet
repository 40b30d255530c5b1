// For proofs: what it means to take things in the order of their days. The code sorts, and this
// lives through each day in turn. A day is a `Date.day_number`.
import time { Date }

pub const first_day = -719_528  // 1 January of the year 0
pub const last_day = 2_932_896  // 31 December 9999

// The items up to a day, earliest first. Those of one day stay in the order that they're given.
pub spec fn by_day<T: Exact>(items: [T], day_of: fn(T) -> Int, until: Int) -> [T] {
  opaque

  decreases until - first_day + 1

  if until < first_day { return [] }
  by_day(items, day_of, until - 1) + items.filter(item => day_of(item) == until)
}

pub proof fn numbers_keep_order(a: Date, b: Date) {
  claim (a < b) == (a.day_number() < b.day_number())
}

// A stable sort by day gives `by_day`, since a list has only one such order.
pub proof fn sorting_is_by_day<T: Exact>(
  sorted: [T],
  items: [T],
  day_of: fn(T) -> Int,
  before: fn(T, T) -> Bool,
) {
  require every item in items { first_day <= day_of(item) <= last_day }
  require every a in items {
    every b in items { before(a, b) == (day_of(a) < day_of(b)) }
  }

  require sorted.sorted(before), keeps_ties(sorted, items, before)
  claim identical(sorted, by_day(items, day_of, last_day))

  if items.size == 0 {
    has_only_its_items(items, day_of, last_day)
    return
  }

  first = items[0]
  places = range_list(0, items.size)
  sources = by_day(places, i => day_of(nth(items, first, i)), last_day)
  ours = by_day(items, day_of, last_day)
  prove identical(places.map(i => nth(items, first, i)), items)
  follows_places(places, items, first, day_of, last_day)
  keeps_places_in_order(places, i => day_of(nth(items, first, i)), last_day)
  prove every place in 0..items.size { sources.count_of(place) == 1 } by {
    has_each_item(places, i => day_of(nth(items, first, i)), last_day, place)
  }

  prove is_permutation(sources, places)
  keeps_ties_by_indexes(ours, items, sources, before)
  stable_sorts_agree(sorted, ours, items, before)
}

spec fn nth<T: Exact>(items: [T], default: T, i: Int) -> T {
  if 0 <= i < items.size { items[i] } else { default }
}

proof fn has_each_item<T: Exact>(items: [T], day_of: fn(T) -> Int, until: Int, item: T) {
  decreases until - first_day + 1
  claim by_day(items, day_of, until).count_of(item)
    == if first_day <= day_of(item) <= until { items.count_of(item) } else { 0 }

  if until >= first_day { has_each_item(items, day_of, until - 1, item) }
}

proof fn has_only_its_items<T: Exact>(items: [T], day_of: fn(T) -> Int, until: Int) {
  decreases until - first_day + 1
  claim every found in by_day(items, day_of, until) {
    day_of(found) <= until and any item in items { identical(found, item) }
  }

  claim if items.size == 0 { by_day(items, day_of, until).size == 0 }

  if until >= first_day { has_only_its_items(items, day_of, until - 1) }
}

proof fn keeps_places_in_order(places: [Int], day_of: fn(Int) -> Int, until: Int) {
  require places.strictly_sorted((a, b) => a < b)
  decreases until - first_day + 1

  spec found = by_day(places, day_of, until)
  claim every j in 0..found.size {
    every i in 0..j {
      day_of(found[i]) < day_of(found[j])
        or (day_of(found[i]) == day_of(found[j]) and found[i] < found[j])
    }
  }

  if until >= first_day {
    keeps_places_in_order(places, day_of, until - 1)
    has_only_its_items(places, day_of, until - 1)
  }
}

proof fn follows_places<T: Exact>(
  places: [Int],
  items: [T],
  first: T,
  day_of: fn(T) -> Int,
  until: Int,
) {
  decreases until - first_day + 1
  claim identical(
    by_day(places.map(i => nth(items, first, i)), day_of, until),
    by_day(places, i => day_of(nth(items, first, i)), until).map(i => nth(items, first, i)),
  )

  if until >= first_day {
    follows_places(places, items, first, day_of, until - 1)
    one_day_follows_places(places, items, first, day_of, until)
  }
}

proof fn one_day_follows_places<T: Exact>(
  places: [Int],
  items: [T],
  first: T,
  day_of: fn(T) -> Int,
  day: Int,
) {
  claim identical(
    places.map(i => nth(items, first, i)).filter(item => day_of(item) == day),
    places.filter(i => day_of(nth(items, first, i)) == day).map(i => nth(items, first, i)),
  )
}
