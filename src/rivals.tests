import ../share/instructions { Instruction, inserting, repealing, replacing }
import ./timeline { numbered, original }

fn broken(draft: Amendment, other: Amendment) -> List<Text> {
  relations([original()], draft, [draft, other]).clashes.shown.map(fault => fault.step.source.title)
}

test "both drafts are told that the later would break" {
  early = numbered(2, "2027-04-01", [replacing("1", "10 m", "12 m")])
  late = numbered(3, "2027-07-01", [replacing("1", "10 m", "15 m")])
  expect broken(early, late) == ["No. 3"] and broken(late, early) == ["No. 3"]
}

test "drafts for one day clash if either order of publication would fail" {
  reword = numbered(2, "2027-04-01", [replacing("2", "No", "Few")])
  repeal = numbered(3, "2027-04-01", [repealing("2")])
  expect broken(reword, repeal) == ["No. 2"] and broken(repeal, reword) == ["No. 2"]
}

test "sharing a section isn't a clash, and nor is the other draft's own slip" {
  draft = numbered(2, "2027-04-01", [replacing("1", "10 m", "12 m")])
  other = numbered(3, "2027-07-01", [replacing("1", each("At most", "At best"), "Up to")])
  expect broken(draft, other).is_empty()
}

test "a draft waits for the one that inserts its section" {
  roofs = numbered(2, "2027-04-01", [inserting("3", "Roofs", "Green.")])
  flat = numbered(3, each("2027-04-01", "2027-07-01"), [replacing("3", "Green", "Flat")])
  expect relations([original()], flat, [roofs]) == Relations { waits_for: [roofs.citation] }
  expect relations([original()], roofs, [flat]) == Relations {}
}

// ## Against a plain model, which replays the whole book in every order

const changes: List<Instruction> = [
  replacing("1", "10 m", "12 m"),
  replacing("1", "12 m", "10 m"),
  replacing("1", ".", ", or 10 m."),
  repealing("1"),
  replacing("2", "No", "Few"),
  inserting("3", "Roofs", "Green."),
  replacing("3", "Green", "Flat"),
]

type Choice = Int where 0 <= it < 7
type Original = Int where 2 <= it <= 3
data Drawn { is_early: Bool, first: Choice, second: Choice?, corrects: Original? = none }

fn Drawn.amendment(self, number: Int) -> Amendment {
  var instructions: List<Instruction> = [changes[@first]]
  if @second is some(choice) { instructions.push(changes[choice]) }
  day = if @is_early { "2027-04-01" } else { "2027-07-01" }
  Amendment { ..numbered(number, day, instructions), corrects: @corrects }
}

fn failing(book: [Amendment], drafts: [Amendment]) -> List<Misfit> {
  left = book.filter(
    it => not drafts.any(draft => draft.corrects is some(n) and it.citation.title == "No. {n}")
  )
  misfits((left + drafts).flat_map(it => it.steps()))
}

fn names(found: [Misfit]) -> List<Text> { found.map(it => name_of(it.step)) }

fn name_of(step: Step) -> Text { "{step.source.title}/{step.position}" }

fn expect_the_model(book: [Amendment], draft: Amendment, other: Amendment) {
  found = relations(book, draft, [draft, other])
  if draft.corrects is not none and draft.corrects == other.corrects {
    expect found == Relations { same_original: [other.citation] }
      and has_clash(book, draft, [draft, other])
    return
  }

  (alone, other_alone) = (names(failing(book, [draft])), names(failing(book, [other])))
  (other_first, this_first) = (failing(book, [other, draft]), failing(book, [draft, other]))
  clashes = Set.of(names(other_first + this_first).filter(it => not (alone + other_alone).has(it)))
  expect Set.of(found.clashes.shown.map(fault => name_of(fault.step))).same_as(clashes)
  expect found.clashes.count == clashes.size and found.same_original.is_empty()
  expect has_clash(book, draft, [draft, other]) == (clashes.size > 0)
  expect found.clashes.shown.all(fault => fault.cause is not none)

  apply_together = other_first.is_empty() or this_first.is_empty()
  are_partners = apply_together and not alone.is_empty() and not other_alone.is_empty()
  expect found.partners.has(other.citation) == are_partners

  // The other draft's faults in sections that this one doesn't touch are its own affair.
  var touched = draft.numbers_named()
  if draft.corrects is some(number) { touched.append(book[number - 1].numbers_named()) }
  is_mended = not other_first.any(it => touched.has(it.step.instruction.section))
  expect found.waits_for.has(other.citation)
    == (is_mended and not alone.is_empty() and not are_partners)
}

// In a chain, No. 3 relies on No. 2.
fn drawn_book(day: Str, is_chain: Bool) -> List<Amendment> {
  if is_chain {
    return [
      original(),
      numbered(2, "2027-04-01", [changes[0], changes[5]]),
      numbered(3, "2027-09-01", [changes[1]]),
    ]
  }

  [
    original(),
    numbered(2, day, [replacing("1", "10 m", "10 m")]),
    numbered(3, day, [replacing("2", "signs", "signs")]),
  ]
}

test "comparing two drafts a section at a time misses nothing" (ours: Drawn, theirs: Drawn) {
  book = drawn_book(each("2027-03-01", "2027-09-01"), each(false, true))
  expect_the_model(book, ours.amendment(4), theirs.amendment(5))
}

// Drawn pairs are seldom partners.
test "every pair of single changes agrees with the model, whichever they correct" {
  book = drawn_book("2027-09-01", each(false, true))
  var drafts = List<Drawn>()
  originals: List<Original?> = [none, 2, 3]
  for first in 0..7 {
    for corrects in originals {
      for is_early in [true, false] {
        drafts.push(Drawn { is_early, first, second: none, corrects })
      }
    }
  }

  for ours in drafts {
    for theirs in drafts {
      expect_the_model(book, ours.amendment(4), theirs.amendment(5))
    }
  }
}
