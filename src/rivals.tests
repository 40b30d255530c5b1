import ../share/instructions { Instruction, inserting, repealing, replacing }
import ./timeline { numbered, original }

fn broken(draft: Amendment, other: Amendment) -> List<Text> {
  relations([original()], draft, [draft, other]).clashes.shown.map(fault => fault.step.source.title)
}

test "both drafts are told that the later would break" {
  early = numbered(2, "2027-04-01", [replacing("1", "10 m", "12 m")])
  late = numbered(3, "2027-07-01", [replacing("1", "10 m", "15 m")])
  expect broken(early, late) == ["No. 3"] and broken(late, early) == ["No. 3"]
}

test "drafts for one day clash if either order of publication would fail" {
  reword = numbered(2, "2027-04-01", [replacing("2", "No", "Few")])
  repeal = numbered(3, "2027-04-01", [repealing("2")])
  expect broken(reword, repeal) == ["No. 2"] and broken(repeal, reword) == ["No. 2"]
}

test "sharing a section isn't a clash, and nor is the other draft's own slip" {
  draft = numbered(2, "2027-04-01", [replacing("1", "10 m", "12 m")])
  other = numbered(3, "2027-07-01", [replacing("1", each("At most", "At best"), "Up to")])
  expect broken(draft, other).is_empty()
}

test "a draft waits for the one that inserts its section" {
  roofs = numbered(2, "2027-04-01", [inserting("3", "Roofs", "Green.")])
  flat = numbered(3, each("2027-04-01", "2027-07-01"), [replacing("3", "Green", "Flat")])
  expect relations([original()], flat, [roofs]) == Relations { waits_for: [roofs.citation] }
  expect relations([original()], roofs, [flat]) == Relations {}
}

// ## Against a plain model, which replays the whole book in every order

const changes: List<Instruction> = [
  replacing("1", "10 m", "12 m"),
  replacing("1", "12 m", "10 m"),
  replacing("1", ".", ", or 10 m."),
  repealing("1"),
  replacing("2", "No", "Few"),
  inserting("3", "Roofs", "Green."),
  replacing("3", "Green", "Flat"),
]

type Choice = Int where 0 <= it < 7
data Drawn { is_early: Bool, first: Choice, second: Choice? }

fn Drawn.amendment(self, number: Int) -> Amendment {
  var instructions: List<Instruction> = [changes[@first]]
  if @second is some(choice) { instructions.push(changes[choice]) }
  numbered(number, if @is_early { "2027-04-01" } else { "2027-07-01" }, instructions)
}

fn failing(amendments: List<Amendment>) -> List<Text> {
  misfits(amendments.flat_map(it => it.steps())).map(it => name_of(it.step))
}

fn name_of(step: Step) -> Text { "{step.source.title}/{step.position}" }

test "comparing two drafts a section at a time misses nothing" (ours: Drawn, theirs: Drawn) {
  book: List<Amendment> = [
    original(),
    numbered(2, each("2027-03-01", "2027-09-01"), [replacing("1", "10 m", "10 m")]),
  ]
  (draft, other) = (ours.amendment(3), theirs.amendment(4))
  (alone, other_alone) = (failing(book + [draft]), failing(book + [other]))
  (other_first, this_first) = (failing(book + [other, draft]), failing(book + [draft, other]))
  clashes = Set.of((other_first + this_first).filter(it => not (alone + other_alone).has(it)))

  found = relations(book, draft, [draft, other])
  expect Set.of(found.clashes.shown.map(fault => name_of(fault.step))).same_as(clashes)
  expect found.clashes.count == clashes.size

  // The other draft's faults in sections that this one doesn't name are its own affair.
  shared = other.instructions.filter(it => draft.sections().has(it.section))
  is_mended = failing(book + [Amendment { ..other, instructions: shared }, draft]).is_empty()
  expect found.waits_for.has(other.citation) == (is_mended and not alone.is_empty())
}
