import ../share/instructions { inserting, repealing, replacing }
import ./timeline { numbered, original }

fn broken(draft: Amendment, other: Amendment) -> List<Text> {
  relations([original()], draft, [draft, other]).clashes.map(fault => fault.step.source.title)
}

test "both drafts are told that the later would break" {
  early = numbered(2, "2027-04-01", [replacing("1", "10 m", "12 m")])
  late = numbered(3, "2027-07-01", [replacing("1", "10 m", "15 m")])
  expect broken(early, late) == ["No. 3"] and broken(late, early) == ["No. 3"]
}

test "drafts for one day clash if either order of publication would fail" {
  reword = numbered(2, "2027-04-01", [replacing("2", "No", "Few")])
  repeal = numbered(3, "2027-04-01", [repealing("2")])
  expect broken(reword, repeal) == ["No. 2"] and broken(repeal, reword) == ["No. 2"]
}

test "sharing a section isn't a clash, and nor is the other draft's own slip" {
  draft = numbered(2, "2027-04-01", [replacing("1", "10 m", "12 m")])
  other = numbered(3, "2027-07-01", [replacing("1", each("At most", "At best"), "Up to")])
  expect broken(draft, other).is_empty()
}

test "a draft waits for the one that inserts its section" {
  roofs = numbered(2, "2027-04-01", [inserting("3", "Roofs", "Green.")])
  flat = numbered(3, each("2027-04-01", "2027-07-01"), [replacing("3", "Green", "Flat")])
  expect relations([original()], flat, [roofs]) == Relations { waits_for: [roofs.citation] }
  expect relations([original()], roofs, [flat]) == Relations {}
}
