import ../share/instructions { inserting, repealing, replacing }
import ./proposals { steps_if_published }
import ./replay { misfits }
import ./timeline { numbered, original }

// Gives a line for each fault that these would have after the original rules. The last is proposed.
fn blamed(amendments: List<Amendment>) -> List<Text> {
  steps = original().steps() + amendments.flat_map(amendment => amendment.steps())
  suspect = Suspect.of_draft([original()], amendments[amendments.size - 1])
  explained(misfits(steps), steps, [suspect]).map(fault => {
    blame: Text = match fault.cause {
      some(:undermined_by(step)) => "undermined by {step.source.title}"
      some(:comes_before(step)) => "comes before {step.source.title}"
      some(:withdrawn_by(correction)) => "withdrawn by {correction.title}"
      none => "is just wrong"
    }

    "{fault.step.source.title}/{fault.step.position} {blame}"
  })
}

test "an earlier amendment is blamed for taking away a later one's words, and a bystander isn't" {
  expect blamed([
    numbered(2, "2027-07-01", [repealing("2"), replacing("1", "10 m", "15 m")]),
    numbered(3, "2027-05-01", [replacing("1", "At most", "Up to")]),
    numbered(4, "2027-04-01", [replacing("1", "10 m", "12 m")]),
  ]) == ["No. 2/2 undermined by No. 4"]
}

test "adding an occurrence undermines a later amendment too" {
  expect blamed([
    numbered(2, "2027-07-01", [replacing("1", "10 m", "15 m")]),
    numbered(3, "2027-04-01", [replacing("1", ".", ", and 10 m wide.")]),
  ]) == ["No. 2/1 undermined by No. 3"]
}

test "the repeal is blamed for a change to a repealed section, and for a reused number" {
  expect blamed([
    numbered(2, "2027-04-01", [repealing("2")]),
    numbered(3, "2027-07-01", [replacing("2", "No", "Few"), inserting("2", "Roofs", "Green.")]),
  ]) == ["No. 3/1 undermined by No. 2", "No. 3/2 undermined by No. 2"]
}

test "an amendment that starts too early is told what it needs, and a slip is nobody else's" {
  expect blamed([
    numbered(2, "2027-07-01", [inserting("3", "Roofs", "Green.")]),
    numbered(3, "2027-04-01", [replacing("3", "Green", "Flat"), replacing("1", "11 m", "9 m")]),
  ]) == ["No. 3/1 comes before No. 2", "No. 3/2 is just wrong"]
}

test "the instruction that took the words is blamed, and not a later one that has them in a number" {
  published = numbered(2, "2027-07-01", [replacing("1", "10 m", "15 m")])
  draft = numbered(3, "2027-04-01", [
    replacing("1", "10 m", "12 m"),
    replacing("1", ".", ", or 110 m for a tower."),
  ])

  standing = [original(), published]
  steps = steps_if_published(standing, [draft])
  expect explained(misfits(steps), steps, [Suspect.of_draft(standing, draft)])
      .map(fault => fault.cause)
    == [some(:undermined_by(draft.steps()[0]))]
}
