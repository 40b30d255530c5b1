// What's published applies, so if a decision breaks some of it, the decision is to blame. These
// try that on drawn histories of one section, whose words come and go and come back.
import ../share/dates { date }
import ../share/instructions { Instruction, Occurrences, inserting, repealing, replacing }
import ./conflicts { Fault, Suspect, explained }
import ./proposals { steps_if_postponed, steps_if_published }
import ./replay { misfits }
import ./rivals
import ./timeline { Amendment, Step, numbered }

const changes: List<Instruction> = [
  replacing("1", "a", "b"),
  replacing("1", "b", "a"),
  replacing("1", "a", "c", times: 2),
  replacing("1", "c", "a", times: 2),
  replacing("1", ".", "a."),
  replacing("1", "a.", "."),
  repealing("1"),
]

type Month = Int where 1 <= it <= 6
type Choice = Int where 0 <= it < 7
data Drawn { month: Month, first: Choice, second: Choice? }
type History = List<Drawn> where it.size <= 16

fn Drawn.amendment(self, number: Int) -> Amendment {
  var instructions: List<Instruction> = [changes[@first]]
  if @second is some(choice) { instructions.push(changes[choice]) }
  numbered(number, "2027-0{@month}-01", instructions)
}

// Publishes each of these that can be.
fn book(history: History) -> List<Amendment> {
  var standing: List<Amendment> = [numbered(1, "2020-04-01", [inserting("1", "Letters", "a .")])]
  for drawn in history {
    amendment = drawn.amendment(standing.size + 1)
    if timeline.all_apply(standing + [amendment]) { standing.push(amendment) }
  }

  standing
}

// A draft of each single change, in each month.
fn every_draft(number: Int) -> List<Amendment> {
  var drafts = List<Amendment>()
  for month in 1..=6 {
    for first in 0..7 {
      drafts.push(Drawn { month, first, second: none }.amendment(number))
    }
  }

  drafts
}

fn faults_of(steps: List<Step>, suspect: Suspect) -> List<Fault> {
  explained(misfits(steps), steps, [suspect])
}

fn is_in(step: Step, amendment: Amendment) -> Bool {
  step.source.reference == amendment.citation.reference
}

fn is_undermined_by(fault: Fault, amendment: Amendment) -> Bool {
  fault.cause is some(:undermined_by(step)) and is_in(step, amendment)
}

test "whatever a draft would break is blamed on that draft" (history: History, drawn: Drawn) {
  standing = book(history)
  for draft in every_draft(98) + [drawn.amendment(98)] {
    suspect = Suspect.of_draft(standing, draft)
    for fault in faults_of(steps_if_published(standing, [draft]), suspect) {
      expect is_in(fault.step, draft) or is_undermined_by(fault, draft)
    }
  }
}

test "whatever a postponement would break is blamed on it" (history: History) {
  standing = book(history)
  for moved in standing {
    for month in 1..=7 {
      to = date("2027-0{month}-01")
      if to <= moved.citation.starts_on { continue }
      steps = steps_if_postponed(standing, moved, to)
      faults = faults_of(steps, Suspect.of_published(moved.citation))
      for fault in faults.filter(it => not is_in(it.step, moved)) {
        expect match fault.cause {
          some(:undermined_by(step) | :comes_before(step)) => is_in(step, moved)
          some(:withdrawn_by(_)) => false

          // If the postponed amendment itself no longer applies, its own fault says why.
          none => faults.any(it => is_in(it.step, moved))
        }
      }
    }
  }
}

test "a clash between two drafts is blamed on one of them" (history: History, drawn: Drawn) {
  (standing, draft) = (book(history), drawn.amendment(98))
  for other in every_draft(99) {
    for fault in rivals.relations(standing, draft, [other]).clashes.shown {
      expect [draft, other].any(it => not is_in(fault.step, it) and is_undermined_by(fault, it))
    }
  }
}
