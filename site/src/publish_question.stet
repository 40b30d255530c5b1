// The question before publishing, whether of one draft or of several.
import time { Date }
import widgets/dialog
import ../../share/dates { written }
import ../../src/amendments { Schedule }
import ../../src/timeline { Citation }
import ./citations { short_name }

// A draft as the officer sees it, with the amendment that it corrects.
pub data Candidate { title: Text, starts_on: Date, original: Citation? }

// Returns the originals' dates as the question had them, for the server to check, or none if the
// officer declines. A sentence follows `warning` for each correction whose date isn't its
// original's.
pub fn ask_to_publish(
  question: Text,
  warning: Text,
  accept: Text,
  drafts: List<Candidate>,
) -> List<Schedule>? {
  // This comes before asking, since the question's words don't follow a postponement as a screen
  // does.
  shown = drafts.filter_map(draft => draft.original.map(schedule_of))
  sentences = [warning] + drafts.filter_map(note_on_dates)
  if not await dialog.confirm(question, detail: sentences.join(" "), accept: accept) { return none }
  shown
}

fn note_on_dates(draft: Candidate) -> Text? {
  original = try draft.original
  if original.starts_on == draft.starts_on { return none }
  "{short_name(original)} is dated {written(original.starts_on)}, but its correction “{draft.title}” starts on {written(draft.starts_on)}."
}

fn schedule_of(original: Citation) -> Schedule {
  :published(number) = original.reference else panic("only what's published is corrected")
  Schedule { number, starts_on: original.starts_on }
}
