// What the question before publishing says of a correction's original, and sends back about it.
import time { Date }
import ../../share/dates { written }
import ../../src/amendments { Schedule }
import ../../src/timeline { Citation }
import ./citations { short_name }

// A sentence to add to the question, which is empty unless the two dates differ.
pub fn note_on_dates(title: Str, starts_on: Date, corrects: Citation?) -> Text {
  original = corrects else return ""
  if original.starts_on == starts_on { return "" }
  " {short_name(original)} is dated {written(original.starts_on)}, but its correction “{title}” starts on {written(starts_on)}."
}

// Call this before asking, since the question's words don't follow a postponement as a screen does.
pub fn dates_shown(originals: [Citation?]) -> List<Schedule> {
  originals.filter_map(found => {
    original = try found
    :published(number) = original.reference else panic("only what's published is corrected")
    some(Schedule { number, starts_on: original.starts_on })
  })
}
