// The limit on the amendments that stand. Every read replays them all, so this is what keeps each
// day's wording, and each comparison, within a request's memory and time.
import ../share/instructions { Change }
import ./timeline { Amendment }

pub const size_limit = 16_000_000

// However short an instruction is, it's read with its amendment's title and goes through a section.
pub const size_of_an_instruction = 500

// Sizes are in characters. New words count once for each occurrence, so no day's wording is larger
// than the amendments that make it.
fn size_of_words(change: Change) -> Int {
  match change {
    :insert(it) => it.heading.char_count() + it.text.char_count()
    :replace(it) => it.old_words.char_count() + it.occurrences * it.new_words.char_count()
    :repeal => 0
  }
}

pub fn size_of(amendment: Amendment) -> Int {
  amendment.instructions.sum(it => size_of_an_instruction + size_of_words(it.change))
}

// The limit is written out, so that a slip in the code's own would show.
pub spec fn is_within_limit(amendments: [Amendment]) -> Bool {
  amendments.sum(size_of) <= 16_000_000
}
