// The size of the amendments that stand. Every read replays them all, so it's the limit on this
// that keeps each day's wording, and each comparison, within a request's memory and time.
import ../share/instructions { Instruction }
import ./meaning { with_drafts }
import ./proofs/decisions { differ_only_in_name }
import ./timeline { Amendment }

// However short an instruction is, it's read with its amendment's title and goes through a section.
const least_size = 500

// This is in characters. New words count once for each occurrence, so no day's wording is larger
// than the instructions that make it.
fn size_of(instruction: Instruction) -> Int {
  least_size + match instruction.change {
    :insert(it) => it.heading.char_count() + it.text.char_count()
    :replace(it) => it.old_words.char_count() + it.occurrences * it.new_words.char_count()
    :repeal => 0
  }
}

spec fn total_size(amendments: [Amendment]) -> Int {
  amendments.sum(amendment => amendment.instructions.sum(size_of))
}

// The limit is written out, so that a slip in the code's own would show.
pub spec fn is_within_limit(amendments: [Amendment]) -> Bool {
  total_size(amendments) <= 16_000_000
}

// What would stand if these drafts were published, which leaves out whatever they correct.
pub fn size_after(standing: [Amendment], drafts: [Amendment]) -> Int {
  claim result == total_size(with_drafts(standing, drafts))

  withdrawn = timeline.originals_of(drafts)
  kept = standing.sum(it => if it.citation.is_among(withdrawn) {
    0
  } else {
    it.instructions.sum(size_of)
  })

  kept + drafts.sum(it => it.instructions.sum(size_of))
}

pub proof fn names_make_no_difference(standing: [Amendment], a: [Amendment], b: [Amendment]) {
  require differ_only_in_name(a, b)
  claim total_size(standing + a) == total_size(standing + b)
}
