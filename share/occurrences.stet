// Finds an instruction's words in a text. They don't occur where they would begin or end inside a
// number or a Latin word, so "5 m" isn't in "15 m", "1.5 m" or "5 mm".
import ./matching_rule { is_inside, occurs_at, overlaps, rewritten, times_in }

// `between` is the text, split at each occurrence. Of two that overlap, it's split at the first.
pub data Found { between: List<Str>, has_overlap: Bool }

pub fn find(text: Str, words: Str) -> Found {
  from text
  require words.size > 0

  claim result.has_overlap == overlaps(text, words)
  claim result.has_overlap or result.between.size == times_in(text, words) + 1
  claim every new_words: Text {
    result.between.join(new_words) == rewritten(text, words, new_words, 0)
  }

  // `at` visits each place that has the same characters, and `end` follows the last occurrence.
  var between = List<Str>(), has_overlap = false, end = 0, gap = 0
  var at = text.find_bytes(words) else text.size
  while at < text.size {
    invariant at == text.size
      or (appears_at(text, words, at) and (gap == 0 or is_gap_before(text, words, at, gap)))
    invariant 0 <= end <= text.size and text.is_boundary(end)
    invariant every place in end..at { not occurs_at(text, words, place) }
    invariant end == 0 or (end - words.size < at and occurs_at(text, words, end - words.size))
    invariant if has_overlap { overlaps(text, words) } else { are_apart(text, words, at, end) }
    invariant has_overlap or between.size == times_before(text, words, at)
    invariant every new_words: Text {
      rewritten(text, words, new_words, 0)
        == each_followed_by(between, new_words) + rewritten(text, words, new_words, end)
    }

    proof utf8_match(text, words, at)
    if not is_joined(text, at) and not is_joined(text, at + words.size) {
      if at < end {
        has_overlap = true
      } else {
        proof kept_as_it_is(text, words, end, at)
        between.push(text[end..at])
        end = at + words.size
      }
    }

    gap = gap_after(text, words, at, gap)
    proof counted_once(text, words, at, at + gap)
    at += gap
  }

  proof kept_as_it_is(text, words, end, text.size)
  between.push(text[end..])
  Found { between, has_overlap }
}

// Returns how far it is from `at` to the next place with these characters, or else to the end.
fn gap_after(text: [u8], words: [u8], at: Int, last_gap: Int) -> Int {
  proved require words.size > 0 and appears_at(text, words, at)
  proved require last_gap == 0 or is_gap_before(text, words, at, last_gap)
  claim is_gap_before(text, words, at + result, result)
  claim at + result == text.size or appears_at(text, words, at + result)

  // While the text repeats itself, so does the gap. Searching afresh would read all the words at
  // each place, and 5,000 noughts are at 5,001 places in 10,000.
  end = at + words.size
  if 0 < last_gap <= words.size and text[end..].starts_with(text[end - last_gap..end]) {
    prove every shift in 1..=last_gap {
      appears_at(text, words, at + shift) == appears_at(text, words, at - last_gap + shift)
    } by {
      repeats(text, words, at, last_gap, shift)
    }

    return last_gap
  }

  1 + (text[at + 1..].find_bytes(words) else return text.size - at)
}

// ## Numbers and Latin words

type Kind = figure | separator | letter | other

fn kind_of(char: Char) -> Kind {
  match char {
    '0'..='9' | '０'..='９' => :figure
    '〇' | '一' | '二' | '三' | '四' | '五' | '六' | '七' | '八' | '九' => :figure
    '十' | '百' | '千' | '万' => :figure
    '.' | ',' | '．' | '，' | '・' => :separator
    'A'..='Z' | 'a'..='z' | 'Ａ'..='Ｚ' | 'ａ'..='ｚ' | '²' | '³' => :letter
    else => :other
  }
}

// Whether a cut at this place would go through a number or a Latin word.
fn is_joined(text: Str, at: Int) -> Bool {
  require text.is_boundary(at)
  claim result == is_inside(text, at)

  proof utf8_chars_cut(text, at)
  var before = text[..at], after = text[at..]
  match pop_first(edit after) {
    :other => false
    :letter => pop_last(edit before) is :letter
    :separator => pop_last(edit before) is :figure and pop_first(edit after) is :figure
    :figure => match pop_last(edit before) {
      :figure => true
      :separator => pop_last(edit before) is :figure
      else => false
    }
  }
}

fn pop_first(edit text: Str) -> Kind {
  spec chars = utf8_chars(old text)
  claim result == kind_at(chars, 0)
  claim utf8_chars(text) == chars[min(1, chars.size)..]

  kind_of(text.next_char() else return :other)
}

fn pop_last(edit text: Str) -> Kind {
  spec chars = utf8_chars(old text)
  claim result == kind_at(chars, chars.size - 1)
  claim utf8_chars(text) == chars[..max(0, chars.size - 1)]

  last = text.next_back() else return :other
  proof utf8_chars_cut(old text, text.size)
  kind_of(last)
}

// ## Only for the proofs

spec fn kind_at(chars: [Int], index: Int) -> Kind {
  char = chars.get(index) else return :other
  if matching_rule.is_figure(char) { return :figure }
  if matching_rule.is_separator(char) { return :separator }
  if matching_rule.is_letter(char) { :letter } else { :other }
}

// Whether the last place before `at` with these characters is `gap` earlier.
spec fn is_gap_before(text: [u8], words: [u8], at: Int, gap: Int) -> Bool {
  gap > 0
    and appears_at(text, words, at - gap)
    and every place in at - gap + 1..at { not appears_at(text, words, place) }
}

// Whether the occurrences that begin before `at` are clear of each other, and are over by `end`.
spec fn are_apart(text: [u8], words: [u8], at: Int, end: Int) -> Bool {
  every first in 0..at {
    if occurs_at(text, words, first) {
      first + words.size <= end and every second in first + 1..min(at, first + words.size) {
        not occurs_at(text, words, second)
      }
    }
  }
}

spec fn times_before(text: [u8], words: [u8], at: Int) -> Int {
  range_list(0, at).count(place => occurs_at(text, words, place))
}

spec fn each_followed_by(pieces: [Str], words: Str) -> [u8] {
  if pieces.is_empty() { [] } else { pieces.join(words) + words }
}

proof fn counted_once(text: [u8], words: [u8], at: Int, next: Int) {
  require 0 <= at < next, every place in at + 1..next { not appears_at(text, words, place) }
  decreases next - at
  claim times_before(text, words, next)
    == times_before(text, words, at) + if occurs_at(text, words, at) { 1 } else { 0 }

  if at + 1 < next { counted_once(text, words, at, next - 1) }
}

proof fn kept_as_it_is(text: [u8], words: [u8], start: Int, end: Int) {
  require 0 <= start <= end <= text.size, every at in start..end { not occurs_at(text, words, at) }
  decreases end - start
  claim every new_words: Text {
    rewritten(text, words, new_words, start)
      == text[start..end] + rewritten(text, words, new_words, end)
  }

  if start < end { kept_as_it_is(text, words, start + 1, end) }
}

proof fn repeats(text: [u8], words: [u8], at: Int, gap: Int, shift: Int) {
  require 0 < shift <= gap <= words.size
  require appears_at(text, words, at), appears_at(text, words, at - gap)
  require text[at + words.size..].starts_with(text[at + words.size - gap..at + words.size])
  claim appears_at(text, words, at + shift) == appears_at(text, words, at - gap + shift)

  prove every place in at..at + words.size + gap { text[place] == text[place - gap] }
}
