// What it means for an instruction's words to occur, written for claims and never run. A character
// here is a code point, and a place in a text is an offset in bytes.

spec fn is_among(char: Int, first: Char, last: Char) -> Bool { Int(first) <= char <= Int(last) }

pub spec fn is_figure(char: Int) -> Bool {
  kanji = ['〇', '一', '二', '三', '四', '五', '六', '七', '八', '九', '十', '百', '千', '万']
  is_among(char, '0', '9') or is_among(char, '０', '９') or kanji.any(it => Int(it) == char)
}

pub spec fn is_separator(char: Int) -> Bool {
  ['・', '．', '，', '.', ','].any(it => Int(it) == char)
}

pub spec fn is_letter(char: Int) -> Bool {
  is_among(char, 'A', 'Z')
    or is_among(char, 'a', 'z')
    or is_among(char, 'Ａ', 'Ｚ')
    or is_among(char, 'ａ', 'ｚ')
    or is_among(char, '²', '³')
}

spec fn is_in_number(chars: [Int], index: Int) -> Bool {
  char = chars.get(index) else return false
  is_between_figures =
    0 < index < chars.size - 1 and is_figure(chars[index - 1]) and is_figure(chars[index + 1])
  is_figure(char) or (is_separator(char) and is_between_figures)
}

spec fn is_in_word(chars: [Int], index: Int) -> Bool {
  chars.get(index) is some(char) and is_letter(char)
}

// Whether the characters on both sides of this place are in one number or one Latin word.
pub spec fn is_inside(text: [u8], at: Int) -> Bool {
  opaque

  require 0 <= at <= text.size

  (chars, next) = (utf8_chars(text), utf8_chars(text[..at]).size)
  (is_in_number(chars, next - 1) and is_in_number(chars, next))
    or (is_in_word(chars, next - 1) and is_in_word(chars, next))
}

pub spec fn occurs_at(text: [u8], words: [u8], at: Int) -> Bool {
  words.size > 0
    and appears_at(text, words, at)
    and not is_inside(text, at)
    and not is_inside(text, at + words.size)
}

pub spec fn times_in(text: [u8], words: [u8]) -> Int {
  range_list(0, text.size).count(at => occurs_at(text, words, at))
}

// Whether two occurrences of these words share some of the text.
pub spec fn overlaps(text: [u8], words: [u8]) -> Bool {
  any first in 0..text.size {
    occurs_at(text, words, first)
      and any second in first + 1..first + words.size { occurs_at(text, words, second) }
  }
}

// The text from `at` on, with the new words in place of each occurrence of the old.
pub spec fn rewritten(text: [u8], old_words: [u8], new_words: [u8], at: Int) -> [u8] {
  require 0 <= at
  decreases text.size - at

  if at >= text.size { return [] }
  if occurs_at(text, old_words, at) {
    new_words + rewritten(text, old_words, new_words, at + old_words.size)
  } else {
    [text[at]] + rewritten(text, old_words, new_words, at + 1)
  }
}

// ## The harm

// Whether this stretch of a text, read by itself, is a number or a Latin word.
spec fn is_number_or_word(text: Str, start: Int, end: Int) -> Bool {
  if not (start < end and text.is_boundary(start) and text.is_boundary(end)) { return false }
  chars = utf8_chars(text[start..end])
  chars.all(is_letter) or every index in 0..chars.size { is_in_number(chars, index) }
}

// A replacement changes only occurrences, and each takes all of a number or a word, or none of it.
pub proof fn takes_all_or_none(text: Str, start: Int, end: Int, words: Str, at: Int) {
  require is_number_or_word(text, start, end), occurs_at(text, words, at)
  claim (at <= start and end <= at + words.size) or at + words.size <= start or end <= at

  utf8_match(text, words, at)
  if start < at < end { joined_throughout(text, start, end, at) }
  if start < at + words.size < end { joined_throughout(text, start, end, at + words.size) }
}

proof fn joined_throughout(text: Str, start: Int, end: Int, at: Int) {
  require is_number_or_word(text, start, end), start < at < end, text.is_boundary(at)
  claim is_inside(text, at)

  utf8_chars_cut(text, end)
  utf8_chars_cut(text[..end], start)
  utf8_chars_cut(text, at)
  utf8_chars_cut(text[..at], start)
  utf8_chars_cut(text[start..end], at - start)
  (run, next) = (utf8_chars(text[start..end]), utf8_chars(text[start..at]).size)
  prove 0 < next < run.size
  prove (is_in_number(run, next - 1) and is_in_number(run, next))
    or (is_in_word(run, next - 1) and is_in_word(run, next))
}
