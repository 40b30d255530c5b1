// Finds what a reader has typed in the wording, whatever its case, its accents or its choice of
// look-alike characters. Instructions don't use this, since they match character for character.
import text_search { Span }
import unicode

// A text has some words just when its folded form has theirs.
pub fn fold(text: Str) -> Text { text_search.fold(usual_form(text)) }

pub fn contains(text: Str, typed: Str) -> Bool { fold(text).contains(fold(typed)) }

// The spans are in order and don't overlap. A character that stands for several, as ㎡ does, is in
// one wholly or not at all.
pub fn find_all(text: Str, typed: Str) -> List<Span> {
  if typed.is_empty() { return [] }
  usual = usual_form(text)
  found = text_search.find_all(usual, usual_form(typed))
  if usual == text { return found }

  var spans = List<Span>(), place = Place {}
  for span in found {
    var start = place.in_text
    while place.in_usual < span.end {
      if place.in_usual <= span.start { start = place.in_text }
      place = place.next(text, usual)
    }

    if start < place.in_text { spans.push(Span { start, end: place.in_text }) }
  }

  spans
}

// The selectors go first, since one would keep a voicing mark apart from its kana.
fn usual_form(text: Str) -> Text {
  unicode.nfkc(unicode.split_where(text, is_variation_selector).list().join(""))
}

fn is_variation_selector(char: Char) -> Bool {
  char is '\u{180B}'..='\u{180D}' | '\u{180F}' | '\u{FE00}'..='\u{FE0F}' | '\u{E0100}'..='\u{E01EF}'
}

// One place, as an offset in a text and in its usual form.
data Place { in_text: Size = 0, in_usual: Size = 0 }

// Passes one character with its marks, or several if they become one, as Hangul's letters can.
fn Place.next(self, text: Str, usual: Str) -> Place {
  (rest, usual_rest) = (text[@in_text..], usual[@in_usual..])
  var size = 0
  for grapheme in unicode.graphemes(rest) {
    size += grapheme.size
    if usual_rest.starts_with(rest[..size]) {
      return Place { in_text: @in_text + size, in_usual: @in_usual + size }
    }

    changed = usual_form(rest[..size])
    if usual_rest.starts_with(changed) {
      return Place { in_text: @in_text + size, in_usual: @in_usual + changed.size }
    }
  }

  panic("all the rest of a text becomes all the rest of its usual form")
}
