// Finds what a reader has typed in the wording. Instructions don't use this, since they match
// character for character.
import text_search { Span }

pub fn fold(text: Str) -> Text { text_search.fold(text) }

pub fn contains(text: Str, typed: Str) -> Bool { text_search.contains(text, typed) }

pub fn find_all(text: Str, typed: Str) -> List<Span> { text_search.find_all(text, typed) }
