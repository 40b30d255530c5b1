import unicode

fn marked(text: Str, typed: Str) -> List<Text> {
  find_all(text, typed).map(span => Text(text[span.start..span.end]))
}

// ## Any spelling finds any other

// What a reader takes for one thing. None of these is a part of another.
type Sign = tall | vine | ka | ga | pa | hangul | letter | two | meters | stop

table spellings(sign: Sign) -> List<Text> {
  :tall   => ["高", "\u{2FBC}", "高\u{FE00}", "\u{2FBC}\u{E01EF}"]
  :vine   => ["葛", "葛\u{E0100}", "葛\u{E0101}", "葛\u{180B}"]
  :ka     => ["カ", "ｶ", "㋕"]
  :ga     => ["ガ", "カ\u{3099}", "ｶﾞ", "カﾞ", "㋕\u{3099}", "カ\u{FE0F}\u{3099}"]
  :pa     => ["パ", "ハ\u{309A}", "ﾊﾟ"]
  :hangul => ["가", "\u{1100}\u{1161}", "\u{3131}\u{314F}"]
  :letter => ["e", "E", "É", "e\u{301}", "ｅ", "ⓔ", "𝐄\u{323}\u{302}", "e\u{302}\u{323}"]
  :two    => ["2", "２", "²", "②"]
  :meters => ["km", "㎞", "ＫＭ"]
  :stop   => ["。", "｡"]
}

data Written { sign: Sign, spelling: u8 }

fn spelled(words: [Written]) -> Text {
  words.map(it => Text(spellings(it.sign)[it.spelling % spellings(it.sign).size])).join("")
}

// This goes by the signs alone, and knows nothing of Unicode.
fn expect_found_by_sign(text: [Written], typed: [Written]) {
  var expected = List<Span>(), at = 0
  while at + typed.size <= text.size {
    end = at + typed.size
    if text[at..end].map(it => it.sign) == typed.map(it => it.sign) {
      expected.push(Span { start: spelled(text[..at]).size, end: spelled(text[..end]).size })
      at = end
    } else {
      at += 1
    }
  }

  expect find_all(spelled(text), spelled(typed)) == expected
  expect contains(spelled(text), spelled(typed)) != expected.is_empty()
}

test "words are found and marked just where they're read, however either side is spelled" (
  before: List<Written>,
  first: (Written, u8),
  more: List<(Written, u8)>,
  after: List<Written>,
) {
  words = [first] + more[..min(2, more.size)]
  typed = words.map(((it, spelling)) => Written { ..it, spelling })
  expect_found_by_sign(before + after, typed)
  expect_found_by_sign(before + words.map(((it, _)) => it) + after, typed)
}

test "every character is found by its NFKC form, and finds that" {
  set_time_limit(2m)
  for code in u32(0x80)..0x30000 {
    text: Text = "<x{Char.of(code) else continue}x>"
    usual = unicode.nfkc(text)
    if usual == text { continue }
    expect marked("ｱ{text}ｲ", usual) == [text] and marked("ｱ{usual}ｲ", text) == [usual]
  }
}

// ## Odd cases

test "a character that stands for several is marked whole, and once" {
  expect marked("㍿と㍿", "会社") == ["㍿", "㍿"]
  expect marked("oﬀer", "f") == ["ﬀ"] and marked("10 ㎡ each", "2 e") == ["㎡ e"]
}

test "a variation selector alone is an empty search" {
  expect contains("高さ", "\u{E0100}") and marked("葛\u{E0100}", "\u{E0100}").is_empty()
}

test "the marks in any text are in order, and are there just when it has the words" (
  text: Text,
  from: u8,
  size: u8,
) {
  chars = text.chars.list()
  typed = chars[min(from % 8, chars.size)..min(from % 8 + size % 4, chars.size)]
    .map(char => Text("{char}"))
    .join("")
  spans = find_all(text, typed)
  expect spans.is_empty() == (fold(typed).is_empty() or not contains(text, typed))
  for at, span in spans {
    expect (spans.get(at - 1)?.end else 0) <= span.start < span.end
    expect contains(text[span.start..span.end], typed)
  }
}
