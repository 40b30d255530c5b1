// Sections are never renumbered. One that goes between 12 and 13 takes the branch number 12-2.

// A number has just one spelling, so nobody can reuse 7 by writing 07.
pub type SectionNumber = Text where is_section_number(it), "Enter a number such as 12 or 12-2."

pub fn is_section_number(text: Str) -> Bool {
  parts = text.split_text("-")
  parts.size <= 4 and parts.all(part => is_plain_number(part))
}

fn is_plain_number(text: Str) -> Bool {
  1 <= text.size <= 4 and text[0] != '0' and text.bytes.all(byte => byte.is_digit())
}

// Sorting by this gives 2, 2-2, 2-10, 3, 10.
pub fn place_in_book(number: Str) -> List<Int> {
  number.split_text("-").filter_map(part => part.to_int())
}
