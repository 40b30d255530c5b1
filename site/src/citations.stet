// How the screens name an amendment, and say what it did.
import ../../src/timeline { Citation }

pub fn short_name(citation: Citation) -> Text {
  match citation.reference {
    :published(number) => "No. {number}"
    :draft(_) => "Draft"
  }
}

pub fn address(citation: Citation) -> Href {
  match citation.reference {
    :published(number) => "/amendments/{number}"
    :draft(id) => "/drafts/{id}"
  }
}

pub view ShortLink(citation: Citation) {
  <a href={address(citation)} data-tip={citation.title}>{short_name(citation)}</a>
}

pub view FullLink(citation: Citation) {
  <a href={address(citation)}>"{short_name(citation)}, {citation.title}"</a>
}

// What an amendment, or a run of them, did to a section.
pub table verb(inserts: Bool, repeals: Bool) -> Literal {
  true  | true  => "Inserted and repealed"
  true  | false => "Inserted"
  false | true  => "Repealed"
  false | false => "Amended"
}
