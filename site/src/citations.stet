// How the screens name an amendment.
import ../../src/timeline { Citation }

pub fn short_name(citation: Citation) -> Text {
  match citation.reference {
    :published(number) => "No. {number}"
    :draft(_) => "Draft"
  }
}

pub fn address(citation: Citation) -> Href {
  match citation.reference {
    :published(number) => "/amendments/{number}"
    :draft(id) => "/drafts/{id}"
  }
}

pub view ShortLink(citation: Citation) {
  <a href={address(citation)} data-tip={citation.title}>{short_name(citation)}</a>
}

pub view FullLink(citation: Citation) {
  <a href={address(citation)}>"{short_name(citation)}, {citation.title}"</a>
}
