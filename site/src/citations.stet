// How the screens name an amendment.
import ../../src/timeline { Citation }

pub fn short_name(citation: Citation) -> Text {
  match citation.reference {
    :published(number) => "No. {number}"
    :draft(_) => "Draft"
  }
}
