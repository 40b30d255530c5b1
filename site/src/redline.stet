// A section with its removed words struck out, and its new ones underlined.
import extra/diff_view
import extra/prose_diff { Paragraph, Span }
import ../../share/rulebook { Section }

pub view Redline(before: Section?, after: Section?) {
  <div class="redline">
    <diff_view.Prose before={paragraphs(before)} after={paragraphs(after)} whole_text={true}/>
  </div>
}

fn paragraphs(found: Section?) -> List<Paragraph> {
  section = found else return []
  if section.is_repealed { return [] }
  [Paragraph { kind: :heading(4), spans: [Span { text: section.heading }] }]
    + prose_diff.from_text(section.text)
}

pub fn verb(before: Section?, after: Section) -> Literal {
  if after.is_repealed {
    return if before is none { "Inserted and repealed" } else { "Repealed" }
  }

  if before is none { "Inserted" } else { "Amended" }
}
