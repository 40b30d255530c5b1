// A section with its removed words struck out, and its new ones underlined.
import extra/diff_view
import extra/prose_diff { Paragraph, Span }
import ../../share/rulebook { Section }

// A section that's new or repealed is shown whole, which is easier to read than word by word.
pub view Redline(before: Section?, after: Section) {
  if after.is_repealed {
    <del class="quoted"><WholeSection section={before else after}/></del>
  } else if before is some(earlier) {
    <div class="quoted">
      <diff_view.Prose
        class="redline"
        before={paragraphs(earlier)}
        after={paragraphs(after)}
        whole_text={true}
      />
    </div>
  } else {
    <ins class="quoted"><WholeSection section={after}/></ins>
  }
}

view WholeSection(section: Section) {
  <p class="law"><b>{section.heading}</b></p>
  <p class="law">{section.text}</p>
}

fn paragraphs(section: Section) -> List<Paragraph> {
  heading = Paragraph { spans: [Span { text: section.heading, marks: [:bold] }] }
  [heading] + prose_diff.from_text(section.text)
}
