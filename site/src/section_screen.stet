// Every wording that a section has had or will have, newest first.
import ../../share/dates { written }
import ../../src/history { Revision }
import ./citations { FullLink, short_name, verb }
import ./layout { Shell }
import ./redline { Redline }

view SectionScreen(number: Text) at "/sections/{number}" in Shell {
  live revisions = await Server.history.of_section(number)
  live shown = @revisions.first_where(revision => revision.is_current) else @revisions[0]

  <title>"Section {number}"</title>
  <main class="flow reading-width">
    <hgroup>
      <p class="eyebrow">"History of section {number}"</p>
      <h1>{@shown.after.heading}</h1>
    </hgroup>
    for revision in @revisions.reversed() key short_name(revision.source) {
      <RevisionCard number={number} revision={revision}/>
    }
  </main>
}

view RevisionCard(number: Str, revision: Revision) {
  live source = revision.source

  <article class="card stack" class.current={revision.is_current}>
    <header class="row">
      <hgroup>
        <h2>"From {written(@source.starts_on)}"</h2>
        <p>
          "{verb(revision.before is none, revision.after.is_repealed)} by "
          <FullLink citation={@source}/>
        </p>
      </hgroup>
      <div class="row end">
        if revision.is_current { <span class="badge success">"Current"</span> }
        <a class="button small ghost" href="/?date={@source.starts_on}#section-{number}">
          "Read in the rulebook"
        </a>
      </div>
    </header>
    <Redline before={revision.before} after={revision.after}/>
  </article>
}
