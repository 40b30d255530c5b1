// One draft: whether it can be published, what it would break, and its instructions.
import ../../src/rivals { Relations }
import ./citations { FullLink, short_name }
import ./officer_buttons { OfficerButtons }
import ./instruction_list { EditableInstructions }
import ../../src/account
import ./drafter_buttons { DrafterButtons }
import ../../share/dates { written }
import ../../share/book_limit { size_limit }
import ../../src/drafts { DraftPage }
import ./badges { StageBadge, verdict_label, verdict_tone }
import ./conflict_card { ConflictCards }
import ./instruction_card { InstructionCard }
import ./layout { Shell }
import ./record_list { RecordList }

view DraftScreen(id: Text) at "/drafts/{id}" in Shell {
  live page = await Server.drafts.one(id)
  live me = await Server.account.me()
  live details = @page.details

  <title>"Draft: {@details.title}"</title>
  <main class="flow">
    <header>
      <hgroup>
        <p class="eyebrow">
          if @page.original is some(original) {
            "Draft correction of {short_name(original)}"
          } else {
            "Draft amendment"
          }
        </p>
        <h1>{@details.title}</h1>
        <p class="row">
          <StageBadge stage={@page.stage}/><span>"To start on {written(@details.starts_on)}"</span>
          if @page.original is some(original) {
            <span>"· {short_name(original)} is dated {written(original.starts_on)}"</span>
          }
        </p>
      </hgroup>
      if @me.may_write_drafts { <DrafterButtons page={@page}/> }
      if @me.may_decide { <OfficerButtons page={@page}/> }
    </header>
    <div class="with-aside">
      <div class="stack">
        if not @details.purpose.is_blank() { <p class="law">{@details.purpose}</p> }
        if @page.original is some(original) {
          <p class="correction">
            "This corrects "
            <FullLink citation={original}/>
            ", and is checked as if that were withdrawn."
          </p>
        }
        <VerdictBox page={@page}/>
        <ConflictCards faults={@page.undermined}/>
        <OtherDraftsNotes relations={@page.relations}/>
        <h2>"Instructions"</h2>
        if @me.may_write_drafts and @page.stage is not :submitted {
          <EditableInstructions id={id} checked={@page.checked}/>
        } else {
          for row in @page.checked key row.item.id {
            <InstructionCard effect={row.effect} cause={row.cause}/>
          }
        }
        <Clashes relations={@page.relations}/>
      </div>
      <aside><RecordList lines={@page.record}/></aside>
    </div>
  </main>
}

view VerdictBox(page: DraftPage) {
  <div class="alert verdict {verdict_tone(page.verdict)}" role="status">
    <p><b>"{verdict_label(page.verdict)}. "</b>{advice(page)}</p>
  </div>
}

view OtherDraftsNotes(relations: Relations) {
  for index, other in relations.waits_for key index {
    <div class="alert waits">
      <p>"It would apply if "<FullLink citation={other}/>" were published first."</p>
    </div>
  }
  for index, other in relations.partners key index {
    <div class="alert partner">
      <p>
        "It would apply if it were published together with "
        <FullLink citation={other}/>
        ". Neither applies alone."
      </p>
    </div>
  }
  for index, other in relations.same_original key index {
    <div class="alert warning same-original">
      <p>
        <b>"Clashes with another draft. "</b>
        <FullLink citation={other}/>
        " corrects the same amendment, so they can't both be published."
      </p>
    </div>
  }
  if relations.clashes.count > 0 {
    <div class="alert warning">
      <p><b>"Clashes with another draft. "</b><a href="#clashes">"See where"</a>"."</p>
    </div>
  }
}

view Clashes(relations: Relations) {
  if relations.clashes.count == 0 { return }

  <hgroup id="clashes">
    <h2>"Clashes with other drafts"</h2>
    <p>
      "If both drafts were published, this would happen. So publishing one may block the other."
    </p>
  </hgroup>
  <ConflictCards faults={relations.clashes}/>
}

fn advice(page: DraftPage) -> Text {
  day = written(page.details.starts_on)
  original = page.original.map(short_name) else ""
  match page.verdict {
    :ready => "Every instruction matches the wording on {day}, and nothing published is undermined."
    :empty => "Each one that's added is checked against the wording on {day}."
    :too_late => "The earliest that an amendment can start is tomorrow."
    :mismatched => {
      count = page.checked.count(row => row.effect.mismatch is not none)
      "{count.with_noun("instruction", "instructions")} wouldn't apply on {day}."
    }
    :undermines => "It can't be published alone until its words or its date change."
    :too_large => "It would take the amendments that stand over the limit of {size_limit.with_commas()} characters that keeps the rulebook readable."
    :original_started => "{original} has started, so this correction can't be published."
    :original_withdrawn => "{original} has been withdrawn, so this correction can't be published."
  }
}
