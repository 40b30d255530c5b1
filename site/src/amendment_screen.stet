// One published amendment: its instructions, and the record of its dates.
import router
import ../../src/drafting
import ../../src/corrections { Correction }
import ./citations { FullLink, address }
import ./postpone_button { PostponeButton }
import ../../share/dates { written }
import ../../src/amendments { AmendmentPage, Schedule }
import ./badges { StageBadge, StatusBadge }
import ./instruction_card { InstructionCard }
import ./layout { Shell }
import ./record_list { RecordList }
import ./withdraw_button { WithdrawButton }

view AmendmentScreen(number: Int) at "/amendments/{number}" in Shell {
  live page = await Server.amendments.one(number)
  live summary = @page.summary
  live schedule = Schedule { number, starts_on: @summary.starts_on }
  live is_withdrawn = @summary.status is :withdrawn

  fn start_correction() {
    id = await Server.drafting.start_correction(number)
    router.push("/drafts/{id}")
  }

  <title>"Amendment No. {number}"</title>
  <main class="flow">
    <header>
      <hgroup>
        <p class="eyebrow">"Amendment No. {number}"</p>
        <h1>{@summary.title}</h1>
        <p class="row">
          <StatusBadge status={@summary.status}/>
          <span>
            "{if @is_withdrawn { "Was to start on" } else { "From" }} {written(@summary.starts_on)}"
          </span>
        </p>
      </hgroup>
      <div class="row">
        if @page.may_correct {
          <button on.click={await start_correction()}>"Start a correction"</button>
        }
        if @page.may_decide {
          <WithdrawButton schedule={@schedule} corrections={@page.under_way}/>
          <PostponeButton schedule={@schedule}/>
        }
        if not @is_withdrawn {
          <a class="button" href="/?date={@summary.starts_on}">"Read the rules as amended"</a>
        }
      </div>
    </header>
    <div class="with-aside">
      <div class="stack">
        if @is_withdrawn {
          <div class="alert warning withdrawn">
            <p>
              <b>"This amendment has been withdrawn. "</b>"It's no part of the rules on any day."
            </p>
          </div>
        }
        if @page.corrected_by is some(correction) {
          <p class="correction">"It was corrected by "<FullLink citation={correction}/>"."</p>
        }
        if @page.corrects is some(original) {
          <p class="correction">
            "It corrects "<FullLink citation={original}/>", which is withdrawn."
          </p>
        }
        if not @page.under_way.is_empty() { <UnderWay corrections={@page.under_way}/> }
        if not @page.purpose.is_blank() { <p class="law">{@page.purpose}</p> }
        for effect in @page.effects key effect.step.position { <InstructionCard effect={effect}/> }
      </div>
      <aside><RecordList lines={@page.record}/></aside>
    </div>
  </main>
}

view UnderWay(corrections: List<Correction>) {
  <div class="under-way">
    <p><b>"Being corrected"</b></p>
    <ul>
      for correction in corrections key correction.citation.reference {
        <li class="row">
          <a href={address(correction.citation)}>{correction.citation.title}</a>
          <StageBadge stage={correction.stage}/>
          <span>"To start on {written(correction.citation.starts_on)}"</span>
        </li>
      }
    </ul>
  </div>
}
