// One published amendment: its instructions, and the record of its dates.
import ./postpone_button { PostponeButton }
import ../../src/postponing { Schedule }
import ../../share/dates { written }
import ../../src/amendments { AmendmentPage }
import ./badges { StatusBadge }
import ./instruction_card { InstructionCard }
import ./layout { Shell }
import ./record_list { RecordList }

view AmendmentScreen(number: Int) at "/amendments/{number}" in Shell {
  live page = await Server.amendments.one(number)
  live summary = @page.summary

  <title>"Amendment No. {number}"</title>
  <main class="flow">
    <header>
      <hgroup>
        <p class="eyebrow">"Amendment No. {number}"</p>
        <h1>{@summary.title}</h1>
        <p class="row">
          <StatusBadge status={@summary.status}/><span>"From {written(@summary.starts_on)}"</span>
        </p>
      </hgroup>
      <div class="row">
        if @page.may_decide {
          <PostponeButton schedule={Schedule { number, starts_on: @summary.starts_on }}/>
        }
        <a class="button" href="/?date={@summary.starts_on}">"Read the rules as amended"</a>
      </div>
    </header>
    <div class="with-aside">
      <div class="stack">
        if not @page.purpose.is_blank() { <p class="law">{@page.purpose}</p> }
        for effect in @page.effects key effect.step.position { <InstructionCard effect={effect}/> }
      </div>
      <aside><RecordList lines={@page.record}/></aside>
    </div>
  </main>
}
