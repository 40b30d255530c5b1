// Withdrawing a published amendment, with a preview of what that would break.
import calls { Seen }
import widgets/toasts
import ../../src/corrections { Correction }
import ../../src/amendments { Schedule }
import ../../src/withdrawing
import ./conflict_card { Consequences }
import ./form_dialog { FormDialog, form_id }
import ./layout { FormButtons, ReasonField }
import ./stranded_warning { StrandedWarning }

pub view WithdrawButton(schedule: Schedule, corrections: List<Correction>) {
  live decision = calls.deciding_on(schedule)
  var is_open = false

  <button on.click={@is_open = true}>"Withdraw"</button>
  if @is_open {
    <WithdrawDialog seen={@decision.seen} corrections={corrections} on.close={@is_open = false}/>
  }
}

view WithdrawDialog(seen: Seen<Schedule>, corrections: List<Correction>, on.close) {
  live preview = Server.withdrawing.preview(seen.value.number)

  <FormDialog class="medium" aria-label="Withdraw this amendment" on.close={on.close()}>
    <h2>"Withdraw Amendment No. {seen.value.number}"</h2>
    <form
      id={form_id}
      on.submit={
        await Server.withdrawing.withdraw(seen, form)
        toasts.show("It has been withdrawn.", kind: :success)
        await on.close()
      }
    >
      <p class="muted">
        "It will stay on the record, but never come into force. This can't be undone."
      </p>
      if @preview is some(preview) { <Consequences preview={preview} act="Withdrawing it"/> }
      if not corrections.is_empty() {
        these = if corrections.size == 1 { "this correction" } else { "these corrections" }
        <StrandedWarning drafts={corrections.map(correction => correction.citation)}>
          <b>"Being corrected. "</b>"If it's withdrawn, {these} could then never be published:"
        </StrandedWarning>
      }
      <ReasonField hint="Architects will read this."/>
      <FormButtons
        accept="Withdraw it"
        is_ready={@preview is some(preview) and preview.objection is none}
        on.cancel={on.close()}
      />
    </form>
  </FormDialog>
}
