// Postponing a published amendment, with a preview of what the new date would break.
import calls { Seen }
import time { Date }
import widgets/toasts
import ../../share/dates { written }
import ../../src/amendments { Schedule }
import ../../src/postponing
import ./conflict_card { Consequences }
import ./form_dialog { FormDialog, form_id }
import ./layout { Field, FormButtons, ReasonField }

pub view PostponeButton(schedule: Schedule) {
  live decision = calls.deciding_on(schedule)
  var is_open = false

  <button on.click={@is_open = true}>"Postpone"</button>
  if @is_open {
    <PostponeDialog seen={@decision.seen} on.close={@is_open = false}/>
  }
}

view PostponeDialog(seen: Seen<Schedule>, on.close) {
  var typed = ""
  live schedule = seen.value
  live chosen = Date.parse(@typed)
  live preview = Server.postponing.preview(@schedule.number, @chosen else @schedule.starts_on)

  <FormDialog class="medium" aria-label="Postpone this amendment" on.close={on.close()}>
    <h2>"Postpone Amendment No. {@schedule.number} from {written(@schedule.starts_on)}"</h2>
    <form
      id={form_id}
      on.submit={
        await Server.postponing.postpone(seen, form)
        toasts.show("It has been postponed.", kind: :success)
        await on.close()
      }
    >
      <Field label="New starting date" name="to" type="date" required on.input={@typed = value}/>
      if @chosen is not none and @preview is some(preview) {
        <Consequences preview={preview} act="That date"/>
      }
      <ReasonField hint="Architects will read this."/>
      <FormButtons
        accept="Postpone it"
        is_ready={@preview?.objection is none}
        on.cancel={on.close()}
      />
    </form>
  </FormDialog>
}
