// What a legal officer can decide about a submitted draft.
import calls
import icons { Icon }
import router
import widgets/toasts
import ../../share/dates { written }
import ../../src/deciding
import ../../src/drafts { DraftPage }
import ../../src/postponing
import ../../src/records { Details }
import ./citations { short_name }
import ./form_dialog { FormDialog, form_id }
import ./layout { Field, FormButtons, ReasonField }
import ./publish_question { Candidate, ask_to_publish }

type OpenDialog = returning | postponing

pub view OfficerButtons(page: DraftPage) {
  live decision = calls.deciding_on(page.version)
  var open: OpenDialog? = none

  fn publish() {
    Details { title, starts_on, .. } = page.details
    var warning: Text = "It starts on {written(starts_on)}. Once published, it can't be reworded, and it stays on the record even if it's withdrawn."
    if page.original is some(original) {
      warning.add(" Publishing it withdraws {short_name(original)}, for good.")
    }

    draft = Candidate { title, starts_on, original: page.original }
    shown = await ask_to_publish("Publish “{title}”?", warning, "Publish it", [draft]) else return
    number = await Server.deciding.publish(@decision.seen, shown)
    toasts.show("Published as Amendment No. {number}.", kind: :success)
    router.replace("/amendments/{number}")
  }

  // The view itself stays at every stage, so it notices a draft that's changed and submitted again.
  if page.stage is :submitted {
    <div class="row">
      <button on.click={@open = :returning}>"Return"</button>
      <button on.click={@open = :postponing}>"Postpone"</button>
      <button class="primary" disabled={page.verdict is not :ready} on.click={await publish()}>
        <Icon name={icons.stamp}/>"Publish"
      </button>
    </div>
  }

  if @open is some(:returning) {
    <FormDialog aria-label="Return this draft" on.close={@open = none}>
      <h2>"Return this draft"</h2>
      <form
        id={form_id}
        on.submit={
          await Server.deciding.send_back(@decision.seen, form)
          if @open == :returning { @open = none }
        }
      >
        <ReasonField hint="Tell the drafters what to change."/>
        <FormButtons accept="Return it" on.cancel={@open = none}/>
      </form>
    </FormDialog>
  }

  if @open is some(:postponing) {
    <FormDialog aria-label="Postpone this draft" on.close={@open = none}>
      <h2>"Postpone this draft"</h2>
      <form
        id={form_id}
        on.submit={
          await Server.postponing.postpone_draft(@decision.seen, form)
          if @open == :postponing { @open = none }
        }
      >
        <Field label="New starting date" name="to" type="date" required/>
        <ReasonField hint="Only the desk will read this."/>
        <FormButtons accept="Postpone it" on.cancel={@open = none}/>
      </form>
    </FormDialog>
  }
}
