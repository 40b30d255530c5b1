// Tells the desk that architects can't read the rulebook yet, and lets a legal officer open it.
import router
import widgets/toasts
import ../../src/deciding
import ./form_dialog { FormDialog, form_id }
import ./layout { FormButtons }
import ./stranded_warning { StrandedWarning }

pub view OpeningNotice(may_open: Bool) {
  <div class="opening row">
    <p>
      <b>"The rulebook isn't open to architects yet. "</b>
      "Until it is, the original rules and past amendments can be entered as "
      <a href="/drafts">"drafts"</a>
      " and published with their true dates."
    </p>
    // This notice is on every screen, so it's the key that lets Back decline the question.
    if may_open { <OpenButton key={router.url}/> }
  </div>
}

view OpenButton() {
  var is_asking = false

  <button class="small primary" on.click={@is_asking = true}>"Open the rulebook"</button>
  if @is_asking { <OpeningQuestion on.close={@is_asking = false}/> }
}

view OpeningQuestion(on.close) {
  live stranded = Server.deciding.stranded_by_opening()

  <FormDialog aria-label="Open the rulebook to architects?" on.close={on.close()}>
    <h2>"Open the rulebook to architects?"</h2>
    <form
      id={form_id}
      on.submit={
        await Server.deciding.open_rulebook()
        toasts.show("The rulebook is open.", kind: :success)
        await on.close()
      }
    >
      <p class="muted">
        "From then on, no amendment can be given a date that has passed. This can't be undone."
      </p>
      if @stranded is some(drafts) and not drafts.is_empty() {
        <StrandedWarning drafts={drafts} shows_dates>
          if drafts.size == 1 {
            <b>"This draft could then never be published as it is. "</b>"It"
          } else {
            <b>"These drafts could then never be published as they are. "</b>"Each"
          }
          " is dated today or earlier, or corrects an amendment that has started."
        </StrandedWarning>
      }
      <FormButtons accept="Open it" is_ready={@stranded is not none} on.cancel={on.close()}/>
    </form>
  </FormDialog>
}
