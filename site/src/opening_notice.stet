// Tells the desk that architects can't read the rulebook yet, and lets a legal officer open it.
import widgets/dialog
import widgets/toasts
import ../../src/deciding

pub view OpeningNotice(may_open: Bool) {
  fn open() {
    detail = "From then on, no amendment can be given a date that has passed. This can't be undone."
    if not await dialog.confirm(
      "Open the rulebook to architects?",
      detail: detail,
      accept: "Open it",
    ) {
      return
    }

    await Server.deciding.open_rulebook()
    toasts.show("The rulebook is open.", kind: :success)
  }

  <div class="opening row">
    <p>
      <b>"The rulebook isn't open to architects yet. "</b>
      "Until it is, the original rules and past amendments can be entered as "
      <a href="/drafts">"drafts"</a>
      " and published with their true dates."
    </p>
    if may_open {
      <button class="small primary" on.click={await open()}>"Open the rulebook"</button>
    }
  </div>
}
