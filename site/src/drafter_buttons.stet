// What a drafter can do to a draft as a whole.
import calls
import router
import widgets/dialog
import widgets/toasts
import ../../src/drafting
import ../../src/drafts { DraftPage }
import ./details_dialogs { DetailsDialog }

pub view DrafterButtons(page: DraftPage) {
  live decision = calls.deciding_on(page.version)
  var is_editing = false

  fn delete() {
    if not await dialog.confirm(
      "Delete “{page.details.title}”?",
      accept: "Delete it",
      is_destructive: true,
    ) {
      return
    }

    await Server.drafting.delete(@decision.seen)
    router.replace("/drafts")
  }

  fn submit() {
    await Server.drafting.submit(@decision.seen)
    toasts.show("It's now with the legal officer.", kind: :success)
  }

  <div class="row">
    if page.stage is :submitted {
      <button on.click={await Server.drafting.take_back(@decision.seen)}>"Take back"</button>
    } else {
      <button class="ghost" on.click={await delete()}>"Delete"</button>
      <button on.click={@is_editing = true}>"Edit details"</button>
      <button class="primary" disabled={page.checked.is_empty()} on.click={await submit()}>
        "Submit"
      </button>
    }
  </div>
  if @is_editing {
    <DetailsDialog id={page.version.id} saved={page.details} on.close={@is_editing = false}/>
  }
}
