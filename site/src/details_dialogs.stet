// The forms for a draft's title, starting date and purpose.
import editing { Draft }
import router
import widgets/dialog
import ../../src/drafting
import ../../src/records { Details }
import ./layout { Field, FormButtons }

pub view NewDraftDialog(on.close) {
  var details = Draft<Details>.blank()

  <dialog.AlertDialog aria-label="A new draft" on.close={on.close()}>
    <h2>"A new draft"</h2>
    <form
      edits={edit @details}
      key={1}
      on.submit={
        id = await Server.drafting.start(form)
        router.push("/drafts/{id}")
      }
    >
      <DetailsFields details={edit @details}/>
      <FormButtons accept="Start drafting" on.cancel={on.close()}/>
    </form>
  </dialog.AlertDialog>
}

pub view DetailsDialog(id: Text, saved: Details, on.close) {
  var details = Draft.of(saved)

  <dialog.AlertDialog aria-label="The draft's details" on.close={on.close()}>
    <h2>"The draft's details"</h2>
    <form
      edits={edit @details}
      key={id}
      on.submit={
        await Server.drafting.change_details(id, form)
        on.close()
      }
    >
      <DetailsFields details={edit @details}/>
      <FormButtons accept="Save" on.cancel={on.close()}/>
    </form>
  </dialog.AlertDialog>
}

view DetailsFields(edit details: Draft<Details>) {
  <Field label="Title" value={edit @details.title} required autofocus/>
  <Field label="Starting date" type="date" value={edit @details.starts_on} required/>
  <label>
    "Purpose"
    <textarea
      rows="3"
      placeholder="Why the rules are changing. Architects will read this."
      value={edit @details.purpose}
    ></textarea>
  </label>
}
