// The forms for a draft's title, starting date and purpose.
import editing { Draft }
import router
import ../../src/drafting
import ../../src/records { Details }
import ./form_dialog { FormDialog, form_id }
import ./layout { Field, FormButtons }

pub view NewDraftDialog(on.close) {
  var details = Draft<Details>.blank()

  <FormDialog aria-label="A new draft" on.close={on.close()}>
    <h2>"A new draft"</h2>
    <form
      id={form_id}
      edits={edit @details}
      key={1}
      on.submit={
        id = await Server.drafting.start(form)
        router.push("/drafts/{id}")
      }
    >
      <DetailsFields details={edit @details}/>
      <FormButtons accept="Start drafting" on.cancel={on.close()}/>
    </form>
  </FormDialog>
}

pub view DetailsDialog(id: Text, saved: Details, on.close) {
  var details = Draft.of(saved)

  <FormDialog aria-label="The draft's details" on.close={on.close()}>
    <h2>"The draft's details"</h2>
    <form
      id={form_id}
      edits={edit @details}
      key={id}
      on.submit={
        await Server.drafting.change_details(id, form)
        on.close()
      }
    >
      <DetailsFields details={edit @details}/>
      <FormButtons accept="Save" on.cancel={on.close()}/>
    </form>
  </FormDialog>
}

view DetailsFields(edit details: Draft<Details>) {
  <Field label="Title" value={edit @details.title} required autofocus/>
  <Field label="Starting date" type="date" value={edit @details.starts_on} required/>
  <label>
    "Purpose"
    <textarea
      rows="3"
      placeholder="Why the rules are changing. Architects will read this."
      value={edit @details.purpose}
    ></textarea>
  </label>
}
