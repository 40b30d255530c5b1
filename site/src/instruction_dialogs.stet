// The dialogs in which a drafter adds an instruction, and edits one.
import editing { Draft }
import ../../share/instructions { Instruction }
import ../../src/drafting
import ../../src/drafts
import ../../src/records { Item }
import ./form_dialog { FormDialog, form_id }
import ./instruction_editor { InstructionEditor }
import ./layout { FormButtons }

pub view AddInstructionDialog(id: Text, on.close) {
  live wording = Server.drafts.wording_before(id, none)
  var instruction = Draft<Instruction>.blank()

  fn add(added: Instruction) { await Server.drafting.add_instructions(id, [added]) }

  <FormDialog class="roomy" aria-label="A new instruction" on.close={on.close()}>
    <h2>"A new instruction"</h2>
    <form
      id={form_id}
      edits={edit @instruction}
      key={id}
      on.submit={
        await add(form)
        form.reset()
        await on.close()
      }
    >
      <InstructionEditor instruction={edit @instruction} wording={@wording}/>
      <FormButtons accept="Add" on.cancel={on.close()}/>
    </form>
  </FormDialog>
}

pub view EditInstructionDialog(id: Text, item: Item, on.close) {
  live wording = Server.drafts.wording_before(id, item.id)
  var instruction = Draft.of(item.instruction)

  <FormDialog
    class="roomy"
    aria-label="Edit an instruction"
    has_hidden_changes={@instruction != Draft.of(item.instruction)}
    on.close={on.close()}
  >
    <h2>"Edit an instruction"</h2>
    <form
      id={form_id}
      edits={edit @instruction}
      key={item.id}
      on.submit={
        await Server.drafting.change_instruction(id, item.id, form)
        on.close()
      }
    >
      <InstructionEditor instruction={edit @instruction} wording={@wording}/>
      <FormButtons accept="Save" on.cancel={on.close()}/>
    </form>
  </FormDialog>
}
