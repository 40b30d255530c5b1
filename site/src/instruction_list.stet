// A draft's instructions, for a drafter to add to, edit, remove and put in order.
import calls
import icons { Icon }
import extra/sortable { Sortable }
import widgets/dialog
import ./paste_dialog { PasteDialog }
import ../../share/sentences { describe }
import ../../src/drafting
import ../../src/drafts { CheckedItem }
import ./instruction_card { InstructionCard }
import ./instruction_dialogs { AddInstructionDialog, EditInstructionDialog }

type OpenDialog = adding | pasting | editing(item_id: Text)

pub view EditableInstructions(id: Text, checked: List<CheckedItem>) {
  var open: OpenDialog? = none

  <Sortable
    items={with_pending_moves(checked)}
    id={row => row.item.id}
    name={row => "instruction {row.effect.step.position}"}
    label="Instructions, in order"
    class="instructions"
    by_handle_only
    on.move={Server.drafting.move_instruction(id, value.id, value.before)}
  >
    view row(shown) {
      <EditableCard id={id} row={shown} on.edit={@open = :editing(shown.item.id)}/>
    }
  </Sortable>
  <div class="row">
    <button on.click={@open = :adding}><Icon name={icons.plus}/>"Add an instruction"</button>
    <button class="ghost" on.click={@open = :pasting}>
      <Icon name={icons.clipboard_paste}/>"Paste sections"
    </button>
  </div>

  match @open {
    some(:adding) => <AddInstructionDialog id={id} on.close={@open = none}/>
    some(:pasting) => <PasteDialog id={id} on.close={@open = none}/>
    some(:editing(item_id)) => if checked.first_where(it => it.item.id == item_id) is some(edited) {
      <EditInstructionDialog id={id} item={edited.item} on.close={@open = none}/>
    }
    none => {}
  }
}

// A row that has been dropped stays where it was put while the server is told.
fn with_pending_moves(take rows: List<CheckedItem>) -> List<CheckedItem> {
  for move in Server.drafting.move_instruction.pending {
    from = rows.find_where(row => row.item.id == move.args.item_id) else continue
    moved = rows.remove(from)
    to = rows.find_where(row => row.item.id == move.args.before) else rows.size
    rows.insert(to, moved)
  }

  rows
}

view EditableCard(id: Text, row: CheckedItem, on.edit) {
  live decision = calls.deciding_on(row.item)
  live name: Text = "instruction {row.effect.step.position}"

  fn remove() {
    detail = describe(row.item.instruction)
    if await dialog.confirm(
      "Remove {@name}?",
      detail: detail,
      accept: "Remove it",
      is_destructive: true,
    ) {
      await Server.drafting.remove_instruction(id, @decision.seen)
    }
  }

  <InstructionCard effect={row.effect} cause={row.cause}>
    <button class="ghost icon small" aria-label="Edit {@name}" data-tip="Edit" on.click={on.edit()}>
      <Icon name={icons.pencil}/>
    </button>
    <button
      class="ghost icon small"
      aria-label="Remove {@name}"
      data-tip="Remove"
      on.click={await remove()}
    >
      <Icon name={icons.trash_2}/>
    </button>
  </InstructionCard>
}
