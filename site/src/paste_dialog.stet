// Inserts many sections at once, from text that a drafter pastes.
import ../../share/instructions { Instruction }
import ../../share/pasted_sections { lookalikes_in, read_sections }
import ../../src/drafting
import ./form_dialog { FormDialog, form_id }
import ./layout { FormButtons }

const example = "Section 1 Purpose\nThese Rules set out…\n\nSection 2 Definitions\nIn these Rules…"

data Reading { instructions: List<Instruction> = [], problem: Text? = none }

fn reading_of(pasted: Str) -> Reading {
  instructions = read_sections(pasted) catch unreadable {
    return Reading { problem: unreadable.message }
  }

  Reading { instructions }
}

pub view PasteDialog(id: Text, on.close) {
  var pasted = ""
  live reading = reading_of(@pasted)
  live found = @reading.instructions

  <FormDialog class="medium" aria-label="Pasted sections" on.close={on.close()}>
    <h2>"Paste new sections"</h2>
    <form
      id={form_id}
      on.submit={
        await Server.drafting.add_instructions(id, @found)
        await on.close()
      }
    >
      <p class="muted">
        "Begin each with “Section”, its number and its heading, after a blank line. A heading can't start with a small letter or end with “。”."
      </p>
      <textarea
        class="pasted"
        name="sections"
        aria-label="Sections"
        placeholder={example}
        value={edit @pasted}
      ></textarea>
      <p role="status" class.danger={@reading.problem is not none}>
        if @reading.problem is some(problem) {
          "{problem}"
        } else if not @found.is_empty() {
          "Found {@found.size.with_noun("section", "sections")}."
        }
      </p>
      if not @found.is_empty() { <FoundSections found={@found}/> }
      <Lookalikes found={@found}/>
      <FormButtons accept="Insert them" is_ready={not @found.is_empty()} on.cancel={on.close()}/>
    </form>
  </FormDialog>
}

view FoundSections(found: List<Instruction>) {
  <ul class="found-sections" aria-label="Sections found" tabindex="0">
    for index, instruction in found key index {
      if instruction.change is :insert(wording) {
        <li><b>"{instruction.section}"</b>" {wording.heading}"</li>
      }
    }
  </ul>
}

view Lookalikes(found: List<Instruction>) {
  live lookalikes = lookalikes_in(found)

  if @lookalikes.is_empty() { return }

  <div class="alert warning lookalikes">
    <p role="status">
      <b>
        "{@lookalikes.size.with_noun("line starts", "lines start")} like a section, but will be kept as text."
      </b>
    </p>
    <ul aria-label="Lines kept as text" tabindex="0">
      for index, lookalike in @lookalikes key index {
        <li>"In section {lookalike.section}: “{lookalike.line}”"</li>
      }
    </ul>
  </div>
}
