// An instruction's fields, beside a preview that tries it on the rules as the drafter types.
import editing { Draft }
import unicode
import widgets/combobox
import ../../share/instructions { Instruction, Replacement, Wording }
import ../../share/rulebook { Section, amended, mismatch_of }
import ../../share/searching
import ../../share/sentences { explain }
import ../../src/drafts { NumberedSection }
import ./conflict_card { FoundWording }
import ./layout { Field }
import ./redline { Redline }

// `wording` is the rulebook as this instruction would find it, or none until that has loaded.
pub view InstructionEditor(edit instruction: Draft<Instruction>, wording: List<NumberedSection>?) {
  <div class="editor">
    <div class="stack">
      <fieldset>
        <legend>"What it does"</legend>
        <label>
          <input type="radio" value="replace" checked={edit @instruction.change}/>"Replace words"
        </label>
        <label>
          <input type="radio" value="insert" checked={edit @instruction.change}/>"Insert a section"
        </label>
        <label>
          <input type="radio" value="repeal" checked={edit @instruction.change}/>"Repeal a section"
        </label>
      </fieldset>
      if @instruction.change.insert.is_on() {
        <Field
          label="New section's number"
          placeholder="5-2 goes between 5 and 6"
          value={edit @instruction.section}
        />
        <InsertFields wording={edit @instruction.change.insert}/>
      } else {
        <SectionPicker instruction={edit @instruction} wording={wording else []}/>
        if @instruction.change.replace.is_on() {
          <ReplaceFields replacement={edit @instruction.change.replace}/>
        }
      }
    </div>
    <div class="stack preview">
      <h3 class="eyebrow">"On the starting date"</h3>
      if wording is some(sections) {
        found = sections.first_where(it => it.number == @instruction.section.text())?.section
        <Preview found={found} instruction={@instruction.value()}/>
      }
    </div>
  </div>
}

// This only suggests, since the section may be one that another draft will insert.
view SectionPicker(edit instruction: Draft<Instruction>, wording: List<NumberedSection>) {
  live typed = @instruction.section.text()
  live sought = searching.fold(unicode.trim(@typed))

  // Enter picks the first match for a heading, but must never swap a number for another.
  live is_number = @sought.get(0) is some('0'..='9')
  live options = wording.filter(it => {
    not it.section.is_repealed
      and (it.number.starts_with(@sought) or searching.contains(it.section.heading, @sought))
  })

  <div>
    <label>
      "Section"
      <combobox.Combobox
        aria-label="Section"
        placeholder="Its number or its heading"
        form-part={edit @instruction.section}
        text={@typed}
        options={@options}
        mode={if @is_number { :suggest } else { :auto_highlight }}
        on.input={editing.enter(edit @instruction.section, value)}
        on.pick={editing.enter(edit @instruction.section, value.number)}
      >
        view row(option) { "{option.number} · {option.section.heading}" }
      </combobox.Combobox>
    </label>
  </div>
}

view InsertFields(edit wording: Draft<Wording>) {
  <Field label="Heading" value={edit @wording.heading}/>
  <div><label>"Text" <textarea rows="6" value={edit @wording.text}></textarea></label></div>
}

view ReplaceFields(edit replacement: Draft<Replacement>) {
  <div>
    <label>
      "Replace these exact words" <textarea rows="2" value={edit @replacement.old_words}></textarea>
    </label>
  </div>
  <div class="pair">
    <label>
      "In the section's"
      <select value={edit @replacement.part}>
        <option value="text">"Text"</option>
        <option value="heading">"Heading"</option>
      </select>
    </label>
    <Field label="Times they occur" type="number" min="1" value={edit @replacement.occurrences}/>
  </div>
  <div>
    <label>
      "With"
      <textarea
        rows="2"
        placeholder="Leave this empty to delete the words"
        value={edit @replacement.new_words}
      ></textarea>
    </label>
  </div>
}

view Preview(found: Section?, instruction: Instruction?) {
  if instruction is some(complete) {
    if mismatch_of(found, complete.change) is some(mismatch) {
      <p class="status danger" role="status">{explain(complete, mismatch)}</p>
      <FoundWording found={found} instruction={complete}/>
    } else {
      after = amended(found, complete.change) catch _ { panic("it has no mismatch") }
      <p class="status success" role="status">"This applies."</p>
      <Redline before={found} after={after}/>
    }
  } else {
    <p class="muted">"Fill in the instruction to see what it does."</p>
    <FoundWording found={found} instruction={none}/>
  }
}
