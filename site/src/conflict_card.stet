// Where one amendment undermines another: the two instructions, in the order that they'd apply.
import icons { Icon }
import ../../share/dates { written }
import ../../share/instructions { Instruction }
import ../../share/occurrences
import ../../share/rulebook { Section }
import ../../share/sentences { describe, explain }
import ../../src/conflicts { Report }
import ../../src/objections { Preview }
import ../../src/timeline { Step }
import ./citations { FullLink }

pub view ConflictCards(faults: Report) {
  for index, fault in faults.shown key index {
    <article class="card conflict">
      <div class="sequence">
        if fault.cause is some(:undermined_by(step)) {
          <StepBox step={step} part="Changes it first"/>
          <Icon name={icons.arrow_right}/>
        }
        if fault.cause is some(:withdrawn_by(correction)) {
          <div class="step">
            <p class="eyebrow">"Withdraws what it relies on"</p>
            <p><FullLink citation={correction}/></p>
          </div>
          <Icon name={icons.arrow_right}/>
        }
        <StepBox step={fault.step} part="Wouldn't apply" class="broken"/>
        if fault.cause is some(:comes_before(step)) {
          <Icon name={icons.arrow_right}/>
          <StepBox step={step} part="Comes too late"/>
        }
      </div>
      <p class="danger mismatch">{explain(fault.step.instruction, fault.mismatch)}</p>
      <FoundWording found={fault.found} instruction={fault.step.instruction}/>
    </article>
  }
  if faults.count > faults.shown.size {
    <p class="muted unshown">
      "Only {faults.shown.size} of the {faults.count.with_commas()} are shown."
    </p>
  }
}

// What a decision about a published amendment would break, or else whether it's allowed.
pub view Consequences(preview: Preview, act: Str) {
  if preview.faults.count > 0 {
    <div class="alert danger" role="status">
      "{act} would break {preview.faults.count.with_noun("published instruction", "published instructions")}."
    </div>
    <ConflictCards faults={preview.faults}/>
  } else if preview.objection is some(objection) {
    <div class="alert danger" role="status">{objection}</div>
  } else {
    <div class="alert success" role="status">"Every published amendment would still apply."</div>
  }
}

view StepBox(step: Step, part: Str, ...div) {
  <div class="step" ...>
    <p class="eyebrow">"{written(step.source.starts_on)} · {part}"</p>
    <p><FullLink citation={step.source}/>", instruction {step.position}"</p>
    <p>{describe(step.instruction)}</p>
  </div>
}

// The section that an instruction would meet, with each occurrence of its words marked.
pub view FoundWording(found: Section?, instruction: Instruction?) {
  section = found else return

  if section.is_repealed { return }

  <div class="quoted found">
    <p class="law"><b><Marked text={section.heading} words={sought(instruction, :heading)}/></b></p>
    <p class="law"><Marked text={section.text} words={sought(instruction, :text)}/></p>
  </div>
}

fn sought(instruction: Instruction?, part: instructions.Part) -> Text {
  if instruction?.change is some(:replace(named)) and named.part == part {
    named.old_words
  } else {
    ""
  }
}

view Marked(text: Str, words: Str) {
  pieces: List<Str> = if words.is_empty() { [text] } else { occurrences.find(text, words).between }

  for index, between in pieces key index {
    if index > 0 { <mark>{words}</mark> }
    {between}
  }
}
