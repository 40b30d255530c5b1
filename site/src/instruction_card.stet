// One instruction of an amendment, and what it does to its section.
import ../../share/dates { written }
import ./citations { FullLink }
import ./conflict_card { FoundWording }
import ../../share/sentences { describe, explain }
import ../../src/conflicts { Cause, Effect, Fault }
import ./redline { Redline }

pub view InstructionCard(effect: Effect, fault: Fault? = none, children: view()) {
  <article class="card instruction" class.faulty={fault is not none}>
    <header>
      <span class="position">{effect.step.position}</span>
      <p class="sentence">{describe(effect.step.instruction)}</p>
      children()
    </header>
    if fault is some(found) {
      <p class="danger mismatch">{explain(effect.step.instruction, found.mismatch)}</p>
      if found.cause is some(cause) { <CauseNote cause={cause}/> }
      <FoundWording found={effect.before} instruction={effect.step.instruction}/>
    } else if effect.after is some(after) {
      <Redline before={effect.before} after={after}/>
    }
  </article>
}

view CauseNote(cause: Cause) {
  (relation, step) = match cause {
    :undermined_by(earlier) => ("It's undermined by", earlier)
    :comes_before(later) => ("It would apply after", later)
  }

  <p class="cause">
    "{relation} instruction {step.position} of "
    <FullLink citation={step.source}/>
    ", from {written(step.source.starts_on)}."
  </p>
}
