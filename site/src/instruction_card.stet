// One instruction of an amendment, and what it does to its section.
import ../../share/dates { written }
import ./citations { FullLink }
import ./conflict_card { FoundWording }
import ../../share/sentences { describe, explain }
import ../../src/conflicts { Cause }
import ../../src/replay { Effect }
import ./redline { Redline }

pub view InstructionCard(effect: Effect, cause: Cause? = none, children: view()) {
  <article class="card instruction" class.faulty={effect.mismatch is not none}>
    <header>
      <span class="position">{effect.step.position}</span>
      <p class="sentence">{describe(effect.step.instruction)}</p>
      children()
    </header>
    if effect.mismatch is some(mismatch) {
      <p class="danger mismatch">{explain(effect.step.instruction, mismatch)}</p>
      if cause is some(found) { <CauseNote cause={found}/> }
      <FoundWording found={effect.before} instruction={effect.step.instruction}/>
    } else if effect.after is some(after) {
      <Redline before={effect.before} after={after}/>
    }
  </article>
}

view CauseNote(cause: Cause) {
  (relation, step) = match cause {
    :undermined_by(earlier) => ("It's undermined by", earlier)
    :comes_before(later) => ("It would apply after", later)
    :withdrawn_by(_) => return  // Only a conflict's card has this cause.
  }

  <p class="cause">
    "{relation} instruction {step.position} of "
    <FullLink citation={step.source}/>
    ", from {written(step.source.starts_on)}."
  </p>
}
