// One instruction of an amendment, and what it does to its section.
import ../../share/sentences { describe }
import ../../src/conflicts { Effect }
import ./redline { Redline }

pub view InstructionCard(effect: Effect) {
  <article class="card instruction">
    <header>
      <span class="position">{effect.step.position}</span>
      <p class="sentence">{describe(effect.step.instruction)}</p>
    </header>
    if effect.after is some(after) { <Redline before={effect.before} after={after}/> }
  </article>
}
