// Several drafts as one act: their order, what that would publish and withdraw, and what it would
// break. The address has their ids, in order.
import calls
import icons { Icon }
import router
import extra/sortable { Sortable }
import widgets/toasts
import ../../share/dates { written }
import ../../src/together { Plan, Planned }
import ./citations { FullLink, address }
import ./conflict_card { ConflictCards }
import ./instruction_card { InstructionCard }
import ./layout { Shell }
import ./publish_question { Candidate, ask_to_publish }

pub fn address_of_drafts(ids: [Text]) -> Href { "/together?drafts={ids.join(",")}" }

view TogetherScreen(edit drafts: Text = "") at "/together" in Shell {
  live plan = await Server.together.preview(@drafts.split_text(",").map(id => Text(id)))

  fn reorder(move: sortable.Move<Text>) {
    var ids = @plan.planned.map(it => it.version.id)
    move.apply(edit ids, id => id)
    @drafts = ids.join(",")
  }

  <title>"Publish together"</title>
  <main class="flow reading-width">
    <header>
      <hgroup>
        <h1>"Publish together"</h1>
        <p>
          "They're numbered in this order, which also decides between those that start on one day."
        </p>
      </hgroup>
      <PublishButton plan={@plan}/>
    </header>
    <div>
      <Sortable
        items={@plan.planned}
        id={it => it.version.id}
        name={it => it.citation.title}
        label="Drafts, in order"
        by_handle_only
        on.move={reorder(value)}
      >
        view row(planned) { <PlannedRow planned={planned}/> }
      </Sortable>
    </div>
    if @plan.objection is some(objection) {
      <div class="alert verdict danger" role="status"><p>{objection}</p></div>
      <ConflictCards faults={@plan.faults}/>
    } else {
      <div class="alert verdict success" role="status">
        <p>"Every instruction of every amendment would apply."</p>
      </div>
    }
    for planned in @plan.planned key planned.version.id { <Instructions planned={planned}/> }
  </main>
}

view PublishButton(plan: Plan) {
  live decision = calls.deciding_on(plan.planned.map(it => it.version))

  fn publish() {
    drafts = plan.planned.map(it => Candidate {
      title: it.citation.title,
      starts_on: it.citation.starts_on,
      original: it.original,
    })

    shown = await ask_to_publish(
      "Publish these {drafts.size} drafts?",
      "Once published, they can't be reworded, and whatever they correct is withdrawn for good.",
      "Publish them",
      drafts,
    ) else return

    numbers = await Server.together.publish(@decision.seen, shown)
    toasts.show("Published as {numbers.map(number => "No. {number}").join(", ")}.", kind: :success)
    router.replace("/amendments")
  }

  <button class="primary" disabled={plan.objection is not none} on.click={await publish()}>
    <Icon name={icons.stamp}/>"Publish together"
  </button>
}

view PlannedRow(planned: Planned) {
  <div class="planned">
    <p>
      <b>"No. {planned.number} "</b>
      <a href={address(planned.citation)}>{planned.citation.title}</a>
      ", from {written(planned.citation.starts_on)}"
    </p>
    if planned.original is some(original) {
      <p class="muted">
        "Withdraws "<FullLink citation={original}/>", dated {written(original.starts_on)}"
      </p>
    }
  </div>
}

view Instructions(planned: Planned) {
  live shown = planned.first_instructions

  <section class="stack">
    <h2>"No. {planned.number}, {planned.citation.title}"</h2>
    if not planned.purpose.is_blank() { <p class="law">{planned.purpose}</p> }
    for effect in @shown key effect.step.position { <InstructionCard effect={effect}/> }
    if planned.instruction_count > @shown.size {
      <p class="muted unshown">
        "Only {@shown.size} of the {planned.instruction_count} are shown. "
        <a href={address(planned.citation)}>"Read them all"</a>"."
      </p>
    }
  </section>
}
