// The sections that read differently on two days.
import time { Date }
import ../../share/dates { written }
import ../../src/history { Difference }
import ./citations { ShortLink, verb }
import ./layout { Shell }
import ./redline { Redline }

view CompareScreen(edit from: Date? = none, edit to: Date? = none) at "/compare" in Shell {
  live comparison = await Server.history.compare(@from, @to)
  live earlier = min(@comparison.from, @comparison.to)
  live later = max(@comparison.from, @comparison.to)

  <title>"Compare two days"</title>
  <main class="flow reading-width">
    <hgroup>
      <h1>"Compare two days"</h1>
      <p>"See what changes between the day you design and the day you build."</p>
    </hgroup>
    <div class="row">
      <label>
        "From" <input type="date" value={@from else @comparison.from} on.change={@from = value}/>
      </label>
      <label>
        "To" <input type="date" value={@to else @comparison.to} on.change={@to = value}/>
      </label>
    </div>
    <p role="status" class="tally">
      "{@comparison.differences.size.with_noun("section changes", "sections change")} from {written(@earlier)} to {written(@later)}."
    </p>
    for difference in @comparison.differences { <DifferenceCard difference={difference}/> }
  </main>
}

view DifferenceCard(difference: Difference) {
  <article class="card stack">
    <header class="row">
      <h2><a href="/sections/{difference.number}">"Section {difference.number}"</a></h2>
      <span class="end muted made-by">
        "{verb(difference.before is none, difference.after.is_repealed)} · see "
        for index, citation in difference.made_by key index {
          if index > 0 { ", " }
          <ShortLink citation={citation}/>
        }
      </span>
    </header>
    <Redline before={difference.before} after={difference.after}/>
  </article>
}
