// The panel that shows where the evening is heading.
import locale
import ../rules/drift
import ../rules/game { Game }
import ./chart { Chart }
import ./schedule { Schedule }
import ./words { blinds_text }

pub view Outlook(game: Game, now: Moment, children: view()) {
  live coming = game.coming_levels(now)

  <section class="panel">
    <header><h2>"The levels ahead"</h2>children()</header>
    <DriftNote game={game} now={now}/>
    <div class="outlook">
      <Chart game={game} now={now}/>
      <Schedule game={game} coming={@coming}/>
    </div>
  </section>
}

view DriftNote(game: Game, now: Moment) {
  change = drift.measure(game, now) else return

  if change.current == change.opening { return }

  <p class="drift">
    if change.current > change.opening {
      <b class="steeper">"Steeper. "</b>
    } else {
      <b class="eased">"Eased. "</b>
    }
    "The blinds now reach {blinds_text(change.current)} by {locale.moment_time(change.by)}, "
    "where the opening plan had {blinds_text(change.opening)}."
  </p>
}
