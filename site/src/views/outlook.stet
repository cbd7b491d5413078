// The panel that shows where the evening is heading.
import ../rules/game { Game }
import ./schedule { Schedule }

pub view Outlook(game: Game, now: Moment, children: view()) {
  live coming = game.coming_levels(now)

  <section class="panel">
    <header><h2>"The levels ahead"</h2>children()</header>
    <div class="outlook">
      <Schedule game={game} coming={@coming}/>
    </div>
  </section>
}
