// The last screen, with the winner and the order in which the rest went out.
import icons { Icon }
import locale
import ../rules/game { Game }
import ../state/tonight
import ./entry_dialog { propose }
import ./words { entry_refusal_text, ordinal, rebuys_text }

pub view ResultsScreen(game: Game, winner: Size) {
  names = game.roster.names
  last = game.roster.knockouts.last() else return

  <main class="results">
    <div class="trophy"><Icon name={icons.trophy}/></div>
    <h1 tabindex="-1" autofocus>"{names[winner]} wins"</h1>
    <Rebuys count={game.roster.rebuy_count(winner)}/>
    <p class="ending">
      "The last hand was at {locale.moment_time(last.at)}, {punctuality(last.at, game.evening.finish)}."
    </p>
    <ol class="panel" aria-label="Runners-up">
      for position, knockout in reverse game.roster.knockouts key knockout.seat {
        <li>
          <b>{ordinal(names.size - position)}</b>
          <div>
            <span>{names[knockout.seat]}</span>
            <Rebuys count={game.roster.rebuy_count(knockout.seat)}/>
          </div>
          <small>{locale.moment_time(knockout.at)}</small>
        </li>
      }
    </ol>
    if game.are_entries_open() { <RunnerUpRebuy game={game} seat={last.seat}/> }
    <button class="ghost" on.click={tonight.bring_back(last.seat)}>
      <Icon name={icons.undo_2}/>"Undo the last knockout"
    </button>
  </main>
}

view Rebuys(count: Int) {
  if count > 0 { <p class="rebuys">{rebuys_text(count)}</p> }
}

view RunnerUpRebuy(game: Game, seat: Size) {
  obstacle = game.obstacle(:rebuy(seat))

  <button class="large" disabled={obstacle is not none} on.click={propose(game, :rebuy(seat))}>
    "Rebuy for {game.roster.names[seat]}"
  </button>
  if obstacle is some(refusal) { <p class="muted">{entry_refusal_text(refusal)}</p> }
}

fn punctuality(ended: Moment, finish: Moment) -> Text {
  minutes = (ended.round_down(1m) - finish) / 1m
  if minutes == 0 { return "right on time" }
  "{minutes.abs().with_noun("minute", "minutes")} {if minutes < 0 { "early" } else { "late" }}"
}
