// Leads the host through an exchange, a player at a time.
import ../rules/chips
import ../rules/exchange { Exchange }
import ../rules/game { Game }
import ../state/tonight
import ./exchange_ledger { Ledger }
import ./exchange_turn { Turn, exchange_step }
import ./words { chips_name, piles_text }

pub view ExchangePanel(game: Game, exchange: Exchange) {
  // Players go in order of seat, unless the host picks someone else.
  var picked: Size? = none

  waiting = game.waiting_seats()
  current = waiting.first_where(seat => seat == @picked) else waiting.first()
  retiring = game.bank.stocks[..exchange.uncollected.size].map(chips_name).join(" and ")

  <section class="panel exchange">
    <header>
      <hgroup>
        <h2>"Retire the {retiring}"</h2>
        <p>
          "Everyone trades for {chips_name(exchange.new_chip())}, rounded up. The next level waits for you."
        </p>
      </hgroup>
      if not exchange.has_begun() {
        <button class="ghost" on.click={tonight.skip_exchange()}>"Keep them for now"</button>
      }
    </header>
    if current is some(seat) {
      <div class="row queue" role="group" aria-label="Still to trade">
        for other in waiting {
          <button aria-pressed={other == seat} on.click={@picked = other}>
            {game.roster.names[other]}
          </button>
        }
      </div>
      <Turn key={seat} exchange={exchange} seat={seat} name={game.roster.names[seat]}/>
    } else {
      <WrapUp exchange={exchange}/>
    }
    <p class="totals muted">
      "The case has {exchange.left_in_case()} {exchange.new_chip().color.name} left. "
      "Rounding has added {exchange.rounding().with_commas()} to the table."
    </p>
    if exchange.has_begun() {
      <Ledger exchange={exchange} names={game.roster.names} on.recount={@picked = value}/>
    }
  </section>
}

view WrapUp(exchange: Exchange) {
  live step = exchange_step()

  <div class="wrap-up" tabindex="-1" autofocus={@step.takes_focus}>
    <button class="primary large" on.click={tonight.finish_exchange()}>
      "Finish the exchange"
    </button>
    if chips.worth(exchange.uncollected) == 0 {
      <p>"Everyone has traded, and every small chip is back in the case."</p>
    } else {
      <p class="missing">
        "Still missing: {piles_text(exchange.uncollected)}. Recount whoever has them, or finish and they'll be worth nothing."
      </p>
    }
  </div>
}
