// Shows the stack for a rebuy or a late arrival, before it counts.
import widgets/dialog
import widgets/toasts
import ../rules/chips
import ../rules/entries { Entrant, EntryRefusal, Offer }
import ../rules/game { Game }
import ../state/tonight
import ./chip { Piles }
import ./words { entry_refusal_text, no_exchange_warning }

// The host may be counting these chips out, so they stay as they are whatever the game does.
var shown: Offer? = none

pub fn propose(game: Game, entrant: Entrant) {
  @shown = game.offer(entrant) catch refusal {
    return toasts.show(entry_refusal_text(refusal), kind: :warning)
  }
}

fn hand_over() {
  offer = copy @shown else return
  if tonight.enter(offer) { @shown = none }
}

fn refusal_of(offer: Offer, game: Game?) -> EntryRefusal? {
  _ = (game else return :game_over).bank_after(offer) catch refusal { return refusal }
  none
}

pub view EntryDialog() {
  if @shown is some(offer) { <Stack offer={offer}/> }
}

view Stack(offer: Offer) {
  live refusal = refusal_of(offer, tonight.game)

  worth = chips.worth(offer.stack)

  <dialog.AlertDialog aria-labelledby="entry-title" on.close={@shown = none}>
    <div class="entry">
      <h2 id="entry-title" tabindex="-1" autofocus>"Give {worth.with_commas()} to {offer.name}"</h2>
      <div class="felt"><Piles piles={offer.stack} label="New stack"/></div>
      if offer.rounding > 0 {
        <p class="rounding">
          "{(worth - offer.rounding).with_commas()} becomes {worth.with_commas()}, "
          <strong>"rounded up by {offer.rounding.with_commas()}"</strong>
        </p>
      }
      if @refusal is some(reason) {
        <p class="refusal" role="alert">{entry_refusal_text(reason)}</p>
      } else if offer.ends_exchanges and tonight.game is some(game) {
        <p class="bare" role="alert">{no_exchange_warning(game.bank)}</p>
      }
      <div class="row">
        <button class="large" on.click={@shown = none}>"Cancel"</button>
        <button class="primary large" disabled={@refusal is not none} on.click={hand_over()}>
          "Hand over"
        </button>
      </div>
    </div>
  </dialog.AlertDialog>
}
