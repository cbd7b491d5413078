// One player's turn in an exchange. It shows the swap, and its rounding, before it's made.
import ../rules/chips { Count }
import ../rules/exchange { Exchange, Swap }
import ../rules/numbers { whole_number }
import ../state/focus
import ../state/tonight
import ./chip { Chip, Piles }
import ./words { pile_text, piles_text }

// Each step of an exchange takes the focus as it appears, so that the host can go from count to
// count by the keys. It doesn't if she's typing in a field other than the last player's count.
pub helper exchange_step() {
  // This is a var, though it's never assigned, so that it's worked out just once. A live value
  // can't ask the window, and `autofocus` would seize the focus whenever a later answer turned
  // true.
  pub var takes_focus = focus.is_in(".turn input") or not focus.is_in("input")
}

pub view Turn(exchange: Exchange, seat: Size, name: Str) {
  var typed = List.filled(exchange.uncollected.size, Text())
  live step = exchange_step()
  live counts = @typed.filter_map(text => Count.of(try whole_number(text)))
  live quote = exchange.quote(@counts)

  <form class="turn" on.submit={tonight.serve(seat, @counts)}>
    <div class="hands-in">
      <h3>"{name} hands in"</h3>
      for i, pile in exchange.uncollected key i {
        <label class="count">
          <Chip color={pile.color} value={pile.value}/>
          "×"
          <input
            aria-label="How many {pile.color.name}"
            inputmode="numeric"
            autocomplete="off"
            autofocus={i == 0 and @step.takes_focus}
            value={edit @typed[i]}
          />
        </label>
      }
    </div>
    <div class="receives" role="status">
      if @quote is some(swap) {
        <Quote swap={swap}/>
      } else if @counts.size == @typed.size {
        <p class="miscount">
          "That's more than is left on the table: {piles_text(exchange.uncollected)}. Count again, or recount an earlier player."
        </p>
      } else {
        <p class="muted">"Type how many {name} has, or 0 for none."</p>
      }
    </div>
    <button class="primary large" disabled={@quote is none}>
      if @quote is some(swap) and swap.received.count > 0 {
        "Hand over {pile_text(swap.received)}"
      } else {
        "Next player"
      }
    </button>
  </form>
}

view Quote(swap: Swap) {
  if swap.received.count == 0 {
    <p class="sum">"There's nothing to trade."</p>
    return
  }

  <Piles piles={[swap.received]} label="Receives"/>
  <p class="sum">
    "{chips.worth(swap.handed_in).with_commas()} becomes {swap.received.worth().with_commas()}, "
    if swap.rounding() == 0 {
      "with no rounding"
    } else {
      <strong>"rounded up by {swap.rounding().with_commas()}"</strong>
    }
  </p>
}
