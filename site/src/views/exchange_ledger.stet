// The swaps that an exchange has made so far, each with its rounding.
import fields
import extra/data_table
import widgets/dialog
import widgets/toasts
import ../rules/exchange { Exchange }
import ../state/tonight
import ./words { piles_text }

data SwapLine { seat: Size, player: Text, handed_in: Text, received: Text, rounding: Text }
SwapLine is fields.Fields

fn swap_lines(exchange: Exchange, names: [Text]) -> List<SwapLine> {
  var found = List<SwapLine>()
  for seat, turn in exchange.swaps {
    swap = turn else continue
    found.push(SwapLine {
      seat,
      player: names[seat],
      handed_in: piles_text(swap.handed_in),
      received: piles_text([swap.received]),
      rounding: if swap.rounding() == 0 { "none" } else { "+{swap.rounding().with_commas()}" },
    })
  }

  found
}

pub view Ledger(exchange: Exchange, names: [Text], on.recount: Size) {
  live columns = [
    data_table.column("player", "Player", sortable: false),
    data_table.column("handed_in", "Handed in", sortable: false),
    data_table.column("received", "Received", sortable: false),
    data_table.column("rounding", "Rounding", sortable: false, numeric: true),
    data_table.actions_column("Corrections", width: 110),
  ]

  live table = data_table.table(
    swap_lines(exchange, names),
    line => "{line.seat}",
    @columns,
    data_table.Query { page_size: 50 },
  )

  // The page only undoes its own figures, so the host has to be told to undo the real swap too.
  fn recount(take line: SwapLine) {
    swap = copy exchange.swaps[line.seat] else return
    detail = "{line.player} got {line.received}. Put things back as they were, and count again."
    if not await dialog.confirm("Undo this swap?", detail: detail, accept: "Undo it") { return }
    await on.recount(line.seat)
    if not tonight.take_back(line.seat, swap) {
      news = "Nothing was undone, since {line.player}'s swap has changed or the exchange is over."
      toasts.show(news, kind: :warning, duration: 0s)
    }
  }

  <data_table.Table table={@table} label="Swaps so far" class="ledger">
    view cell(line, field) {
      if field == "actions" {
        <button
          class="ghost small"
          aria-label="Recount {line.player}"
          on.click={await recount(line)}
        >
          "Recount"
        </button>
      } else {
        {@table.cell_text(line, field)}
      }
    }
  </data_table.Table>
}
