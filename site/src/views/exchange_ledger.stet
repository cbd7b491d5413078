// The swaps that an exchange has made so far, each with its rounding.
import fields
import extra/data_table
import widgets/dialog
import widgets/toasts
import ../rules/exchange { Exchange }
import ../state/tonight
import ./words { piles_text }

data Entry { seat: Size, player: Text, handed_in: Text, received: Text, rounding: Text }
Entry is fields.Fields

fn entries(exchange: Exchange, names: [Text]) -> List<Entry> {
  var found = List<Entry>()
  for seat, turn in exchange.swaps {
    swap = turn else continue
    found.push(Entry {
      seat,
      player: names[seat],
      handed_in: piles_text(swap.handed_in),
      received: piles_text([swap.received]),
      rounding: if swap.rounding() == 0 { "none" } else { "+{swap.rounding().with_commas()}" },
    })
  }

  found
}

pub view Ledger(exchange: Exchange, names: [Text], on.recount: Size) {
  live columns = [
    data_table.column("player", "Player", sortable: false),
    data_table.column("handed_in", "Handed in", sortable: false),
    data_table.column("received", "Received", sortable: false),
    data_table.column("rounding", "Rounding", sortable: false, numeric: true),
    data_table.actions_column("Corrections", width: 110),
  ]

  live table = data_table.table(
    entries(exchange, names),
    entry => "{entry.seat}",
    @columns,
    data_table.Query { page_size: 50 },
  )

  // The page only undoes its own figures, so the host has to be told to undo the real swap too.
  fn recount(take entry: Entry) {
    swap = copy exchange.swaps[entry.seat] else return
    detail = "{entry.player} got {entry.received}. Put things back as they were, and count again."
    if not await dialog.confirm("Undo this swap?", detail: detail, accept: "Undo it") { return }
    await on.recount(entry.seat)
    if not tonight.take_back(entry.seat, swap) {
      news = "Nothing was undone, since {entry.player}'s swap has changed or the exchange is over."
      toasts.show(news, kind: :warning, duration: 0s)
    }
  }

  <data_table.Table table={@table} label="Swaps so far" class="ledger">
    view cell(entry, field) {
      if field == "actions" {
        <button
          class="ghost small"
          aria-label="Recount {entry.player}"
          on.click={await recount(entry)}
        >
          "Recount"
        </button>
      } else {
        {@table.cell_text(entry, field)}
      }
    }
  </data_table.Table>
}
