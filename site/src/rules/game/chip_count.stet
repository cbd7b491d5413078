// What the chips in play can pay, and what's left in the case, whether or not an exchange is under
// way.
part of game

// Apart from an entry, only a finished exchange takes chips from the case or puts them out of play.
internal spec fn keeps_bank_or_finishes_exchange(before: Game, after: Game) -> Bool {
  after.bank == before.bank
    or (before.phase is :exchanging(exchange) and after.bank == exchange.finish())
}

// A chip that has left the case is never counted as being there, unless its swap or its entry is
// undone. So each color that's still in play was in play before, and the case has as many of it.
internal spec fn keeps_count(before: Game, after: Game) -> Bool {
  retired = before.bank.stocks.size - after.bank.stocks.size
  retired >= 0 and every i in 0..after.bank.stocks.size {
    (was, stock) = (before.bank.stocks[retired + i], after.bank.stocks[i])
    stock.pile(stock.owned) == was.pile(was.owned) and after.in_case(stock) == before.in_case(was)
  }
}

// The deal gives a smallest chip whose value divides the others, and nothing undoes that.
spec fn Game.stays_in_multiples_of_smallest(self) -> Bool {
  are_multiples_of_smallest(@bank) and are_multiples_of_smallest(@lasting_bank())
}

fn can_pay(bank: Bank, amount: Int) -> Bool { amount > 0 and amount % bank.smallest_chip() == 0 }

// The chips that will be in play once any exchange that's under way is over.
spec fn Game.lasting_bank(self) -> Bank {
  if @phase is :exchanging(exchange) { exchange.finish() } else { @bank }
}

// What the case really has of a color. The bank hears of an exchange's swaps only at its end.
spec fn Game.in_case(self, stock: Stock) -> Int {
  handed_out = if @phase is :exchanging(exchange) { exchange.chips_given(stock.value) } else { 0 }
  stock.owned - stock.on_table - handed_out
}

pub proof fn the_case_is_never_overdrawn(game: Game) {
  claim every stock in game.bank.stocks { game.in_case(stock) >= 0 }
}
