// Keeps count of the colors that are in play: how many of each are on the table, and how many are
// still in the case.
import json { Json }
import ./chips { Color, Count, Pile, Value, exact_worth }

pub const max_players = 30

pub type PlayerCount = Int where 2 <= it <= max_players

pub data Stock is Json { color: Color, value: Value, owned: Count, on_table: Count }
  where 1 <= on_table <= owned

pub fn Stock.in_case(self) -> Count { @owned - @on_table }

pub fn Stock.pile(self, count: Count) -> Pile { Pile { color: @color, value: @value, count } }

// A color that has never left the case, or has been retired, has no stock here.
pub type Bank { pub readonly stocks: List<Stock>, pub readonly players: PlayerCount }
  claim 1 <= @stocks.size <= chips.max_colors
  claim every i in 1..@stocks.size { @stocks[i - 1].value < @stocks[i].value }

pub Bank is Json

// Returns none unless there are some stocks, in order of value.
pub fn Bank.of(stocks: [Stock], players: PlayerCount) -> Bank? {
  claim if result is some(bank) { bank.stocks == stocks and bank.players == players }

  if stocks.is_empty() or stocks.size > chips.max_colors { return none }
  for i in 1..stocks.size {
    if stocks[i - 1].value >= stocks[i].value { return none }
  }

  Bank { stocks, players }
}

pub fn Bank.smallest_chip(self) -> Value { @stocks[0].value }

pub fn Bank.on_table(self) -> List<Pile> { @stocks.map(stock => stock.pile(stock.on_table)) }

pub fn Bank.worth(self) -> Int { chips.worth(@on_table()) }

// Whether the smallest chip's value would divide each of the others, if this many colors were
// retired. Ten doesn't divide 25, so those two are never the smallest in play.
pub fn Bank.smallest_divides_all(self, retired: Size = 0) -> Bool {
  require retired < @stocks.size

  @stocks[retired..].all(stock => stock.value % @stocks[retired].value == 0)
}

// This is the rule that `smallest_divides_all` checks, as claims state it.
pub spec fn are_multiples_of_smallest(bank: Bank) -> Bool {
  every stock in bank.stocks { stock.value % bank.stocks[0].value == 0 }
}

// A value that divides the others is no use if there are too few chips of it. This says that any
// chip could be bought with the smaller ones that are on the table.
pub fn Bank.has_enough_to_break_any_chip(self) -> Bool {
  every i in 1..@stocks.size { chips.worth(@on_table()[..i]) >= @stocks[i].value }
}

// The most chips of one value that it can take to buy up some smaller ones, however those are
// spread among the players, if each player's share is rounded up.
pub fn most_chips_to_buy(worth: Int, value: Value, players: PlayerCount) -> Int {
  (worth + players * (value - 1)) / value
}

// The most chips of the next color that it can take to retire this many of the smallest colors.
pub fn Bank.most_needed(self, colors: Size) -> Int {
  require colors < @stocks.size

  most_chips_to_buy(chips.worth(@on_table()[..colors]), @stocks[colors].value, @players)
}

// Whether the case is sure to have enough chips to retire this many of the smallest colors.
pub fn Bank.can_retire(self, colors: Size) -> Bool {
  0 < colors < @stocks.size and @most_needed(colors) <= @stocks[colors].in_case()
}

// An exchange is offered only if the case can pay, and the new smallest chip divides the others.
pub fn Bank.can_offer_exchange(self, colors: Size) -> Bool {
  @can_retire(colors) and @smallest_divides_all(retired: colors)
}

pub fn Bank.has_an_exchange(self) -> Bool {
  any colors in 1..@stocks.size { @can_offer_exchange(colors) }
}

// Whether there's a small color to retire, but no way to pay for it.
pub fn Bank.is_too_bare_to_exchange(self) -> Bool { @stocks.size > 1 and not @has_an_exchange() }

// Returns the bank once the smallest colors have been bought with `handed_out` chips of the next.
pub fn Bank.after_retiring(self, colors: Size, handed_out: Int) -> Bank {
  proved require colors < @stocks.size and 0 <= handed_out <= @stocks[colors].in_case()
  claim result.stocks.size == @stocks.size - colors and result.players == @players
  claim result.smallest_chip() == @stocks[colors].value
  claim result.stocks[0].in_case() == @stocks[colors].in_case() - handed_out
  claim result.stocks[0].on_table == @stocks[colors].on_table + handed_out
  claim every i in 1..result.stocks.size { result.stocks[i] == @stocks[colors + i] }

  var stocks: List<Stock> = @stocks[colors..]
  stocks[0].on_table += handed_out
  Bank { stocks, players: @players }
}

// The bank to plan with until an exchange is over. It supposes the worst rounding, so that a later
// exchange isn't promised and then found to be more than the case can pay for.
pub fn Bank.forecast(self, colors: Size) -> Bank {
  proved require @can_retire(colors)

  @after_retiring(colors, @most_needed(colors))
}

// Returns none if every seat is taken.
pub fn Bank.with_another_seat(self) -> Bank? {
  Bank { ..self, players: try PlayerCount.of(@players + 1) }
}

// How many chips of this value the players have.
pub spec fn Bank.chips_out(self, value: Int) -> Int {
  @stocks.sum(stock => if stock.value == value { stock.on_table } else { 0 })
}

// Whether the case owns just as many of this color as a bank, or one of its spare piles, says.
pub spec fn is_owned(stock: Stock, bank: Bank, spare: [Pile]) -> Bool {
  spare.has(stock.pile(stock.owned))
    or any was in bank.stocks { was.pile(was.owned) == stock.pile(stock.owned) }
}

// Returns the bank once a pile has gone from the case to the table, or none if the case hasn't got
// it. A color that isn't in play has to be one of the `spare` piles, which are still whole.
pub fn Bank.after_paying(self, pile: Pile, spare: [Pile]) -> Bank? {
  claim if result is some(after) {
    after.players == @players
      and exact_worth(after.on_table()) == exact_worth(@on_table()) + pile.value * pile.count
  }

  claim if result is some(after) {
    every stock in after.stocks { is_owned(stock, self, spare) }
  }

  claim if result is some(after) {
    every value: Int {
      after.chips_out(value) == @chips_out(value) + if value == pile.value { pile.count } else { 0 }
    }
  }

  var stocks = copy @stocks
  position = stocks.find_where(stock => stock.value >= pile.value) else stocks.size
  if position < stocks.size and stocks[position].value == pile.value {
    if stocks[position].color != pile.color or pile.count > stocks[position].in_case() {
      return none
    }

    stocks[position].on_table += pile.count
  } else {
    whole = try spare.first_where(other => other.color == pile.color and other.value == pile.value)
    if not (1 <= pile.count <= whole.count) { return none }
    stocks.insert(position, Stock {
      color: pile.color,
      value: pile.value,
      owned: whole.count,
      on_table: pile.count,
    })
  }

  Bank.of(stocks, @players)
}
