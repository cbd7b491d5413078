// Deals equal starting stacks from the host's case.
import ./bank { Bank, PlayerCount, Stock, are_multiples_of_smallest }
import ./chips { Pile, Piles }
import ./stack_search

// A stack of fewer big blinds than this leaves no room to play.
const least_depth = 10

// Returns the bank once the stacks are dealt, or none if the case is too small for this many
// players.
pub fn deal(case: Piles, players: PlayerCount, evening: Duration) -> Bank? {
  // Each color comes from the case, and divides evenly. A Stock can't put out more than it owns.
  claim if result is some(bank) {
    bank.players == players and every stock in bank.stocks { is_fair(stock, case, players) }
  }

  claim if result is some(dealt) {
    are_multiples_of_smallest(dealt) and dealt.has_enough_to_break_any_chip()
  }

  in_order = case.sorted_by(pile => pile.value)
  counts = try stack_search.best_counts(in_order, players, ideal_depth(evening), least_depth)
  var stocks = List<Stock>()
  for i, pile in in_order {
    if counts[i] == 0 { continue }
    on_table = counts[i] * players
    if on_table > pile.count { return none }
    stocks.push(Stock { color: pile.color, value: pile.value, owned: pile.count, on_table })
  }

  bank = try Bank.of(stocks, players)
  if not bank.smallest_divides_all() or not bank.has_enough_to_break_any_chip() { return none }
  if opening_depth(bank) < least_depth { return none }
  bank
}

spec fn is_fair(stock: Stock, case: [Pile], players: PlayerCount) -> Bool {
  case.has(stock.pile(stock.owned)) and stock.on_table % players == 0
}

// A longer evening gets deeper stacks, and four hours gets the customary hundred big blinds.
fn ideal_depth(evening: Duration) -> Int { (evening * 100 / 4h).clamp(40, 200) }

// What each player has in a bank that has just been dealt.
pub fn starting_stack(bank: Bank) -> List<Pile> {
  bank.stocks.map(stock => stock.pile(stock.on_table / bank.players))
}

// If the host gives every player the stack that she's shown, she hands out just the chips that the
// bank counts as on the table, and her case has them all.
pub proof fn the_stacks_go_round(case: Piles, players: PlayerCount, evening: Duration) {
  claim if deal(case, players, evening) returns some(dealt) {
    stack = starting_stack(dealt)
    stack.size == dealt.stocks.size and every i in 0..stack.size {
      needed = stack[i].count * players
      needed == dealt.stocks[i].on_table and any pile in case {
        pile.color == stack[i].color and pile.value == stack[i].value and needed <= pile.count
      }
    }
  }
}

// The big blinds in a starting stack. The first small blind is one of the smallest chip.
pub fn opening_depth(bank: Bank) -> Int {
  chips.worth(starting_stack(bank)) / (2 * bank.smallest_chip())
}
