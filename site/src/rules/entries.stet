// An entry is a rebuy or a late arrival. This works out the stack that the case can give one.
// When one can be made, and by whom, is left to game/entering.stet.
import json { Json }
import ./bank { Bank, are_multiples_of_smallest, is_owned }
import ./chips { Pile, Piles, exact_worth }
import ./deal
import ./entry_search
import ./roster { Roster }

pub const latest_level = 12
pub const most_stacks_counted = 30

pub type LastLevel = Int where 1 <= it <= latest_level

// What's settled about entries when the stacks are dealt.
pub data Terms is Json {
  last_level: LastLevel,
  stack_worth: Int,
  // These colors weren't dealt, but an entry may bring them in. Each has all that the case owns.
  spare: Piles,
}

pub fn Terms.new(last_level: LastLevel, case: Piles, dealt: Bank) -> Terms {
  claim result.stack_worth == exact_worth(deal.starting_stack(dealt))
  claim every pile in result.spare {
    case.has(pile) and every stock in dealt.stocks {
      pile.value != stock.value and pile.value % stock.value == 0
    }
  }

  spare = case.filter(pile => {
    dealt.stocks.all(stock => pile.value != stock.value and pile.value % stock.value == 0)
  })

  Terms { last_level, stack_worth: chips.worth(deal.starting_stack(dealt)), spare }
}

pub type Entrant = rebuy(seat: Size) | late_arrival(name: Text)
pub Entrant is Json

// An entry as the host is shown it. Nothing counts until she hands it over.
pub data Offer {
  entrant: Entrant,
  name: Text,
  stack: List<Pile>,
  rounding: Int,
  // An exchange is possible now, and wouldn't be afterward.
  ends_exchanges: Bool,
  // These two tell it from an offer of the same chips in a later game, or for a later rebuy.
  game_start: Moment,
  earlier_rebuys: Int,
}

// An entry that has been made, with the bank and the roster as they were just before it.
pub data Entry is Json {
  entrant: Entrant,
  name: Text,
  stack: List<Pile>,
  bank: Bank,
  roster: Roster,
}

// Whether the player's rebuy or seat is still among these.
pub fn Entry.stands_in(self, roster: Roster) -> Bool {
  match @entrant {
    :rebuy(seat) => roster.rebuy_count(seat) > @roster.rebuy_count(seat)
    :late_arrival(name) => roster.has_name(name)
  }
}

// Why an entry can't be undone.
pub type UndoRefusal = too_late | not_latest | already_undone | game_over

// Why an entry can't be made.
pub type EntryRefusal =
  | closed
  | exchanging
  | game_over
  | not_out
  | table_full
  | name_taken
  | case_short
  | outdated

// A stack, and the bank once it has left the case.
pub data Payout { stack: List<Pile>, rounding: Int, bank: Bank }

// A stack is worth a starting stack, plus the least that lets the smallest chip make it. It has
// only chips whose values the smallest divides, and so none that has been retired.
pub spec fn Terms.is_fair(self, stack: [Pile], rounding: Int, smallest_chip: Int) -> Bool {
  exact_worth(stack) == @stack_worth + rounding
    and 0 <= rounding < smallest_chip
    and (@stack_worth + rounding) % smallest_chip == 0
    and every pile in stack {
      pile.value >= smallest_chip and pile.value % smallest_chip == 0
    }
}

// Just this stack has gone from the case to the table. A Stock can't put out more than it owns.
pub spec fn Terms.has_paid(self, stack: [Pile], before: Bank, after: Bank) -> Bool {
  exact_worth(after.on_table()) == exact_worth(before.on_table()) + exact_worth(stack)
    and (every stock in after.stocks { is_owned(stock, before, @spare) })
    and every value: Int {
      after.chips_out(value) == before.chips_out(value) + count_of(stack, value)
    }
}

spec fn count_of(piles: [Pile], value: Int) -> Int {
  piles.sum(pile => if pile.value == value { pile.count } else { 0 })
}

// Returns none if the case can't pay for another stack.
pub fn Terms.payout(self, bank: Bank) -> Payout? {
  claim if result is some(paid) { @is_fair(paid.stack, paid.rounding, bank.smallest_chip()) }
  claim if result is some(paid) { @has_paid(paid.stack, bank, paid.bank) }
  claim if result is some(paid) {
    paid.bank.players == bank.players
      and paid.bank.smallest_chip() == bank.smallest_chip()
      and bank.smallest_divides_all()
      and are_multiples_of_smallest(paid.bank)
  }

  if not bank.smallest_divides_all() { return none }
  smallest = bank.smallest_chip()
  worth = @stack_worth.ceil_div(smallest) * smallest
  stack = try entry_search.best_stack(@supply(bank), worth)
  if chips.worth(stack) != worth or stack.any(pile => pile.value % smallest != 0) { return none }

  var after = copy bank
  for pile in stack { after = try after.after_paying(pile, @spare) }
  if after.smallest_chip() != smallest or not after.smallest_divides_all() { return none }
  Payout { stack, rounding: worth - @stack_worth, bank: after }
}

// What's left in the case for a stack to be made of, in order of value. A spare color that has come
// and gone is smaller than the smallest in play, so it isn't taken for a whole pile again.
fn Terms.supply(self, bank: Bank) -> List<Pile> {
  untouched = @spare.filter(pile => {
    pile.value % bank.smallest_chip() == 0 and bank.stocks.all(stock => stock.value != pile.value)
  })

  (bank.stocks.map(stock => stock.pile(stock.in_case())) + untouched).sorted_by(pile => pile.value)
}

// How many stacks the case could pay one after another, up to `most_stacks_counted`.
pub fn Terms.stacks_left(self, bank: Bank) -> Int {
  var after = copy bank
  for paid in 0..most_stacks_counted { after = (@payout(after) else return paid).bank }
  most_stacks_counted
}
