// An exchange retires the smallest colors. Each player hands theirs in, and is paid in the next
// color up, which keeps plenty of the new smallest chip on the table for paying blinds.
import json { Json }
import ./bank { Bank, Stock }
import ./chips { Count, Pile, Piles, exact_worth, worth }

// One player's trade.
pub type Swap { pub readonly handed_in: Piles, pub readonly received: Pile }
  // Nobody loses by rounding, so it can't knock anyone out, and nobody gains a whole chip.
  claim 0 <= @received.value * @received.count - exact_worth(@handed_in) < @received.value

pub fn Swap.rounding(self) -> Int {
  claim exact_worth(@handed_in) + result == @received.value * @received.count

  @received.worth() - worth(@handed_in)
}

pub type Exchange {
  pub readonly bank: Bank,          // This is the bank as it was when the exchange began.
  pub readonly uncollected: Piles,  // These are the retiring chips that are still on the table.
  pub readonly swaps: List<Swap?>,  // There's one for each seat, which is none until it's served.
}
  claim @bank.can_retire(@uncollected.size) and @swaps.size == @bank.players
  claim every swap in @swaps { fits(swap, @uncollected, @bank.stocks[@uncollected.size]) }
  // All that the retiring chips were worth is either still on the table, or in someone's swap.
  claim exact_worth(@uncollected) + @swaps.sum(worth_handed_in)
    == exact_worth(@bank.on_table()[..@uncollected.size])
  // An exchange never hands out more chips than the case holds.
  claim @swaps.sum(chips_received) <= @bank.stocks[@uncollected.size].in_case()

spec fn worth_handed_in(swap: Swap?) -> Int {
  if swap is some(made) { exact_worth(made.handed_in) } else { 0 }
}

fn chips_received(swap: Swap?) -> Int {
  // Claims count by this function too, so they wouldn't notice a slip in it.
  claim result == (swap?.received.count else 0)

  if swap is some(made) { made.received.count } else { 0 }
}

// Whether a swap trades the retiring colors for the new one.
fn fits(swap: Swap?, retiring: [Pile], new_chip: Stock) -> Bool {
  made = swap else return true
  made.received.value == new_chip.value and have_same_values(made.handed_in, retiring)
}

fn have_same_values(a: [Pile], b: [Pile]) -> Bool {
  a.size == b.size and every i in 0..a.size { a[i].value == b[i].value }
}

// Returns none unless the case is sure to have enough to retire this many colors.
pub fn Exchange.begin(bank: Bank, colors: Size) -> Exchange? {
  claim (result is not none) == bank.can_retire(colors)
  claim if result is some(exchange) {
    exchange.uncollected == bank.stocks[..colors].map(stock => stock.pile(stock.on_table))
      and every swap in exchange.swaps { swap is none }
  }

  if not bank.can_retire(colors) { return none }
  unserved: Swap? = none
  Exchange {
    bank,
    uncollected: bank.on_table()[..colors],
    swaps: List.filled(bank.players, unserved),
  }
}

pub fn Exchange.new_chip(self) -> Stock { @bank.stocks[@uncollected.size] }

pub fn Exchange.forecast(self) -> Bank { @bank.forecast(@uncollected.size) }

pub fn Exchange.handed_out(self) -> Int { @swaps.sum(chips_received) }

// How many chips of this value the swaps have given to players.
pub spec fn Exchange.chips_given(self, value: Int) -> Int {
  if value == @bank.stocks[@uncollected.size].value { @swaps.sum(chips_received) } else { 0 }
}

// Whether this is the same exchange as another, apart from one player's swap.
pub spec fn Exchange.differs_only_at(self, seat: Size, other: Exchange) -> Bool {
  @bank == other.bank
    and @uncollected.size == other.uncollected.size
    and every i in 0..@swaps.size { i == seat or @swaps[i] == other.swaps[i] }
}

pub fn Exchange.left_in_case(self) -> Int {
  spec stock = @bank.stocks[@uncollected.size]
  claim result >= 0 and stock.on_table + @chips_given(stock.value) + result == stock.owned

  @new_chip().in_case() - @handed_out()
}

pub fn Exchange.rounding(self) -> Int {
  claim @swaps.sum(worth_handed_in) + result == @swaps.sum(chips_received) * @new_chip().value

  @swaps.sum(swap => swap?.rounding() else 0)
}

pub fn Exchange.has_begun(self) -> Bool { @swaps.any(swap => swap is not none) }

// Whether there's a count for each retiring color, and that many are still on the table.
spec fn are_on_table(counts: [Count], uncollected: [Pile]) -> Bool {
  counts.size == uncollected.size
    and every i in 0..counts.size { counts[i] <= uncollected[i].count }
}

// Works out the swap for a player who holds these counts of the retiring colors. Returns none if
// that's more than are on the table, which means that someone has miscounted.
pub fn Exchange.quote(self, counts: [Count]) -> Swap? {
  claim (result is not none) == are_on_table(counts, @uncollected)
  claim fits(result, @uncollected, @new_chip())
  claim if result is some(swap) {
    every i in 0..counts.size { swap.handed_in[i].count == counts[i] }
  }

  if counts.size != @uncollected.size { return none }
  var handed_in = List<Pile>()
  for i, pile in @uncollected {
    if counts[i] > pile.count { return none }
    handed_in.push(Pile { ..pile, count: counts[i] })
  }

  new_chip = @new_chip()
  Swap { received: new_chip.pile(worth(handed_in).ceil_div(new_chip.value)), handed_in }
}

// Makes a player's swap. It's refused only for a miscount or a second turn, and so never because
// the case has run short.
pub fn Exchange.serve(edit self, seat: Size, counts: [Count]) -> ignorable Bool {
  require seat < @swaps.size
  claim result == (old @swaps[seat] is none and are_on_table(counts, old @uncollected))
  claim if result { @swaps[seat] == (old self).quote(counts) } else { identical(self, old self) }
  claim every other in 0..@swaps.size { other == seat or @swaps[other] == old @swaps[other] }
  claim if result {
    every i in 0..counts.size {
      @uncollected[i].count == old @uncollected[i].count - counts[i]
    }
  }

  if @swaps[seat] is not none { return false }
  swap = @quote(counts) else return false
  @uncollected = combined(@uncollected, swap.handed_in, sign: -1)
  @swaps[seat] = swap
  prove exact_worth(@uncollected) >= 0
  proof the_case_covers(@swaps, @bank, @uncollected.size)
  true
}

// If no more has been handed in than was on the table, the case can pay for it.
proof fn the_case_covers(swaps: [Swap?], bank: Bank, colors: Size) {
  require bank.can_retire(colors) and swaps.size == bank.players
  require swaps.sum(worth_handed_in) <= exact_worth(bank.on_table()[..colors])
  require every swap in swaps {
    if swap is some(made) { made.received.value == bank.stocks[colors].value }
  }

  claim swaps.sum(chips_received) <= bank.stocks[colors].in_case()

  value = bank.stocks[colors].value
  rounding_is_bounded(swaps, value)
}

// Each seat gains less than one chip, which is what `Bank.can_retire` allows for.
proof fn rounding_is_bounded(swaps: [Swap?], value: chips.Value) {
  require every swap in swaps {
    if swap is some(made) { made.received.value == value }
  }

  claim swaps.sum(chips_received) * value <= swaps.sum(worth_handed_in) + swaps.size * (value - 1)
  claim swaps.sum(chips_received) * value >= swaps.sum(worth_handed_in)

  if swaps.size > 0 { rounding_is_bounded(swaps[..swaps.size - 1], value) }
}

// Takes back a player's swap, so that their chips can be counted again.
pub fn Exchange.take_back(edit self, seat: Size) {
  require seat < @swaps.size
  claim @swaps[seat] is none
  claim every other in 0..@swaps.size { other == seat or @swaps[other] == old @swaps[other] }

  swap = @swaps[seat] else return
  @uncollected = combined(@uncollected, swap.handed_in, sign: 1)
  @swaps[seat] = none
}

// Adds the others to these piles, color by color, or takes them away if `sign` is -1.
fn combined(piles: Piles, others: Piles, sign: Int = 1) -> Piles {
  proved require have_same_values(others, piles) and (sign == 1 or sign == -1)
  claim have_same_values(result, piles)
  claim every i in 0..piles.size { result[i].count == piles[i].count + sign * others[i].count }
  claim exact_worth(result) == exact_worth(piles) + sign * exact_worth(others)

  var sums = List<Pile>()
  for i, pile in piles {
    invariant exact_worth(sums) == exact_worth(piles[..i]) + sign * exact_worth(others[..i])

    sums.push(Pile { ..pile, count: pile.count + sign * others[i].count })
  }

  sums
}

// Returns the bank without the retiring colors. Any of those that weren't handed in are out of
// play.
pub fn Exchange.finish(self) -> Bank {
  claim result.smallest_chip() == @new_chip().value
  claim result.stocks[0].in_case()
    == @bank.stocks[@uncollected.size].in_case() - @swaps.sum(chips_received)

  @bank.after_retiring(@uncollected.size, @handed_out())
}

// So long as no chip goes missing, the table still has enough small ones to break each larger one.
pub proof fn an_exchange_leaves_enough_to_break_any_chip(exchange: Exchange) {
  require exchange.bank.has_enough_to_break_any_chip() and exact_worth(exchange.uncollected) == 0

  claim exchange.finish().has_enough_to_break_any_chip()

  rounding_is_bounded(exchange.swaps, exchange.new_chip().value)
  (before, after, colors) = (exchange.bank, exchange.finish(), exchange.uncollected.size)
  prove every i in 1..after.stocks.size {
    exact_worth(after.on_table()[..i]) >= exact_worth(before.on_table()[..colors + i])
  } by {
    small_chips_keep_their_worth(before, colors, exchange.handed_out(), i)
  }
}

// If the retired colors are paid for in full, the smallest that are kept make up for them.
proof fn small_chips_keep_their_worth(bank: Bank, colors: Size, handed_out: Count, kept: Size) {
  require kept >= 1 and colors + kept <= bank.stocks.size
  require handed_out <= bank.stocks[colors].in_case()
  require handed_out * bank.stocks[colors].value >= exact_worth(bank.on_table()[..colors])

  claim exact_worth(bank.after_retiring(colors, handed_out).on_table()[..kept])
    >= exact_worth(bank.on_table()[..colors + kept])

  if kept > 1 {
    small_chips_keep_their_worth(bank, colors, handed_out, kept - 1)
  }
}

// An exchange is saved as the counts that were entered, and is read by making those swaps again. So
// no saved text, however it was written, can hold a swap that the rules wouldn't have made.
pub data SavedExchange is Json { bank: Bank, colors: Size, counts: List<List<Count>?> }

pub Exchange is StandIn {
  fn stand_in(self) -> SavedExchange {
    counts = @swaps.map(swap => swap?.handed_in.map(pile => pile.count))
    SavedExchange { bank: @bank, colors: @uncollected.size, counts }
  }

  fn from_stand_in(take saved: SavedExchange) -> Exchange? {
    var exchange = try Exchange.begin(saved.bank, saved.colors)
    if saved.counts.size != exchange.swaps.size { return none }
    for seat, entered in saved.counts {
      if entered is some(counts) and not exchange.serve(seat, counts) { return none }
    }

    exchange
  }
}
