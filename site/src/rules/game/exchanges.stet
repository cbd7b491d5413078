// Beginning, leading and ending an exchange. The swaps themselves are in ../exchange.stet.
part of game

// Once someone has traded, an exchange can't be dropped or begun again, but only finished.
internal spec fn keeps_swaps(before: Game, after: Game) -> Bool {
  if before.phase is :exchanging(exchange) and any swap in exchange.swaps { swap is not none } {
    after.phase == before.phase or (after.phase is :resting and after.bank == exchange.finish())
  } else {
    true
  }
}

fn break_for(bank: Bank, smallest_chip: Value) -> Phase {
  claim if result is :exchanging(exchange) { exchange.new_chip().value == smallest_chip }

  outgrown = bank.stocks.find_where(stock => stock.value == smallest_chip)
    else panic("a plan has only chips that are in play")
  if not bank.can_offer_exchange(outgrown) { return :resting }
  if Exchange.begin(bank, outgrown) is some(exchange) { :exchanging(exchange) } else { :resting }
}

pub fn Game.serve(edit self, seat: Size, counts: [Count]) {
  // The player gets the swap that was quoted, unless they've had their turn.
  claim if old @phase is :exchanging(before) {
    @phase is :exchanging(after)
      and after.differs_only_at(seat, before)
      and after.swaps[seat]
        == if before.swaps[seat] is none { before.quote(counts) } else { before.swaps[seat] }
  } else {
    identical(self, old self)
  }

  if edit @phase is :exchanging(exchange) { exchange.serve(seat, counts) }
}

// Returns false if nothing was undone.
pub fn Game.take_back(edit self, seat: Size, swap: Swap) -> Bool {
  // Only the chips of the swap that the host was shown go back in the case.
  claim if old @phase is :exchanging(before) and before.swaps[seat] == swap {
    result
      and @phase is :exchanging(after)
      and after.differs_only_at(seat, before)
      and after.swaps[seat] is none
  } else {
    not result and identical(self, old self)
  }

  if edit @phase is :exchanging(exchange) and exchange.swaps[seat] == swap {
    exchange.take_back(seat)
    return true
  }

  false
}

// The players who are still in, and haven't yet had their turn in the exchange.
pub fn Game.waiting_seats(self) -> List<Size> {
  claim if @phase is :exchanging(under_way) {
    every seat: Size {
      is_out = any knockout in @roster.knockouts { knockout.seat == seat }
      result.has(seat) == (seat < @bank.players and not is_out and under_way.swaps[seat] is none)
    }
  }

  :exchanging(exchange) = @phase else return []
  @roster.seats_left().filter(seat => exchange.swaps[seat] is none)
}

pub fn Game.finish_exchange(edit self, now: Moment) {
  // Nobody is left holding chips that have lost their value before they could trade them.
  claim if not (old self).waiting_seats().is_empty() { identical(self, old self) }
  claim if old @phase is :exchanging(exchange)
      and (old self).waiting_seats().is_empty()
      and not @is_over() {
    @phase is :resting and @bank == exchange.finish()
  }

  claim identical(self, old self) or @spares_next_level(now)
  claim identical(self, old self) or goes_on_resting(old self, self, now)

  if not @is_over() and @waiting_seats().is_empty() and @phase is :exchanging(exchange) {
    bank = exchange.finish()
    @rest(now)
    @bank = bank
  }
}

// Leaves the small chips in play until a later break. It's too late once someone has traded.
pub fn Game.skip_exchange(edit self, now: Moment) {
  claim @bank == old @bank
  claim identical(self, old self) or @spares_next_level(now)
  claim identical(self, old self) or goes_on_resting(old self, self, now)

  if not @is_over() and @phase is :exchanging(exchange) and not exchange.has_begun() { @rest(now) }
}
