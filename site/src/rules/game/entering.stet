// When a rebuy or a late arrival can be made or undone, and by whom. Its stack is worked out in
// ../entries.stet.
part of game

// An entry can be undone until the players or the chips change in some other way, or an exchange
// begins. So going back to the bank and the roster that it found undoes nothing else.
internal spec fn ends_undoing_on_change(before: Game, after: Game) -> Bool {
  if after.roster == before.roster
      and after.bank == before.bank
      and after.phase is not :exchanging(_) {
    after.undoable == before.undoable
  } else {
    after.undoable.is_empty()
  }
}

// A level is counted as it begins, so this takes in any break after the last level for entries.
pub fn Game.are_entries_open(self) -> Bool {
  @entry_terms is some(terms) and @levels.size <= terms.last_level
}

// Whether the rules let this player in now, if the case can pay.
spec fn Game.admits(self, entrant: Entrant) -> Bool {
  @entry_terms is some(terms)
    and @levels.size <= terms.last_level
    and @phase is not :exchanging(_)
    and match entrant {
      :rebuy(seat) => if @is_over() {
        @roster.knockouts.last()?.seat == seat
      } else {
        any knockout in @roster.knockouts { knockout.seat == seat }
      }
      :late_arrival(name) => not @is_over() and @bank.players < 30 and not @roster.has_name(name)
    }
}

// Says why this player can't come in now, whatever the case holds.
pub fn Game.obstacle(self, entrant: Entrant) -> EntryRefusal? {
  claim (result is none) == @admits(entrant)

  if not @are_entries_open() { return :closed }
  if @phase is :exchanging(_) { return :exchanging }
  match entrant {
    :rebuy(seat) if @roster.place(seat) is none => :not_out
    :rebuy(seat) if @is_over() and @roster.place(seat) != 2 => :game_over
    :late_arrival(_) if @is_over() => :game_over
    :late_arrival(_) if @bank.players == bank.max_players => :table_full
    :late_arrival(name) if @roster.has_name(name) => :name_taken
    else => none
  }
}

pub fn Game.offer(self, entrant: Entrant) -> Offer fails EntryRefusal { @work_out(entrant).0 }

// The entrant may come in, the stack is fair, and `after` is the bank once the case has paid it.
spec fn Game.can_pay_for(self, offer: Offer, after: Bank) -> Bool {
  @admits(offer.entrant)
    and @entry_terms is some(terms)
    and terms.is_fair(offer.stack, offer.rounding, @bank.smallest_chip())
    and terms.has_paid(offer.stack, @bank, after)
    and after.players == @bank.players + (if offer.entrant is :late_arrival(_) { 1 } else { 0 })
    and after.smallest_chip() == @bank.smallest_chip()
    and @bank.smallest_divides_all()
    and are_multiples_of_smallest(after)
}

// Returns the offer, and the bank as it would leave it.
fn Game.work_out(self, entrant: Entrant) -> (Offer, Bank) fails EntryRefusal {
  claim if succeeds {
    result.0.entrant == entrant and @can_pay_for(result.0, result.1)
  }

  if @obstacle(entrant) is some(refusal) { fail refusal }
  paid = @entry_terms?.payout(@bank) else fail EntryRefusal.case_short
  (name, earlier_rebuys, after) = match entrant {
    :rebuy(seat) => (@roster.names[seat], @roster.rebuy_count(seat), paid.bank)
    :late_arrival(given) =>
      (given, 0, paid.bank.with_another_seat() else fail EntryRefusal.table_full)
  }

  offer = Offer {
    entrant,
    name,
    stack: paid.stack,
    rounding: paid.rounding,
    ends_exchanges: @bank.has_an_exchange() and not after.has_an_exchange(),
    game_start: @evening.start,
    earlier_rebuys,
  }

  (offer, after)
}

// Returns the bank as an offer would leave it, so long as the same one would be made now.
pub fn Game.bank_after(self, shown: Offer) -> Bank fails EntryRefusal {
  claim if succeeds { @can_pay_for(shown, result) }

  if shown.game_start != @evening.start { fail EntryRefusal.game_over }
  (offer, after) = @work_out(shown.entrant)
  if offer != shown { fail EntryRefusal.outdated }
  after
}

// Hands over the stack that the host was shown.
pub fn Game.enter(edit self, shown: Offer, now: Moment) fails EntryRefusal {
  claim if (old self).offer(shown.entrant) returns offer { succeeds == (offer == shown) }
  claim if fails { identical(self, old self) } else { (old self).can_pay_for(shown, @bank) }
  claim identical(self, old self) or keeps_time(old self, self, now)
  claim if succeeds { @spares_next_level(now) and not @is_over() }
  claim if succeeds { has_let_in(shown.entrant, old @roster, @roster) }
  claim if succeeds { @undoable == old @undoable + [(old self).entry_for(shown)] }

  (after, left) = (@bank_after(shown), @time_left(now))
  @undoable.push(@entry_for(shown))
  @bank = after
  match shown.entrant {
    :rebuy(seat) => @roster.rebuy(seat)
    :late_arrival(name) => @roster.seat(name)
  }

  @keep_time(left, now)
}

fn Game.entry_for(self, offer: Offer) -> Entry {
  claim result.bank == @bank and result.roster == @roster and result.stack == offer.stack

  Entry {
    entrant: offer.entrant,
    name: offer.name,
    stack: offer.stack,
    bank: @bank,
    roster: @roster,
  }
}

// The entrant is in, and nobody else's standing has changed.
spec fn has_let_in(entrant: Entrant, before: Roster, after: Roster) -> Bool {
  match entrant {
    :rebuy(seat) => after.names == before.names
      and after.rebuys == before.rebuys + [seat]
      and after.knockouts == before.knockouts.filter(knockout => knockout.seat != seat)
    :late_arrival(name) => after.names == before.names + [name]
      and after.rebuys == before.rebuys
      and after.knockouts == before.knockouts
  }
}

// Says why the entry that the host was shown can't be undone.
pub fn Game.undo_refusal(self, shown: Entry) -> UndoRefusal? {
  claim (result is none) == (@undoable.last() == shown and not @is_over())

  if @undoable.last() == shown and not @is_over() { return none }
  if not shown.stands_in(@roster) { return :already_undone }
  if @undoable.has(shown) { :not_latest } else { :too_late }
}

// Undoes the latest entry, if that's the one that the host was shown. Returns false if it didn't.
pub fn Game.undo_entry(edit self, shown: Entry, now: Moment) -> Bool {
  claim result == (old @undoable.last() == shown and not (old self).is_over())
  claim if result {
    @bank == shown.bank and @roster == shown.roster and @undoable + [shown] == old @undoable
  } else {
    identical(self, old self)
  }

  claim identical(self, old self) or keeps_time(old self, self, now)

  if @undo_refusal(shown) is not none { return false }
  left = @time_left(now)
  _ = @undoable.pop()
  (@bank, @roster) = (shown.bank, shown.roster)
  @keep_time(left, now)
  true
}
