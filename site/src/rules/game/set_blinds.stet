// The host setting the next level's blinds herself.
part of game

// Unless she changes or clears them, they stay until the next level begins with just those. Then
// nothing is set.
internal spec fn honors_set_blinds(before: Game, after: Game) -> Bool {
  if after.levels.size == before.levels.size {
    after.host_blind == before.host_blind
  } else {
    after.host_blind is none
      and if before.host_blind is some(set) {
        after.levels.get(before.levels.size)?.small_blind == set
      }
  }
}

// Why the host can't set the next level's blinds. The last two are for text that isn't an amount,
// which ../typed_blinds.stet refuses.
pub type BlindRefusal =
  | too_late
  | falls(least: Int)
  | unpayable(chip: Value)
  | not_whole(example: Int)
  | too_large

// Whether the level after these has yet to begin, and is to be played.
fn Game.is_still_to_follow(self, shown: [Level], now: Moment) -> Bool {
  claim result == (@levels == shown and not @has_no_more_levels())

  @levels == shown and not @coming_levels(now).is_empty()
}

// Says why the level after those that the host was shown can't have this small blind.
pub fn Game.blind_refusal(self, small_blind: Int, shown: [Level], now: Moment) -> BlindRefusal? {
  claim (result is none)
    == (@levels == shown
      and not @has_no_more_levels()
      and neither_falls(@small_blind(), small_blind)
      and can_pay_both(small_blind, @bank.smallest_chip())
      and can_pay_both(small_blind, @lasting_bank().smallest_chip()))

  if not @is_still_to_follow(shown, now) { return :too_late }
  chip = if @phase is :exchanging(exchange) {
    exchange.new_chip().value
  } else {
    @bank.smallest_chip()
  }

  if small_blind < @small_blind() { return :falls(least: @small_blind().ceil_div(chip) * chip) }
  if small_blind % chip != 0 { return :unpayable(chip) }

  // An exchange may be put off, and an earlier version dealt 10s with 25s, which they don't divide.
  if not can_pay(@bank, small_blind) { return :unpayable(@bank.smallest_chip()) }
  none
}

// Whether this small blind is at least ten times that of the last level that began.
pub fn Game.is_jump(self, small_blind: SmallBlind) -> Bool {
  claim result == (small_blind >= 10 * @small_blind())

  small_blind / 10 >= @small_blind()
}

// Sets the blinds of the level after those that the host was shown. A jump is set only if it's the
// amount that she has confirmed.
pub fn Game.set_next_blind(
  edit self,
  small_blind: SmallBlind,
  shown: [Level],
  now: Moment,
  confirmed: SmallBlind? = none,
) -> ignorable Bool {
  claim if (old self).blind_refusal(small_blind, shown, now) returns refusal {
    result
      == (refusal is none and (not (old self).is_jump(small_blind) or confirmed == small_blind))
  }

  // Blinds can't be lowered again, so one slip of the hand never makes them jump tenfold.
  claim if @host_blind != old @host_blind and @host_blind is some(set) {
    set < 10 * @levels[@levels.size - 1].small_blind or confirmed == set
  }

  claim identical(self, Game {
    ..old self,
    host_blind: if result { small_blind } else { old @host_blind },
  })

  if @blind_refusal(small_blind, shown, now) is not none { return false }
  if @is_jump(small_blind) and confirmed != small_blind { return false }
  @host_blind = small_blind
  true
}

// Goes back to the clock's own plan for the level after those that the host was shown.
pub fn Game.let_clock_choose(edit self, shown: [Level]) {
  claim if @levels == shown and not @is_over() {
    identical(self, Game { ..old self, host_blind: none })
  } else {
    identical(self, old self)
  }

  if @levels == shown and not @is_over() { @host_blind = none }
}
