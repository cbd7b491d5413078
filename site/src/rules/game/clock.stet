// The levels and the breaks: planning them, moving on through them, pausing, and the finish.
part of game

pub const longest_evening = 12h

pub fn Game.small_blind(self) -> Int {
  claim @levels.last()?.small_blind == result
  claim if @phase is :playing { can_pay_both(result, @bank.stocks[0].value) }

  @levels[@levels.size - 1].small_blind
}

// When a level ends, if it gets its full length and isn't paused.
spec fn Game.full_end(self, level: Size) -> Moment {
  require level < @levels.size

  @levels[level].starts_at + 1m * @evening.level_minutes
}

// Levels run out only when someone has won, or the running big blind is all the chips and the host
// hasn't set another.
spec fn Game.has_no_more_levels(self) -> Bool {
  @is_over() or (@phase is :playing and @host_blind is none and 2 * @small_blind() >= @bank.worth())
}

// If the clock is paused, this supposes that it's about to go on.
pub fn Game.coming_levels(self, now: Moment) -> List<PlannedLevel> {
  // A color that's being retired doesn't count as being in play.
  spec lasting = @lasting_bank()
  claim every level in result { plan.is_payable(level, lasting) }
  claim plan.may_all_follow(@small_blind(), lasting.smallest_chip(), result)

  // Nobody is told of a blind that they couldn't pay, even if the later exchanges are put off.
  claim if are_multiples_of_smallest(lasting) {
    every level in result { can_pay_both(level.small_blind, lasting.smallest_chip()) }
  }

  claim result.is_empty() == @has_no_more_levels()
  claim plan.marks_only(@host_blind, result)

  if @is_over() { return [] }
  plan.coming_levels(Standing {
    bank: if @phase is :exchanging(exchange) { exchange.forecast() } else { @bank },
    evening: @evening,
    players_left: @roster.players_left(),
    small_blind: @small_blind(),
    free_at: now + @timer.time_left(now),
    levels_since_break: @levels_since_break,
    is_on_break: @phase is not :playing,
    host_blind: @host_blind,
  })
}

// The levels that have begun, and then those that are planned.
pub fn Game.all_levels(self, now: Moment) -> List<Level> {
  claim @levels.is_prefix_of(result)
  claim every i in 1..result.size {
    neither_falls(result[i - 1].small_blind, result[i].small_blind)
  }

  @levels + @coming_levels(now)
    .map(level => Level { small_blind: level.small_blind, starts_at: level.starts_at })
}

// Goes through each level and break that has ended by now. It stops at an exchange, which holds the
// clock until the host is done.
pub fn Game.advance(edit self, now: Moment) {
  claim if not (old @timer).has_run_out(now) { identical(self, old self) }
  claim if old @phase is :exchanging(_) { identical(self, old self) }

  // A new level gets its full length, and one that's still running keeps its timer.
  claim if @phase is :playing {
    if @levels.size == old @levels.size {
      identical(self, old self)
    } else {
      @timer.runs_until(@full_end(@levels.size - 1))
    }
  }

  // Nor is one cut short, by the next or by a break, if it came and went while the page was closed.
  spec first_new = old @levels.size
  claim every i in first_new..@levels.size { old @timer.ends_at <= @levels[i].starts_at <= now }
  claim every i in first_new + 1..@levels.size { @full_end(i - 1) <= @levels[i].starts_at }
  claim if @levels.size > first_new and @phase is not :playing {
    @full_end(@levels.size - 1) <= now
  }

  // The clock stays at zero only for an exchange, or once the levels have run out.
  claim if @timer.has_run_out(now) { @phase is :exchanging(_) or @has_no_more_levels() }

  while @timer.has_run_out(now) and @phase is not :exchanging(_) {
    // A break's timer starts where its level ended.
    invariant @levels.size == first_new or @full_end(@levels.size - 1) <= @timer.ends_at

    if not @begin_next() { return }
  }
}

// Whether `advance` has anything to do.
pub fn Game.is_behind(self, now: Moment) -> Bool {
  claim result
    == (@timer.has_run_out(now) and not (@phase is :exchanging(_) or @has_no_more_levels()))

  @timer.has_run_out(now) and @phase is not :exchanging(_) and not @coming_levels(now).is_empty()
}

// Begins the level or the break that's planned next. Returns false if there's none.
fn Game.begin_next(edit self) -> Bool {
  proved require @phase is not :exchanging(_) and not @timer.is_paused()

  at = @timer.ends_at
  coming = @coming_levels(at)
  next = coming.first() else return false
  if next.follows_break {
    @phase = break_for(@bank, next.smallest_chip)
    @timer = Timer(at + @evening.break_length())
    @levels_since_break = 0
    if @phase is :exchanging(_) { @undoable.clear() }
  } else {
    @begin_level(next.small_blind, at)
  }

  true
}

fn Game.begin_level(edit self, small_blind: Int, at: Moment) {
  proved require small_blind >= @small_blind() and can_pay(@bank, small_blind)

  @levels.push(Level { small_blind, starts_at: at })
  @phase = :playing
  @timer = Timer(at + @evening.level_length())
  @levels_since_break += 1
  @host_blind = none
  @is_paused_for_entries = false
}

// A level starts when its break's timer ends, so it would lose time if that end were in the past.
spec fn Game.spares_next_level(self, now: Moment) -> Bool {
  @timer.is_paused() or @timer.ends_at >= now
}

// Whether there's a break to end, and a level could follow it at this small blind.
spec fn Game.can_end_break(self, small_blind: Int) -> Bool {
  @phase is :resting
    and not @is_over()
    and neither_falls(@small_blind(), small_blind)
    and can_pay_both(small_blind, @bank.smallest_chip())
    and if @host_blind is some(set) { small_blind == set }
}

// Begins the next level at the small blind that the table was shown. Planning it again for the
// earlier start could give another.
pub fn Game.end_break(edit self, shown: Int, now: Moment) {
  claim if (old self).can_end_break(shown) {
    @phase is :playing
      and @levels == old @levels + [Level { small_blind: shown, starts_at: now }]
      and @timer.runs_until(@full_end(@levels.size - 1))
  } else {
    identical(self, old self)
  }

  // A tab that has fallen behind may show blinds that can no longer follow.
  if @host_blind is some(set) and shown != set { return }
  if @phase is :resting and not @is_over() and shown >= @small_blind() and can_pay(@bank, shown) {
    @begin_level(shown, now)
  }
}

// Whenever the table read the screen, paused or not, `end_break` accepts the blinds that they read.
pub proof fn a_break_keeps_its_word(game: Game, read_at: Moment) {
  require game.phase is :resting and not game.is_over() and game.stays_in_multiples_of_smallest()

  claim if game.coming_levels(read_at) returns coming {
    coming.first() is some(next) and game.can_end_break(next.small_blind)
  }
}

pub fn Game.pause(edit self, now: Moment) {
  // However long the pause lasts, the time that's left stays as it was.
  claim if not @is_over() {
    @timer.is_paused() and every later: Moment {
      @timer.time_left(later) == (old @timer).time_left(now) and not @timer.has_run_out(later)
    }
  }

  if not @is_over() { @timer.pause(now) }
}

pub fn Game.resume(edit self, now: Moment) {
  claim if (old @timer).is_paused() and not @is_over() {
    @timer.runs_until(now + (old @timer).time_left(now))
  } else {
    @timer == old @timer
  }

  if @is_over() { return }
  @timer.resume(now)
  @is_paused_for_entries = false
}

// The time that's left in the level or the break. The clock stands still once someone has won.
fn Game.time_left(self, now: Moment) -> Duration { @timer.time_left(@won_at() else now) }

// Leaves the clock with this much time, whether or not someone has won. If it was waiting at zero,
// as for want of chips, the next level then begins now, so that it isn't cut short.
fn Game.keep_time(edit self, left: Duration, now: Moment) {
  if not @timer.is_paused() { @timer = Timer((@won_at() else now) + left) }
}

// The clock has the time that it had left, counted from the win if the game is now over. So one
// that was running, and still is, ends just when it would have.
spec fn keeps_time(before: Game, after: Game, now: Moment) -> Bool {
  is_in_play = not (before.is_over() or after.is_over() or before.timer.has_run_out(now))
  if before.timer.is_paused() or is_in_play {
    after.timer == before.timer
  } else {
    left = before.timer.time_left(before.won_at() else now)
    after.timer.runs_until((after.won_at() else now) + left)
  }
}

pub fn Game.can_move_finish(self, shift: Duration, now: Moment) -> Bool {
  finish = @evening.finish + shift
  if shift < 0s { finish > now } else { finish <= @evening.start + longest_evening }
}

pub fn Game.move_finish(edit self, shift: Duration, now: Moment) {
  if @can_move_finish(shift, now) { @evening.finish += shift }
}
