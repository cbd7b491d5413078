// The break goes on after an exchange, and is paused if that left too little of it for entries.
part of game

// If an exchange leaves less than this before entries close, the break is paused.
const least_time_for_entries = 2m

// The break goes on with the time that it had. Nobody can come in during an exchange, so it's
// paused if it follows the last level for entries and has less than two minutes left, and only
// then.
spec fn goes_on_resting(before: Game, after: Game, now: Moment) -> Bool {
  left = before.timer.time_left(now)
  is_last_chance = before.entry_terms is some(terms) and before.levels.size == terms.last_level
  after.phase is :resting
    and after.timer.time_left(now) == left
    and after.is_paused_for_entries == (is_last_chance and left < 2m)
    and after.timer.is_paused() == (before.timer.is_paused() or after.is_paused_for_entries)
}

// If an exchange outlasted its break, the break ends no sooner than now, so that the next level
// isn't cut short.
fn Game.rest(edit self, now: Moment) {
  @phase = :resting
  if @timer.has_run_out(now) { @timer = Timer(now) }
  if @entry_terms is some(terms)
      and @levels.size == terms.last_level
      and @timer.time_left(now) < least_time_for_entries {
    @timer.pause(now)
    @is_paused_for_entries = true
  }
}
