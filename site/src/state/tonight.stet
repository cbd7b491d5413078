// Tonight's game. It's saved at each change, so it survives a reload and is the same in every tab.
import json { Json }
import storage
import ../rules/blinds { SmallBlind }
import ../rules/entries { Entry, Offer }
import ../rules/game { Game, Level }
import ../rules/plan { PlannedLevel }
import ../rules/timetable { Evening }

// A rehearsal is an ordinary game whose time can be wound forward, so it keeps all the same rules.
data Tonight is Json { game: Game? = none, is_rehearsal: Bool = false, seconds_skipped: Int = 0 }

// Another tab may have started or ended a game since the host last looked, so these two leave
// alone any game that she didn't mean.
fn Tonight.start(edit self, started: Game, as_rehearsal: Bool) {
  claim if old @game is none { @game == started } else { identical(self, old self) }

  if @game is none { self = Tonight { game: started, is_rehearsal: as_rehearsal } }
}

fn Tonight.end(edit self, started_at: Moment) {
  claim if (old @game)?.evening.start == started_at {
    @game is none
  } else {
    identical(self, old self)
  }

  if @game?.evening.start == started_at { self = Tonight {} }
}

live saved = storage.slot("tonight", Tonight {})

// All times are in whole seconds, so that the countdown changes just as the clock ticks.
var this_second = Clock.now().round_down(1s)

pub live game = @saved.value.game
pub live is_game_on = @game?.is_over() == false
pub live is_rehearsal = @saved.value.is_rehearsal
pub live now = @this_second + 1s * @saved.value.seconds_skipped
pub live coming: List<PlannedLevel> = @game?.coming_levels(@now) else []

task tick {
  loop {
    catch_up()
    await sleep(@this_second + 1s - Clock.now())
  }
}

fn catch_up() {
  @this_second = Clock.now().round_down(1s)
  moment = @now
  if @game?.is_behind(moment) == true { save_change(it => it.advance(moment)) }
}

fn save_change(make_change: pure fn(edit Game)) {
  @saved.change(it => if edit it.game is some(current) { make_change(edit current) })
}

// Changes the game as it stands at this moment, which is passed too.
pub fn change(make_change: pure fn(edit Game, Moment)) {
  catch_up()
  moment = @now
  save_change(it => make_change(edit it, moment))
  catch_up()
}

// Makes a change that may be refused, and returns whether it was made. The game that's saved may be
// newer than this tab's, so it's brought up to this moment first, in case it's now too late.
pub fn attempt(make_change: pure fn(edit Game, Moment) -> Bool) -> Bool {
  catch_up()
  moment = @now
  is_made = @saved.change(it => {
    edit current = it.game else return false
    current.advance(moment)
    make_change(edit current, moment)
  })

  catch_up()
  is_made
}

// Returns false if the offer is refused.
pub fn enter(shown: Offer) -> Bool {
  attempt((it, moment) => {
    it.enter(shown, moment) catch _ { return false }
    true
  })
}

// Another tab may have begun a new game, and made just such an entry in it.
pub fn undo_entry(shown: Entry, game_start: Moment) -> Bool {
  attempt((it, moment) => it.evening.start == game_start and it.undo_entry(shown, moment))
}

// Returns false if the blinds are a jump that she hasn't confirmed, or are refused, as they are
// once the level that she meant has begun.
pub fn set_next_blind(small_blind: SmallBlind, shown: [Level], confirmed: SmallBlind?) -> Bool {
  attempt((it, moment) => it.set_next_blind(small_blind, shown, moment, confirmed: confirmed))
}

pub fn let_clock_choose(shown: [Level]) {
  change((it, moment) => {
    it.advance(moment)
    it.let_clock_choose(shown)
  })
}

// Starts a game with the stacks that the host was shown, since she has already counted them out.
pub fn start(preview: Game, is_rehearsal: Bool = false) {
  catch_up()
  evening = Evening { ..preview.evening, start: @now }
  started = Game(preview.bank, preview.roster.names, evening, entry_terms: preview.entry_terms)
  @saved.change(it => it.start(started, is_rehearsal))
}

pub fn end(started_at: Moment) { @saved.change(it => it.end(started_at)) }

// Winds a rehearsal on to the end of the running level or break.
pub fn skip_ahead() {
  catch_up()
  moment = @now

  // This doesn't catch up yet, or a break that was paused at 0:00 would cost the level after it.
  save_change(it => it.resume(moment))
  left = @game?.timer.time_left(moment) else return
  @saved.change(it => if it.is_rehearsal { it.seconds_skipped += left.seconds() })
  catch_up()
}

pub fn toggle_pause() {
  change((it, moment) => if it.timer.is_paused() { it.resume(moment) } else { it.pause(moment) })
}
