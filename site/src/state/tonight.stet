// Tonight's game. It's saved at each change, so it survives a reload and is the same in every tab.
// Each button that changes it has a function here, and a new one should call `change` as they do.
import json { Json }
import storage
import ../rules/blinds { SmallBlind }
import ../rules/chips { Count }
import ../rules/entries { Entry, Offer, UndoRefusal }
import ../rules/exchange { Swap }
import ../rules/game { Game, Level }
import ../rules/plan { PlannedLevel }
import ../rules/timetable { Evening }

// A rehearsal is an ordinary game whose time can be wound forward, so it keeps all the same rules.
data Tonight is Json { game: Game? = none, is_rehearsal: Bool = false, seconds_skipped: Int = 0 }

// Another tab may have started or ended a game since the host last looked, so these two leave
// alone any game that she didn't mean.
fn Tonight.start(edit self, started: Game, as_rehearsal: Bool) {
  claim if old @game is none { @game == started } else { identical(self, old self) }

  if @game is none { self = Tonight { game: started, is_rehearsal: as_rehearsal } }
}

fn Tonight.end(edit self, started_at: Moment) {
  claim if (old @game)?.evening.start == started_at {
    @game is none
  } else {
    identical(self, old self)
  }

  if @game?.evening.start == started_at { self = Tonight {} }
}

live saved = storage.slot("tonight", Tonight {})

// All times are in whole seconds, so that the countdown changes just as the clock ticks.
var this_second = Clock.now().round_down(1s)

pub live game = @saved.value.game
pub live is_game_on = @game?.is_over() == false
pub live is_rehearsal = @saved.value.is_rehearsal
pub live now = @this_second + 1s * @saved.value.seconds_skipped
pub live coming: List<PlannedLevel> = @game?.coming_levels(@now) else []

task tick {
  loop {
    catch_up()
    await sleep(@this_second + 1s - Clock.now())
  }
}

// Reads the time, and moves the game on if this tab's copy of it has run out.
fn catch_up() {
  @this_second = Clock.now().round_down(1s)
  moment = @now
  if @game?.is_behind(moment) == true {
    @saved.change(it => if edit it.game is some(current) { current.advance(moment) })
  }
}

// Starting and ending replace the whole game, so only these two have no use for `change`.

// Starts a game with the stacks that the host was shown, since she has already counted them out.
pub fn start(preview: Game, is_rehearsal: Bool = false) {
  catch_up()
  evening = Evening { ..preview.evening, start: @now }
  started = Game(preview.bank, preview.roster.names, evening, entry_terms: preview.entry_terms)
  @saved.change(it => it.start(started, is_rehearsal))
}

pub fn end(started_at: Moment) { @saved.change(it => it.end(started_at)) }

// A press changes the saved game, which is newer than this tab's copy if the tab has fallen behind.
// So its level or break may have run out unseen, as when this tab still shows a pause that another
// has ended. Only then does it matter whether the press or the clock goes first.
type Order =
  // The press is about the level, break or exchange that the host sees. If the clock went first, a
  // win would count in a level that nobody played, and End the break would find no break to end.
  | press_first
  // The press has a deadline, such as the close of entries, which it mustn't slip in after.
  | clock_first

// Changes the game at this moment, which is passed too. Returns the change's answer, or none if
// there's no game any more.
fn change<R: Owned>(order: Order, make_change: pure fn(edit Game, Moment) -> R) -> ignorable R? {
  catch_up()
  moment = @now
  answer = @saved.change(it => {
    edit current = it.game else return none
    if order == :clock_first { current.advance(moment) }
    some(make_change(edit current, moment))
  })

  catch_up()
  answer
}

// The clock

pub fn toggle_pause() {
  change(:press_first, (it, moment) => {
    if it.timer.is_paused() { it.resume(moment) } else { it.pause(moment) }
  })
}

// Another tab may have gone on to a later break, or another game, which these blinds aren't for.
pub fn end_break(small_blind: Int, shown: [Level]) {
  change(:press_first, (it, moment) => if it.levels == shown { it.end_break(small_blind, moment) })
}

pub fn move_finish(shift: Duration) {
  change(:press_first, (it, moment) => it.move_finish(shift, moment))
}

// Winds a rehearsal on to the end of the running level or break.
pub fn skip_ahead() {
  // This is read before the clock moves on, or a break that was paused at 0:00 would cost the level
  // after it.
  left = change(:press_first, (it, moment) => {
    it.resume(moment)
    it.timer.time_left(moment)
  }) else return

  @saved.change(it => if it.is_rehearsal { it.seconds_skipped += left.seconds() })
  catch_up()
}

// Knockouts

pub fn knock_out(seat: Size) {
  change(:press_first, (it, moment) => it.knock_out(seat, moment))
}

pub fn bring_back(seat: Size) {
  change(:press_first, (it, moment) => it.bring_back(seat, moment))
}

// Set blinds

// Returns false if the blinds are a jump that she hasn't confirmed, or are refused, as they are
// once the level that she meant has begun.
pub fn set_next_blind(small_blind: SmallBlind, shown: [Level], confirmed: SmallBlind?) -> Bool {
  change(:clock_first, (it, moment) => {
    it.set_next_blind(small_blind, shown, moment, confirmed: confirmed)
  }) else false
}

pub fn let_clock_choose(shown: [Level]) {
  change(:clock_first, (it, _) => it.let_clock_choose(shown))
}

// Exchanges

pub fn serve(seat: Size, counts: [Count]) {
  change(:press_first, (it, _) => it.serve(seat, counts))
}

// Returns false if nothing was undone.
pub fn take_back(seat: Size, shown: Swap) -> Bool {
  change(:clock_first, (it, _) => it.take_back(seat, shown)) else false
}

pub fn finish_exchange() {
  change(:press_first, (it, moment) => it.finish_exchange(moment))
}

pub fn skip_exchange() {
  change(:press_first, (it, moment) => it.skip_exchange(moment))
}

// Entries

// Returns false if the offer is refused.
pub fn enter(shown: Offer) -> Bool {
  change(:clock_first, (it, moment) => {
    it.enter(shown, moment) catch _ { return false }
    true
  }) else false
}

// An entry that the host has asked to undo. It names its game, since another tab may begin a new
// one, and make just such an entry in it.
pub data Undo { entry: Entry, game_start: Moment }

pub fn Undo.refusal_in(self, game: Game?) -> UndoRefusal? {
  match game {
    some(current) if current.evening.start == @game_start => current.undo_refusal(@entry)
    else => :game_over
  }
}

// Returns false if nothing was undone.
pub fn undo_entry(asked: Undo) -> Bool {
  change(:clock_first, (it, moment) => {
    asked.refusal_in(it) is none and it.undo_entry(asked.entry, moment)
  }) else false
}
