// A tournament that's under way. Whatever the page does to one goes through its methods, which are
// in game/, with a file for each subject.
import json { Json }
import ./bank { Bank, Stock, can_break_any_chip }
import ./blinds { SmallBlind, can_pay_both, neither_falls }
import ./chips { Count, Value }
import ./entries { Entrant, Entry, Offer, Refusal, Terms, UndoRefusal }
import ./exchange { Exchange, Swap }
import ./plan { PlannedLevel, Standing }
import ./roster { Roster }
import ./timer { Timer }
import ./timetable { Evening }

part game/clock, game/knockouts, game/set_blinds, game/exchanges, game/entering, game/chip_count

pub data Level is Json { small_blind: Int, starts_at: Moment }

// `exchanging` and `resting` are both breaks.
pub type Phase = playing | exchanging(Exchange) | resting
pub Phase is Json

// The levels that were planned when the clock started, for comparing later plans with.
pub data OpeningPlan is Json { evening: Evening, levels: List<Level> }

pub type Game {
  pub readonly bank: Bank,
  pub readonly roster: Roster,
  pub readonly evening: Evening,
  pub readonly opening: OpeningPlan,
  // These are the levels that have begun. The last is running, or has just been followed by a
  // break.
  pub readonly levels: List<Level>,
  pub readonly timer: Timer,
  pub readonly phase: Phase = :playing,
  levels_since_break: Int = 1,
  // This is none in a game that has no rebuys or late arrivals.
  pub readonly entry_terms: Terms? = none,
  // These are the entries since the last knockout, Bring back or exchange, with the latest last.
  pub readonly undoable: List<Entry> = [],
  // This is the next level's small blind, if the host has set it.
  pub readonly host_blind: SmallBlind? = none,
  // The clock has paused this break itself, since an exchange left too little of it for entries.
  pub readonly is_paused_for_entries: Bool = false,
}
  claim not @levels.is_empty() and @roster.names.size == @bank.players
  claim if @phase is :exchanging(exchange) { exchange.bank == @bank }
  claim if @phase is :exchanging(_) { @undoable.is_empty() }
  claim every entry in @undoable {
    entry.roster.names.size == entry.bank.players
      and entry.bank.smallest_chip() == @bank.smallest_chip()
      and entry.bank.makes_change()
  }
  // An entry can be undone until the players or the chips change in some other way, or an exchange
  // begins. So going back to the bank and the roster that it found undoes nothing else.
  claim every pub method except [enter, undo_entry] {
    if @roster == old @roster and @bank == old @bank and @phase is not :exchanging(_) {
      @undoable == old @undoable
    } else {
      @undoable.is_empty()
    }
  }
  // Blinds never fall.
  claim every i in 1..@levels.size { @levels[i - 1].small_blind <= @levels[i].small_blind }
  // The running blinds can be paid exactly, in the smallest chip that's still on the table.
  claim if @phase is :playing { can_pay(@bank, @levels[@levels.size - 1].small_blind) }
  // Blinds that the host has set don't fall, and can be paid whether or not an exchange is
  // finished.
  claim if @host_blind is some(set) {
    set >= @levels[@levels.size - 1].small_blind
      and can_pay(@bank, set)
      and if @phase is :exchanging(exchange) { set % exchange.new_chip().value == 0 }
  }
  // Unless she changes or clears them, they stay until the next level begins with just those. Then
  // nothing is set.
  claim every pub method except [set_next_blind, let_clock_choose] {
    if @levels.size == old @levels.size {
      @host_blind == old @host_blind
    } else {
      @host_blind is none
        and if old @host_blind is some(set) { @levels[old @levels.size].small_blind == set }
    }
  }
  // A level that has begun never changes, and nor does the length of a level.
  claim every method {
    (old @levels).is_prefix_of(@levels) and @evening.level_minutes == old @evening.level_minutes
  }
  claim every method { @entry_terms == old @entry_terms }
  // A break that's paused for last entries keeps them open, until the host resumes or ends it.
  claim if @is_paused_for_entries {
    @phase is :resting
      and @timer.is_paused()
      and @entry_terms is some(terms)
      and @levels.size == terms.last_level
  }
  claim every pub method except [resume, end_break] {
    if old @is_paused_for_entries { @is_paused_for_entries }
  }
  claim every pub method except [finish_exchange, skip_exchange] {
    if @is_paused_for_entries { old @is_paused_for_entries }
  }
  // Only the passing of time ends a level, and only a pause, an undone win or an entry moves its
  // end. Each of those claims to keep the time that's left.
  claim every pub method except [advance, end_break] {
    @levels == old @levels and (@phase is :playing) == (old @phase is :playing)
  }
  claim every pub method except [advance, pause, resume, bring_back, enter, undo_entry] {
    if old @phase is :playing { @timer == old @timer }
  }
  // The methods that may end a break or an exchange each claim that the next level loses no time.
  claim every pub method except [
    advance,
    pause,
    resume,
    bring_back,
    enter,
    undo_entry,
    end_break,
    finish_exchange,
    skip_exchange,
  ] { @timer == old @timer }
  claim every pub method except [
    advance,
    end_break,
    serve,
    take_back,
    finish_exchange,
    skip_exchange,
  ] { @phase == old @phase }
  // While the results are up, nothing moves the clock, not even a tab that hasn't heard of the win.
  claim every pub method except [bring_back, enter, serve, take_back] {
    if (old self).is_over() {
      @timer == old @timer
        and @levels == old @levels
        and @phase == old @phase
        and @roster == old @roster
    }
  }
  // The plan is steered by who is left and by the finish, which change only when the host says so.
  claim every method except [knock_out, bring_back, enter, undo_entry] { @roster == old @roster }
  claim every method except [move_finish] { @evening == old @evening }
  // Chips leave the case, or go out of play, only as an entry or a finished exchange says.
  claim every method except [enter, undo_entry] {
    @bank == old @bank or (old @phase is :exchanging(exchange) and @bank == exchange.finish())
  }
  // The deal gives a smallest chip that can make change for the others, and no exchange undoes
  // that.
  claim every pub method {
    if (old self).can_make_change() { @can_make_change() }
  }
  // Once someone has traded, an exchange can't be dropped or begun again, but only finished.
  claim every pub method except [serve, take_back] {
    if old @phase is :exchanging(exchange) and any swap in exchange.swaps { swap is not none } {
      @phase == old @phase or (@phase is :resting and @bank == exchange.finish())
    }
  }
  // A chip that has left the case is never counted as being there, unless its swap or its entry
  // is undone.
  claim every pub method except [serve, take_back, enter, undo_entry] {
    keeps_count(old self, self)
  }

pub Game is Json

pub fn Game.new(bank: Bank, names: [Text], evening: Evening, entry_terms: Terms? = none) -> Game {
  require names.size == bank.players
  claim result.bank == bank and result.evening == evening and result.phase is :playing
  claim result.levels == [Level { small_blind: bank.stocks[0].value, starts_at: evening.start }]
  claim result.timer.runs_until(result.full_end(0)) and result.entry_terms == entry_terms
  claim result.host_blind is none

  var game = Game {
    bank,
    roster: Roster(names),
    evening,
    opening: OpeningPlan { evening, levels: [] },
    levels: [Level { small_blind: bank.smallest_chip(), starts_at: evening.start }],
    timer: Timer(evening.start + evening.level_length()),
    entry_terms,
  }

  game.opening.levels = game.all_levels(evening.start)
  game
}
