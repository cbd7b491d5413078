// A tournament that's under way. Whatever the page does to one goes through its methods, which are
// in game/, with a file for each subject.
import json { Json }
import ./bank { Bank, Stock, are_multiples_of_smallest }
import ./blinds { SmallBlind, can_pay_both, neither_falls }
import ./chips { Count, Value }
import ./entries { Entrant, Entry, EntryRefusal, Offer, Terms, UndoRefusal }
import ./exchange { Exchange, Swap }
import ./plan { PlannedLevel, Standing }
import ./roster { Roster }
import ./timer { Timer }
import ./timetable { Evening }

part game/clock
part game/knockouts
part game/set_blinds
part game/exchanges
part game/entering
part game/last_entries
part game/chip_count

pub data Level is Json { small_blind: Int, starts_at: Moment }

// `exchanging` and `resting` are both breaks.
pub type Phase = playing | exchanging(Exchange) | resting
pub Phase is Json

// The levels that were planned when the clock started, for comparing later plans with.
pub data OpeningPlan is Json { evening: Evening, levels: List<Level> }

// A claim on the whole of a Game has to be written here, so they're grouped by subject. Those
// without `method` are also checked as a saved game is read, and if they're reordered, Stet can't
// tell that old saves still pass. The longer rules about what a method may change are spec
// functions, at the top of their subject's file. If those are private, check calls them unused.
pub type Game {
  pub readonly bank: Bank,
  pub readonly roster: Roster,
  pub readonly evening: Evening,
  pub readonly opening: OpeningPlan,
  // These are the levels that have begun. The last is running, or has just been followed by a
  // break.
  pub readonly levels: List<Level>,
  pub readonly timer: Timer,
  pub readonly phase: Phase = :playing,
  levels_since_break: Int = 1,
  // This is none in a game that has no rebuys or late arrivals.
  pub readonly entry_terms: Terms? = none,
  // These are the entries since the last knockout, Bring back or exchange, with the latest last.
  pub readonly undoable: List<Entry> = [],
  // This is the next level's small blind, if the host has set it.
  pub readonly host_blind: SmallBlind? = none,
  // The clock has paused this break itself, since an exchange left too little of it for entries.
  pub readonly is_paused_for_entries: Bool = false,
}
  claim not @levels.is_empty() and @roster.names.size == @bank.players

  // Exchanges (game/exchanges.stet)
  claim if @phase is :exchanging(exchange) { exchange.bank == @bank }
  claim every pub method except [serve, take_back] { keeps_swaps(old self, self) }

  // Entries (game/entering.stet)
  claim every method { @entry_terms == old @entry_terms }
  claim if @phase is :exchanging(_) { @undoable.is_empty() }
  claim every entry in @undoable {
    entry.roster.names.size == entry.bank.players
      and entry.bank.smallest_chip() == @bank.smallest_chip()
      and entry.bank.smallest_divides_all()
  }
  claim every pub method except [enter, undo_entry] { ends_undoing_on_change(old self, self) }

  // The clock (game/clock.stet)
  //
  // Blinds never fall, and the running ones can be paid in the smallest chip that's on the table.
  claim every i in 1..@levels.size { @levels[i - 1].small_blind <= @levels[i].small_blind }
  claim if @phase is :playing { can_pay(@bank, @levels[@levels.size - 1].small_blind) }
  // A level that has begun never changes, and nor does the length of a level.
  claim every method {
    (old @levels).is_prefix_of(@levels) and @evening.level_minutes == old @evening.level_minutes
  }
  claim every method except [move_finish] { @evening == old @evening }
  // Only the passing of time ends a level, and only a pause, an undone win or an entry moves its
  // end. Each of those claims to keep the time that's left.
  claim every pub method except [advance, end_break] {
    @levels == old @levels and (@phase is :playing) == (old @phase is :playing)
  }
  claim every pub method except [advance, pause, resume, bring_back, enter, undo_entry] {
    if old @phase is :playing { @timer == old @timer }
  }
  // The methods that may end a break or an exchange each claim that the next level loses no time.
  claim every pub method except [
    advance,
    pause,
    resume,
    bring_back,
    enter,
    undo_entry,
    end_break,
    finish_exchange,
    skip_exchange,
  ] { @timer == old @timer }
  claim every pub method except [
    advance,
    end_break,
    serve,
    take_back,
    finish_exchange,
    skip_exchange,
  ] { @phase == old @phase }

  // Knockouts (game/knockouts.stet)
  claim every method except [knock_out, bring_back, enter, undo_entry] { @roster == old @roster }
  claim every pub method except [bring_back, enter, serve, take_back] { keeps_win(old self, self) }

  // Blinds that the host has set (game/set_blinds.stet)
  //
  // They don't fall, and can be paid whether or not an exchange is finished.
  claim if @host_blind is some(set) {
    set >= @levels[@levels.size - 1].small_blind
      and can_pay(@bank, set)
      and if @phase is :exchanging(exchange) { set % exchange.new_chip().value == 0 }
  }
  claim every pub method except [set_next_blind, let_clock_choose] {
    honors_set_blinds(old self, self)
  }

  // The pause for last entries (game/last_entries.stet)
  //
  // It keeps entries open, until the host resumes or ends the break.
  claim if @is_paused_for_entries {
    @phase is :resting
      and @timer.is_paused()
      and @entry_terms is some(terms)
      and @levels.size == terms.last_level
  }
  claim every pub method except [resume, end_break] {
    if old @is_paused_for_entries { @is_paused_for_entries }
  }
  claim every pub method except [finish_exchange, skip_exchange] {
    if @is_paused_for_entries { old @is_paused_for_entries }
  }

  // The count of the chips (game/chip_count.stet)
  claim every method except [enter, undo_entry] { keeps_bank_or_finishes_exchange(old self, self) }
  claim every pub method except [serve, take_back, enter, undo_entry] {
    keeps_count(old self, self)
  }
  claim every pub method {
    if (old self).stays_in_multiples_of_smallest() { @stays_in_multiples_of_smallest() }
  }

pub Game is Json

pub fn Game.new(bank: Bank, names: [Text], evening: Evening, entry_terms: Terms? = none) -> Game {
  require names.size == bank.players
  claim result.bank == bank and result.evening == evening and result.phase is :playing
  claim result.levels == [Level { small_blind: bank.stocks[0].value, starts_at: evening.start }]
  claim result.timer.runs_until(result.full_end(0)) and result.entry_terms == entry_terms
  claim result.host_blind is none

  var game = Game {
    bank,
    roster: Roster(names),
    evening,
    opening: OpeningPlan { evening, levels: [] },
    levels: [Level { small_blind: bank.smallest_chip(), starts_at: evening.start }],
    timer: Timer(evening.start + evening.level_length()),
    entry_terms,
  }

  game.opening.levels = game.all_levels(evening.start)
  game
}
