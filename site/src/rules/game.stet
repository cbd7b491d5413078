// A tournament that's under way. Whatever the page does to one goes through these methods.
import json { Json }
import ./bank { Bank, Stock, can_break_any_chip }
import ./blinds { SmallBlind, can_pay_both, neither_falls }
import ./chips { Count, Value }
import ./entries { Entrant, Entry, Offer, Refusal, Terms, UndoRefusal }
import ./exchange { Exchange, Swap }
import ./plan { PlannedLevel, Standing }
import ./roster { Roster }
import ./timer { Timer }
import ./timetable { Evening }

pub const longest_evening = 12h

// If an exchange leaves less than this before entries close, the break is paused.
const least_time_for_entries = 2m

pub data Level is Json { small_blind: Int, starts_at: Moment }

// `exchanging` and `resting` are both breaks.
pub type Phase = playing | exchanging(Exchange) | resting
pub Phase is Json

// The levels that were planned when the clock started, for comparing later plans with.
pub data OpeningPlan is Json { evening: Evening, levels: List<Level> }

// Why the host can't set the next level's blinds at some amount.
pub type BlindRefusal = too_late | falls(least: Int) | unpayable(chip: Value)

pub type Game {
  pub readonly bank: Bank,
  pub readonly roster: Roster,
  pub readonly evening: Evening,
  pub readonly opening: OpeningPlan,
  // These are the levels that have begun. The last is running, or has just been followed by a
  // break.
  pub readonly levels: List<Level>,
  pub readonly timer: Timer,
  pub readonly phase: Phase = :playing,
  levels_since_break: Int = 1,
  // This is none in a game that has no rebuys or late arrivals.
  pub readonly entry_terms: Terms? = none,
  // These are the entries since the last knockout, Bring back or exchange, with the latest last.
  pub readonly undoable: List<Entry> = [],
  // This is the next level's small blind, if the host has set it.
  pub readonly host_blind: SmallBlind? = none,
  // The clock has paused this break itself, since an exchange left too little of it for entries.
  pub readonly is_paused_for_entries: Bool = false,
}
  claim not @levels.is_empty() and @roster.names.size == @bank.players
  claim if @phase is :exchanging(exchange) { exchange.bank == @bank }
  claim if @phase is :exchanging(_) { @undoable.is_empty() }
  claim every entry in @undoable {
    entry.roster.names.size == entry.bank.players
      and entry.bank.smallest_chip() == @bank.smallest_chip()
      and entry.bank.makes_change()
  }
  // An entry can be undone until the players or the chips change in some other way, or an exchange
  // begins. So going back to the bank and the roster that it found undoes nothing else.
  claim every pub method except [enter, undo_entry] {
    if @roster == old @roster and @bank == old @bank and @phase is not :exchanging(_) {
      @undoable == old @undoable
    } else {
      @undoable.is_empty()
    }
  }
  // Blinds never fall.
  claim every i in 1..@levels.size { @levels[i - 1].small_blind <= @levels[i].small_blind }
  // The running blinds can be paid exactly, in the smallest chip that's still on the table.
  claim if @phase is :playing { can_pay(@bank, @levels[@levels.size - 1].small_blind) }
  // Blinds that the host has set don't fall, and can be paid whether or not an exchange is
  // finished.
  claim if @host_blind is some(set) {
    set >= @levels[@levels.size - 1].small_blind
      and can_pay(@bank, set)
      and if @phase is :exchanging(exchange) { set % exchange.new_chip().value == 0 }
  }
  // Unless she changes or clears them, they stay until the next level begins with just those. Then
  // nothing is set.
  claim every pub method except [set_next_blind, let_clock_choose] {
    if @levels.size == old @levels.size {
      @host_blind == old @host_blind
    } else {
      @host_blind is none
        and if old @host_blind is some(set) { @levels[old @levels.size].small_blind == set }
    }
  }
  // A level that has begun never changes, and nor does the length of a level.
  claim every method {
    (old @levels).is_prefix_of(@levels) and @evening.level_minutes == old @evening.level_minutes
  }
  claim every method { @entry_terms == old @entry_terms }
  // A break that's paused for last entries keeps them open, until the host resumes or ends it.
  claim if @is_paused_for_entries {
    @phase is :resting
      and @timer.is_paused()
      and @entry_terms is some(terms)
      and @levels.size == terms.last_level
  }
  claim every pub method except [resume, end_break] {
    if old @is_paused_for_entries { @is_paused_for_entries }
  }
  claim every pub method except [finish_exchange, skip_exchange] {
    if @is_paused_for_entries { old @is_paused_for_entries }
  }
  // Only the passing of time ends a level, and only a pause, an undone win or an entry moves its
  // end. Each of those claims to keep the time that's left.
  claim every pub method except [advance, end_break] {
    @levels == old @levels and (@phase is :playing) == (old @phase is :playing)
  }
  claim every pub method except [advance, pause, resume, bring_back, enter, undo_entry] {
    if old @phase is :playing { @timer == old @timer }
  }
  // The methods that may end a break or an exchange each claim that the next level loses no time.
  claim every pub method except [
    advance,
    pause,
    resume,
    bring_back,
    enter,
    undo_entry,
    end_break,
    finish_exchange,
    skip_exchange,
  ] { @timer == old @timer }
  claim every pub method except [
    advance,
    end_break,
    serve,
    take_back,
    finish_exchange,
    skip_exchange,
  ] { @phase == old @phase }
  // While the results are up, nothing moves the clock, not even a tab that hasn't heard of the win.
  claim every pub method except [bring_back, enter, serve, take_back] {
    if (old self).is_over() {
      @timer == old @timer
        and @levels == old @levels
        and @phase == old @phase
        and @roster == old @roster
    }
  }
  // The plan is steered by who is left and by the finish, which change only when the host says so.
  claim every method except [knock_out, bring_back, enter, undo_entry] { @roster == old @roster }
  claim every method except [move_finish] { @evening == old @evening }
  // Chips leave the case, or go out of play, only as an entry or a finished exchange says.
  claim every method except [enter, undo_entry] {
    @bank == old @bank or (old @phase is :exchanging(exchange) and @bank == exchange.finish())
  }
  // The deal gives a smallest chip that can make change for the others, and no exchange undoes
  // that.
  claim every pub method {
    if (old self).can_make_change() { @can_make_change() }
  }
  // Once someone has traded, an exchange can't be dropped or begun again, but only finished.
  claim every pub method except [serve, take_back] {
    if old @phase is :exchanging(exchange) and any swap in exchange.swaps { swap is not none } {
      @phase == old @phase or (@phase is :resting and @bank == exchange.finish())
    }
  }
  // A chip that has left the case is never counted as being there, unless its swap or its entry
  // is undone.
  claim every pub method except [serve, take_back, enter, undo_entry] {
    keeps_count(old self, self)
  }

pub Game is Json

fn can_pay(bank: Bank, amount: Int) -> Bool { amount > 0 and amount % bank.smallest_chip() == 0 }

// The chips that will be in play once any exchange that's under way is over.
spec fn Game.lasting_bank(self) -> Bank {
  if @phase is :exchanging(exchange) { exchange.finish() } else { @bank }
}

spec fn Game.can_make_change(self) -> Bool {
  can_break_any_chip(@bank) and can_break_any_chip(@lasting_bank())
}

// What the case really has of a color. The bank hears of an exchange's swaps only at its end.
spec fn Game.in_case(self, stock: Stock) -> Int {
  handed_out = if @phase is :exchanging(exchange) { exchange.chips_given(stock.value) } else { 0 }
  stock.owned - stock.on_table - handed_out
}

// Each color that's still in play was in play before, and the case has as many of it as it had.
spec fn keeps_count(before: Game, after: Game) -> Bool {
  retired = before.bank.stocks.size - after.bank.stocks.size
  retired >= 0 and every i in 0..after.bank.stocks.size {
    (was, stock) = (before.bank.stocks[retired + i], after.bank.stocks[i])
    stock.pile(stock.owned) == was.pile(was.owned) and after.in_case(stock) == before.in_case(was)
  }
}

pub proof fn the_case_is_never_overdrawn(game: Game) {
  claim every stock in game.bank.stocks { game.in_case(stock) >= 0 }
}

// When a level ends, if it gets its full length and isn't paused.
spec fn Game.full_end(self, level: Size) -> Moment {
  require level < @levels.size

  @levels[level].starts_at + 1m * @evening.level_minutes
}

pub fn Game.new(bank: Bank, names: [Text], evening: Evening, entry_terms: Terms? = none) -> Game {
  require names.size == bank.players
  claim result.bank == bank and result.evening == evening and result.phase is :playing
  claim result.levels == [Level { small_blind: bank.stocks[0].value, starts_at: evening.start }]
  claim result.timer.runs_until(result.full_end(0)) and result.entry_terms == entry_terms
  claim result.host_blind is none

  var game = Game {
    bank,
    roster: Roster(names),
    evening,
    opening: OpeningPlan { evening, levels: [] },
    levels: [Level { small_blind: bank.smallest_chip(), starts_at: evening.start }],
    timer: Timer(evening.start + evening.level_length()),
    entry_terms,
  }

  game.opening.levels = game.all_levels(evening.start)
  game
}

pub fn Game.small_blind(self) -> Int {
  claim @levels.last()?.small_blind == result
  claim if @phase is :playing { can_pay_both(result, @bank.stocks[0].value) }

  @levels[@levels.size - 1].small_blind
}

pub fn Game.is_over(self) -> Bool { @roster.players_left() == 1 }

fn Game.won_at(self) -> Moment? {
  claim (result is not none) == @is_over()

  if @is_over() { @roster.knockouts.last()?.at } else { none }
}

// Levels run out only when someone has won, or the running big blind is all the chips and the host
// hasn't set another.
spec fn Game.has_no_more_levels(self) -> Bool {
  @is_over() or (@phase is :playing and @host_blind is none and 2 * @small_blind() >= @bank.worth())
}

// If the clock is paused, this supposes that it's about to go on.
pub fn Game.coming_levels(self, now: Moment) -> List<PlannedLevel> {
  // A color that's being retired doesn't count as being in play.
  spec lasting = @lasting_bank()
  claim every level in result { plan.is_payable(level, lasting) }
  claim plan.may_all_follow(@small_blind(), lasting.smallest_chip(), result)

  // Nobody is told of a blind that they couldn't pay, even if the later exchanges are put off.
  claim if can_break_any_chip(lasting) {
    every level in result { can_pay_both(level.small_blind, lasting.smallest_chip()) }
  }

  claim result.is_empty() == @has_no_more_levels()
  claim plan.marks_only(@host_blind, result)

  if @is_over() { return [] }
  plan.coming_levels(Standing {
    bank: if @phase is :exchanging(exchange) { exchange.forecast() } else { @bank },
    evening: @evening,
    players_left: @roster.players_left(),
    small_blind: @small_blind(),
    free_at: now + @timer.time_left(now),
    levels_since_break: @levels_since_break,
    is_on_break: @phase is not :playing,
    host_blind: @host_blind,
  })
}

// The levels that have begun, and then those that are planned.
pub fn Game.all_levels(self, now: Moment) -> List<Level> {
  claim @levels.is_prefix_of(result)
  claim every i in 1..result.size {
    neither_falls(result[i - 1].small_blind, result[i].small_blind)
  }

  @levels + @coming_levels(now)
    .map(level => Level { small_blind: level.small_blind, starts_at: level.starts_at })
}

// Goes through each level and break that has ended by now. It stops at an exchange, which holds the
// clock until the host is done.
pub fn Game.advance(edit self, now: Moment) {
  claim if not (old @timer).has_run_out(now) { identical(self, old self) }
  claim if old @phase is :exchanging(_) { identical(self, old self) }

  // A new level gets its full length, and one that's still running keeps its timer.
  claim if @phase is :playing {
    if @levels.size == old @levels.size {
      identical(self, old self)
    } else {
      @timer.runs_until(@full_end(@levels.size - 1))
    }
  }

  // Nor is one cut short, by the next or by a break, if it came and went while the page was closed.
  spec first_new = old @levels.size
  claim every i in first_new..@levels.size { old @timer.ends_at <= @levels[i].starts_at <= now }
  claim every i in first_new + 1..@levels.size { @full_end(i - 1) <= @levels[i].starts_at }
  claim if @levels.size > first_new and @phase is not :playing {
    @full_end(@levels.size - 1) <= now
  }

  // The clock stays at zero only for an exchange, or once the levels have run out.
  claim if @timer.has_run_out(now) { @phase is :exchanging(_) or @has_no_more_levels() }

  while @timer.has_run_out(now) and @phase is not :exchanging(_) {
    // A break's timer starts where its level ended.
    invariant @levels.size == first_new or @full_end(@levels.size - 1) <= @timer.ends_at

    if not @begin_next() { return }
  }
}

// Whether `advance` has anything to do.
pub fn Game.is_behind(self, now: Moment) -> Bool {
  claim result
    == (@timer.has_run_out(now) and not (@phase is :exchanging(_) or @has_no_more_levels()))

  @timer.has_run_out(now) and @phase is not :exchanging(_) and not @coming_levels(now).is_empty()
}

// Begins the level or the break that's planned next. Returns false if there's none.
fn Game.begin_next(edit self) -> Bool {
  proved require @phase is not :exchanging(_) and not @timer.is_paused()

  at = @timer.ends_at
  coming = @coming_levels(at)
  next = coming.first() else return false
  if next.follows_break {
    @phase = break_for(@bank, next.smallest_chip)
    @timer = Timer(at + @evening.break_length())
    @levels_since_break = 0
    if @phase is :exchanging(_) { @undoable.clear() }
  } else {
    @begin_level(next.small_blind, at)
  }

  true
}

fn Game.begin_level(edit self, small_blind: Int, at: Moment) {
  proved require small_blind >= @small_blind() and can_pay(@bank, small_blind)

  @levels.push(Level { small_blind, starts_at: at })
  @phase = :playing
  @timer = Timer(at + @evening.level_length())
  @levels_since_break += 1
  @host_blind = none
  @is_paused_for_entries = false
}

fn break_for(bank: Bank, smallest_chip: Value) -> Phase {
  claim if result is :exchanging(exchange) { exchange.new_chip().value == smallest_chip }

  outgrown = bank.stocks.find_where(stock => stock.value == smallest_chip)
    else panic("a plan has only chips that are in play")
  if not bank.can_offer_exchange(outgrown) { return :resting }
  if Exchange.begin(bank, outgrown) is some(exchange) { :exchanging(exchange) } else { :resting }
}

pub fn Game.pause(edit self, now: Moment) {
  // However long the pause lasts, the time that's left stays as it was.
  claim if not @is_over() {
    @timer.is_paused() and every later: Moment {
      @timer.time_left(later) == (old @timer).time_left(now) and not @timer.has_run_out(later)
    }
  }

  if not @is_over() { @timer.pause(now) }
}

pub fn Game.resume(edit self, now: Moment) {
  claim if (old @timer).is_paused() and not @is_over() {
    @timer.runs_until(now + (old @timer).time_left(now))
  } else {
    @timer == old @timer
  }

  if @is_over() { return }
  @timer.resume(now)
  @is_paused_for_entries = false
}

pub fn Game.knock_out(edit self, seat: Size, now: Moment) {
  claim if @is_over() and not (old self).is_over() { @won_at() == now }

  players_left = @roster.players_left()
  @roster.knock_out(seat, now)
  if @roster.players_left() != players_left { @undoable.clear() }
}

pub fn Game.bring_back(edit self, seat: Size, now: Moment) {
  claim if (old self).won_at() is some(won_at) and not @is_over() and not (old @timer).is_paused() {
    @timer.runs_until(now + (old @timer).time_left(won_at))
  } else {
    @timer == old @timer
  }

  won = @won_at()
  if @roster.place(seat) is not none { @undoable.clear() }
  @roster.bring_back(seat)

  // Nobody played while the results were up, so that time is given back as a pause's is.
  if won is some(at) and not @is_over() and not @timer.is_paused() {
    @timer = Timer(now + @timer.time_left(at))
  }
}

// However much later a last knockout is undone, the game is as the table left it.
pub proof fn an_undone_win_costs_no_time(game: Game, seat: Size, at: Moment, later: Moment) {
  require not game.is_over()

  spec won = after_knockout(game, seat, at)
  spec undone = after_bringing_back(won, seat, later)
  claim if won.is_over() {
    undone.roster == game.roster
      and undone.levels == game.levels
      and undone.phase == game.phase
      and if game.timer.is_paused() {
        undone.timer == game.timer
      } else {
        undone.timer.runs_until(later + game.timer.time_left(at))
      }
  }
}

spec fn after_knockout(game: Game, seat: Size, now: Moment) -> Game {
  var after = game
  after.knock_out(seat, now)
  after
}

spec fn after_bringing_back(game: Game, seat: Size, now: Moment) -> Game {
  var after = game
  after.bring_back(seat, now)
  after
}

pub fn Game.can_move_finish(self, shift: Duration, now: Moment) -> Bool {
  finish = @evening.finish + shift
  if shift < 0s { finish > now } else { finish <= @evening.start + longest_evening }
}

pub fn Game.move_finish(edit self, shift: Duration, now: Moment) {
  if @can_move_finish(shift, now) { @evening.finish += shift }
}

// A level starts when its break's timer ends, so it would lose time if that end were in the past.
spec fn Game.spares_next_level(self, now: Moment) -> Bool {
  @timer.is_paused() or @timer.ends_at >= now
}

// Nobody can come in during an exchange. So if the next level will close entries, it doesn't begin
// by itself within two minutes of the exchange's end.
spec fn Game.spares_last_entries(self, now: Moment) -> Bool {
  if @entry_terms is some(terms) and @levels.size == terms.last_level {
    @phase is :resting and (@timer.is_paused() or @timer.ends_at >= now + 2m)
  } else {
    true
  }
}

// Whether there's a break to end, and a level could follow it at this small blind.
spec fn Game.can_end_break(self, small_blind: Int) -> Bool {
  @phase is :resting
    and not @is_over()
    and neither_falls(@small_blind(), small_blind)
    and can_pay_both(small_blind, @bank.smallest_chip())
    and if @host_blind is some(set) { small_blind == set }
}

// Begins the next level at the small blind that the table was shown. Planning it again for the
// earlier start could give another.
pub fn Game.end_break(edit self, shown: Int, now: Moment) {
  claim if (old self).can_end_break(shown) {
    @phase is :playing
      and @levels == old @levels + [Level { small_blind: shown, starts_at: now }]
      and @timer.runs_until(@full_end(@levels.size - 1))
  } else {
    identical(self, old self)
  }

  // A tab that has fallen behind may show blinds that can no longer follow.
  if @host_blind is some(set) and shown != set { return }
  if @phase is :resting and not @is_over() and shown >= @small_blind() and can_pay(@bank, shown) {
    @begin_level(shown, now)
  }
}

// Whenever the table read the screen, paused or not, `end_break` accepts the blinds that they read.
pub proof fn a_break_keeps_its_word(game: Game, read_at: Moment) {
  require game.phase is :resting and not game.is_over() and game.can_make_change()

  claim if game.coming_levels(read_at) returns coming {
    coming.first() is some(next) and game.can_end_break(next.small_blind)
  }
}

// Whether the level after these has yet to begin, and is to be played.
pub fn Game.is_still_to_follow(self, shown: [Level], now: Moment) -> Bool {
  claim result == (@levels == shown and not @has_no_more_levels())

  @levels == shown and not @coming_levels(now).is_empty()
}

// Says why the level after those that the host was shown can't have this small blind.
pub fn Game.blind_refusal(self, small_blind: Int, shown: [Level], now: Moment) -> BlindRefusal? {
  claim (result is none)
    == (@levels == shown
      and not @has_no_more_levels()
      and neither_falls(@small_blind(), small_blind)
      and can_pay_both(small_blind, @bank.smallest_chip())
      and can_pay_both(small_blind, @lasting_bank().smallest_chip()))

  if not @is_still_to_follow(shown, now) { return :too_late }
  chip = if @phase is :exchanging(exchange) {
    exchange.new_chip().value
  } else {
    @bank.smallest_chip()
  }

  if small_blind < @small_blind() { return :falls(least: @small_blind().ceil_div(chip) * chip) }
  if small_blind % chip != 0 { return :unpayable(chip) }

  // An exchange may be put off, and an earlier version dealt 10s that can't make change for a 25.
  if not can_pay(@bank, small_blind) { return :unpayable(@bank.smallest_chip()) }
  none
}

// Whether this small blind is at least ten times that of the last level that began.
pub fn Game.is_jump(self, small_blind: SmallBlind) -> Bool {
  claim result == (small_blind >= 10 * @small_blind())

  small_blind / 10 >= @small_blind()
}

// Sets the blinds of the level after those that the host was shown. A jump is set only if it's the
// amount that she has confirmed.
pub fn Game.set_next_blind(
  edit self,
  small_blind: SmallBlind,
  shown: [Level],
  now: Moment,
  confirmed: SmallBlind? = none,
) -> ignorable Bool {
  claim if (old self).blind_refusal(small_blind, shown, now) returns refusal {
    result
      == (refusal is none and (not (old self).is_jump(small_blind) or confirmed == small_blind))
  }

  // Blinds can't be lowered again, so one slip of the hand never makes them jump tenfold.
  claim if @host_blind != old @host_blind and @host_blind is some(set) {
    set < 10 * @levels[@levels.size - 1].small_blind or confirmed == set
  }

  claim identical(self, Game {
    ..old self,
    host_blind: if result { small_blind } else { old @host_blind },
  })

  if @blind_refusal(small_blind, shown, now) is not none { return false }
  if @is_jump(small_blind) and confirmed != small_blind { return false }
  @host_blind = small_blind
  true
}

// Goes back to the clock's own plan for the level after those that the host was shown.
pub fn Game.let_clock_choose(edit self, shown: [Level]) {
  claim if @levels == shown and not @is_over() {
    identical(self, Game { ..old self, host_blind: none })
  } else {
    identical(self, old self)
  }

  if @levels == shown and not @is_over() { @host_blind = none }
}

pub fn Game.serve(edit self, seat: Size, counts: [Count]) {
  // The player gets the swap that was quoted, unless they've had their turn.
  claim if old @phase is :exchanging(before) {
    @phase is :exchanging(after)
      and after.differs_only_at(seat, before)
      and after.swaps[seat]
        == if before.swaps[seat] is none { before.quote(counts) } else { before.swaps[seat] }
  } else {
    identical(self, old self)
  }

  if edit @phase is :exchanging(exchange) { exchange.serve(seat, counts) }
}

// Returns false if nothing was undone.
pub fn Game.take_back(edit self, seat: Size, swap: Swap) -> Bool {
  // Only the chips of the swap that the host was shown go back in the case.
  claim if old @phase is :exchanging(before) and before.swaps[seat] == swap {
    result
      and @phase is :exchanging(after)
      and after.differs_only_at(seat, before)
      and after.swaps[seat] is none
  } else {
    not result and identical(self, old self)
  }

  if edit @phase is :exchanging(exchange) and exchange.swaps[seat] == swap {
    exchange.take_back(seat)
    return true
  }

  false
}

// The players who are still in, and haven't yet had their turn in the exchange.
pub fn Game.waiting_seats(self) -> List<Size> {
  claim if @phase is :exchanging(under_way) {
    every seat: Size {
      is_out = any knockout in @roster.knockouts { knockout.seat == seat }
      result.has(seat) == (seat < @bank.players and not is_out and under_way.swaps[seat] is none)
    }
  }

  :exchanging(exchange) = @phase else return []
  @roster.seats_left().filter(seat => exchange.swaps[seat] is none)
}

pub fn Game.finish_exchange(edit self, now: Moment) {
  // Nobody is left holding chips that have lost their value before they could trade them.
  claim if not (old self).waiting_seats().is_empty() { identical(self, old self) }
  claim if old @phase is :exchanging(exchange)
      and (old self).waiting_seats().is_empty()
      and not @is_over() {
    @phase is :resting and @bank == exchange.finish()
  }

  claim identical(self, old self) or @spares_next_level(now)
  claim identical(self, old self) or @spares_last_entries(now)
  claim identical(self, old self) or goes_on_resting(old self, self, now)

  if not @is_over() and @waiting_seats().is_empty() and @phase is :exchanging(exchange) {
    bank = exchange.finish()
    @rest(now)
    @bank = bank
  }
}

// Leaves the small chips in play until a later break. It's too late once someone has traded.
pub fn Game.skip_exchange(edit self, now: Moment) {
  claim @bank == old @bank
  claim identical(self, old self) or @spares_next_level(now)
  claim identical(self, old self) or @spares_last_entries(now)
  claim identical(self, old self) or goes_on_resting(old self, self, now)

  if not @is_over() and @phase is :exchanging(exchange) and not exchange.has_begun() { @rest(now) }
}

// The break goes on with the time that it had. It's newly paused only for last entries, and that's
// just when it follows their last level and has less than two minutes left.
spec fn goes_on_resting(before: Game, after: Game, now: Moment) -> Bool {
  left = before.timer.time_left(now)
  is_last_chance = before.entry_terms is some(terms) and before.levels.size == terms.last_level
  after.timer.time_left(now) == left
    and after.is_paused_for_entries == (is_last_chance and left < 2m)
    and after.timer.is_paused() == (before.timer.is_paused() or after.is_paused_for_entries)
}

// If an exchange outlasted its break, the break ends no sooner than now, so that the next level
// isn't cut short.
fn Game.rest(edit self, now: Moment) {
  @phase = :resting
  if @timer.has_run_out(now) { @timer = Timer(now) }
  if @entry_terms is some(terms)
      and @levels.size == terms.last_level
      and @timer.time_left(now) < least_time_for_entries {
    @timer.pause(now)
    @is_paused_for_entries = true
  }
}

// The time that's left in the level or the break. The clock stands still once someone has won.
fn Game.time_left(self, now: Moment) -> Duration { @timer.time_left(@won_at() else now) }

// A level is counted as it begins, so this takes in any break after the last level for entries.
pub fn Game.are_entries_open(self) -> Bool {
  @entry_terms is some(terms) and @levels.size <= terms.last_level
}

// Whether the rules let this player in now, if the case can pay.
spec fn Game.admits(self, entrant: Entrant) -> Bool {
  @entry_terms is some(terms)
    and @levels.size <= terms.last_level
    and @phase is not :exchanging(_)
    and match entrant {
      :rebuy(seat) => if @is_over() {
        @roster.knockouts.last()?.seat == seat
      } else {
        any knockout in @roster.knockouts { knockout.seat == seat }
      }
      :late_arrival(name) => not @is_over() and @bank.players < 30 and not @roster.has_name(name)
    }
}

// Says why this player can't come in now, whatever the case holds.
pub fn Game.obstacle(self, entrant: Entrant) -> Refusal? {
  claim (result is none) == @admits(entrant)

  if not @are_entries_open() { return :closed }
  if @phase is :exchanging(_) { return :exchanging }
  match entrant {
    :rebuy(seat) if @roster.place(seat) is none => :not_out
    :rebuy(seat) if @is_over() and @roster.place(seat) != 2 => :game_over
    :late_arrival(_) if @is_over() => :game_over
    :late_arrival(_) if @bank.players == bank.max_players => :table_full
    :late_arrival(name) if @roster.has_name(name) => :name_taken
    else => none
  }
}

pub fn Game.offer(self, entrant: Entrant) -> Offer fails Refusal { @work_out(entrant).0 }

// The entrant may come in, the stack is fair, and `after` is the bank once the case has paid it.
spec fn Game.can_pay_for(self, offer: Offer, after: Bank) -> Bool {
  @admits(offer.entrant)
    and @entry_terms is some(terms)
    and terms.is_fair(offer.stack, offer.rounding, @bank.smallest_chip())
    and terms.has_paid(offer.stack, @bank, after)
    and after.players == @bank.players + (if offer.entrant is :late_arrival(_) { 1 } else { 0 })
    and after.smallest_chip() == @bank.smallest_chip()
    and @bank.makes_change()
    and can_break_any_chip(after)
}

// Returns the offer, and the bank as it would leave it.
fn Game.work_out(self, entrant: Entrant) -> (Offer, Bank) fails Refusal {
  claim if succeeds {
    result.0.entrant == entrant and @can_pay_for(result.0, result.1)
  }

  if @obstacle(entrant) is some(refusal) { fail refusal }
  paid = @entry_terms?.payout(@bank) else fail Refusal.case_short
  (name, earlier_rebuys, after) = match entrant {
    :rebuy(seat) => (@roster.names[seat], @roster.rebuy_count(seat), paid.bank)
    :late_arrival(given) => (given, 0, paid.bank.with_another_seat() else fail Refusal.table_full)
  }

  offer = Offer {
    entrant,
    name,
    stack: paid.stack,
    rounding: paid.rounding,
    ends_exchanges: @bank.has_an_exchange() and not after.has_an_exchange(),
    game_start: @evening.start,
    earlier_rebuys,
  }

  (offer, after)
}

// Returns the bank as an offer would leave it, so long as the same one would be made now.
pub fn Game.bank_after(self, shown: Offer) -> Bank fails Refusal {
  claim if succeeds { @can_pay_for(shown, result) }

  if shown.game_start != @evening.start { fail Refusal.game_over }
  (offer, after) = @work_out(shown.entrant)
  if offer != shown { fail Refusal.outdated }
  after
}

// Hands over the stack that the host was shown.
pub fn Game.enter(edit self, shown: Offer, now: Moment) fails Refusal {
  claim if (old self).offer(shown.entrant) returns offer { succeeds == (offer == shown) }
  claim if fails { identical(self, old self) } else { (old self).can_pay_for(shown, @bank) }
  claim identical(self, old self) or keeps_time(old self, self, now)
  claim if succeeds { @spares_next_level(now) and not @is_over() }
  claim if succeeds { has_let_in(shown.entrant, old @roster, @roster) }
  claim if succeeds { @undoable == old @undoable + [(old self).entry_for(shown)] }

  (after, left) = (@bank_after(shown), @time_left(now))
  @undoable.push(@entry_for(shown))
  @bank = after
  match shown.entrant {
    :rebuy(seat) => @roster.rebuy(seat)
    :late_arrival(name) => @roster.seat(name)
  }

  @keep_time(left, now)
}

fn Game.entry_for(self, offer: Offer) -> Entry {
  claim result.bank == @bank and result.roster == @roster and result.stack == offer.stack

  Entry {
    entrant: offer.entrant,
    name: offer.name,
    stack: offer.stack,
    bank: @bank,
    roster: @roster,
  }
}

// Says why the entry that the host was shown can't be undone.
pub fn Game.undo_refusal(self, shown: Entry) -> UndoRefusal? {
  claim (result is none) == (@undoable.last() == shown and not @is_over())

  if @undoable.last() == shown and not @is_over() { return none }
  if not shown.stands_in(@roster) { return :already_undone }
  if @undoable.has(shown) { :not_latest } else { :too_late }
}

// Undoes the latest entry, if that's the one that the host was shown. Returns false if it didn't.
pub fn Game.undo_entry(edit self, shown: Entry, now: Moment) -> Bool {
  claim result == (old @undoable.last() == shown and not (old self).is_over())
  claim if result {
    @bank == shown.bank and @roster == shown.roster and @undoable + [shown] == old @undoable
  } else {
    identical(self, old self)
  }

  claim identical(self, old self) or keeps_time(old self, self, now)

  if @undo_refusal(shown) is not none { return false }
  left = @time_left(now)
  _ = @undoable.pop()
  (@bank, @roster) = (shown.bank, shown.roster)
  @keep_time(left, now)
  true
}

// The entrant is in, and nobody else's standing has changed.
spec fn has_let_in(entrant: Entrant, before: Roster, after: Roster) -> Bool {
  match entrant {
    :rebuy(seat) => after.names == before.names
      and after.rebuys == before.rebuys + [seat]
      and after.knockouts == before.knockouts.filter(knockout => knockout.seat != seat)
    :late_arrival(name) => after.names == before.names + [name]
      and after.rebuys == before.rebuys
      and after.knockouts == before.knockouts
  }
}

// The clock has the time that it had left, counted from the win if the game is now over. So one
// that was running, and still is, ends just when it would have.
spec fn keeps_time(before: Game, after: Game, now: Moment) -> Bool {
  is_in_play = not (before.is_over() or after.is_over() or before.timer.has_run_out(now))
  if before.timer.is_paused() or is_in_play {
    after.timer == before.timer
  } else {
    left = before.timer.time_left(before.won_at() else now)
    after.timer.runs_until((after.won_at() else now) + left)
  }
}

// Leaves the clock with this much time, whether or not someone has won. If it was waiting at zero
// for want of chips, the next level then begins now, so that it isn't cut short.
fn Game.keep_time(edit self, left: Duration, now: Moment) {
  if not @timer.is_paused() { @timer = Timer((@won_at() else now) + left) }
}
