// Plays whole evenings with a host who does things at random, and counts the chips independently.
import json
import ./bank { PlayerCount }
import ./blinds { SmallBlind }
import ./chips { Count, Pile, Piles }
import ./deal
import ./entries { Entrant, EntryRefusal, LastLevel, Terms }
import ./game { Game }
import ./samples { case_of, evening_of, minute, tournament_case }

type Step =
  | wait(u8)
  | wait_for_next
  | pause
  | resume
  | knock_out(u8)
  | bring_back(u8)
  | undone_win(u8)
  | sooner
  | later
  | end_break
  | trade(u8)
  | recount(u8)
  | trade_all(u8)
  | skip_exchange
  | rebuy(u8)
  | late_arrival
  | undo_entry
  | set_blind(u8)
  | let_clock_choose

type Values = tournament | dimes | no_nickels | awkward

fn case_for(values: Values, plenty: u8) -> Piles {
  chosen = match values {
    :tournament => [25, 100, 500, 1000]
    :dimes => [1, 5, 10, 25]
    :no_nickels => [10, 25, 50, 100]
    :awkward => [3, 7, 20, 90]
  }

  case_of(chosen.map(value => (value, 120 + Int(plenty))))
}

type Room {
  game: Game,
  now: Moment,
  in_case: Map<Int, Int>,  // This is how many chips of each value are really in the case.
  starting_stack: List<Pile>,
  last_entry_level: Int,
  // For each entry that can still be undone, this has the game before it and the chips it took.
  recent: List<(Game, List<Pile>)> = [],
  host_blinds: Map<Int, Int> = Map(),  // These are the small blinds that were set, by position.
  is_paused_for_entries: Bool = false,
}

fn Room.take_step(edit self, step: Step) {
  roster = copy @game.roster
  (was_exchanging, left) = (@game.phase is :exchanging(_), @game.timer.time_left(@now))
  match step {
    :wait(minutes) => @now += 1m * Int(minutes)
    :wait_for_next => @wait_for_next()
    :pause => @game.pause(@now)
    :resume => @game.resume(@now)
    :knock_out(seat) => @game.knock_out(@seat(seat), @now)
    :bring_back(seat) => @game.bring_back(@seat(seat), @now)
    :undone_win(minutes) => @undo_a_win(1m * Int(minutes))
    :sooner => @game.move_finish(-15m, @now)
    :later => @game.move_finish(15m, @now)
    :end_break => @end_break()
    :trade(count) => @trade(count)
    :recount(seat) => @recount(@seat(seat))
    :skip_exchange => @game.skip_exchange(@now)
    :rebuy(number) => @rebuy(number)
    :late_arrival => @enter(:late_arrival(@game.roster.newcomer_name("")))
    :undo_entry => @undo_entry()
    :set_blind(rise) => @set_blind(rise)
    :let_clock_choose => @let_clock_choose()
    :trade_all(count) => {
      for _ in 0..@game.bank.players { @trade(count) }
      @game.finish_exchange(@now)
      expect @game.phase is not :exchanging(_)
    }
  }

  if was_exchanging and @game.phase is :resting {
    @is_paused_for_entries = @game.levels.size == @last_entry_level and left < 2m
    expect @game.timer.time_left(@now) == left
  } else if step is :resume | :end_break and not @game.is_over() {
    @is_paused_for_entries = false
  }

  @game.advance(@now)
  is_correction = step is :knock_out(_) | :bring_back(_) and @game.roster != roster
  if is_correction or @game.phase is :exchanging(_) { @recent.clear() }
}

// Lets the timer run out, and expects the level, the break or the exchange that was last announced.
fn Room.wait_for_next(edit self) {
  if @game.timer.is_paused() or @game.phase is :exchanging(_) { return }
  @now += @game.timer.time_left(@now)
  announced = @game.coming_levels(@now - 1s)
  next = announced.first() else return
  @game.advance(@now)
  match @game.phase {
    :playing => expect not next.follows_break and @game.small_blind() == next.small_blind
    :resting => expect next.follows_break and @game.bank.smallest_chip() == next.smallest_chip
    :exchanging(exchange) =>
      expect next.follows_break and exchange.new_chip().value == next.smallest_chip
  }
}

// Ends the break, if there is one, and expects a whole level at the blinds that it was showing.
fn Room.end_break(edit self) {
  shown = @game.coming_levels(@now).first() else return
  was_resting = @game.phase is :resting
  @game.end_break(shown.small_blind, @now)
  @game.advance(@now)
  if was_resting {
    expect @game.phase is :playing and @game.small_blind() == shown.small_blind
    expect @game.timer.time_left(@now) == @game.evening.level_length()
  }
}

// Knocks out all but one, and undoes that later. Meanwhile, a stale tab's buttons are pressed.
fn Room.undo_a_win(edit self, delay: Duration) {
  if @game.is_over() { return }
  (before, left) = (copy @game, @game.timer.time_left(@now))
  losers = before.roster.seats_left()
  @recent.clear()
  for seat in losers[1..] { @game.knock_out(seat, @now) }
  @now += delay
  for step in [Step.resume, :skip_exchange, :pause] { @take_step(step) }
  @game.finish_exchange(@now)
  @game.end_break(@game.small_blind(), @now)
  for seat in reverse losers[1..] { @game.bring_back(seat, @now) }
  @game.advance(@now)

  expect @game.levels == before.levels and @game.phase == before.phase
  expect @game.timer.time_left(@now) == left and @game.timer.is_paused() == before.timer.is_paused()
}

// Tries an amount near the last level's, which may be lower, or between two that can be paid.
fn Room.set_blind(edit self, rise: u8) {
  (before, chip) = (copy @game, @game.bank.smallest_chip())
  amount = max(before.small_blind() + (Int(rise) % 32 - 2) * chip + Int(rise) / 240, 1)
  is_fit = amount >= before.small_blind()
    and amount % chip == 0
    and not before.coming_levels(@now).is_empty()
    and not (before.phase is :exchanging(exchange) and amount % exchange.new_chip().value != 0)

  // A tenfold jump changes nothing until it's confirmed.
  (typed, is_jump) = (SmallBlind(amount), amount >= 10 * before.small_blind())
  expect @game.set_next_blind(typed, before.levels, @now) == (is_fit and not is_jump)
  if is_jump {
    expect @game == before
    expect @game.set_next_blind(typed, before.levels, @now, confirmed: typed) == is_fit
  }

  if is_fit { @host_blinds[before.levels.size] = amount } else { expect @game == before }
}

fn Room.let_clock_choose(edit self) {
  @game.let_clock_choose(copy @game.levels)
  if not @game.is_over() { _ = @host_blinds.swap_remove(@game.levels.size) }
}

fn Room.seat(self, number: u8) -> Size { Int(number) % @game.bank.players }

// The next player hands in this many of each retiring color, or all that are left.
fn Room.trade(edit self, count: u8) {
  :exchanging(exchange) = copy @game.phase else return
  seat = @game.waiting_seats().first() else return
  counts = exchange.uncollected.map(pile => Count(min(pile.count, Int(count))))
  @game.serve(seat, counts)

  value = exchange.new_chip().value
  var owed = 0
  for i, pile in exchange.uncollected { owed += pile.value * counts[i] }
  while owed > 0 {
    owed -= value
    @in_case.get_or_insert(value, 0) -= 1
  }
}

fn Room.recount(edit self, seat: Size) {
  if @game.phase is :exchanging(exchange) and exchange.swaps[seat] is some(swap) {
    @in_case.get_or_insert(swap.received.value, 0) += swap.received.count
    expect @game.take_back(seat, swap)
  }
}

// Someone who is out asks to rebuy. If nobody is, someone goes out first.
fn Room.rebuy(edit self, number: u8) {
  if @game.roster.knockouts.is_empty() { @take_step(:knock_out(number)) }
  knockouts = copy @game.roster.knockouts
  @enter(:rebuy(knockouts[Int(number) % knockouts.size].seat))
}

fn Room.enter(edit self, entrant: Entrant) {
  before = copy @game
  is_welcome = match entrant {
    :rebuy(seat) => not before.is_over() or before.roster.place(seat) == 2
    :late_arrival(_) => not before.is_over() and before.roster.names.size < 30
  }

  is_open = before.levels.size <= @last_entry_level and before.phase is not :exchanging(_)
  offer = before.offer(entrant) catch refusal {
    expect (refusal == EntryRefusal.case_short) == (is_open and is_welcome)
    if refusal == EntryRefusal.case_short { expect not @could_pay() }
    return
  }

  expect is_open and is_welcome
  expect chips.worth(offer.stack) == @entry_worth()
  expect offer.rounding == @entry_worth() - chips.worth(@starting_stack)
  @game.enter(offer, @now)
  for pile in offer.stack {
    expect @may_hand_out(pile.value)
    @in_case.get_or_insert(pile.value, 0) -= pile.count
  }

  @expect_same_clock(before)
  @recent.push((before, offer.stack))
}

fn Room.entry_worth(self) -> Int {
  var worth = chips.worth(@starting_stack)
  while worth % @game.bank.smallest_chip() != 0 { worth += 1 }
  worth
}

fn Room.may_hand_out(self, value: Int) -> Bool {
  value % @game.bank.smallest_chip() == 0
    and (@starting_stack.any(pile => pile.value == value)
      or @starting_stack.all(pile => value % pile.value == 0))
}

// Whether any of the chips that are really in the case come to an entry's worth.
fn Room.could_pay(self) -> Bool {
  var worths = Set.of([0])
  for value, count in @in_case {
    if not @may_hand_out(value) { continue }
    for worth in copy worths {
      for n in 0..=min(count, (@entry_worth() - worth) / value) { worths.add(worth + n * value) }
    }
  }

  worths.has(@entry_worth())
}

fn Room.undo_entry(edit self) {
  (earlier, stack) = @recent.pop() else return
  before = copy @game
  expect @game.undo_entry(before.undoable[@recent.size], @now)
  for pile in stack { @in_case.get_or_insert(pile.value, 0) += pile.count }
  expect @game.bank == earlier.bank and @game.roster == earlier.roster
  @expect_same_clock(before)
}

// The clock shows what it did before. If someone has won, that's what undoing the win would show.
fn Room.expect_same_clock(self, before: Game) {
  var games = [before, @game]
  for edit game in games {
    if game.is_over() { game.bring_back(game.roster.knockouts[0].seat, @now) }
  }

  faces = games.map(game => (game.levels, game.timer.time_left(@now), game.timer.is_paused()))
  expect faces[0] == faces[1]
}

fn Room.check(self) {
  expect @game.undoable.size == @recent.size
  expect @game.is_paused_for_entries == @is_paused_for_entries
  expect @in_case.all((_, count) => count >= 0)
  if @game.phase is not :exchanging(_) {
    expect @game.bank.stocks.all(stock => @in_case.get(stock.value) == stock.in_case())
  }

  // However late it gets, no level is a shock, unless it's just what the host set.
  levels = @game.all_levels(@now)
  for i in 1..levels.size {
    match @host_blinds.get(i) {
      some(set) => expect levels[i].small_blind == set
      none => expect levels[i].small_blind <= 3 * levels[i - 1].small_blind
    }

    expect levels[i].starts_at >= levels[i - 1].starts_at + @game.evening.level_length()
  }

  // A level that she set is in the plan, and only that one is marked.
  expect @game.is_over() or @host_blinds.all((position, _) => position < levels.size)
  for i, level in @game.coming_levels(@now) {
    expect level.is_set_by_host == @host_blinds.has(@game.levels.size + i)
    expect level.small_blind % level.smallest_chip == 0
  }

  // One player fewer never makes the next level dearer.
  var emptier = copy @game
  emptier.knock_out(@game.roster.seats_left()[0], @now)
  if emptier.coming_levels(@now).first() is some(eased) {
    expect eased.small_blind <= @game.coming_levels(@now)[0].small_blind
  }

  expect json.try_decode<Game>(json.encode(@game)) == @game
}

fn open_room(case: Piles, players: PlayerCount, minutes: Int, entries_through: LastLevel?) -> Room {
  bank = deal.deal(case, players, 1m * minutes) else panic("the case is large enough")
  var in_case = Map.of(case, pile => (Int(pile.value), Int(pile.count)))
  for pile in deal.starting_stack(bank) {
    in_case.get_or_insert(pile.value, 0) -= pile.count * players
  }

  terms = entries_through.map(level => Terms(level, case, bank))
  Room {
    game: Game(bank, List.filled(players, Text()), evening_of(minutes), entry_terms: terms),
    now: minute(0),
    in_case,
    starting_stack: deal.starting_stack(bank),
    last_entry_level: entries_through else 0,
  }
}

test "the case adds up, levels come as announced, in full and with no shock, and the game saves" (
  values: Values,
  plenty: u8,
  players: PlayerCount,
  length: u8,
  entries_through: LastLevel?,
  steps: List<Step>,
) {
  var room = open_room(case_for(values, plenty), players, 30 + 2 * Int(length), entries_through)
  for step in steps {
    room.take_step(step)
    room.check()
  }
}

// Random steps seldom get as far as an entry after an exchange, or one that empties the case.
test "entries and exchanges share a small case all evening, and any chip can always be broken" {
  rows: List<(Int, Int)> = each(
    [(1, 100), (5, 50), (25, 50)],
    [(5, 100), (25, 100), (100, 50), (500, 50)],
    [(25, 150), (100, 150), (500, 100), (1000, 75), (5000, 25)],
    [(5, 200), (10, 200), (25, 200), (50, 40), (100, 20), (250, 20), (500, 9)],
  )

  var room = open_room(case_of(rows), each(2, 7, 16), 240, 12)
  per_stage = each(1, 2, 6)
  for stage in 0..16 {
    entry = if stage % 2 == 0 { Step.late_arrival } else { :rebuy(u8(stage)) }
    for step in List.filled(per_stage, entry)
        + [:undo_entry, entry, :wait_for_next, :trade_all(255)] {
      room.take_step(step)
      room.check()
      expect room.game.bank.has_enough_to_break_any_chip()
    }
  }
}

// Random steps seldom set a blind just before an exchange, or in one.
test "blinds that are set at every stage are the ones that are played, whatever becomes of the chips" {
  var room = open_room(case_for(each(Values.all), 200), 8, 240, 12)
  (rise, way_out) = (each(2, 3, 5, 6, 22), each(Step.trade_all(255), :skip_exchange))
  is_set_again = each(false, true)
  for stage in 0..16 {
    if is_set_again or room.game.host_blind is none { room.take_step(:set_blind(u8(rise))) }
    for step in [Step.rebuy(u8(stage)), way_out, :later, :undo_entry, :wait_for_next] {
      room.take_step(step)
      room.check()
    }
  }
}

// Random steps seldom put an exchange in the last break for entries. This one follows level 6.
test "a break that's paused for last entries lasts through anything but resuming or ending it" (
  steps: List<Step>,
) {
  var room = open_room(tournament_case(), 8, 240, 6)
  for step in [Step.wait(each(139, 141)), each(Step.trade_all(8), :skip_exchange)] {
    room.take_step(step)
  }

  expect room.game.is_paused_for_entries
  for step in steps {
    room.take_step(step)
    room.check()
  }
}
