// Plays whole evenings with a host who does things at random, and counts the chips independently.
import json
import ./bank { PlayerCount }
import ./chips { Count, Piles }
import ./deal
import ./game { Game }
import ./samples { case_of, evening_of, minute }

type Step =
  | wait(u8)
  | wait_for_next
  | pause
  | resume
  | knock_out(u8)
  | bring_back(u8)
  | undone_win(u8)
  | sooner
  | later
  | end_break
  | trade(u8)
  | recount(u8)
  | trade_all(u8)
  | skip_exchange

type Values = tournament | dimes | no_nickels | awkward

fn case_for(values: Values, plenty: u8) -> Piles {
  chosen = match values {
    :tournament => [25, 100, 500, 1000]
    :dimes => [1, 5, 10, 25]
    :no_nickels => [10, 25, 50, 100]
    :awkward => [3, 7, 20, 90]
  }

  case_of(chosen.map(value => (value, 120 + Int(plenty))))
}

// `in_case` has how many chips of each value are really in the case.
type Room { game: Game, now: Moment, in_case: Map<Int, Int> }

fn Room.take_step(edit self, step: Step) {
  match step {
    :wait(minutes) => @now += 1m * Int(minutes)
    :wait_for_next => @wait_for_next()
    :pause => @game.pause(@now)
    :resume => @game.resume(@now)
    :knock_out(seat) => @game.knock_out(@seat(seat), @now)
    :bring_back(seat) => @game.bring_back(@seat(seat), @now)
    :undone_win(minutes) => @undo_a_win(1m * Int(minutes))
    :sooner => @game.move_finish(-15m, @now)
    :later => @game.move_finish(15m, @now)
    :end_break => @end_break()
    :trade(count) => @trade(count)
    :recount(seat) => @recount(@seat(seat))
    :skip_exchange => @game.skip_exchange(@now)
    :trade_all(count) => {
      for _ in 0..@game.bank.players { @trade(count) }
      @game.finish_exchange(@now)
      expect @game.phase is not :exchanging(_)
    }
  }

  @game.advance(@now)
}

// Lets the timer run out, and expects the level, the break or the exchange that was last announced.
fn Room.wait_for_next(edit self) {
  if @game.timer.is_paused() or @game.phase is :exchanging(_) { return }
  @now += @game.timer.time_left(@now)
  announced = @game.coming_levels(@now - 1s)
  next = announced.first() else return
  @game.advance(@now)
  match @game.phase {
    :playing => expect not next.follows_break and @game.small_blind() == next.small_blind
    :resting => expect next.follows_break and @game.bank.smallest_chip() == next.smallest_chip
    :exchanging(exchange) =>
      expect next.follows_break and exchange.new_chip().value == next.smallest_chip
  }
}

// Ends the break, if there is one, and expects a whole level at the blinds that it was showing.
fn Room.end_break(edit self) {
  shown = @game.coming_levels(@now).first() else return
  was_resting = @game.phase is :resting
  @game.end_break(shown.small_blind, @now)
  @game.advance(@now)
  if was_resting {
    expect @game.phase is :playing and @game.small_blind() == shown.small_blind
    expect @game.timer.time_left(@now) == @game.evening.level_length()
  }
}

// Knocks out all but one, and undoes that later. Meanwhile, a stale tab's buttons are pressed.
fn Room.undo_a_win(edit self, delay: Duration) {
  if @game.is_over() { return }
  (before, left) = (copy @game, @game.timer.time_left(@now))
  losers = before.roster.seats_left()
  for seat in losers[1..] { @game.knock_out(seat, @now) }
  @now += delay
  for step in [Step.resume, :skip_exchange, :pause] { @take_step(step) }
  @game.finish_exchange(@now)
  @game.end_break(@game.small_blind(), @now)
  for seat in reverse losers[1..] { @game.bring_back(seat, @now) }
  @game.advance(@now)

  expect @game.levels == before.levels and @game.phase == before.phase
  expect @game.timer.time_left(@now) == left and @game.timer.is_paused() == before.timer.is_paused()
}

fn Room.seat(self, number: u8) -> Size { Int(number) % @game.bank.players }

// The next player hands in this many of each retiring color, or all that are left.
fn Room.trade(edit self, count: u8) {
  :exchanging(exchange) = copy @game.phase else return
  seat = @game.waiting_seats().first() else return
  counts = exchange.uncollected.map(pile => Count(min(pile.count, Int(count))))
  @game.serve(seat, counts)

  value = exchange.new_chip().value
  var owed = 0
  for i, pile in exchange.uncollected { owed += pile.value * counts[i] }
  while owed > 0 {
    owed -= value
    @in_case.get_or_insert(value, 0) -= 1
  }
}

fn Room.recount(edit self, seat: Size) {
  if @game.phase is :exchanging(exchange) and exchange.swaps[seat] is some(swap) {
    @in_case.get_or_insert(swap.received.value, 0) += swap.received.count
    @game.take_back(seat, swap)
  }
}

fn Room.check(self) {
  expect @in_case.all((_, count) => count >= 0)
  if @game.phase is not :exchanging(_) {
    expect @game.bank.stocks.all(stock => @in_case.get(stock.value) == stock.in_case())
  }

  // However late it gets, no level is a shock.
  levels = @game.all_levels(@now)
  for i in 1..levels.size {
    expect levels[i].small_blind <= 3 * levels[i - 1].small_blind
    expect levels[i].starts_at >= levels[i - 1].starts_at + @game.evening.level_length()
  }

  // One player fewer never makes the next level dearer.
  var emptier = copy @game
  emptier.knock_out(@game.roster.seats_left()[0], @now)
  if emptier.coming_levels(@now).first() is some(eased) {
    expect eased.small_blind <= @game.coming_levels(@now)[0].small_blind
  }

  expect json.try_decode<Game>(json.encode(@game)) == @game
}

test "the case adds up, levels come as announced, in full and with no shock, and the game saves" (
  values: Values,
  plenty: u8,
  players: PlayerCount,
  length: u8,
  steps: List<Step>,
) {
  (case, minutes) = (case_for(values, plenty), 30 + 2 * Int(length))
  bank = deal.deal(case, players, 1m * minutes) else panic("the case is large enough")
  var in_case = Map.of(case, pile => (Int(pile.value), Int(pile.count)))
  for pile in deal.starting_stack(bank) {
    in_case.get_or_insert(pile.value, 0) -= pile.count * players
  }

  game = Game(bank, List.filled(players, Text()), evening_of(minutes))
  var room = Room { game, now: minute(0), in_case }
  for step in steps {
    room.take_step(step)
    room.check()
  }
}
