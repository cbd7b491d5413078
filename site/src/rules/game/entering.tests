import ../chips { Pile, Piles }
import ../samples { case_of, evening_of, minute, new_game }

fn enter(edit game: Game, entrant: Entrant, at: Int) { game.enter(game.offer(entrant), minute(at)) }

test "a rebuy cancels a place, is counted, and can be made again and again" {
  var game = new_game(entries_through: 3)
  for seat in [2, 5] { game.knock_out(seat, minute(1)) }
  for _ in 0..3 {
    game.knock_out(2, minute(2))
    enter(edit game, :rebuy(2), 3)
  }

  expect game.roster.place(2) is none and game.roster.place(5) == 8
  expect game.roster.rebuy_count(2) == 3 and game.roster.rebuy_count(5) == 0
  expect game.bank.worth() == 11 * 5000 and game.bank.players == 8
  expect game.offer(:rebuy(each(2, 8))) fails EntryRefusal.not_out
}

test "a late arrival needs a free seat and a name of their own" {
  var game = new_game(players: 29, entries_through: 3)
  game.knock_out(0, minute(1))
  expect game.offer(:late_arrival(each("P0", "p1"))) fails EntryRefusal.name_taken
  enter(edit game, :late_arrival("Ada"), 2)
  expect game.roster.names[29] == "Ada" and game.roster.place(0) == 30
  expect game.offer(:late_arrival("Bo")) fails EntryRefusal.table_full
  expect game.offer(:rebuy(0)) succeeds
}

test "entries close as the next level begins, whether or not a break comes first" {
  (through, closing) = each((1, 20), (3, 70))
  var game = new_game(entries_through: through)
  game.advance(minute(closing) - 1s)
  shown = game.offer(:late_arrival("Ada"))
  game.advance(minute(closing))
  expect game.enter(shown, minute(closing)) fails EntryRefusal.closed
}

test "an exchange holds up entries until it's put off" {
  var game = new_game(entries_through: 6)
  game.advance(minute(130))
  expect game.offer(:late_arrival("Ada")) fails EntryRefusal.exchanging
  game.skip_exchange(minute(131))
  expect game.offer(:late_arrival("Ada")) succeeds
}

test "an offer is good once, even if the player has gone out again" {
  var game = new_game(entries_through: 3)
  game.knock_out(0, minute(1))
  shown = game.offer(:rebuy(0))
  game.enter(shown, minute(1))
  expect game.enter(shown, minute(1)) fails EntryRefusal.not_out
  game.knock_out(0, minute(1))
  expect game.enter(shown, minute(1)) fails EntryRefusal.outdated
}

test "an offer outlasts another entry only if the chips are the same" {
  var plenty = new_game(entries_through: 3)
  var scarce = new_game(case: case_of([(1, 100), (5, 50), (25, 50)]), entries_through: 3)
  (kept, lost) = (plenty.offer(:late_arrival("Ada")), scarce.offer(:late_arrival("Ada")))
  enter(edit plenty, :late_arrival("Bo"), 1)
  enter(edit scarce, :late_arrival("Bo"), 1)
  expect plenty.enter(kept, minute(1)) succeeds
  expect scarce.enter(lost, minute(1)) fails EntryRefusal.outdated
}

test "once someone has won, only the runner-up can come in, and no time is lost" {
  var game = new_game(players: 3, entries_through: 3)
  for seat in [0, 1] { game.knock_out(seat, minute(5)) }
  expect game.offer(each(Entrant.rebuy(0), :late_arrival("Ada"))) fails EntryRefusal.game_over
  enter(edit game, :rebuy(1), 35)
  expect game.roster.seats_left() == [1, 2] and game.timer.time_left(minute(36)) == 14m
}

// Two players, with entries of 20 through level 12.
fn small_game(stocks: [Stock], spare: Piles = []) -> Game {
  bank = Bank.of(stocks, 2) else panic("those are in order")
  terms = Terms { last_level: 12, stack_worth: 20, spare }
  Game(bank, ["Ada", "Bo"], evening_of(30, level_minutes: 5), entry_terms: terms)
}

test "the warning that no exchange is left counts a late arrival's seat, and its rounding" {
  // Buying 20 whites can take 5 reds from two players, or 6 from three. A stack takes 4.
  var game = small_game([
    Stock { color: :white, value: 1, owned: 20, on_table: 20 },
    Stock { color: :red, value: 5, owned: 4 + 9, on_table: 4 },
  ])

  expect game.offer(:late_arrival("Cy")).ends_exchanges
  game.knock_out(0, minute(1))
  expect not game.offer(:rebuy(0)).ends_exchanges
}

test "an entry gets no warning of a lost exchange if none was possible anyway" {
  reds = Pile { color: :red, value: 5, count: 4 }
  var game = small_game([Stock { color: :white, value: 1, owned: 40, on_table: 40 }], spare: [reds])
  expect not game.offer(:late_arrival("Cy")).ends_exchanges
  enter(edit game, :late_arrival("Cy"), 1)
  expect game.bank.is_too_bare_to_exchange()
}

test "if the levels had run out, the one that an entry makes room for begins then, in full" {
  var game = small_game([Stock { color: :white, value: 1, owned: 99, on_table: 8 }])
  game.advance(minute(200))
  played = game.levels.size
  expect game.coming_levels(minute(200)).is_empty() and game.are_entries_open()
  enter(edit game, :late_arrival("Cy"), 200)
  game.advance(minute(200))
  expect game.levels.size == played + 1 and game.timer.time_left(minute(200)) == 5m
}

fn undo(edit game: Game, at: Int) {
  latest = copy game.undoable.last() else panic("there's an entry to undo")
  expect game.undo_entry(latest, minute(at))
}

test "undoing entries, latest first, leaves no trace of them" {
  var game = new_game(entries_through: 3)
  for seat in [2, 5, 1] { game.knock_out(seat, minute(1)) }
  before = copy game
  for entrant in [Entrant.rebuy(5), :late_arrival("Ada"), :rebuy(2)] {
    enter(edit game, entrant, 2)
  }

  entered = copy game
  expect not game.undo_entry(entered.undoable[each(0, 1)], minute(3))
  expect game == entered
  for _ in 0..3 { undo(edit game, 3) }
  expect game == before
}

test "no entry can be undone after a knockout or a Bring back, unless that did nothing" {
  var game = new_game(entries_through: 3)
  game.knock_out(0, minute(1))
  enter(edit game, :late_arrival("Ada"), 2)
  game.knock_out(0, minute(3))
  game.bring_back(1, minute(3))
  expect game.undoable.size == 1
  if each(false, true) { game.knock_out(1, minute(3)) } else { game.bring_back(0, minute(3)) }
  expect game.undoable.is_empty()
}

test "no entry can be undone once an exchange has begun, even if it's put off" {
  var game = new_game(entries_through: 3)
  enter(edit game, :late_arrival("Ada"), 2)
  game.advance(minute(129))
  expect game.undoable.size == 1
  game.advance(minute(130))
  game.skip_exchange(minute(130))
  expect game.phase is :resting and game.undoable.is_empty()
}

test "undoing the runner-up's rebuy brings back the win, and stops the clock with the time it had" {
  var game = new_game(players: 2, entries_through: 3)
  game.knock_out(0, minute(5))
  won = copy game.roster
  enter(edit game, :rebuy(0), 35)
  undo(edit game, 37)
  game.advance(minute(90))
  expect game.roster == won and game.levels.size == 1
  if each(false, true) { game.bring_back(0, minute(90)) } else { enter(edit game, :rebuy(0), 90) }
  expect game.timer.time_left(minute(90)) == 13m
}
