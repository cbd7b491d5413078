import ../samples { evening_of, game_at, minute, new_game }

fn refusal_of(game: Game, small_blind: Int) -> BlindRefusal? {
  game.blind_refusal(small_blind, game.levels, game.timer.ends_at - 1s)
}

fn with_blind_set(minutes: Int, small_blind: SmallBlind) -> Game {
  var game = game_at(minutes)
  expect game.set_next_blind(small_blind, copy game.levels, minute(minutes), confirmed: small_blind)
  game
}

test "the host can't set blinds that fall, or that can't be paid" {
  game = game_at(25)
  expect refusal_of(game, each(50, 75, 1025, 1_000_000)) is none
  expect refusal_of(game, each(-50, 0, 25, 49)) == :falls(least: 50)
  expect refusal_of(game, 60) == :unpayable(25)
}

test "a tenfold jump is set only if that very amount is confirmed" {
  var game = game_at(25)
  shown = copy game.levels
  expect not game.set_next_blind(500, shown, minute(25), confirmed: each(none, some(5000)))
  expect not game.set_next_blind(510, shown, minute(25), confirmed: 510) and game == game_at(25)
  expect game.set_next_blind(475, shown, minute(25))
  expect game.set_next_blind(500, shown, minute(25), confirmed: 500) and game.host_blind == 500
}

test "blinds that are set while the page is open are played while it's closed, for one level" {
  var game = with_blind_set(5, 25)
  game.advance(minute(45))
  expect game.levels.map(level => level.small_blind) == [25, 25, 50] and game.host_blind is none
}

test "blinds that need the 25s keep them through the break that was to retire them" {
  var game = with_blind_set(115, 250)
  game.advance(minute(140))
  expect game.phase is :playing and game.small_blind() == 250 and game.bank.smallest_chip() == 25
  game.advance(minute(200))
  expect game.phase is :exchanging(_)
}

test "in an exchange, and after it, the next blinds have to be payable in the new chips" {
  var game = with_blind_set(115, 400)
  game.advance(minute(130))
  expect game.phase is :exchanging(_) and refusal_of(game, 250) == :unpayable(100)
  for seat in 0..8 { game.serve(seat, [8]) }
  game.finish_exchange(minute(135))
  expect refusal_of(game, 250) == :unpayable(100)
  game.advance(minute(140))
  expect game.small_blind() == 400
}

test "a break can't be ended at other blinds than those that are set" {
  var game = with_blind_set(65, 125)
  game.end_break(100, minute(66))
  expect game.phase is :resting
  game.end_break(125, minute(66))
  expect game.phase is :playing and game.small_blind() == 125 and game.host_blind is none
}

test "setting or clearing the blinds of a level that has begun does nothing to the next" {
  (earlier, before) = (game_at(19), with_blind_set(20, 125))
  var game = copy before
  expect not game.set_next_blind(200, earlier.levels, minute(20))
  game.let_clock_choose(earlier.levels)
  expect game == before
}

test "the largest blinds are played until someone wins, and no more can be set" {
  var game = with_blind_set(45, Int.max_value() / 2 / 25 * 25)
  game.advance(minute(9999))
  game.skip_exchange(minute(9999))
  game.advance(minute(9999))
  expect game.levels.size == 4 and game.coming_levels(minute(9999)).is_empty()
  expect refusal_of(game, game.small_blind()) == :too_late
}

test "a set level is played, even if an undone entry leaves the big blind as all the chips" {
  var game = new_game(entries_through: 12)
  game.set_next_blind(20_000, copy game.levels, minute(0), confirmed: 20_000)
  game.advance(minute(20))
  game.enter(game.offer(:late_arrival("Zed")), minute(20))
  game.set_next_blind(20_025, copy game.levels, minute(20))
  expect game.undo_entry(copy game.undoable[0], minute(20))
  game.advance(minute(40))
  expect game.bank.worth() == 40_000 and game.small_blind() == 20_025
}

test "in an exchange of an earlier version's 10s for 25s, set blinds have to suit both" {
  stocks = [10, 25, 100].map(value => Stock { color: :red, value, owned: 100, on_table: 48 })
  bank = Bank.of(stocks, 8) else panic("those are in order")
  var game = Game(bank, List.filled(8, Text()), evening_of(240))
  game.advance(minute(45))
  game.set_next_blind(50, copy game.levels, minute(45))
  game.advance(minute(60))
  expect game.phase is :exchanging(_)
  expect [60, 75, 100].map(amount => refusal_of(game, amount))
    == [some(:unpayable(25)), some(:unpayable(10)), none]
}
