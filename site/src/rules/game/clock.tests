import ../samples { evening_of, game_at, minute, new_game }

test "a level ends on time, and the next is the one that was announced" {
  expect game_at(19).levels.size == 1
  expect game_at(20).small_blind() == game_at(19).coming_levels(minute(19))[0].small_blind
  expect game_at(20).timer.time_left(minute(20)) == 20m
}

test "a game that's left alone catches up as far as the first exchange" {
  game = game_at(9999)
  expect game.levels.map(level => level.starts_at) == [0, 20, 40, 70, 90, 110].map(minute)
  expect game.phase is :exchanging(_) and not game.is_behind(minute(9999))
}

test "a break ends, even if so many chips went missing that the big blind covers the rest" {
  // Eight players are deep in overtime when the host gives them two more hours.
  var game = new_game(minutes: 120)
  for now in 0..=145 {
    game.advance(minute(now))
    game.skip_exchange(minute(now))
  }

  game.move_finish(2h, minute(145))
  game.advance(minute(150))
  for seat in 0..8 { game.serve(seat, [0, 0]) }
  game.finish_exchange(minute(150))
  expect game.phase is :resting and game.small_blind() == 8000 and game.bank.worth() == 16_000

  game.advance(minute(160))
  expect game.phase is :playing and game.coming_levels(minute(160)).is_empty()
}

test "a saved game that an earlier version dealt 10s and 25s still loads, and plays on" {
  stocks = [10, 25, 100].map(value => Stock { color: :red, value, owned: 100, on_table: 48 })
  bank = Bank.of(stocks, 8) else panic("those are in order")
  saved = json.encode(Game(bank, List.filled(8, Text()), evening_of(240)))
  var game = json.try_decode<Game>(saved) else panic("it should load")
  game.advance(minute(20))
  expect game.small_blind() == 20

  game.advance(minute(60))
  shown = game.coming_levels(minute(60))[0].small_blind
  expect game.phase is :resting
  game.end_break(shown, minute(60))
  expect game.phase is :playing and game.small_blind() == shown
}

test "the finish can't be moved into the past, or beyond the longest evening" {
  expect new_game().can_move_finish(-15m, minute(224))
  expect not new_game().can_move_finish(-15m, minute(225))
  expect not new_game(minutes: 720).can_move_finish(15m, minute(0))
}

test "a game that nobody ends runs out of levels" {
  var game = new_game()
  for day in 1..=9 {
    game.advance(minute(day * 1440))
    game.skip_exchange(minute(day * 1440))
  }

  expect game.levels.size < 30 and not game.is_behind(minute(999_999))
}
