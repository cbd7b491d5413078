import ../samples { game_at, minute }

test "an exchange that outlasts its break takes nothing from the next level" {
  var game = game_at(150)
  for seat in 0..8 { game.serve(seat, [8]) }
  game.finish_exchange(minute(150))
  game.advance(minute(150))
  expect game.phase is :playing and game.bank.smallest_chip() == 100
  expect game.timer.time_left(minute(150)) == 20m
}

test "an exchange that has begun can't be skipped, or finished early" {
  var game = game_at(130)
  game.serve(0, [8])
  game.skip_exchange(minute(131))
  game.finish_exchange(minute(131))
  expect game.waiting_seats() == [1, 2, 3, 4, 5, 6, 7]
}
