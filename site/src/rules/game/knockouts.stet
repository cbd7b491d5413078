// Players going out and being brought back, and the win.
part of game

// While the results are up, nothing moves the clock, not even a tab that hasn't heard of the win.
internal spec fn keeps_win(before: Game, after: Game) -> Bool {
  if before.is_over() {
    after.timer == before.timer
      and after.levels == before.levels
      and after.phase == before.phase
      and after.roster == before.roster
  } else {
    true
  }
}

pub fn Game.is_over(self) -> Bool { @roster.players_left() == 1 }

fn Game.won_at(self) -> Moment? {
  claim (result is not none) == @is_over()

  if @is_over() { @roster.knockouts.last()?.at } else { none }
}

pub fn Game.knock_out(edit self, seat: Size, now: Moment) {
  claim if @is_over() and not (old self).is_over() { @won_at() == now }

  players_left = @roster.players_left()
  @roster.knock_out(seat, now)
  if @roster.players_left() != players_left { @undoable.clear() }
}

pub fn Game.bring_back(edit self, seat: Size, now: Moment) {
  claim if (old self).won_at() is some(won_at) and not @is_over() and not (old @timer).is_paused() {
    @timer.runs_until(now + (old @timer).time_left(won_at))
  } else {
    @timer == old @timer
  }

  (was_over, left) = (@is_over(), @time_left(now))
  if @roster.place(seat) is not none { @undoable.clear() }
  @roster.bring_back(seat)

  // Nobody played while the results were up, so that time is given back as a pause's is.
  if was_over and not @is_over() { @keep_time(left, now) }
}

// However much later a last knockout is undone, the game is as the table left it.
pub proof fn an_undone_win_costs_no_time(game: Game, seat: Size, at: Moment, later: Moment) {
  require not game.is_over()

  spec won = after_knockout(game, seat, at)
  spec undone = after_bringing_back(won, seat, later)
  claim if won.is_over() {
    undone.roster == game.roster
      and undone.levels == game.levels
      and undone.phase == game.phase
      and if game.timer.is_paused() {
        undone.timer == game.timer
      } else {
        undone.timer.runs_until(later + game.timer.time_left(at))
      }
  }
}

spec fn after_knockout(game: Game, seat: Size, now: Moment) -> Game {
  var after = game
  after.knock_out(seat, now)
  after
}

spec fn after_bringing_back(game: Game, seat: Size, now: Moment) -> Game {
  var after = game
  after.bring_back(seat, now)
  after
}
