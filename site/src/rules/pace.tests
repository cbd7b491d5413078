// Plays toy tournaments from the host's form to the last hand, to see how near the finish they end.
import ./chips { Count }
import ./form { Form }
import ./game { Game }
import ./presets { Preset }
import ./samples { minute }

// Players go out while the average stack is this short, in big blinds.
table Temper | patience: Int {
  cautious   | 6
  steady     | 10
  reckless   | 15
}

// Each table of this many seats then loses a player every so many minutes.
table Speed | seats: Int | minutes: Int {
  usual     | 10         | 1
  slow      | 30         | 5
}

// A host who dawdles takes twice the length of the break over each exchange.
type Host = skips | trades | dawdles

type Night { game: Game, temper: Temper, host: Host, speed: Speed = :usual, now: Int = 0 }

fn Night.new(
  preset: Preset,
  players: Int,
  minutes: Int,
  temper: Temper,
  host: Host,
  set_up_ahead: Duration = 0s,
) -> Night {
  form = Form {
    rows: preset.rows(),
    players: "{players}",
    finish: minute(minutes),
    planned_at: minute(0) - set_up_ahead,
  }

  Night { game: Game(form.bank(), form.player_names(), form.evening(minute(0))), temper, host }
}

fn Night.play_until(edit self, end: Int) {
  while @now < end and not @game.is_over() {
    @now += @speed.minutes
    @game.advance(minute(@now))
    if @game.phase is :exchanging(_) { @lead_exchange() }
    if @game.phase is :playing { @play_hands() }
  }
}

fn Night.play_hands(edit self) {
  tables = @game.roster.players_left().ceil_div(@speed.seats)
  for _ in 0..tables {
    average = @game.bank.worth() / @game.roster.players_left()
    if average <= @temper.patience * 2 * @game.small_blind() {
      @game.knock_out(@game.roster.seats_left()[0], minute(@now))
    }
  }
}

fn Night.lead_exchange(edit self) {
  if @host == :skips { return @game.skip_exchange(minute(@now)) }
  if @host == :dawdles { @now += 20 }
  seats = @game.waiting_seats()
  for served, seat in seats {
    :exchanging(exchange) = copy @game.phase else panic("the exchange is under way")
    @game.serve(seat, exchange.uncollected.map(pile => Count(pile.count / (seats.size - served))))
  }

  @game.finish_exchange(minute(@now))
}

// Plays to the end, and returns how long after the chosen time that was.
fn Night.lateness(edit self) -> Duration {
  @play_until(24 * 60)
  minute(@now) - @game.evening.finish
}

type Ending { lateness: Duration, level: Duration, evening: Duration }

// Plays a night with each host and each preset, but only the largest goes round over 24 players.
fn endings(players: Int, minutes: Int, temper: Temper) -> List<Ending> {
  var found = List<Ending>()
  for preset in Preset.all {
    if players > 24 and preset != :tournament { continue }
    for host in Host.all {
      var night = Night(preset, players, minutes, temper, host)
      level = night.game.evening.level_length()
      found.push(Ending { lateness: night.lateness(), level, evening: 1m * minutes })
    }
  }

  found
}

fn endings_of_any_length(players: Int, temper: Temper) -> List<Ending> {
  [30, 60, 120, 180, 240, 360, 720].flat_map(minutes => endings(players, minutes, temper))
}

test "a game of eight or more ends within two levels of its finish, and 19 in 20 within one" {
  players = each(8, 10, 16, 24, 30)
  nights = Temper.all.flat_map(temper => endings_of_any_length(players, temper))
  expect nights.filter(night => night.lateness.abs() > night.level * 2) == []
  expect nights.count(night => night.lateness.abs() > night.level) * 20 <= nights.size
}

test "a game of four to seven ends at most two levels late, or three early" {
  nights = endings_of_any_length(each(4..=7), each(Temper.all))
  expect nights.filter(night => not (night.level * -3 <= night.lateness <= night.level * 2)) == []
}

// The blinds have so little way to climb that one step decides the game, and they can't fall back.
test "a game of two or three ends at most two levels late, but can end far too early" {
  (temper, sixths_lost) = each((Temper.cautious, 1), (Temper.steady, 1), (Temper.reckless, 3))
  nights = endings_of_any_length(each(2, 3), temper)
  expect nights.filter(night => night.lateness > night.level * 2) == []
  expect nights.filter(night => -night.lateness > night.evening * sixths_lost / 6) == []
}

test "two steady players who ask for three hours aren't sent home over a level early" {
  var night = Night(:tournament, 2, 180, :steady, :trades)
  expect night.lateness().abs() <= 15m
}

test "a four-hour game ends within a level of its finish, even if players go out slowly" {
  var night = Night(:tournament, each(4, 8, 16), 240, each(Temper.all), :skips)
  night.speed = :slow
  expect night.lateness().abs() <= 20m
}

type FullTable = Int where 8 <= it <= 24
type EveningMinutes = Int where 30 <= it <= 720

// The bound isn't in levels, or levels that were too long would excuse themselves.
test "however long ago it was set up, a game ends within 20 minutes or a sixth of the evening" (
  preset: Preset,
  players: FullTable,
  minutes: EveningMinutes,
  ahead: u8,
) {
  set_time_limit(2m)
  var night = Night(preset, players, minutes, :steady, :trades, set_up_ahead: 5m * Int(ahead))
  expect night.lateness().abs() <= max(20m, 1m * minutes / 6)
}

// A steady table plays just as the planner supposes, so any miss is the planner's own.
test "a steady game of two or three, of any length, ends within two and a half levels" (
  preset: Preset,
  minutes: EveningMinutes,
) {
  var night = Night(preset, each(2, 3), minutes, :steady, :trades)
  expect night.lateness().abs() <= night.game.evening.level_length() * 5 / 2
}

test "the plan makes up for a long pause" {
  var night = Night(each(Preset.all), 8, 240, each(Temper.all), :trades)
  night.play_until(90)
  night.game.pause(minute(90))
  night.now += 60
  night.game.resume(minute(150))
  expect night.lateness().abs() <= 20m
}

test "the game follows a finish that's moved by an hour" {
  var night = Night(each(Preset.all), 8, 240, each(Temper.all), :trades)
  night.play_until(90)
  shift = each(-1h, 1h)
  night.game.move_finish(shift, minute(90))
  expect night.game.evening.finish == minute(240) + shift and night.lateness().abs() <= 20m
}

test "a toy host who trades does retire the smallest chip" {
  var night = Night(each(Preset.all), 8, 240, :steady, each(Host.all))
  dealt = night.game.bank.smallest_chip()
  night.play_until(240)
  expect (night.game.bank.smallest_chip() == dealt) == (night.host == :skips)
}
