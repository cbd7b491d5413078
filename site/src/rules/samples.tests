// Values that several test files share.
import ./bank { Bank, Stock }
import ./chips { Color, Pile, Piles }
import ./deal
import ./entries { LastLevel, Terms }
import ./game { Game }
import ./timetable { Evening, Minutes }

// Three players, who each began with 8 greens, 8 blacks and 4 purples.
pub fn sample_bank(spare_blacks: Int = 50) -> Bank {
  stocks = [
    Stock { color: :green, value: 25, owned: 50, on_table: 24 },
    Stock { color: :black, value: 100, owned: 24 + spare_blacks, on_table: 24 },
    Stock { color: :purple, value: 500, owned: 50, on_table: 12 },
  ]

  Bank.of(stocks, 3) else panic("the sample is in order")
}

// Makes a case from each color's value and count.
pub fn case_of(rows: [(Int, Int)]) -> Piles {
  List.filled_by(rows.size, i => Pile { color: Color.all[i], value: rows[i].0, count: rows[i].1 })
}

pub fn tournament_case() -> Piles {
  case_of([(25, 150), (100, 150), (500, 100), (1000, 75), (5000, 25)])
}

// A moment that's some minutes into the evening.
pub fn minute(count: Int) -> Moment { Moment.epoch() + 1m * count }

pub fn evening_of(minutes: Int, level_minutes: Minutes = 20) -> Evening {
  Evening { start: minute(0), finish: minute(minutes), level_minutes, break_minutes: 10 }
}

// With eight players and four hours, there are breaks at 60, 130 and 200 minutes, and the second
// of them retires the 25s.
pub fn new_game(
  players: Int = 8,
  minutes: Int = 240,
  case: Piles = tournament_case(),
  entries_through: LastLevel? = none,
) -> Game {
  bank = deal.deal(case, players, 1m * minutes) else panic("the case is large enough")
  Game(
    bank,
    List.filled_by(players, seat => "P{seat}"),
    evening_of(minutes, level_minutes: timetable.suggested_level_minutes(1m * minutes)),
    entry_terms: entries_through.map(level => Terms(level, case, bank)),
  )
}

// The usual game, if it has been left alone for this many minutes.
pub fn game_at(minutes: Int) -> Game {
  var game = new_game()
  game.advance(minute(minutes))
  game
}
