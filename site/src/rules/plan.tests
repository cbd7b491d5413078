import ./bank { Stock }
import ./chips { Piles }
import ./deal
import ./samples { case_of, evening_of, minute, sample_bank, tournament_case }

// How a game stands during its first level.
fn opening(case: Piles, players: Int, minutes: Int) -> Standing {
  bank = deal.deal(case, players, 1m * minutes) else panic("the case is large enough")
  evening = evening_of(minutes, level_minutes: timetable.suggested_level_minutes(1m * minutes))
  Standing {
    small_blind: bank.smallest_chip(),
    bank,
    evening,
    players_left: players,
    free_at: minute(evening.level_minutes),
    levels_since_break: 1,
  }
}

// Lists the small blinds. A break is shown by the smallest chip after it, in brackets.
fn outline(standing: Standing) -> Text {
  coming_levels(standing)
    .map(level => {
      if level.follows_break {
        "[{level.smallest_chip}] {level.small_blind}"
      } else {
        "{level.small_blind}"
      }
    })
    .join(" ")
}

// Eight players of 5,000 each, nearly two hours into four.
fn halfway(players_left: Int) -> Standing {
  Standing {
    ..opening(tournament_case(), 8, 240),
    players_left,
    small_blind: 150,
    free_at: minute(110),
    levels_since_break: 2,
  }
}

test "the last big blind is a twentieth of all the chips" {
  expect outline(opening(tournament_case(), 8, 240))
    == "50 75 [25] 100 150 200 [100] 300 400 600 [100] 800 1000"
}

test "a table that stays full gets steeper levels, and one that empties gets easier ones" {
  expect outline(halfway(8)) == "200 [100] 300 500 800 [500] 1000 1500"
  expect outline(halfway(6)) == "200 [100] 300 400 500 [100] 800 1000"
  expect outline(halfway(3)) == "150 [100] 200 200 200 [100] 300 300"
}

test "in overtime the blinds keep rising, even past their goal" {
  expect outline(Standing { ..halfway(2), small_blind: 2000, free_at: minute(250) }) == "3000"
}

test "nothing is planned once the big blind is all the chips" {
  expect outline(Standing { ..halfway(2), small_blind: 20_000 }) == ""
}

test "small chips stay in play if the case can't pay for them" {
  standing = Standing { ..halfway(3), bank: sample_bank(spare_blacks: 8), small_blind: 200 }
  expect coming_levels(standing).last()?.smallest_chip == 100
  expect coming_levels(Standing { ..standing, bank: sample_bank(spare_blacks: 7) })
      .last()?.smallest_chip
    == 25
}

test "tens aren't left to make change for 25s" {
  stocks = [5, 10, 25].map(value => Stock { color: :red, value, owned: 999, on_table: 100 })
  bank = Bank.of(stocks, 8) else panic("those are in order")
  standing = Standing { ..halfway(6), bank, small_blind: 15 }
  after_breaks = coming_levels(standing).filter(level => level.follows_break)
  expect after_breaks[0].small_blind >= 20
  expect after_breaks.map(level => level.smallest_chip) == [5, 25]
}
