import ./bank { PlayerCount, Stock }
import ./chips { Piles }
import ./deal
import ./samples { case_of, evening_of, minute, sample_bank, tournament_case }

// How a game stands during its first level.
fn opening(case: Piles, players: Int, minutes: Int) -> Standing {
  bank = deal.deal(case, players, 1m * minutes) else panic("the case is large enough")
  evening = evening_of(minutes, level_minutes: timetable.suggested_level_minutes(1m * minutes))
  Standing {
    small_blind: bank.smallest_chip(),
    bank,
    evening,
    players_left: players,
    free_at: minute(evening.level_minutes),
    levels_since_break: 1,
  }
}

// Lists the small blinds. A break is shown by the smallest chip after it, in brackets.
fn outline(standing: Standing) -> Text {
  coming_levels(standing)
    .map(level => {
      if level.follows_break {
        "[{level.smallest_chip}] {level.small_blind}"
      } else {
        "{level.small_blind}"
      }
    })
    .join(" ")
}

// Eight players of 5,000 each, nearly two hours into four.
fn halfway(players_left: Int) -> Standing {
  Standing {
    ..opening(tournament_case(), 8, 240),
    players_left,
    small_blind: 150,
    free_at: minute(110),
    levels_since_break: 2,
  }
}

test "the last big blind is a twentieth of all the chips" {
  expect outline(opening(tournament_case(), 8, 240))
    == "50 75 [25] 100 150 200 [100] 300 400 600 [100] 800 1000"
}

test "a table that stays full gets steeper levels, and one that empties gets easier ones" {
  expect outline(halfway(8)) == "200 [100] 300 500 800 [500] 1000 1500"
  expect outline(halfway(6)) == "200 [100] 300 400 500 [100] 800 1000"
  expect outline(halfway(3)) == "150 [100] 200 200 200 [100] 300 300"
}

test "in overtime the blinds keep rising, even past their goal" {
  expect outline(Standing { ..halfway(2), small_blind: 2000, free_at: minute(250) }) == "3000"
}

test "nothing is planned once the big blind is all the chips" {
  expect outline(Standing { ..halfway(2), small_blind: 20_000 }) == ""
}

test "small chips stay in play if the case can't pay for them" {
  standing = Standing { ..halfway(3), bank: sample_bank(spare_blacks: 8), small_blind: 200 }
  expect coming_levels(standing).last()?.smallest_chip == 100
  expect coming_levels(Standing { ..standing, bank: sample_bank(spare_blacks: 7) })
      .last()?.smallest_chip
    == 25
}

test "tens are never left as the smallest chip beside 25s" {
  stocks = [5, 10, 25].map(value => Stock { color: :red, value, owned: 999, on_table: 100 })
  bank = Bank.of(stocks, 8) else panic("those are in order")
  standing = Standing { ..halfway(6), bank, small_blind: 15 }
  after_breaks = coming_levels(standing).filter(level => level.follows_break)
  expect after_breaks[0].small_blind >= 20
  expect after_breaks.map(level => level.smallest_chip) == [5, 25]
}

test "the levels after one that the host has set go on from it, toward the same finish" {
  standing = Standing { ..opening(tournament_case(), 8, 240), host_blind: 100 }
  expect outline(standing) == "100 150 [100] 200 300 400 [100] 500 600 800 [500] 1000 1000"
  expect coming_levels(standing).map(level => level.is_set_by_host)
    == [true] + List.filled(9, false)
}

test "a break retires the chips that the host's blind has outgrown, unless they're needed to pay it" {
  standing = Standing { ..halfway(6), free_at: minute(130), levels_since_break: 3 }
  first_levels = [150, 200, 250, 1000, 1100, 1125].map(host_blind => {
    first = coming_levels(Standing { ..standing, host_blind: SmallBlind(host_blind) })[0]
    (first.small_blind, Int(first.smallest_chip))
  })

  expect first_levels == [(150, 25), (200, 100), (250, 25), (1000, 500), (1100, 100), (1125, 25)]
}

test "a level that the host has set is planned, even if the big blind is already all the chips" {
  expect outline(Standing { ..halfway(2), small_blind: 20_000, host_blind: 20_025 }) == "20025"
}

// This is the planner as it was before the host could set a blind, so don't merge it with the code.
fn clocks_own_plan(standing: Standing) -> List<PlannedLevel> {
  (evening, worth) = (standing.evening, standing.bank.worth())
  slots = evening.slots(standing.free_at, standing.levels_since_break)
  expected = pace.expected_players(standing.bank.players, evening.progress(slots[0].starts_at))
  goal = pace.closing_blind(worth, standing.players_left, expected)

  var levels = List<PlannedLevel>(), bank = copy standing.bank, blind = standing.small_blind
  for i, slot in slots {
    if 2 * blind >= worth and not (standing.is_on_break and i == 0) { break }
    wish =
      F64(blind) * growth(goal / F64(blind), slots.size - i, evening.is_overtime(slot.starts_at))
    for colors in reverse 1..bank.stocks.size {
      is_outgrown = wish >= 1.6 * F64(bank.stocks[colors].value)
      if slot.follows_break and is_outgrown and bank.can_offer_exchange(colors) {
        bank = bank.forecast(colors)
        break
      }
    }

    blind = next_blind(blind, wish, bank.smallest_chip())
    levels.push(level_in(slot, blind, bank.smallest_chip(), false))
  }

  levels
}

test "with no blinds set, the plan is the clock's own" (
  players: PlayerCount,
  out: u8,
  length: u8,
  elapsed: u8,
  doublings: u8,
  played: u8,
) {
  start = opening(tournament_case(), players, 30 + 2 * Int(length))
  standing = Standing {
    ..start,
    players_left: players - Int(out) % (players - 1),
    small_blind: start.small_blind * 2.pow(Int(doublings) % 13),
    free_at: minute(2 * Int(elapsed)),
    levels_since_break: Int(played) % 6,
    is_on_break: played % 6 == 0,
  }

  expect coming_levels(standing) == clocks_own_plan(standing)
}
