// Guesses how high the blinds have to get for the game to end on time. These are rules of thumb.
import ./bank { PlayerCount }
import ./blinds { big_blind }

// A tournament tends to end once all the chips come to about this many big blinds.
const big_blinds_at_the_end = 20.0

// However late the game is running, the last level isn't aimed at fewer than this.
const fewest_big_blinds = 5.0

// A plan that ends with more big blinds than this on the table is unlikely to end the game.
const most_big_blinds = 40

// How many players should be left at this point of the evening. Few go out early, and the last two
// meet at the finish.
pub fn expected_players(players: PlayerCount, progress: F64) -> F64 {
  F64(players) - F64(players - 2) * progress.pow(1.5)
}

// The small blind that the last level should have. It's higher while more players are left than
// expected, and lower while there are fewer.
pub fn closing_blind(table_worth: Int, players_left: Int, expected: F64) -> F64 {
  crowding = (F64(players_left) / expected).pow(1.5)
  big_blinds = max(big_blinds_at_the_end / crowding, fewest_big_blinds)
  F64(table_worth) / big_blinds / 2.0
}

// The blinds can only climb so fast, so a plan of a few long levels can fall short of its aim.
pub fn is_likely_to_run_late(table_worth: Int, last_small_blind: Int) -> Bool {
  table_worth > most_big_blinds * big_blind(last_small_blind)
}

expect [0.0, 0.25, 1.0].map(progress => expected_players(10, progress)) == [10.0, 9.0, 2.0]
expect closing_blind(40_000, 8, 8.0) == 1000.0
expect closing_blind(40_000, 2, 8.0) == 125.0
expect closing_blind(40_000, 8, 2.0) == 4000.0
expect not is_likely_to_run_late(1600, 20) and is_likely_to_run_late(1601, 20)
