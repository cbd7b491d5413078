// Turns the blind that the planner would like into one that the table can pay. A level is known by
// its small blind, since the big blind is always twice that.
import ./chips { Value }

// The amounts that players expect to hear, from one power of ten to the next.
const round_figures = [1.0, 1.5, 2.0, 2.5, 3.0, 4.0, 5.0, 6.0, 8.0]

// These go far past the worth of the largest case that can be entered.
const round_amounts: List<F64> = List.filled_by(13 * round_figures.size, i => {
  round_figures[i % round_figures.size] * F64(10.pow(i / round_figures.size))
})

// If the planner wants at least this much growth, the blinds go up, even where staying put is
// nearer. A step up from one chip is a doubling, so with much less a small game climbs too soon.
const least_growth = 1.3

// An amount that can be doubled to make a big blind.
pub type SmallBlind = Int where 1 <= it <= Int.max_value() / 2

// All of a level's forced bets. This is for claims, whose numbers can't overflow.
spec fn both_blinds(small_blind: Int) -> [Int] { [small_blind, 2 * small_blind] }

pub fn big_blind(small_blind: Int) -> Int {
  claim result == both_blinds(small_blind)[1]

  2 * small_blind
}

pub spec fn can_pay_both(small_blind: Int, chip: Value) -> Bool {
  every blind in both_blinds(small_blind) { blind > 0 and blind % chip == 0 }
}

// Compares two levels, which are given by their small blinds.
pub spec fn neither_falls(from: Int, to: Int) -> Bool {
  every i in 0..2 { both_blinds(from)[i] <= both_blinds(to)[i] }
}

// Returns the small blind that follows `previous`. The claims hold whatever is wished for, so the
// planner's guesswork needs no proof.
pub fn next_blind(previous: Int, wish: F64, chip: Value) -> Int {
  claim result >= previous and result >= chip
  claim result % chip == 0

  least = if wish >= F64(previous) * least_growth { previous + 1 } else { previous }
  proposed = nearest_round_blind(wish, least, chip) else previous
  max(max(proposed, previous).ceil_div(chip), 1) * chip
}

// Blinds grow by ratios, so "nearest" goes by ratio too.
fn nearest_round_blind(wish: F64, least: Int, chip: Value) -> Int? {
  round_amounts
    .filter_map(amount => (amount / F64(chip)).round().to_int())
    .map(chip_count => chip_count * chip)
    .filter(blind => blind >= max(least, chip))
    .min_by(blind => (F64(blind) / wish).ln().abs())
}
