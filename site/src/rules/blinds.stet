// Turns the blind that the planner would like into one that the table can pay. A level is known by
// its small blind, since the big blind is always twice that.
import ./chips { Value }

// The amounts that players expect to hear, from one power of ten to the next.
const round_figures = [1.0, 1.5, 2.0, 2.5, 3.0, 4.0, 5.0, 6.0, 8.0]

// These go far past the worth of the largest case that can be entered.
const round_amounts: List<F64> = List.filled_by(13 * round_figures.size, i => {
  round_figures[i % round_figures.size] * F64(10.pow(i / round_figures.size))
})

// If the planner wants at least this much growth, the blinds go up, even where staying put is
// nearer.
const least_growth = 1.12

pub fn big_blind(small_blind: Int) -> Int { 2 * small_blind }

// Returns the small blind that follows `previous`. The claims hold whatever is wished for, so the
// planner's guesswork needs no proof.
pub fn next_blind(previous: Int, wish: F64, chip: Value) -> Int {
  claim result >= previous and result >= chip
  claim result % chip == 0

  least = if wish >= F64(previous) * least_growth { previous + 1 } else { previous }
  proposed = nearest_round_blind(wish, least, chip) else previous
  max(max(proposed, previous).ceil_div(chip), 1) * chip
}

// Blinds grow by ratios, so "nearest" goes by ratio too.
fn nearest_round_blind(wish: F64, least: Int, chip: Value) -> Int? {
  round_amounts
    .filter_map(amount => (amount / F64(chip)).round().to_int())
    .map(chip_count => chip_count * chip)
    .filter(blind => blind >= max(least, chip))
    .min_by(blind => (F64(blind) / wish).ln().abs())
}
