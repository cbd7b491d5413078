// Looks for a pleasant starting stack. This is all a matter of taste, so it only proposes, and
// deal.stet checks its answer against the case.
import ./bank { PlayerCount, most_chips_to_buy }
import ./chips { Count, Pile }

const fewest_small_chips = 4
const widest_step = 5
const tallest_pile = 60
const ideal_counts = [10.0, 8.0, 6.0, 4.0, 2.0, 2.0, 2.0, 2.0]
const candidates_kept = 400

// A stack that has been settled for the smallest few colors. The lower its cost, the nicer it is.
type Candidate {
  counts: List<Count> = [],
  worth: Int = 0,
  largest_chip: Int = 0,
  // This is what everyone's chips of these colors may come to, once exchanges have rounded them up.
  table_worth: Int = 0,
  cost: F64 = 0.0,
}

// Returns how many of each color a player should get, for a stack of about `depth` big blinds, and
// no fewer than `least_depth`. The case has to be in order of value.
pub fn best_counts(
  case: [Pile],
  players: PlayerCount,
  depth: Int,
  least_depth: Int,
) -> List<Count>? {
  var finalists = List<Candidate>()
  for first, pile in case {
    if pile.count / players < fewest_small_chips { continue }
    stacks = stacks_from(case, first, players, depth)
    finalists.append(stacks.filter(stack => stack.worth >= least_depth * 2 * pile.value))
  }

  finalists.min_by(candidate => candidate.cost)?.counts
}

// Builds stacks a color at a time, leaving the colors before `first` in the case.
fn stacks_from(case: [Pile], first: Size, players: PlayerCount, depth: Int) -> List<Candidate> {
  goal = depth * 2 * case[first].value
  var candidates: List<Candidate> = [
    Candidate { counts: List.filled(first, 0), cost: 2.0 * F64(first) },
  ]
  for pile in case[first..] {
    // A color stays in the case if the smallest doesn't divide its value.
    count = if pile.value % case[first].value == 0 { pile.count } else { 0 }
    candidates = add_color(candidates, Pile { ..pile, count }, players, goal)
  }

  for edit candidate in candidates {
    candidate.cost += 6.0 * misfit(F64(candidate.worth), F64(goal)) + awkwardness(candidate.worth)
  }

  candidates
}

// Tries each count of the next color on each candidate, and keeps the nicest way to each worth.
fn add_color(
  candidates: [Candidate],
  pile: Pile,
  players: PlayerCount,
  goal: Int,
) -> List<Candidate> {
  var by_worth = Map<Int, Candidate>()
  for candidate in candidates {
    fewest = if candidate.worth == 0 { fewest_small_chips } else { 0 }
    most = min(min(pile.count / players, tallest_pile), (2 * goal - candidate.worth) / pile.value)
    can_be_broken = candidate.worth == 0 or candidate.worth * players >= pile.value
    for count in fewest..=most {
      if count > 0 and not can_be_broken { break }
      next = candidate.plus(pile, count, players, goal)
      if by_worth.get(next.worth) is some(rival) and rival.cost <= next.cost { continue }
      by_worth[next.worth] = next
    }
  }

  var nicest = by_worth.values().sorted_by(candidate => candidate.cost)
  nicest.truncate(min(nicest.size, candidates_kept))
  nicest
}

fn Candidate.plus(self, pile: Pile, count: Count, players: PlayerCount, goal: Int) -> Candidate {
  counts = @counts + [count]
  if count == 0 { return Candidate { ..self, counts } }

  var cost = @cost + misfit(F64(count), ideal_counts[@counts.count(dealt => dealt > 0)])

  // It's hard to make change across a wide gap between colors.
  if @worth > 0 and pile.value > widest_step * @largest_chip {
    cost += 5.0 * (F64(pile.value) / F64(widest_step * @largest_chip)).ln()
  }

  // If the blinds will outgrow the smaller colors, enough of this one should be left to buy them.
  reserve = if @worth == 0 { 0 } else { most_chips_to_buy(@table_worth, pile.value, players) }
  will_be_wanted = pile.value <= players * goal / 100
  if will_be_wanted and count * players + reserve > pile.count { cost += 6.0 }

  Candidate {
    counts,
    worth: @worth + count * pile.value,
    largest_chip: pile.value,
    table_worth: (count * players + reserve) * pile.value,
    cost,
  }
}

// Half as much as the ideal is as bad as twice as much.
fn misfit(actual: F64, ideal: F64) -> F64 { (actual / ideal).ln().powi(2) }

// People would sooner start with 5,000 than 4,500, and with either than 4,825.
fn awkwardness(worth: Int) -> F64 {
  var digits = worth
  while digits >= 10 and digits % 10 == 0 { digits /= 10 }
  match digits {
    1 | 2 | 5 => 0.0
    3 | 4 | 6 | 8 | 15 | 25 => 0.3
    7 | 9 | 12 | 75 => 1.0
    11..=99 => 2.5
    else => 4.0
  }
}
