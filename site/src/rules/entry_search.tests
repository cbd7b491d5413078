import ./samples { case_of }

// Lists each pile of the stack as its value and its count.
fn found(supply: [(Int, Int)], worth: Int) -> List<(Int, Int)>? {
  best_stack(case_of(supply), worth)?.map(pile => (Int(pile.value), Int(pile.count)))
}

test "a stack has the fewest chips, but four or more if it can" {
  expect found([(500, 36), (1000, 75), (5000, 25)], 5000) == [(1000, 5)]
  expect found([(500, 36), (1000, 75)], 3000) == [(500, 2), (1000, 2)]
  expect found([(100, 4), (250, 2), (500, 1)], 500) == [(500, 1)]
}

test "the largest chips are passed over if the rest couldn't be paid, or would take more" {
  expect found([(5, 0), (10, 9), (25, 9)], 105) == [(10, 3), (25, 3)]
  expect found([(1, 99), (10, 9), (25, 1)], 40) == [(10, 4)]
}

test "of two stacks with as many chips, an entry gets the one with more of the larger color" {
  expect found([(1, 9), (2, 9), (3, 9)], 8) == [(1, 2), (3, 2)]
}

test "no stack is found if the chips are too few, or can't come to just that worth" {
  expect found([], 5) is none
  expect found([(1, 4), (5, 1)], 10) is none
  expect found([(5, 0), (10, 99)], 25) is none
}

// Every way to take some of these chips, as a count of each color.
fn all_choices(supply: [Pile]) -> List<List<Int>> {
  first = supply.first() else return [[]]
  all_choices(supply[1..]).flat_map(rest => List.filled_by(first.count + 1, n => [Int(n)] + rest))
}

type Few = Int where 0 <= it <= 6
type Gap = Int where 1 <= it <= 4

test "the stack is the one that trying every choice finds" (colors: [(Gap, Few); 4]) {
  var rows = List<(Int, Int)>()
  for (gap, count) in colors { rows.push(((rows.last()?.0 else 0) + gap, count)) }
  choices = all_choices(case_of(rows))
  for worth in 1..=40 {
    exact = choices.filter(n => List.filled_by(4, i => n[i] * rows[i].0).sum() == worth)
    allowed = if exact.any(n => n.sum() >= 4) { exact.filter(n => n.sum() >= 4) } else { exact }
    best = allowed.min_by(n => [n.sum(), -n[3], -n[2], -n[1]])
    expect found(rows, worth)
      == best.map(n => List.filled_by(4, i => (rows[i].0, n[i])).filter(row => row.1 > 0))
  }
}
