import ./samples { case_of, tournament_case }

fn stack_for(case: Piles, players: PlayerCount, evening: Duration) -> List<(Int, Int)>? {
  starting_stack(try deal(case, players, evening)).map(pile => (Int(pile.value), Int(pile.count)))
}

test "four hours gets a hundred big blinds, and two hours gets fewer" {
  expect stack_for(tournament_case(), 8, 4h) == [(25, 8), (100, 8), (500, 8)]
  expect stack_for(tournament_case(), 8, 2h) == [(25, 8), (100, 8), (500, 4)]
}

test "the order of the case doesn't matter" {
  expect deal(tournament_case().reversed(), 8, 4h) == deal(tournament_case(), 8, 4h)
}

test "a small case keeps back enough to retire its smallest color" {
  case = case_of([(1, 100), (5, 50), (10, 50), (25, 50), (100, 50)])
  expect deal(case, each(2..=12), each(2h, 4h))?.can_retire(1) == true
}

test "a small color that won't go round stays in the case" {
  case = case_of([(5, 10), (25, 150), (100, 150), (500, 100)])
  expect deal(case, 8, 4h)?.smallest_chip() == 25
}

test "tens and 25s are dealt together only with a chip whose value divides both" {
  expect stack_for(case_of([(10, 100), (25, 100), (50, 50), (100, 50)]), 8, 4h)
    == [(10, 5), (50, 3), (100, 6)]
  expect stack_for(case_of([(5, 20), (10, 100), (25, 100)]), 2, 1h) == [(5, 10), (10, 10), (25, 10)]
  expect stack_for(case_of([(10, 100), (25, 100)]), 4, 4h) == [(10, 25)]
  expect stack_for(case_of([(10, 100), (25, 100)]), 8, 4h) is none
}

test "a chip isn't dealt if all the smaller ones on the table couldn't buy it" {
  // Eight players can have only 48 of these 1s between them.
  case = case_of([(1, 50), (50, 100), (100, 100)])
  expect deal(case, 8, 4h)?.smallest_chip() == 50
}

test "a case of one color is dealt, if there's enough of it" {
  expect stack_for(case_of([(1, 200)]), 4, 2h) == [(1, 50)]
  expect stack_for(case_of([(1, 79)]), 4, 2h) is none
  expect stack_for(case_of([]), 4, 2h) is none
}

test "a stack that's deep enough is chosen over a nicer one that isn't" {
  expect stack_for(case_of([(25, 144), (50, 8)]), 8, 1h) == [(25, 18), (50, 1)]
}

test "any case with twenty chips of a color for each player can be dealt" (
  piles: Piles,
  players: PlayerCount,
) {
  case = Map.of(piles, pile => (pile.value, pile)).values()
  if case.any(pile => pile.count >= 20 * players) { expect deal(case, players, 2h) is not none }
}

// Whether some color, with all those whose values it divides, gives everyone ten big blinds.
fn has_a_stack(case: Piles, players: Int) -> Bool {
  case.any(smallest => {
    var stack = 0
    for pile in case.filter(pile => pile.value % smallest.value == 0) {
      if pile == smallest or stack * players >= pile.value {
        stack += pile.count / players * pile.value
      }
    }

    smallest.count >= 4 * players and stack >= 20 * smallest.value
  })
}

test "a case of common values is refused only if it holds no playable stack" (
  counts: [u8; 7],
  players: PlayerCount,
  hours: u8,
) {
  values = [2, 5, 10, 20, 25, 50, 100]
  case = case_of(List.filled_by(7, i => (values[i], Int(counts[i]))))
  expect (deal(case, players, 1h * (1 + Int(hours) % 12)) is not none) == has_a_stack(case, players)
}

// Whether some of these chips come to just this amount.
fn can_count_out(amount: Int, piles: [Pile]) -> Bool {
  var is_reached = List.filled_by(amount + 1, sum => sum == 0)
  for pile in piles {
    for _ in 0..pile.count {
      for sum in reverse pile.value..amount + 1 {
        if is_reached[sum - pile.value] { is_reached[sum] = true }
      }
    }
  }

  is_reached[amount]
}

test "the table can count out exact change for every chip that's dealt" (
  counts: [u8?; 7],
  players: PlayerCount,
  hours: u8,
) {
  values = [1, 5, 10, 25, 50, 100, 500]
  case = case_of(List.filled_by(7, i => (values[i], Int(counts[i] else 0))))
  table = deal(case, players, 1h * (1 + Int(hours) % 12))?.on_table() else return
  for i in 1..table.size { expect can_count_out(table[i].value, table[..i]) }
}
