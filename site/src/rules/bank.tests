import ./samples { sample_bank }

test "a bank knows what's on the table" {
  bank = sample_bank()
  expect bank.smallest_chip() == 25
  expect bank.worth() == 24 * 25 + 24 * 100 + 12 * 500
}

test "a bank needs some colors, in order of value" {
  stocks = sample_bank().stocks
  expect Bank.of([], 3) is none
  expect Bank.of(stocks.reversed(), 3) is none
  expect Bank.of([stocks[0], stocks[0]], 3) is none
}

test "a color can be retired only if the case covers the worst rounding" {
  // Three players who hold 1, 1 and 22 greens are owed 1, 1 and 6 blacks.
  expect sample_bank(spare_blacks: 8).can_retire(1)
  expect not sample_bank(spare_blacks: 7).can_retire(1)
}

test "the largest color is never retired" { expect not sample_bank().can_retire(3) }

test "retiring a color puts the chips that bought it on the table" {
  bank = sample_bank().after_retiring(1, 7)
  expect bank.on_table().map(pile => (pile.value, pile.count)) == [(100, 31), (500, 12)]
}
