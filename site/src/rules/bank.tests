import ./samples { sample_bank }

test "a bank knows what's on the table" {
  bank = sample_bank()
  expect bank.smallest_chip() == 25
  expect bank.worth() == 24 * 25 + 24 * 100 + 12 * 500
}

test "a bank needs some colors, in order of value" {
  stocks = sample_bank().stocks
  expect Bank.of([], 3) is none
  expect Bank.of(stocks.reversed(), 3) is none
  expect Bank.of([stocks[0], stocks[0]], 3) is none
}

test "a color can be retired only if the case covers the worst rounding" {
  // Three players who hold 1, 1 and 22 greens are owed 1, 1 and 6 blacks.
  expect sample_bank(spare_blacks: 8).can_retire(1)
  expect not sample_bank(spare_blacks: 7).can_retire(1)
}

test "the largest color is never retired" { expect not sample_bank().can_retire(3) }

test "retiring a color puts the chips that bought it on the table" {
  bank = sample_bank().after_retiring(1, 7)
  expect bank.on_table().map(pile => (pile.value, pile.count)) == [(100, 31), (500, 12)]
}

test "a case that could pay only for an exchange that leaves 10s and 25s is too bare for any" {
  spare_quarters = each(0, 99)
  stocks = [
    Stock { color: :white, value: 5, owned: 24, on_table: 24 },
    Stock { color: :red, value: 10, owned: 999, on_table: 24 },
    Stock { color: :green, value: 25, owned: 24 + spare_quarters, on_table: 24 },
  ]

  bank = Bank.of(stocks, 3) else panic("those are in order")
  expect bank.can_retire(1) and not bank.can_offer_exchange(1)
  expect bank.is_too_bare_to_exchange() == (spare_quarters == 0)
}
