test "a blind is the round amount nearest to the wish" {
  expect next_blind(100, 140.0, 25) == 150
  expect next_blind(200, 310.0, 100) == 300
  expect next_blind(1000, 1900.0, 500) == 2000
}

test "a round amount gives way to one that the chips can pay" {
  expect next_blind(50, 80.0, 25) == 75
  expect next_blind(100, 150.0, 100) == 200
  expect next_blind(14, 20.0, 7) == 21
}

test "the blinds rise when real growth is wanted, though staying put is nearer" {
  expect next_blind(25, 33.0, 25) == 50
}

test "the blinds hold when little or no growth is wanted" {
  expect next_blind(25, 30.0, 25) == 25
  expect next_blind(400, 410.0, 100) == 400
  expect next_blind(400, 50.0, 100) == 400
}

test "a blind that a retired chip paid is rounded up, and never down" {
  expect next_blind(125, 100.0, 100) == 200
}
