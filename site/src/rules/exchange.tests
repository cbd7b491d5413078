import ./samples { sample_bank }

fn retire(colors: Size, spare_blacks: Int = 50) -> Exchange {
  Exchange.begin(sample_bank(spare_blacks: spare_blacks), colors) else panic("the case has enough")
}

test "a player's share is rounded up to a whole chip" {
  exchange = retire(1)
  expect exchange.quote([9]).map(swap => (swap.received.count, swap.rounding())) == (3, 75)
  expect exchange.quote([8]).map(swap => (swap.received.count, swap.rounding())) == (2, 0)
  expect exchange.quote([0]).map(swap => (swap.received.count, swap.rounding())) == (0, 0)
}

test "two colors are added up before they're rounded" {
  swap = retire(2).quote([5, 8]) else panic("those are on the table")
  expect swap.received == Pile { color: :purple, value: 500, count: 2 }
  expect swap.rounding() == 75
}

test "nobody can hand in more than is still on the table, or have a second turn" {
  var exchange = retire(1)
  expect exchange.serve(0, [20])
  expect not exchange.serve(0, [1])
  expect not exchange.serve(1, [5])
  expect exchange.serve(1, [4])
}

test "the worst rounding takes the case's last chip, and no more" {
  var exchange = retire(1, spare_blacks: 8)
  expect exchange.serve(0, [1]) and exchange.serve(1, [1]) and exchange.serve(2, [22])
  expect exchange.left_in_case() == 0 and exchange.rounding() == 200
  expect exchange.finish().worth() == sample_bank().worth() + 200
}

test "taking a swap back leaves no trace of it" {
  var exchange = retire(2)
  expect exchange.serve(1, [each(0, 7, 24), each(0, 24)])
  exchange.take_back(1)
  expect exchange == retire(2)
}

test "a saved exchange reads back, unless its counts are impossible" {
  var exchange = retire(2)
  expect exchange.serve(2, [7, 3])
  saved = json.encode(exchange)
  expect json.try_decode<Exchange>(saved) == exchange
  expect json.try_decode<Exchange>(saved.replace("[7,3]", "[25,3]")) is none
}
