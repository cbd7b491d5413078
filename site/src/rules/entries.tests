import ./samples { case_of, tournament_case }

fn dealt_from(case: Piles, players: Int, minutes: Int = 240) -> (Terms, Bank) {
  bank = deal.deal(case, players, 1m * minutes) else panic("the case is large enough")
  (Terms(3, case, bank), bank)
}

fn outline(stack: [Pile]) -> Text { stack.map(pile => "{pile.count} of {pile.value}").join(", ") }

// The stacks that the case pays one after another.
fn first_stacks(terms: Terms, dealt: Bank, most: Int) -> List<Text> {
  var stacks = List<Text>(), bank = copy dealt
  while stacks.size < most and terms.payout(bank) is some(paid) {
    stacks.push(outline(paid.stack))
    bank = paid.bank
  }

  stacks
}

test "a color that wasn't dealt comes into play, and is counted from then on" {
  (terms, bank) = dealt_from(tournament_case(), 8)
  paid = terms.payout(bank) else panic("the case has plenty")
  expect outline(paid.bank.on_table()) == "64 of 25, 64 of 100, 64 of 500, 5 of 1000"
  expect paid.rounding == 0 and paid.bank.stocks[3].in_case() == 70
  expect first_stacks(terms, bank, 16)[14..] == ["5 of 1000", "10 of 500"]
  expect terms.stacks_left(bank) == 30
}

test "each stack comes from what the one before has left" {
  (terms, bank) = dealt_from(case_of([(1, 100), (5, 50), (25, 50)]), 8)
  expect first_stacks(terms, bank, 9) == ["6 of 25", "10 of 5, 4 of 25"]
  expect terms.stacks_left(bank) == 2
}

test "a stack has fewer than four chips only once nothing else is left" {
  (terms, bank) = dealt_from(case_of([(5, 100), (25, 100), (100, 50), (500, 50)]), 10, minutes: 120)
  expect first_stacks(terms, bank, 7)
    == List.filled(4, Text("5 of 100")) + ["20 of 25", "20 of 25", "1 of 500"]
}

// Three players of 1,050 each, in 25s, 100s and 250s. There are no more of those in the case.
fn emptied_case(spare: [(Int, Int)]) -> (Terms, Bank) {
  stocks = [(25, 6), (100, 15), (250, 6)].map(((value, count)) => {
    bank.Stock { color: :gray, value, owned: count, on_table: count }
  })

  dealt = Bank.of(stocks, 3) else panic("those are in order")
  (Terms(3, case_of(spare), dealt), dealt)
}

test "a color that wasn't dealt is spare only if it's a multiple of each that was" {
  (terms, _) = emptied_case([(5, 99), (50, 99), (100, 99), (300, 99), (500, 99), (750, 99)])
  expect terms.stack_worth == 1050 and outline(terms.spare) == "99 of 500"
}

// The table has only 1,000s left, and the case has `in_case` more.
fn only_thousands(in_case: Int) -> Bank {
  stock = bank.Stock { color: :yellow, value: 1000, owned: 9 + in_case, on_table: 9 }
  Bank.of([stock], 3) else panic("that's one color")
}

test "a stack is rounded up to the smallest chip in play, and no further" {
  terms = Terms { last_level: 3, stack_worth: 1050, spare: case_of([(3000, 9)]) }
  expect terms.payout(only_thousands(2)).map(paid => (outline(paid.stack), paid.rounding))
    == ("2 of 1000", 950)
  expect terms.payout(only_thousands(1)) is none
}

test "a spare color isn't used once the smallest in play doesn't divide its value" {
  terms = Terms { last_level: 3, stack_worth: 5000, spare: case_of([(500, 99), (2500, 99)]) }
  expect terms.payout(only_thousands(4)) is none
}

test "a bank pays only chips that its case has" {
  spare = case_of([(5000, 2)])
  thousands = Pile { color: :yellow, value: 1000, count: 3 }
  expect only_thousands(3).after_paying(thousands, spare)?.worth() == 12_000
  expect only_thousands(2).after_paying(thousands, spare) is none
  expect only_thousands(0).after_paying(spare[0], spare)?.worth() == 19_000
  expect only_thousands(0).after_paying(Pile { ..spare[0], count: 3 }, spare) is none
  expect only_thousands(0).after_paying(spare[0], []) is none
}
