import test_tabs { BrowserTab, css, open_tab }
import ../state/speaker { Speaker }
import ./host {
  SilentSpeaker, clock_face, come_back_after, eight_names, game_after, hand_in, shown,
  until_exchange,
}

with test_tabs, Speaker = SilentSpeaker {}

test "a swap and its rounding are shown before it's made, and are then kept in the ledger" {
  tab = game_after(until_exchange, names: eight_names)
  expect tab.is_visible("Retire the green 25s") and tab.is_visible("Ada hands in")
  tab.type("How many green", "9")
  expect shown(tab, ".sum") == ["225 becomes 300, rounded up by 75"]
  expect tab.count(css(".receives .layer")) == 3
  tab.click("Hand over 3 black")
  expect tab.is_visible("Bo hands in") and tab.is_focused("How many green")

  tab.type("How many green", "4")
  expect shown(tab, ".sum") == ["100 becomes 100, with no rounding"]
  tab.press("enter")
  tab.reload()
  expect shown(tab, ".ledger tbody tr > *").join(", ")
    == "Ada, 9 green, 3 black, +75, Recount, Bo, 4 green, 1 black, none, Recount"
  expect shown(tab, ".totals")
    == ["The case has 82 black left. Rounding has added 75 to the table."]
}

test "a finished exchange retires the color, and adds its rounding to the stacks" {
  tab = game_after(until_exchange)
  hand_in(tab, [9, 1, 13, 0, 17, 8, 10, 6])
  expect tab.is_visible("Everyone has traded, and every small chip is back in the case.")
  expect shown(tab, ".totals")
    == ["The case has 66 black left. Rounding has added 400 to the table."]
  tab.click("Finish the exchange")
  expect shown(tab, ".in-play .sr-only") == ["black 100", "purple 500"] and tab.is_visible("5,050")
  expect clock_face(tab) == "Break | 10:00 | 300 / 600"
}

test "Enter does nothing until there's a count, so pressing it twice skips nobody" {
  set_time_limit(2m)
  tab = game_after(until_exchange, names: eight_names)
  hand_in(tab, [9])
  tab.type("How many green", each("", "-1", "2.5", "lots"))
  tab.press("enter")
  expect tab.is_visible("Bo hands in") and tab.is_disabled("Next player")
}

test "a count that's more than the table has is refused, and an earlier slip can be recounted" {
  tab = game_after(until_exchange, names: eight_names)
  hand_in(tab, [60, 5])
  expect tab.has_text(css(".miscount"), "left on the table: 4 green.")
    and tab.is_visible("Bo hands in")
  tab.click("Recount Ada")
  expect tab.is_visible("Ada got 15 black. Put things back as they were, and count again.")
  tab.click("Undo it")
  expect tab.is_visible("Ada hands in")
  hand_in(tab, [6, 5])
  expect shown(tab, ".totals")
    == ["The case has 82 black left. Rounding has added 125 to the table."]
}

test "a Recount that's canceled leaves the swap, and the next player's turn" {
  tab = game_after(until_exchange)
  hand_in(tab, [9])
  for button in ["Recount Seat 1", "Cancel"] { tab.click(button) }
  expect tab.is_visible("Recount Seat 1") and tab.is_visible("Seat 2 hands in")
  expect shown(tab, ".totals")
    == ["The case has 83 black left. Rounding has added 75 to the table."]
}

test "players can go out of turn, those who are out have none, and missing chips are pointed out" {
  tab = game_after(until_exchange, names: eight_names)
  tab.type("How many green", "7")
  tab.click("Cy")
  expect tab.is_visible("Cy hands in") and tab.value("How many green") == ""
  hand_in(tab, [30])
  for name in ["Ada", "Di", "Ed", "Flo", "Gus"] { tab.click("Knock out {name}") }
  expect shown(tab, ".queue button") == ["Bo", "Hal"]
  hand_in(tab, [30, 1])
  expect tab.has_text(css(".missing"), "Still missing: 3 green.")
  tab.click("Bring back Di")
  expect tab.is_visible("Di hands in") and not tab.is_visible("Finish the exchange")
}

test "the next level waits for a slow exchange, and then runs in full" {
  first = game_after(until_exchange)
  hand_in(first, [8])
  tab = come_back_after(first, 15m)
  expect clock_face(tab) == "Break | 0:00" and not tab.is_visible("Keep them for now")
  hand_in(tab, [8; 7])
  tab.click("Finish the exchange")
  expect clock_face(tab).starts_with("Level 7 | 20:00 | 300 / 600")
}

test "chips that were kept are retired at the next break, along with the next color" {
  first = game_after(until_exchange, names: eight_names)
  first.click("Keep them for now")
  expect shown(first, ".in-play .sr-only").has("green 25")
  tab = come_back_after(first, 70m)
  expect tab.is_visible("Retire the green 25s and black 100s")
  hand_in(tab, [3])
  tab.type("How many black", "11")
  expect shown(tab, "h3, .sum") == ["Ada hands in", "1,175 becomes 1,500, rounded up by 325"]
}

test "two tabs share one exchange, and a late undo in one can't reopen it" {
  first = game_after(until_exchange, names: eight_names)
  second = open_tab("/")
  second.type("How many green", "40")
  hand_in(first, [9])
  second.press("enter")
  expect second.is_visible("Bo hands in") and second.value("How many green") == ""
  hand_in(second, [1])
  expect shown(first, ".totals")
    == ["The case has 82 black left. Rounding has added 150 to the table."]

  second.click("Recount Ada")
  hand_in(first, [13, 0, 17, 8, 10, 6])
  first.click("Finish the exchange")
  second.click("Undo it")
  for tab in [first, second] {
    expect clock_face(tab) == "Break | 10:00 | 300 / 600" and tab.is_visible("5,050")
  }
}

test "a Recount that was left unanswered in one tab can't undo a later swap" {
  first = game_after(until_exchange, names: eight_names)
  hand_in(first, [9])
  second = open_tab("/")
  for tab in [first, second] { tab.click("Recount Ada") }
  first.click("Undo it")
  hand_in(first, [20])
  second.click("Undo it")
  expect shown(first, ".totals")
    == ["The case has 81 black left. Rounding has added 0 to the table."]
}

// Expects the rounding below the count and above the button, and returns the height of all three.
fn height_of_turn(tab: BrowserTab) -> F64 {
  count = tab.bounding_box(css(".count"))
  rounding = tab.bounding_box(css(".sum"))
  button = tab.bounding_box(css(".turn button"))
  expect count.y + count.height <= rounding.y and rounding.y + rounding.height <= button.y
  button.y + button.height - count.y
}

test "on a phone, the rounding comes between the count and the button, within 400 pixels" {
  tab = game_after(until_exchange)
  tab.resize(390, 800)
  tab.type("How many green", "9")
  expect shown(tab, ".sum") == ["225 becomes 300, rounded up by 75"]
  expect tab.is_visible("Hand over 3 black") and height_of_turn(tab) <= 400.0
}

// Thirty players with a huge case, whose swaps can have the tallest piles and the longest figures.
fn reach_large_exchange(scale: Int) -> BrowserTab {
  tab = open_tab("/")
  tab.type("Players", "30")
  for (color, value) in [
    ("green", 25), ("black", 100), ("purple", 500), ("yellow", 1000), ("orange", 5000),
  ] {
    tab.type("Value of {color}", "{value * scale}")
    tab.type("Count of {color}", "9999")
  }

  tab.click("Rehearse it first")
  while not tab.is_visible("How many green") { tab.click("Skip ahead") }
  tab
}

test "on a phone, a swap of any size has its rounding in sight above its button" {
  set_time_limit(3m)
  tab = reach_large_exchange(each(1, 199))
  for width in [360, 390, 430] {
    tab.resize(width, 800)
    for count in [0, 1, 4, 39, 41, 81, 121, 161, 201, 239] {
      tab.type("How many green", "{count}")
      expect height_of_turn(tab) <= 400.0 and not tab.overflows_horizontally(css("html"))
    }
  }
}

test "at any width, the rounding is above the button or beside it" {
  tab = game_after(until_exchange, names: eight_names)
  tab.type("How many green", "9")
  for width in 320..=1280 by 40 {
    tab.resize(width, 800)
    (quote, button) = (tab.bounding_box(css(".receives")), tab.bounding_box(css(".turn button")))
    expect quote.y < button.y and not quote.overlaps(button)
  }
}

// The version before entries saved this at 11:12 AM, with Bo out and Ada's swap made.
const game_in_exchange: [u8] = embed "game_in_exchange.json"

test "an exchange that an earlier version saved goes on, in a game without entries" {
  first = open_tab("/")
  first.store(:local, "tonight", game_in_exchange.utf8())
  tab = come_back_after(first, until_exchange + 3m)
  expect clock_face(tab) == "Break | 7:00" and tab.is_visible("Recount Ada")
  hand_in(tab, [10, 9, 9, 9, 9, 9])
  tab.click("Finish the exchange")
  expect tab.is_visible("7 of 8") and shown(tab, ".entries") == []
}
