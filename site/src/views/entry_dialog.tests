import json
import test_tabs { BrowserTab, css, open_blank_tab, open_tab, wait }
import ../rules/chips { Color }
import ../rules/form { Form, Row }
import ../state/speaker { Speaker }
import ./host {
  SilentSpeaker, clock_face, come_back_after, figures, game_after, hand_in, offered, shown,
  start_game, unheard_by, until_exchange,
}

with test_tabs, Speaker = SilentSpeaker {}

fn in_play(tab: BrowserTab) -> List<Text> { shown(tab, ".in-play .sr-only") }

test "a rebuy is shown first, and counts once it's handed over" {
  set_time_limit(2m)
  tab = game_after(25m, entries_through: 3)
  expect tab.is_visible("Entries open through level 3")
  tab.click("Knock out Seat 3")
  tab.click("Rebuy Seat 3")
  expect offered(tab) == "Give 5,000 to Seat 3 | 5 yellow" and figures(tab) == ["7 of 8", "5,714"]

  tab.double_click("Hand over")
  if each(false, true) { tab.reload() }
  expect offered(tab) == "" and figures(tab) == ["8 of 8", "5,625"]
  expect in_play(tab) == ["green 25", "black 100", "purple 500", "yellow 1000"]
  expect shown(tab, ".who:has(.rebuys) > *") == ["Seat 3", "1 rebuy"]
  expect clock_face(tab).starts_with("Level 2 | 15:00 | 50 / 100 |")

  undo(tab, "Seat 3's rebuy")
  expect shown(tab, ".out .name, .place, .rebuys") == ["Seat 3", "8th"]
  expect figures(tab) == ["7 of 8", "5,714"] and not in_play(tab).has("yellow 1000")
  expect clock_face(tab).starts_with("Level 2 | 15:00 | 50 / 100 |") and shown(tab, ".undo") == []
}

fn undo(tab: BrowserTab, entry: Str) {
  tab.click("Undo {entry}")
  tab.click("Undo it")
}

fn add_player(tab: BrowserTab) {
  tab.click("Add a player")
  tab.click("Hand over")
}

test "late arrivals steepen the schedule, and undoing them all puts everything back" {
  tab = game_after(25m, entries_through: 3)
  before = tab.screen()
  expect shown(tab, ".schedule tbody tr > *").last() == "1,000 / 2,000"
  for seat in 9..=12 {
    tab.click("Add a player")
    expect offered(tab) == "Give 5,000 to Seat {seat} | 5 yellow"
    tab.click("Hand over")
  }

  expect figures(tab) == ["12 of 12", "5,000"]
  expect shown(tab, ".schedule tbody tr > *").last() == "1,500 / 3,000"
  for seat in reverse 9..=12 { undo(tab, "Seat {seat}'s arrival") }
  expect tab.screen() == before
}

test "an undo says which chips to take back, and takes back only the entry that it named" {
  first = start_game(entries_through: 3)
  second = open_tab("/")
  for _ in 0..2 { add_player(first) }
  for tab in [first, second] { tab.click("Undo Seat 10's arrival") }
  expect first.is_visible("Seat 10 got 5 yellow. Put those back in the case.")
  first.click("Undo it")
  expect second.is_visible("This has already been undone.") and second.is_disabled("Undo it")
  expect figures(first) == ["9 of 9", "5,000"]
}

test "undoing the runner-up's rebuy brings back the results, which still cost no playing time" {
  first = come_back_after(start_game(players: 2, entries_through: 3), 5m)
  first.click("Knock out Seat 1")
  second = come_back_after(first, 30m)
  second.click("Rebuy for Seat 1")
  second.click("Hand over")
  third = come_back_after(second, 2m)
  undo(third, "Seat 1's rebuy")
  expect shown(third, "h1, .rebuys, li small") == ["Seat 2 wins", "9:05 AM"]
  tab = come_back_after(third, 30m)
  tab.click("Undo the last knockout")
  expect clock_face(tab).starts_with("Level 1 | 13:00 |") and figures(tab) == ["2 of 2", "5,000"]
}

test "a game without entries says nothing of them" {
  tab = start_game()
  tab.click("Knock out Seat 3")
  for word in ["Rebuy", "Add a player", "Entries"] { expect not tab.screen().contains(word) }
}

test "neither Cancel, a reload nor Bring back gives any chips" {
  tab = start_game(entries_through: 3)
  tab.click("Knock out Seat 3")
  tab.click("Rebuy Seat 3")
  if each(false, true) { tab.reload() } else { tab.click("Cancel") }
  expect offered(tab) == "" and figures(tab) == ["7 of 8", "5,714"]
  tab.click("Bring back Seat 3")
  expect figures(tab) == ["8 of 8", "5,000"] and shown(tab, ".rebuys") == []
}

test "a late arrival takes the next seat, counts in the places and has a turn in an exchange" {
  first = game_after(25m, entries_through: 3)
  first.click("Knock out Seat 3")
  first.type("Late arrival's name", " Seat 2 ")
  expect shown(first, ".refusal") == []
  first.click("Add a player")
  expect shown(first, ".refusal")
    == ["That name is taken. Add an initial to tell the players apart."]
  expect offered(first) == ""

  first.type("Late arrival's name", " ")
  first.click("Add a player")
  expect offered(first) == "Give 5,000 to Seat 9 | 5 yellow"
  first.click("Hand over")
  expect figures(first) == ["8 of 9", "5,625"] and shown(first, ".place") == ["9th"]
  expect first.is_visible("Undo Seat 9's arrival")

  tab = come_back_after(first, until_exchange - 25m)
  expect tab.is_visible("Retire the green 25s") and shown(tab, ".undo") == []
  hand_in(tab, [8; 7])
  expect tab.is_visible("Seat 9 hands in") and not tab.is_visible("Finish the exchange")
  hand_in(tab, [8])
  expect tab.is_visible("Finish the exchange")
}

test "a name that's taken is refused whatever its capitals, until it's edited" {
  tab = start_game(names: "Ada, Bo", entries_through: 3)
  tab.type("Late arrival's name", "ADA")
  tab.press("enter")
  expect shown(tab, ".refusal") == ["That name is taken. Add an initial to tell the players apart."]
  tab.type("Late arrival's name", "Ada B")
  expect shown(tab, ".refusal") == [] and offered(tab) == ""
  tab.press("enter")
  expect offered(tab) == "Give 5,000 to Ada B | 5 yellow"
}

test "typing a name sets off no shortcut, and Enter shows the stack but doesn't hand it over" {
  tab = start_game(entries_through: 3)
  tab.press_in("Late arrival's name", "p")
  tab.type("Late arrival's name", "Pip")
  for _ in 0..2 { tab.press("enter") }
  expect offered(tab) == "Give 5,000 to Pip | 5 yellow" and not tab.is_visible("Paused")
  tab.click("Hand over")
  expect tab.is_visible("Knock out Pip") and tab.value("Late arrival's name") == ""
}

test "nobody can be added to a game of 30, but a player who's out can rebuy" {
  tab = start_game(players: 30, entries_through: 3)
  expect tab.is_disabled("Add a player") and tab.is_visible("All 30 seats are taken")
  tab.click("Knock out Seat 30")
  tab.click("Rebuy Seat 30")
  tab.click("Hand over")
  expect figures(tab)[0] == "30 of 30"
}

test "a stack that's still on show when the next level begins can't be handed over" {
  first = game_after(65m, entries_through: 3)
  for seat in [1, 2] { first.click("Knock out Seat {seat}") }
  first.click("Rebuy Seat 1")
  first.click("Hand over")
  tab = come_back_after(first, 4m + 55s)
  tab.click("Rebuy Seat 2")
  expect not tab.is_disabled("Hand over")
  wait(5s)
  expect offered(tab) == "Give 5,000 to Seat 2 | 5 yellow | Entries closed"
  expect tab.is_disabled("Hand over")
  tab.click("Cancel")
  expect shown(tab, ".entries") == ["Entries closed"] and figures(tab) == ["7 of 8", "6,428"]
  expect not tab.is_visible("Rebuy Seat 2") and not tab.is_visible("Add a player")

  undo(tab, "Seat 1's rebuy")
  expect shown(tab, ".out .name, .place") == ["Seat 1", "8th", "Seat 2", "7th"]
  tab.click("Bring back Seat 2")
  expect figures(tab) == ["7 of 8", "5,714"]
}

test "ending the break after the last level for entries closes them" {
  tab = game_after(65m, entries_through: 3)
  expect tab.is_visible("Entries open through level 3")
  tab.click("End the break")
  expect tab.is_visible("Entries closed")
}

test "the host is warned of a stack that leaves no exchange, and told when the case runs out" {
  tab = come_back_after(start_game(preset: "200 set", entries_through: 3), 25m)
  for seat in 1..=3 { tab.click("Knock out Seat {seat}") }
  tab.click("Rebuy Seat 1")
  expect offered(tab) == "Give 150 to Seat 1 | 6 blue"
  tab.click("Hand over")
  expect tab.has_text(css(".schedule"), "Retire")

  tab.click("Rebuy Seat 2")
  expect offered(tab)
    == "Give 150 to Seat 2 | 10 red | 4 blue | That leaves too few chips in the case for an exchange, so the white 1s will stay in play all evening."
  tab.click("Hand over")
  expect not tab.has_text(css(".schedule"), "Retire")

  tab.click("Rebuy Seat 3")
  expect tab.is_visible("The case can't pay for another stack") and offered(tab) == ""
  expect shown(tab, ".out .name") == ["Seat 3"] and figures(tab) == ["7 of 8", "214"]
  tab.click("Add a player")
  expect shown(tab, ".refusal") == ["The case can't pay for another stack"] and offered(tab) == ""
}

test "no entry is made during an exchange, and after it a stack is rounded up" {
  first = come_back_after(start_game(preset: "300 set", players: 16, entries_through: 7), 25m)
  first.click("Add a player")
  expect offered(first) == "Give 1,195 to Seat 17 | 4 white | 3 red | 1 green | 2 black"
  first.click("Cancel")

  tab = come_back_after(first, until_exchange - 25m)
  expect tab.is_visible("Retire the white 5s") and tab.is_disabled("Add a player")
  expect tab.is_visible("No entry can be made until the exchange is finished or put off")
  tab.click("Knock out Seat 1")
  expect tab.is_disabled("Rebuy Seat 1")
  tab.click("Bring back Seat 1")
  hand_in(tab, [4; 16], color: "white")
  tab.click("Finish the exchange")
  tab.click("Add a player")
  expect offered(tab)
    == "Give 1,200 to Seat 17 | 2 green | 2 black | 1,195 becomes 1,200, rounded up by 5"
}

test "three chips are too few for a stack" {
  tab = start_game(home_by: "11:00", entries_through: 3)
  tab.click("Knock out Seat 1")
  tab.click("Rebuy Seat 1")
  expect offered(tab) == "Give 3,000 to Seat 1 | 2 purple | 2 yellow"
}

test "one large chip is a stack only once the smaller ones have gone" {
  tab = start_game(preset: "300 set", players: 10, home_by: "11:00", entries_through: 3)

  // The first stack of reds takes the ones that would have bought the whites.
  warned = "20 red | That leaves too few chips in the case for an exchange, so the white 5s will stay in play all evening."
  for i, chips in ["5 green", "5 green", "5 green", "5 green", warned, "20 red", "1 black"] {
    tab.click("Add a player")
    expect offered(tab) == "Give 500 to Seat {11 + i} | {chips}"
    tab.click("Hand over")
  }
}

test "an entry can be made in a paused rehearsal, and leaves its clock alone" {
  tab = open_tab("/")
  tab.type("Rebuys and late arrivals", "Through level 2")
  tab.click("Rehearse it first")
  tab.click("Skip ahead")
  wait(5s)
  is_paused = each(false, true)
  if is_paused { tab.click("Pause") }
  tab.click("Add a player")
  wait(5s)
  tab.click("Hand over")
  expect clock_face(tab)
    .starts_with("Level 2 | {if is_paused { "19:55" } else { "19:50" }} | 50 / 100")
  expect figures(tab) == ["9 of 9", "5,000"] and tab.is_visible("Paused") == is_paused
  tab.click("Skip ahead")
  expect tab.is_visible("Entries closed")
}

test "two tabs that show the same rebuy give it once, even if one hasn't heard of the other" {
  tab = start_game(entries_through: 3)
  tab.click("Knock out Seat 3")
  tab.click("Rebuy Seat 3")
  unheard_by(tab, elsewhere => {
    for button in ["Rebuy Seat 3", "Hand over"] { elsewhere.click(button) }
  })

  tab.click("Hand over")
  expect offered(tab) == "Give 5,000 to Seat 3 | 5 yellow | That player isn't out any more"
  expect figures(tab) == ["8 of 8", "5,625"]
}

test "the chips on show don't change when another tab takes them, and can't be handed over" {
  first = start_game(preset: "200 set", entries_through: 3)
  second = open_tab("/")
  first.click("Knock out Seat 1")
  first.click("Rebuy Seat 1")
  second.click("Add a player")
  second.click("Hand over")
  expect offered(first)
    == "Give 150 to Seat 1 | 6 blue | The game has changed since these chips were shown. Cancel, and ask again."
  expect first.is_disabled("Hand over")
}

test "a stack that was left on show can't be handed over in the next game" {
  first = start_game(entries_through: 3)
  second = open_tab("/")
  first.click("Add a player")
  second.click("End game")
  second.click("End it")
  wait(5s)
  if each(false, true) { second.click("Start the clock") }
  expect offered(first).ends_with("That game is over") and first.is_disabled("Hand over")
}

test "at any width, no row moves on a knockout, and no button comes where Knock out was" {
  set_time_limit(2m)
  start_game(entries_through: 3).close()
  tab = open_blank_tab()
  if each(false, true) { tab.add_touch_screen() }
  tab.visit("/")
  for seat, width in [360, 810, 1280] {
    tab.resize(width, 2400)
    name = "Seat {seat + 1}"
    (button, list) = (tab.bounding_box("Knock out {name}"), tab.bounding_box(css(".seats")))
    tab.click("Knock out {name}")
    expect tab.bounding_box(css(".seats")).height == list.height
    for box in [tab.bounding_box("Bring back {name}"), tab.bounding_box("Rebuy {name}")] {
      expect box.x + box.width <= button.x
    }
  }
}

test "the largest case seats 28 late arrivals, who can all be undone after a reload" {
  set_time_limit(3m)
  tab = open_tab("/")
  rows = List.filled_by(8, i => Row { color: Color.all[i], value: "{i + 1}", count: "9999" })
  tab.store(:local, "setup", json.encode(Form { rows, players: "2", entries_through: 12 }))
  tab.type("Home by", "21:00")
  expect tab.is_visible("Enough left for at least 30 more stacks")
  tab.click("Start the clock")
  before = tab.screen()
  for _ in 0..28 { add_player(tab) }
  tab.reload()
  expect figures(tab)[0] == "30 of 30" and (tab.stored(:local, "tonight") else "").size < 50_000
  for seat in reverse 3..=30 { undo(tab, "Seat {seat}'s arrival") }
  expect tab.screen() == before
}
