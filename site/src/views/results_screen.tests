import test_tabs { open_tab, wait }
import ../state/speaker { Speaker }
import ./host {
  SilentSpeaker, clock_face, come_back_after, eight_names, figures, game_after, hand_in, knock_out,
  knock_out_all_but_seat_8, offered, shown, start_game, until_exchange,
}

with test_tabs, Speaker = SilentSpeaker {}

test "the results name the winner, the order and how near the finish it was" {
  early = start_game(names: eight_names)
  knock_out(early, ["Ada", "Hal", "Bo", "Di", "Ed"])
  tab = come_back_after(early, 100m)
  knock_out(tab, ["Gus", "Flo"])
  expect shown(tab, "h1, .ending")
    == ["Cy wins", "The last hand was at 10:40 AM, 140 minutes early."]
  expect shown(tab, "li span") == ["Flo", "Gus", "Ed", "Di", "Bo", "Hal", "Ada"]
  expect shown(tab, "li b") == ["2nd", "3rd", "4th", "5th", "6th", "7th", "8th"]
  expect shown(tab, "li small")[1..3] == ["10:40 AM", "9:00 AM"]

  tab.click("Undo the last knockout")
  expect tab.is_visible("2 of 8") and tab.is_visible("10:00")
  knock_out(tab, ["Cy"])
  expect tab.is_visible("Flo wins")
  tab.click("New game")
  expect tab.is_visible("Start the clock")
}

test "a game can end on time, or late" {
  (length, ending) = each((30m, "9:30 AM, right on time"), (41m, "9:41 AM, 11 minutes late"))
  tab = come_back_after(start_game(players: 2, home_by: "09:30"), length)
  tab.click("Knock out Seat 1")
  expect shown(tab, "h1, .ending") == ["Seat 2 wins", "The last hand was at {ending}."]
}

const all_but_hal = ["Ada", "Bo", "Cy", "Di", "Ed", "Flo", "Gus"]

test "a win that's undone half an hour later brings back its level, running or paused" {
  first = game_after(95m, names: eight_names)
  is_paused = each(false, true)
  if is_paused { first.click("Pause") }
  knock_out(first, all_but_hal)
  tab = come_back_after(first, 30m)
  expect shown(tab, ".ending") == ["The last hand was at 10:35 AM, 145 minutes early."]

  tab.click("Undo the last knockout")
  expect clock_face(tab).starts_with("Level 5 | 15:00 | 150 / 300 |")
  expect tab.is_visible("Paused") == is_paused and shown(tab, ".figures dd").has("1:00 PM")
  wait(1m)
  expect shown(tab, "[role=timer]") == [if is_paused { "15:00" } else { "14:00" }]
}

test "a win that's undone brings back its break, and the next level comes in full" {
  first = game_after(63m, names: eight_names)
  knock_out(first, all_but_hal)
  second = come_back_after(first, 30m)
  second.click("Undo the last knockout")
  expect clock_face(second).starts_with("Break | 7:00 |")
  expect shown(second, ".schedule tbody tr > *")[..2] == ["10:40 AM", "4"]
  expect clock_face(come_back_after(second, 7m)).starts_with("Level 4 | 20:00 |")
}

test "a win that's undone brings back its exchange, with the swaps that were made" {
  first = game_after(until_exchange + 2m, names: eight_names)
  hand_in(first, [9])
  knock_out(first, all_but_hal)
  tab = come_back_after(first, 30m)
  tab.click("Undo the last knockout")
  expect clock_face(tab) == "Break | 8:00" and tab.is_visible("Gus hands in")
  expect tab.is_visible("Recount Ada")
}

test "the runner-up can rebuy from the results, which restarts the clock, running or paused" {
  first = come_back_after(start_game(players: 2, entries_through: 3), 5m)
  is_paused = each(false, true)
  if is_paused { first.click("Pause") }
  first.click("Knock out Seat 1")
  second = come_back_after(first, 30m)
  second.click("Rebuy for Seat 1")
  expect offered(second) == "Give 5,000 to Seat 1 | 5 yellow" and second.is_visible("Seat 2 wins")
  second.click("Hand over")
  expect clock_face(second).starts_with("Level 1 | 15:00 | 25 / 50 |")
  expect figures(second) == ["2 of 2", "7,500"] and second.is_visible("Paused") == is_paused

  tab = come_back_after(second, 5m)
  expect shown(tab, "[role=timer]") == [if is_paused { "15:00" } else { "10:00" }]
  tab.click("Knock out Seat 2")
  expect shown(tab, "h1, .rebuys") == ["Seat 1 wins", "1 rebuy"]
  expect shown(tab, "li b, li span, li .rebuys") == ["2nd", "Seat 2"]
}

test "after a win in an exchange, the runner-up can rebuy only once the exchange is put off" {
  tab = game_after(until_exchange + 2m, entries_through: 6)
  knock_out_all_but_seat_8(tab)
  expect tab.is_visible("Seat 8 wins") and tab.is_disabled("Rebuy for Seat 7")
  expect tab.is_visible("No entry can be made until the exchange is finished or put off")

  for button in ["Undo the last knockout", "Keep them for now", "Knock out Seat 7"] {
    tab.click(button)
  }

  tab.click("Rebuy for Seat 7")
  expect offered(tab) == "Give 5,000 to Seat 7 | 5 yellow"
  tab.click("Hand over")
  expect clock_face(tab).starts_with("Break | 8:00 |") and figures(tab) == ["2 of 8", "22,500"]
}

test "the results list each player once, with their rebuys" {
  tab = start_game(players: 2, entries_through: 3)
  tab.click("Add a player")
  tab.click("Hand over")
  for _ in 0..2 {
    tab.click("Knock out Seat 1")
    tab.click("Rebuy Seat 1")
    tab.click("Hand over")
  }

  knock_out(tab, ["Seat 1", "Seat 2"])
  expect shown(tab, "h1, .rebuys, li b, li span")
    == ["Seat 3 wins", "2nd", "Seat 2", "3rd", "Seat 1", "2 rebuys"]
  expect tab.is_visible("Rebuy for Seat 2") and not tab.is_visible("Rebuy for Seat 1")
}

test "the results offer no rebuy without entries, or once they've closed" {
  first = start_game(players: 2, entries_through: each(none, some(1)))
  tab = come_back_after(first, 20m)
  tab.click("Knock out Seat 1")
  expect tab.is_visible("Seat 2 wins") and not tab.screen().contains("Rebuy")
}

// An earlier version saved this when two players finished at 9:07 AM, with 3:00 left in level 2.
const finished_game: [u8] = embed "finished_game.json"

test "a finished game that an earlier version saved still opens, and its win can be undone" {
  tab = open_tab("/")
  tab.store(:local, "tonight", finished_game.utf8())
  later = come_back_after(tab, 20m)
  expect shown(later, "h1, .ending")
    == ["Seat 2 wins", "The last hand was at 9:07 AM, 23 minutes early."]
  later.click("Undo the last knockout")
  expect clock_face(later).starts_with("Level 2 | 3:00 | 50 / 100 |")
  expect shown(later, ".entries") == []
  expect later.is_visible("Change") and not later.screen().contains("set by you")
}
