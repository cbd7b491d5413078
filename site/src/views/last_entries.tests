// An exchange takes up the break after the last level for entries.
import test_tabs { open_tab, wait }
import ../state/speaker { Speaker }
import ./host {
  SilentSpeaker, advice, announced, clock_face, come_back_after, finish_exchange, game_after,
  knock_out_all_but_seat_8, offered, set_blind, until_exchange,
}

with test_tabs, Speaker = SilentSpeaker {}

const notice = "Paused for last entries"

test "an exchange that outlasts the last break for entries pauses it, so there's time to rebuy" {
  set_time_limit(2m)
  before = game_after(until_exchange - 1m, entries_through: 6)
  before.click("Knock out Seat 3")
  first = come_back_after(before, 12m)
  if each(false, true) { first.click("Keep them for now") } else { finish_exchange(first) }
  expect clock_face(first).starts_with("Break | 0:00 |") and first.is_visible(notice)

  tab = come_back_after(first, 5m)
  tab.click("Rebuy Seat 3")
  expect offered(tab) == "Give 5,000 to Seat 3 | 5 yellow"
  tab.click("Hand over")
  wait(5s)
  expect tab.is_visible("8 of 8") and tab.is_visible(notice)
  tab.click(each("Resume", "End the break"))
  expect clock_face(tab).starts_with("Level 7 | 20:00 |") and tab.is_visible("Entries closed")
  expect not tab.is_visible(notice)
}

test "an exchange that leaves under two minutes for entries pauses the break with that time" {
  set_time_limit(2m)
  (time, face, is_paused) = each(
    (5m, "Break | 5:00 |", false),
    (8m, "Break | 2:00 |", false),
    (8m + 1s, "Break | 1:59 |", true),
    (8m + 30s, "Break | 1:30 |", true),
  )

  tab = game_after(until_exchange + time, entries_through: 6)
  tab.click("Knock out Seat 3")
  finish_exchange(tab)
  expect clock_face(tab).starts_with(face) and tab.is_visible(notice) == is_paused
  at_11_20 = come_back_after(tab, 10m - time)
  expect clock_face(at_11_20).starts_with(if is_paused { face } else { "Level 7 | 20:00 |" })
}

test "a break that isn't the last for entries ends with its slow exchange" {
  set_time_limit(2m)
  tab = game_after(until_exchange + 11m, entries_through: each(some(3), some(7), none))
  tab.click("Knock out Seat 3")
  finish_exchange(tab)
  expect clock_face(tab).starts_with("Level 7 | 20:00 |") and tab.is_visible("Pause")
}

test "Paused for last entries shows if the break was paused already, but not at a later pause" {
  tab = game_after(until_exchange + 9m, entries_through: 6)
  tab.click("Knock out Seat 3")
  tab.click("Pause")
  expect not tab.is_visible(notice)
  tab.click("Keep them for now")
  expect clock_face(tab).starts_with("Break | 1:00 |") and tab.is_visible(notice)
  tab.click("Resume")
  wait(5s)
  tab.click("Pause")
  expect clock_face(tab).starts_with("Break | 0:55 |") and not tab.is_visible(notice)
}

test "a break that's paused for last entries stays so through a win and the runner-up's rebuy" {
  first = game_after(until_exchange + 11m, entries_through: 6)
  first.click("Keep them for now")
  knock_out_all_but_seat_8(first)
  tab = come_back_after(first, 10m)
  for button in ["Rebuy for Seat 7", "Hand over"] { tab.click(button) }
  expect clock_face(tab).starts_with("Break | 0:00 |") and tab.is_visible(notice)
  tab.press("p")
  expect clock_face(tab).starts_with("Level 7 | 20:00 | 200 / 400 |")
  expect tab.is_visible("Entries closed")
}

test "blinds can be set in a break that's paused for last entries, and begin on Resume" {
  tab = game_after(until_exchange + 11m, entries_through: 6)
  tab.click("Keep them for now")
  set_blind(tab, "250")
  expect clock_face(tab) == "Break | 0:00 | 250 / 500" and announced(tab) == "set by you"
  expect tab.is_visible(notice)
  tab.click("Resume")
  expect clock_face(tab).starts_with("Level 7 | 20:00 | 250 / 500 |")
}

test "a break that's paused for last entries refuses blinds that need the chips it has retired" {
  tab = game_after(until_exchange + 11m, entries_through: 6)
  finish_exchange(tab)
  set_blind(tab, "250")
  expect advice(tab) == "The chips can't pay that exactly. Type a multiple of 100."
  expect clock_face(tab) == "Break | 0:00 | 300 / 600" and tab.is_visible(notice)
}

test "a rehearsal skips from a break that's paused at 0:00 to the start of the next level" {
  first = open_tab("/")
  first.type("Rebuys and late arrivals", "Through level 6")
  first.click("Rehearse it first")
  for _ in 0..7 { first.click("Skip ahead") }
  tab = come_back_after(first, 11m)
  for button in ["Keep them for now", "Skip ahead"] { tab.click(button) }
  expect clock_face(tab).starts_with("Level 7 | 20:00 |")
}
