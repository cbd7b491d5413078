// A press in a tab that shows a paused clock, when the saved one has been resumed and has run out.
import test_tabs { BrowserTab, wait }
import ../views/host {
  SilentSpeaker, advice, clock_face, figures, game_after, offered, set_blind, shown, unheard_by,
  until_exchange,
}
import ./speaker { Speaker }

with test_tabs, Speaker = SilentSpeaker {}

fn paused_with_five_seconds_of(time: Duration, entries_through: Int? = none) -> BrowserTab {
  tab = game_after(time - 5s, entries_through: entries_through)
  tab.click("Pause")
  tab
}

// Afterward, the saved level or break ran out five seconds ago, and no tab has moved it on.
fn fall_behind(tab: BrowserTab) {
  unheard_by(tab, elsewhere => elsewhere.click("Resume"))
  wait(10s)
  expect tab.is_visible("0:05")
}

test "a tab that has fallen behind ends the break that it shows, and the level runs in full" {
  tab = paused_with_five_seconds_of(70m)
  fall_behind(tab)
  tab.click("End the break")
  expect clock_face(tab).starts_with("Level 4 | 20:00 | 100 / 200 |")
}

test "a tab that has fallen behind counts a win in the level that it shows" {
  tab = paused_with_five_seconds_of(20m, entries_through: 1)
  for seat in 1..=6 { tab.click("Knock out Seat {seat}") }
  fall_behind(tab)
  tab.click("Knock out Seat 7")
  expect tab.is_visible("Seat 8 wins") and tab.is_visible("Rebuy for Seat 7")
}

test "a tab that has fallen behind can't make an entry once they should have closed" {
  tab = paused_with_five_seconds_of(20m, entries_through: 1)
  tab.click("Add a player")
  fall_behind(tab)
  tab.click("Hand over")
  expect offered(tab).ends_with("Entries closed") and figures(tab)[0] == "8 of 8"
}

test "a tab that has fallen behind can't undo an entry once an exchange should have begun" {
  tab = paused_with_five_seconds_of(until_exchange, entries_through: 6)
  for button in ["Add a player", "Hand over", "Undo Seat 9's arrival"] { tab.click(button) }
  fall_behind(tab)
  tab.click("Undo it")
  expect shown(tab, "dialog p") == ["It's too late to undo this. Seat 9 keeps the 5 yellow."]
}

test "a tab that has fallen behind can't set or clear blinds that should have begun" {
  tab = paused_with_five_seconds_of(20m)
  set_blind(tab, "100")
  fall_behind(tab)
  if each(false, true) {
    set_blind(tab, "200")
    expect advice(tab) == "It's too late to set the blinds for level 2."
  } else {
    tab.click("Let the clock choose")
  }

  expect clock_face(tab).starts_with("Level 2 | 19:55 | 100 / 200 |")
}
