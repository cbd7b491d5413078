// The clock moves on while the host is typing.
import test_tabs { BrowserTab, css, wait }
import ../state/speaker { Speaker }
import ./host { SilentSpeaker, clock_face, figures, game_after, shown, until_exchange }

with test_tabs, Speaker = SilentSpeaker {}

const name_field = "Late arrival's name"

// Presses each key wherever the focus is, as someone does who's looking at the keyboard.
fn type_on(tab: BrowserTab, text: Str) {
  for key in text.chars {
    tab.press(if key == ' ' { "space" } else { "{key}" })
  }
}

fn type_across(tab: BrowserTab, before: Str, after: Str) {
  type_on(tab, before)
  wait(5s)
  type_on(tab, after)
  tab.press("enter")
}

fn has_nobody_traded(tab: BrowserTab) -> Bool {
  tab.is_visible("Keep them for now") and tab.value("How many green") == ""
}

test "blinds that are being typed as an exchange begins are judged by the exchange's rules" {
  tab = game_after(until_exchange - 5s)
  tab.click("Change")
  type_across(tab, "2", "50")
  expect has_nobody_traded(tab) and tab.value("Small blind for level 7") == "250"
  expect shown(tab, ".refusal") == ["The chips can't pay that exactly. Type a multiple of 100."]
  tab.type("Small blind for level 7", "400")
  tab.press("enter")
  expect shown(tab, ".next, .next-blinds .badge") == ["Next: 400 / 800", "set by you"]
}

test "blinds that were set can be changed as an exchange begins" {
  tab = game_after(until_exchange - 5s)
  tab.click("Change")
  type_on(tab, "400")
  tab.click("Set")
  tab.click("Change")
  type_across(tab, "5", "00")
  expect has_nobody_traded(tab) and shown(tab, ".next") == ["Next: 500 / 1,000"]
}

test "a name that's being typed as entries close stays in its field, until that's left" {
  tab = game_after(20m - 5s, entries_through: 1)
  tab.click(name_field)
  type_across(tab, "Jo", "seph")
  expect tab.value(name_field) == "Joseph" and shown(tab, ".add-player + p") == ["Entries closed"]
  expect figures(tab)[0] == "8 of 8" and clock_face(tab).starts_with("Level 2 |")
  expect tab.is_visible("Pause") and tab.is_visible("Turn sound off") and shown(tab, "dialog") == []
  tab.press("tab")
  expect not tab.is_visible(name_field) and not tab.is_visible("Add a player")
}

test "once entries close, the name's field outlasts a look elsewhere, and a click away still counts" {
  set_time_limit(2m)
  tab = game_after(20m - 5s, entries_through: 1)
  for step in ["Add a player", "Hand over", name_field] { tab.click(step) }
  type_across(tab, "Jo", "seph")
  tab.fire_event(name_field, "blur")
  expect tab.is_focused(name_field)

  tab.point_at("Undo Seat 9's arrival", 20.0, 10.0)
  tab.pointer_down()
  wait(100ms)
  tab.pointer_up()
  expect tab.is_visible("Undo it") and tab.count(css(".add-player")) == 0
}

test "a name that's being typed as an exchange begins stays in its field, and adds nobody" {
  tab = game_after(until_exchange - 5s, entries_through: 6)
  tab.click(name_field)
  type_across(tab, "Seat ", "9")
  expect has_nobody_traded(tab) and tab.value(name_field) == "Seat 9" and shown(tab, "dialog") == []
  expect shown(tab, ".add-player + p")
    == ["No entry can be made until the exchange is finished or put off"]
  tab.click("How many green")
  expect tab.is_disabled(name_field) and tab.value(name_field) == "Seat 9"
}

// Levels and breaks end at these minutes: a level before a level, a level before a break, that
// break, and a level before an exchange. Entries may close then, or stay open.
const turns_of_the_clock = [(20, 1), (20, 2), (60, 3), (70, 3), (70, 4), (130, 6), (130, 7)]

test "in any field, at any turn of the clock, typing stays in the field and does nothing else" {
  set_time_limit(2m)
  (minutes, last_level) = each(turns_of_the_clock)
  tab = game_after(1m * minutes - 5s, entries_through: last_level)
  tab.click("Change")
  fields = [css(".set-blinds input"), css(".add-player input")]
  expect tab.count(css("input, textarea, select")) == fields.size
  field = each(fields)
  tab.click(field)
  type_on(tab, "1")
  wait(5s)
  saved = tab.stored(:local, "tonight")

  // These would be a count, then the press of a button, and then each of the shortcuts.
  type_on(tab, "2 psf")
  expect tab.count(field) == 1 and tab.is_focused(field) and tab.value(field) == "12 psf"
  tab.press("enter")
  expect tab.stored(:local, "tonight") == saved and tab.is_visible("Turn sound off")
}

test "an exchange takes the focus from anywhere but a field, even one that has been typed in" {
  tab = game_after(until_exchange - 5s, entries_through: 6)
  for step in each<List<Text>>([], [name_field], ["Change"]) {
    tab.click(step)
    type_on(tab, "2")
    tab.focus("Pause")
  }

  wait(5s)
  expect tab.is_focused("How many green")
}
