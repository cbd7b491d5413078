import test_tabs { BrowserTab, css, open_blank_tab, open_tab, wait }
import ../state/speaker { Speaker }
import ./host {
  SilentSpeaker, advice, announced, clock_face, come_back_after, finish_exchange, game_after,
  knock_out_all_but_seat_8, schedule, set_blind, shown, type_blind, unheard_by, until_exchange,
}

with test_tabs, Speaker = SilentSpeaker {}

test "blinds that are set are announced, scheduled and played, and then the clock chooses again" {
  tab = game_after(5m)
  expect announced(tab) == "Next: 50 / 100" and not tab.is_visible("Let the clock choose")
  tab.click("Change")
  expect tab.is_focused("Small blind for level 2")
  type_blind(tab, "100")
  expect shown(tab, ".typed-blinds") == ["100 / 200"] and schedule(tab)[1] == "9:20 AM, 2, 50 / 100"
  tab.click("Set")
  expect announced(tab) == "Next: 100 / 200, set by you"
  expect tab.is_focused("Change") and not tab.is_visible("Set")
  expect schedule(tab)[..3]
    == ["Now, 1, 25 / 50", "9:20 AM, 2, 100 / 200 set by you", "9:40 AM, 3, 150 / 300"]

  // The plot is 300 high for a big blind of 2,000.
  expect tab.attribute(css(".bar:nth-of-type(2)"), "height")?.to_float() == 30.0

  later = come_back_after(tab, 15m - 5s)
  wait(5s)
  expect clock_face(later) == "Level 2 | 20:00 | 100 / 200 | Next: 150 / 300"
  expect not later.screen().contains("set by you")
}

test "the table can have one more level at the same blinds" {
  tab = game_after(25m)
  set_blind(tab, "50")
  later = come_back_after(tab, 15m)
  expect clock_face(later).starts_with("Level 3 | 20:00 | 50 / 100 |")
  expect schedule(later)[2] == "10:10 AM, 4, 75 / 150"
}

test "knockouts, a moved finish and a pause steer the later levels, and leave the set one alone" {
  first = game_after(5m)
  set_blind(first, "100")
  for seat in 1..=4 { first.click("Knock out Seat {seat}") }
  for _ in 0..2 { first.click("15 min later") }
  expect schedule(first)[1] == "9:20 AM, 2, 100 / 200 set by you"
  expect schedule(first).last() == "1:10 PM, 12, 400 / 800"

  pausing = come_back_after(first, 5m)
  pausing.click("Pause")
  resuming = come_back_after(pausing, 5m)
  resuming.click("Resume")
  expect schedule(resuming)[1] == "9:25 AM, 2, 100 / 200 set by you"
  expect clock_face(come_back_after(resuming, 10m)).starts_with("Level 2 | 20:00 | 100 / 200 |")
}

test "the blinds can be changed again, or left to the clock, paused or not" {
  tab = game_after(5m)
  if each(false, true) { tab.click("Pause") }
  (plan, saved) = (schedule(tab), tab.stored(:local, "tonight"))
  set_blind(tab, "100")
  set_blind(tab, "125")
  expect announced(tab) == "Next: 125 / 250, set by you"
  tab.click("Let the clock choose")
  expect announced(tab) == "Next: 50 / 100" and schedule(tab) == plan
  expect tab.stored(:local, "tonight") == saved and tab.is_focused("Change")
}

test "the blinds after a break can be set before it and in it, and ending it starts them" {
  first = game_after(45m)
  expect announced(first) == "Next: a break, then 100 / 200"
  set_blind(first, "125")
  expect announced(first) == "Next: a break, then 125 / 250, set by you"
  tab = come_back_after(first, 20m)
  expect clock_face(tab) == "Break | 5:00 | 125 / 250" and announced(tab) == "set by you"
  set_blind(tab, "200")
  tab.click("End the break")
  expect clock_face(tab).starts_with("Level 4 | 20:00 | 200 / 400 |")
}

test "an amount that can't be set is refused with what to type instead, and Cancel changes nothing" {
  tab = game_after(5m)
  tab.click("Change")
  (not_whole, too_large) = (
    "Type a whole number, such as 50.",
    "That's too large for the clock to count. Type a smaller amount.",
  )

  for (typed, line) in [
    ("", not_whole),
    ("abc", not_whole),
    ("62.5", not_whole),
    ("62,5", not_whole),
    ("0", "Blinds never fall. Type 25 or more."),
    ("-50", "Blinds never fall. Type 25 or more."),
    ("60", "The chips can't pay that exactly. Type a multiple of 25."),
    ("5,000,000,000,000,000,000", too_large),
    ("100000000000000000000", too_large),
  ] {
    type_blind(tab, typed)
    expect advice(tab) == ""
    tab.click("Set")
    expect advice(tab) == line
  }

  type_blind(tab, "100")
  if each(false, true) { tab.click("Cancel") } else { tab.press("escape") }
  expect announced(tab) == "Next: 50 / 100" and not tab.is_visible("Set")
  set_blind(tab, "1,000")
  tab.click("Set anyway")
  expect announced(tab) == "Next: 1,000 / 2,000, set by you"
}

fn jump(from: Str, to: Str) -> Text {
  "That's a jump from {from} to {to}. Blinds can't be lowered once they begin."
}

test "a tenfold jump is questioned, and only Set anyway sets it" {
  tab = game_after(5m)
  tab.click("Change")
  type_blind(tab, "250")
  for _ in 0..3 {
    tab.press("enter")
    expect announced(tab) == "Next: 50 / 100" and advice(tab) == jump("25 / 50", "250 / 500")
  }

  tab.click("Set anyway")
  expect announced(tab) == "Next: 250 / 500, set by you" and tab.is_focused("Change")
}

test "a jump is measured from the last level that began, and a refusal comes first" {
  (time, typed, line) = each(
    (5m, "225", ""),
    (5m, "260", "The chips can't pay that exactly. Type a multiple of 25."),
    (25m, "475", ""),
    (25m, "500", jump("50 / 100", "500 / 1,000")),
    (65m, "750", jump("75 / 150", "750 / 1,500")),
    (until_exchange, "1900", ""),
    (until_exchange, "2000", jump("200 / 400", "2,000 / 4,000")),
  )

  tab = game_after(time)
  set_blind(tab, typed)
  expect advice(tab) == line and tab.is_visible("Set anyway") == line.starts_with("That's a jump")
  expect announced(tab).ends_with("set by you") == line.is_empty()
}

test "blinds that were set, but haven't begun, are no step toward a jump" {
  tab = game_after(5m)
  for amount in ["225", "2000"] { set_blind(tab, amount) }
  expect advice(tab) == jump("25 / 50", "2,000 / 4,000")
  expect announced(tab) == "Next: 225 / 450, set by you"
}

test "editing the amount withdraws the question about a jump, even if it's then put back" {
  tab = game_after(5m)
  set_blind(tab, "50000")
  expect advice(tab) == jump("25 / 50", "50,000 / 100,000")
  for amount in ["5000", "50000", "50"] {
    type_blind(tab, amount)
    expect advice(tab) == "" and not tab.is_visible("Set anyway")
  }

  tab.click("Set")
  expect announced(tab) == "Next: 50 / 100, set by you"
}

test "a jump can't be confirmed once its level has begun" {
  tab = game_after(19m + 55s)
  set_blind(tab, "50000")
  wait(6s)
  expect advice(tab) == "It's too late to set the blinds for level 2."
  expect not tab.is_visible("Set anyway") and tab.is_disabled("Set")
  expect clock_face(tab) == "Level 2 | 19:59 | 50 / 100 | Next: 75 / 150"
}

test "a jump can't be confirmed in a tab that hasn't heard that its level has begun" {
  tab = game_after(65m)
  set_blind(tab, "50000")
  unheard_by(tab, elsewhere => elsewhere.click("End the break"))
  tab.click("Set anyway")
  expect advice(tab) == "It's too late to set the blinds for level 4."
  expect announced(tab) == "Next: 150 / 300"
}

test "the question about a jump gives way to a refusal if an exchange begins that couldn't pay it" {
  tab = game_after(until_exchange - 5s)
  set_blind(tab, "2050")
  expect tab.is_visible("Set anyway")
  wait(5s)
  expect advice(tab) == "The chips can't pay that exactly. Type a multiple of 100."
  expect not tab.is_visible("Set anyway")
}

test "at any width, a double click on Set doesn't confirm a jump, and nor could a slow one" {
  set_time_limit(2m)
  tab = game_after(5m)
  tab.click("Change")
  for width in [360, 810, 1280, 1920] {
    tab.resize(width, 1000)
    type_blind(tab, "50000")
    wait(1s)
    pressed = tab.bounding_box("Set")
    tab.double_click("Set")
    expect announced(tab) == "Next: 50 / 100"
      and not tab.bounding_box("Set anyway").overlaps(pressed)
  }
}

test "set blinds outlast a reload, and begin while the page is closed" {
  tab = game_after(5m)
  set_blind(tab, "100")
  tab.reload()
  expect announced(tab) == "Next: 100 / 200, set by you"
  expect clock_face(come_back_after(tab, 20m)).starts_with("Level 2 | 15:00 | 100 / 200 |")
}

test "a rehearsal skips ahead to the blinds that were set" {
  tab = open_tab("/")
  tab.click("Rehearse it first")
  set_blind(tab, "100")
  tab.click("Skip ahead")
  expect clock_face(tab).starts_with("Level 2 | 20:00 | 100 / 200 |")
}

test "entries, and undoing them, leave set blinds alone" {
  tab = game_after(5m, entries_through: 3)
  set_blind(tab, "100")
  for _ in 0..4 {
    tab.click("Add a player")
    tab.click("Hand over")
    expect announced(tab) == "Next: 100 / 200, set by you"
  }

  for seat in reverse 9..=12 {
    tab.click("Undo Seat {seat}'s arrival")
    tab.click("Undo it")
    expect announced(tab) == "Next: 100 / 200, set by you"
  }

  expect tab.is_visible("8 of 8")
}

test "blinds that need the 25s keep them through the break, and the form says so" {
  tab = game_after(until_exchange - 15m)
  note = "The break won't retire the small chips that are needed to pay these."
  expect schedule(tab)[1] == "11:10 AM, Break, Retire green 25s"
  tab.click("Change")
  for (typed, is_noted) in [("300", false), ("260", false), ("250", true)] {
    type_blind(tab, typed)
    expect tab.is_visible(note) == is_noted
  }

  tab.click("Set")
  expect schedule(tab)[1..3] == ["11:10 AM, Break, ", "11:20 AM, 7, 250 / 500 set by you"]
  later = come_back_after(tab, 25m)
  expect clock_face(later).starts_with("Level 7 | 20:00 | 250 / 500 |")
  expect shown(later, ".in-play .sr-only")[0] == "green 25"
}

// With this amount set, the 25s are retired at 11:10 AM.
fn exchange_with_400_set() -> BrowserTab {
  tab = game_after(until_exchange - 15m)
  set_blind(tab, "400")
  come_back_after(tab, 15m)
}

test "set blinds can be changed in an exchange, and begin when it ends, however late" {
  first = exchange_with_400_set()
  expect first.is_visible("Retire the green 25s")
  expect announced(first) == "Next: 400 / 800, set by you"
  set_blind(first, "425")
  expect advice(first) == "The chips can't pay that exactly. Type a multiple of 100."
  set_blind(first, "500")

  tab = come_back_after(first, 30m)
  if each(false, true) { tab.click("Keep them for now") } else { finish_exchange(tab) }
  expect clock_face(tab).starts_with("Level 7 | 20:00 | 500 / 1,000 |")
}

test "an exchange announces nothing once the blinds are left to the clock" {
  tab = exchange_with_400_set()
  tab.click("Let the clock choose")
  expect tab.is_visible("Retire the green 25s") and announced(tab) == ""
  expect tab.is_focused("Change") and not tab.screen().contains("set by you")
}

test "letting the clock choose doesn't call off an exchange that set blinds brought forward" {
  first = game_after(45m)
  set_blind(first, "1000")
  first.click("Set anyway")
  tab = come_back_after(first, 16m)
  expect tab.is_visible("Retire the green 25s and black 100s")

  tab.click("Let the clock choose")
  expect tab.is_visible("Retire the green 25s and black 100s")
  expect tab.is_visible("The clock will choose the next blinds.")
  expect schedule(tab)[0] == "10:10 AM, 4, 500 / 1,000"
  tab.click("Keep them for now")
  expect clock_face(tab) == "Break | 9:00 | 100 / 200"
}

test "an exchange offers Change though nothing was set, even once it has outlasted its break" {
  first = game_after(until_exchange - 5s)
  wait(5s)
  expect first.is_focused("How many green") and announced(first) == ""
  expect first.is_visible("Change") and not first.has_text(css(".stage"), " / ")

  tab = come_back_after(first, 11m)
  set_blind(tab, "500")
  finish_exchange(tab)
  expect clock_face(tab).starts_with("Level 7 | 20:00 | 500 / 1,000 |")
}

test "a blinds form that's open when its level begins sets nothing, and says why" {
  tab = game_after(19m + 55s)
  tab.click("Change")
  type_blind(tab, "200")
  wait(5s)
  expect advice(tab) == "It's too late to set the blinds for level 2." and tab.is_disabled("Set")
  tab.press("enter")
  expect clock_face(tab) == "Level 2 | 20:00 | 50 / 100 | Next: 75 / 150"
  tab.click("Change")
  expect tab.value("Small blind for level 3") == "" and advice(tab) == ""
}

test "a blinds form that's open when a break begins still sets the level after it" {
  tab = game_after(59m + 55s)
  tab.click("Change")
  type_blind(tab, "125")
  wait(5s)
  tab.click("Set")
  expect clock_face(tab) == "Break | 10:00 | 125 / 250" and announced(tab) == "set by you"
}

test "a tab that hasn't heard of a setting can't end the break at other blinds" {
  tab = game_after(65m)
  unheard_by(tab, elsewhere => set_blind(elsewhere, "200"))
  expect clock_face(tab) == "Break | 5:00 | 100 / 200"
  tab.click("End the break")
  expect clock_face(tab) == "Break | 5:00 | 200 / 400" and announced(tab) == "set by you"
  tab.click("End the break")
  expect clock_face(tab).starts_with("Level 4 | 20:00 | 200 / 400 |")
}

test "a tab that hasn't heard that the level has begun can't set or clear the one after" {
  tab = game_after(65m)
  set_blind(tab, "125")
  unheard_by(tab, elsewhere => {
    elsewhere.click("End the break")
    set_blind(elsewhere, "175")
  })

  if each(false, true) { set_blind(tab, "500") } else { tab.click("Let the clock choose") }
  expect clock_face(tab) == "Level 4 | 20:00 | 125 / 250 | Next: 175 / 350"
}

test "set blinds come back with an undone win" {
  tab = game_after(5m)
  set_blind(tab, "100")
  knock_out_all_but_seat_8(tab)
  later = come_back_after(tab, 30m)
  later.click("Undo the last knockout")
  expect announced(later) == "Next: 100 / 200, set by you"
}

test "letters that are typed in the blinds form aren't taken as shortcuts" {
  tab = game_after(5m)
  tab.click("Change")
  tab.press("p")
  expect tab.is_visible("Pause")
}

test "on a phone, the form and even the largest blinds fit, from setting them to playing them" {
  set_time_limit(2m)
  tab = open_blank_tab()
  tab.add_touch_screen()
  tab.visit("/")
  tab.resize(360, 740)
  tab.click("Rehearse it first")
  tab.tap("Change")
  type_blind(tab, "4,611,686,018,427,387,900")
  for step in ["Set", "Set anyway", "Skip ahead"] {
    if step != "Skip ahead" {
      (field, button) = (tab.bounding_box(css(".set-blinds input")), tab.bounding_box(step))
      expect button.y + button.height - field.y <= 300.0
    }

    expect not tab.overflows_horizontally(css("html"))
    wait(1s)
    tab.tap(step)
  }

  tab.reload()
  expect shown(tab, ".blinds") == ["4,611,686,018,427,387,900 / 9,223,372,036,854,775,800"]
  expect announced(tab) == "These blinds stay until someone wins." and not tab.is_visible("Change")
  expect not tab.overflows_horizontally(css("html"))
}
