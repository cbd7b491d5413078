import test_tabs { BrowserTab, css, open_blank_tab, open_tab, wait }
import ../state/speaker { Speaker }
import ./host {
  SilentSpeaker, clock_face, come_back_after, eight_names, game_after, shown, start_game,
  unheard_by,
}

with test_tabs, Speaker = SilentSpeaker {}

test "a level counts down, and gives way to the one that it announced" {
  set_time_limit(2m)
  tab = start_game()
  expect clock_face(tab) == "Level 1 | 20:00 | 25 / 50 | Next: 50 / 100"
  expect shown(tab, ".figures dd:not(.in-play)") == ["8 of 8", "5,000", "1:00 PM"]
  expect shown(tab, ".in-play .sr-only") == ["green 25", "black 100", "purple 500"]

  wait(19m + 59s)
  expect tab.title() == "0:01 · 25 / 50"
  expect tab.attribute(css(".last-minute .ring"), "stroke-dasharray") == "1 1200"
  wait(1s)
  expect clock_face(tab) == "Level 2 | 20:00 | 50 / 100 | Next: 75 / 150"
}

test "a pause holds the clock, even through a reload" {
  tab = start_game()
  wait(5s)
  tab.click("Pause")
  later = come_back_after(tab, 30m)
  expect later.is_visible("Paused") and later.is_visible("19:55")
  later.click("Resume")
  wait(5s)
  expect later.is_visible("19:50") and not later.is_visible("Paused")
}

test "the clock runs while the page is closed, and a break can be ended early" {
  tab = game_after(59m)
  expect clock_face(tab) == "Level 3 | 1:00 | 75 / 150 | Next: a break, then 100 / 200"
  wait(2m)
  expect clock_face(tab) == "Break | 9:00 | 100 / 200"
  expect tab.is_visible("of 10 min")
    and tab.attribute(css(".ring"), "stroke-dasharray") == "540 600"
  tab.click("End the break")
  expect clock_face(tab) == "Level 4 | 20:00 | 100 / 200 | Next: 150 / 300"
}

// Four players who go home at 11:00 AM reach their first break at 9:50.
fn reach_break() -> BrowserTab {
  come_back_after(start_game(players: 4, home_by: "11:00"), 50m)
}

test "ending a break starts the blinds that it showed, even after a pause or a reload" {
  tab = reach_break()
  if each(false, true) { tab.click("Pause") }
  if each(false, true) { tab.reload() }
  expect clock_face(tab) == "Break | 10:00 | 150 / 300"
  tab.click("End the break")
  if each(false, true) { tab.reload() }
  expect clock_face(tab).starts_with("Level 6 | 10:00 | 150 / 300 |")
  wait(5s)
  expect tab.is_visible("9:55")
}

test "a knockout in a break changes what it shows, and so what ending it starts" {
  tab = reach_break()
  tab.click("Knock out Seat 1")
  expect clock_face(tab) == "Break | 10:00 | 100 / 200"
  tab.click("End the break")
  expect clock_face(tab).starts_with("Level 6 | 10:00 | 100 / 200 |")
}

test "a tab that hasn't heard of a knockout still starts the blinds that it showed" {
  tab = reach_break()
  unheard_by(tab, elsewhere => elsewhere.click("Knock out Seat 1"))
  expect clock_face(tab) == "Break | 10:00 | 150 / 300"
  tab.click("End the break")
  expect clock_face(tab).starts_with("Level 6 | 10:00 | 150 / 300 |") and tab.is_visible("3 of 4")
}

test "a tab that still shows the last game's break can't start its blinds in the next game" {
  first = reach_break()
  first.click("Pause")
  unheard_by(first, elsewhere => {
    for button in ["End game", "End it", "Rehearse it first"] { elsewhere.click(button) }
    for _ in 0..3 { elsewhere.click("Skip ahead") }
  })

  expect clock_face(first) == "Break | 10:00 | 150 / 300"
  first.click("End the break")
  expect clock_face(first) == "Break | 10:00 | 100 / 200"
}

test "two tabs that both see a level end move on by just one level" {
  first = game_after(19m)
  second = open_tab("/")
  wait(70s)
  second.click("Pause")
  wait(5s)
  expect clock_face(first) == "Level 2 | 19:50 | 50 / 100 | Next: 75 / 150"
  expect clock_face(second) == clock_face(first)
}

test "ending a game takes a second answer" {
  tab = start_game(names: eight_names)
  tab.click("End game")
  tab.click("Keep playing")
  expect tab.is_visible("Level 1")
  tab.click("End game")
  tab.click("End it")
  expect tab.value("Names, if you like").starts_with("Ada") and tab.title() == "Last Hand"
}

test "an End game that was left unanswered in one tab can't end the next game" {
  first = start_game()
  second = open_tab("/")
  for tab in [first, second] { tab.click("End game") }
  first.click("End it")
  wait(5s)
  first.click("Start the clock")
  second.click("End it")
  expect first.is_visible("Level 1")
}

test "a tab that hasn't heard of a game shows it, and doesn't start another over it" {
  tab = open_tab("/")
  unheard_by(tab, elsewhere => {
    elsewhere.type("Names, if you like", eight_names)
    for button in ["Start the clock", "Knock out Bo"] { elsewhere.click(button) }
  })

  tab.click(each("Start the clock", "Rehearse it first"))
  expect shown(tab, ".out .name") == ["Bo"]
}

test "the stacks don't change while the host counts them out" {
  tab = come_back_after(open_tab("/"), 55m)
  expect tab.is_visible("Give each player 5,000")
  tab.click("Start the clock")
  expect tab.is_visible("5,000") and tab.is_visible("15:00")
}

test "stacks that were counted out before a rehearsal are still the stacks after it" {
  tab = come_back_after(open_tab("/"), 59m + 50s)
  expect shown(tab, ".pile-count") == ["8 green", "8 black", "8 purple"]
  tab.click("Rehearse it first")
  wait(20s)
  tab.click("End rehearsal")
  expect shown(tab, ".pile-count") == ["8 green", "8 black", "8 purple"]
}

test "a game that was set up hours ahead gets levels that suit the time that's left" {
  first = open_tab("/")
  first.type("Home by", "20:00")
  morning_form = first.stored(:local, "setup")

  // This stands for a page that has been open all day, without a tick for each of those seconds.
  tab = come_back_after(first, 9h)
  tab.store(:local, "setup", morning_form)
  tab.click("Start the clock")
  expect shown(tab, "[role=timer]") == ["10:00"]
}

test "a finish after midnight is tomorrow, in the host's own time zone" {
  tab = open_blank_tab()
  tab.set_time_zone("Asia/Tokyo")
  tab.visit("/")
  expect tab.value("Home by") == "22:00"
  tab.type("Home by", "00:30")
  tab.type("Levels", "15 min")
  tab.click("Start the clock")
  expect shown(tab, ".figures dd").has("12:30 AM") and tab.is_visible("15:00")
}

test "a saved game that breaks a rule isn't loaded" {
  tab = start_game()
  saved = tab.stored(:local, "tonight") else panic("the game was saved")
  tab.store(:local, "tonight", saved.replace(`"small_blind":25,`, `"small_blind":30,`))
  tab.reload()
  expect tab.is_visible("Start the clock")
}

test "a rehearsal can skip ahead, and the real game that follows it can't" {
  tab = open_tab("/")
  tab.click("Rehearse it first")
  tab.click("Pause")
  tab.click("Skip ahead")
  expect clock_face(tab) == "Level 2 | 20:00 | 50 / 100 | Next: 75 / 150"
  for _ in 0..6 { tab.click("Skip ahead") }
  expect tab.is_visible("Retire the green 25s") and tab.is_disabled("Skip ahead")
  expect shown(tab, ".rehearsal p")[0].contains("it's 11:10 AM")

  tab.click("End rehearsal")
  expect tab.is_visible("Give each player 5,000") and shown(tab, ".axes text").has("9:00 AM")
  tab.click("Start the clock")
  expect tab.is_visible("Level 1") and not tab.is_visible("Skip ahead")
}
