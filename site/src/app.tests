import test_tabs { becomes_true, css, open_tab, wait }
import ./state/speaker { Speaker }
import ./views/host {
  SilentSpeaker, clock_face, come_back_after, eight_names, game_after, hand_in, shown, start_game,
  until_exchange,
}

with test_tabs, Speaker = SilentSpeaker {}

// The form's finish is rounded to the half hour, so the evening is shortest at 9:14 and longest at
// 9:15. The last two times take it across midnight.
test "the rehearsal in README.md runs as shown, at any time of day" {
  set_time_limit(2m)
  wait(each(0m, 7m, 14m + 59s, 15m, 22m, 11h + 44m, 14h + 59m))
  tab = open_tab("/")
  expect tab.is_visible("Give each player 5,000")
  expect shown(tab, ".pile-count") == ["8 green", "8 black", "8 purple"]
  tab.click("Rehearse it first")
  expect clock_face(tab).starts_with("Level 1 | 20:00 | 25 / 50 |")
  for _ in 0..7 { tab.click("Skip ahead") }
  expect tab.is_visible("Retire the green 25s") and tab.is_visible("Seat 1 hands in")
  tab.type("How many green", "9")
  expect shown(tab, ".sum") == ["225 becomes 300, rounded up by 75"]
  tab.click("Hand over 3 black")
  expect tab.is_visible("Seat 2 hands in")
  expect shown(tab, ".totals")
    == ["The case has 83 black left. Rounding has added 75 to the table."]
  tab.click("End rehearsal")
  expect tab.is_visible("Start the clock")
}

test "there's one chime for a level, its last minute and a break, unless the sound is off" {
  first = start_game()
  expect Speaker.play.calls.map(call => call.args.chime) == [:new_level]
  tab = come_back_after(first, 58m + 50s)
  heard = Speaker.play.calls.size
  wait(80s)
  tab.click("Turn sound off")
  tab.click("End the break")
  expect Speaker.play.calls[heard..].map(call => call.args.chime) == [:last_minute, :break_time]
}

test "the keys pause the clock and silence it, and the silence is remembered" {
  tab = start_game()
  tab.press("p")
  expect tab.is_visible("Paused") and tab.is_visible("Turn sound off")
  tab.press("s")
  tab.reload()
  expect tab.is_visible("Turn sound on")
}

test "the page fills the screen by its key, and leaves it by its button" {
  tab = start_game()
  tab.point_at("Full screen", 5.0, 5.0)  // This needs layout, and so a real browser.
  tab.press("f")
  expect becomes_true(5s, () => tab.count(css("html:fullscreen")) == 1)
  tab.click("Full screen")
  expect becomes_true(5s, () => tab.count(css("html:fullscreen")) == 0)
}

test "a key that's held down acts once" {
  tab = start_game()
  tab.key_down("p")
  tab.key_repeat("p")
  tab.key_up("p")
  expect tab.is_visible("Paused")
}

test "holding any shortcut does what pressing it does" {
  (pressed, held) = (open_tab("/", browser: "pressed"), open_tab("/", browser: "held"))
  for tab in [pressed, held] { tab.click("Start the clock") }
  key = each(commands).keys
  pressed.press(key)
  held.key_down(key)
  for _ in 0..3 {
    held.key_repeat(key)
    expect held.screen() == pressed.screen()
  }
}

test "from the form to an exchange, a double click on a button that goes away is one click" {
  set_time_limit(3m)
  (once, twice) = (open_tab("/", browser: "once"), open_tab("/", browser: "twice"))
  steps = [
    (0, "Remove yellow"),
    (0, "Rehearse it first"),
    (3, "End the break"),
    (3, "Keep them for now"),
    (0, "Knock out Seat 1"),
    (0, "Bring back Seat 1"),
    (0, "End rehearsal"),
    (0, "Start the clock"),
  ]

  for (skips, button) in steps {
    for tab in [once, twice] {
      for _ in 0..skips { tab.click("Skip ahead") }
    }

    once.click(button)
    twice.point_at(button, 10.0, 10.0)
    twice.double_click(button)
    wait(1s)
    expect twice.screen() == once.screen()
  }
}

test "on a phone, each screen fits, and the clock is in sight as it starts" {
  set_time_limit(2m)
  first = open_tab("/")
  first.resize(360, 740)
  first.type("Names, if you like", "Bartholomew_Featherstonehaugh_the_Younger_of_Cholmondeley")
  expect not first.overflows_horizontally(css("html"))
  first.click("Rehearse it first")
  expect not first.overflows_horizontally(css("html")) and first.bounding_box(css(".dial")).y > 0.0

  tab = come_back_after(first, until_exchange)
  tab.resize(360, 740)
  expect not tab.overflows_horizontally(css("html"))
  hand_in(tab, [64])
  expect not tab.overflows_horizontally(css("html"))
}

test "on a phone, an entry fits from its name to the results" {
  set_time_limit(2m)
  name = "Bartholomew_Featherstonehaugh_the_Younger_of_Cholmondeley"
  tab = start_game(players: 2, entries_through: 3)
  tab.resize(360, 740)
  tab.type("Late arrival's name", name)
  for button in [
    "Add a player",
    "Hand over",
    "Knock out Seat 1",
    "Knock out {name}",
    "Rebuy for {name}",
    "Hand over",
    "Knock out Seat 2",
  ] {
    if button == "Hand over" {
      box = tab.bounding_box(button)
      expect box.x + box.width <= 360.0 and box.y + box.height <= 740.0
      expect not tab.overflows_horizontally(css(".entry"))
    }

    tab.click(button)
    wait(1s)
    expect not tab.overflows_horizontally(css("html"))
  }

  expect tab.is_visible("1 rebuy")
}

test "random clicking and typing breaks nothing while entries are open" {
  set_time_limit(3m)
  tab = start_game(preset: "200 set", players: 3, entries_through: 3)
  tab.click("Knock out Seat 1")
  tab.run_random_steps(80)
}

test "random clicking and typing breaks nothing, before a game or in an exchange" {
  set_time_limit(3m)
  tab = if each(false, true) {
    game_after(until_exchange, names: eight_names)
  } else {
    open_tab("/")
  }

  tab.run_random_steps(80)
}
