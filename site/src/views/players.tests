import test_tabs
import ../state/speaker { Speaker }
import ./host { SilentSpeaker, clock_face, eight_names, game_after, knock_out, shown, start_game }

with test_tabs, Speaker = SilentSpeaker {}

test "knockouts change the figures and the next level, but not the running one" {
  tab = game_after(95m, names: eight_names)
  expect clock_face(tab) == "Level 5 | 15:00 | 150 / 300 | Next: 200 / 400"
  knock_out(tab, ["Cy", "Ada", "Hal", "Bo", "Di", "Ed"])
  expect clock_face(tab) == "Level 5 | 15:00 | 150 / 300 | Next: 150 / 300"
  expect shown(tab, ".place") == ["7th", "5th", "8th", "4th", "3rd", "6th"]
  expect shown(tab, ".figures dd")[..2] == ["2 of 8", "20,000"]

  tab.click("Bring back Ada")
  expect shown(tab, ".place") == ["6th", "8th", "5th", "4th", "7th"]
  expect shown(tab, ".figures dd")[..2] == ["3 of 8", "13,333"]
}

test "a double click knocks out one player, who stays out" {
  tab = start_game(names: eight_names)
  tab.point_at("Knock out Bo", 5.0, 10.0)
  for _ in 0..2 {
    tab.pointer_down()
    tab.pointer_up()
  }

  expect shown(tab, ".out .name") == ["Bo"]
}
