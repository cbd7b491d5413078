import test_tabs { BrowserTab, open_tab }
import ../state/speaker { Speaker }
import ./host { SilentSpeaker, clock_face, come_back_after, shown, start_game }

with test_tabs, Speaker = SilentSpeaker {}

fn knock_out(tab: BrowserTab, names: [Str]) {
  for name in names { tab.click("Knock out {name}") }
}

test "knockouts change the figures and the next level, but not the running one" {
  tab = come_back_after(start_game(), 95m)
  expect clock_face(tab) == "Level 5 | 15:00 | 150 / 300 | Next: 200 / 400"
  knock_out(tab, ["Cy", "Ada", "Hal", "Bo", "Di", "Ed"])
  expect clock_face(tab) == "Level 5 | 15:00 | 150 / 300 | Next: 150 / 300"
  expect shown(tab, ".place") == ["7th", "5th", "8th", "4th", "3rd", "6th"]
  expect shown(tab, ".figures dd")[..2] == ["2 of 8", "20,000"]

  tab.click("Bring back Ada")
  expect shown(tab, ".place") == ["6th", "8th", "5th", "4th", "7th"]
  expect shown(tab, ".figures dd")[..2] == ["3 of 8", "13,333"]
}

test "a double click knocks out one player, who stays out" {
  tab = start_game()
  tab.point_at("Knock out Bo", 5.0, 10.0)
  for _ in 0..2 {
    tab.pointer_down()
    tab.pointer_up()
  }

  expect shown(tab, ".out .name") == ["Bo"]
}

test "the results name the winner, the order and how near the finish it was" {
  early = start_game()
  knock_out(early, ["Ada", "Hal", "Bo", "Di", "Ed"])
  tab = come_back_after(early, 100m)
  knock_out(tab, ["Gus", "Flo"])
  expect shown(tab, "h1, .ending")
    == ["Cy wins", "The last hand was at 10:40 AM, 140 minutes early."]
  expect shown(tab, "li span") == ["Flo", "Gus", "Ed", "Di", "Bo", "Hal", "Ada"]
  expect shown(tab, "li b") == ["2nd", "3rd", "4th", "5th", "6th", "7th", "8th"]
  expect shown(tab, "li small")[1..3] == ["10:40 AM", "9:00 AM"]

  tab.click("Undo the last knockout")
  expect tab.is_visible("2 of 8") and tab.is_visible("10:00")
  knock_out(tab, ["Cy"])
  expect tab.is_visible("Flo wins")
  tab.click("New game")
  expect tab.is_visible("Start the clock")
}

test "a game can end on time, or late" {
  (length, ending) = each((30m, "9:30 AM, right on time"), (41m, "9:41 AM, 11 minutes late"))
  first = open_tab("/")
  first.type("Players", "2")
  first.type("Home by", "09:30")
  first.click("Start the clock")
  tab = come_back_after(first, length)
  tab.click("Knock out Seat 1")
  expect shown(tab, "h1, .ending") == ["Seat 2 wins", "The last hand was at {ending}."]
}
