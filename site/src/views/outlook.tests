import test_tabs { BrowserTab, css, open_tab }
import ../state/speaker { Speaker }
import ./host {
  SilentSpeaker, clock_face, come_back_after, eight_names, game_after, schedule, shown, start_game,
}

with test_tabs, Speaker = SilentSpeaker {}

test "the schedule that's previewed is the one that the game starts with" {
  tab = open_tab("/")
  previewed = schedule(tab)
  expect previewed == [
    "Now, 1, 25 / 50",
    "9:20 AM, 2, 50 / 100",
    "9:40 AM, 3, 75 / 150",
    "10:00 AM, Break, ",
    "10:10 AM, 4, 100 / 200",
    "10:30 AM, 5, 150 / 300",
    "10:50 AM, 6, 200 / 400",
    "11:10 AM, Break, Retire green 25s",
    "11:20 AM, 7, 300 / 600",
    "11:40 AM, 8, 400 / 800",
    "12:00 PM, 9, 600 / 1,200",
    "12:20 PM, Break, ",
    "12:30 PM, 10, 800 / 1,600",
    "12:50 PM, 11, 1,000 / 2,000",
  ]

  later = come_back_after(tab, 20s)
  later.click("Start the clock")
  expect schedule(later) == previewed
}

test "the longest schedule is shown to its end" {
  tab = open_tab("/")
  tab.type("Home by", "21:00")
  tab.type("Levels", "5 min")
  tab.type("Breaks", "5 min")
  expect schedule(tab).last()?.starts_with("8:55 PM, 121, ") == true
}

test "moving the finish replans the coming levels, and leaves the running one" {
  tab = game_after(25m)
  for _ in 0..9 { tab.click("Finish 15 min sooner") }
  tab.click("15 min later")
  expect shown(tab, ".figures dd").has("11:00 AM")
  expect clock_face(tab) == "Level 2 | 15:00 | 50 / 100 | Next: 100 / 200"
  expect schedule(tab).last() == "10:50 AM, 6, 800 / 1,600"
  expect shown(tab, ".drift") == [
    "Steeper. The blinds now reach 800 / 1,600 by 11:00 AM, where the opening plan had 200 / 400.",
  ]
}

test "the finish can be moved to twelve hours after the start, and no later" {
  tab = start_game(home_by: "20:45")
  tab.click("15 min later")
  expect shown(tab, ".figures dd").has("9:00 PM") and tab.is_disabled("15 min later")
}

test "the page says when the plan has steepened or eased, and by how much" {
  first = start_game(names: eight_names)
  expect shown(first, ".drift") == []
  tab = come_back_after(first, 95m)
  expect shown(tab, ".drift") == [
    "Steeper. The blinds now reach 1,500 / 3,000 by 1:00 PM, where the opening plan had 1,000 / 2,000.",
  ]
  for name in ["Ada", "Bo", "Cy", "Di"] { tab.click("Knock out {name}") }
  expect shown(tab, ".drift") == [
    "Eased. The blinds now reach 500 / 1,000 by 1:00 PM, where the opening plan had 1,000 / 2,000.",
  ]
  expect schedule(tab).last() == "12:50 PM, 11, 500 / 1,000"
}

test "the chart draws each level at its time and its height, beside the opening plan" {
  tab = game_after(95m)
  expect ["played", "running", "planned"].map(status => tab.count(css(".bar.{status}")))
    == [4, 1, 6]
  expect shown(tab, ".axes text") == ["3,000 big blind", "1,500", "9:00 AM", "1:00 PM"]

  // The plot is 400 wide for 250 minutes, and 300 high for a big blind of 3,000.
  expect measure(tab, ".bar.running", "x") == 144.0
    and measure(tab, ".bar.running", "width") == 32.0
  expect measure(tab, ".bar.running", "height") == 30.0
  expect measure(tab, ".finish", "x1") == 384.0
  expect measure(tab, "line.opening:last-of-type", "y1") == -200.0
}

fn measure(tab: BrowserTab, selector: Str, name: Str) -> F64? {
  tab.attribute(css(selector), name)?.to_float()
}
