import test_tabs { BrowserTab, css, open_tab, wait }
import ../rules/chips { Color }
import ../rules/numbers { whole_number }
import ../rules/presets { Preset }
import ../rules/timetable
import ../state/speaker { Speaker }
import ./host { SilentSpeaker, come_back_after, shown }

with test_tabs, Speaker = SilentSpeaker {}

fn stack(tab: BrowserTab) -> List<Text> { tab.texts(css(".pile-count")) }

test "the first screen has already dealt a stack, and draws each chip of it" {
  tab = open_tab("/")
  expect tab.value("Home by") == "13:00"
  expect tab.is_visible("Give each player 5,000") and tab.is_visible("100 big blinds")
  expect stack(tab) == ["8 green", "8 black", "8 purple"]
  expect tab.texts(css(".piles small")) == ["25 each", "100 each", "500 each"]
  expect tab.count(css(".piles .layer")) == 24
}

test "the stack follows the finish, the players and the case, which are all remembered" {
  tab = open_tab("/")
  tab.type("Home by", "11:00")
  expect stack(tab) == ["8 green", "8 black", "4 purple"]
  tab.click("200 set")
  tab.type("Players", "4")
  tab.type("Color 3", "pink")
  tab.reload()
  expect stack(tab) == ["10 white", "8 red", "2 pink"] and tab.value("Home by") == "11:00"
}

test "a finish that's drawing near is kept through a reload" {
  first = open_tab("/")
  first.type("Home by", "09:45")
  expect come_back_after(first, 20m).value("Home by") == "09:45"
}

test "a page that's left open past its finish is ready for the next game" {
  tab = open_tab("/")
  tab.type("Home by", "09:01")
  tab.focus("Players")  // A time field shows no new value while someone is in it.
  wait(61s)
  expect tab.value("Home by") == "13:00" and tab.is_visible("Start the clock")
}

test "a row that's left blank is ignored, and one that's half filled is pointed out" {
  tab = open_tab("/")
  tab.click("Add a color")
  expect tab.is_visible("Give each player 5,000")
  tab.type("Value of white", "5")
  expect tab.is_visible("Say how many white chips there are, up to 9,999.")
  tab.click("Remove white")
  expect tab.is_visible("Give each player 5,000")
}

test "each mistake gets its own advice, in place of a stack" {
  (field, typed, advice) = each(
    ("Players", "1", "A game takes from 2 to 30 players."),
    ("Players", "", "A game takes from 2 to 30 players."),
    ("Value of black", "25", "The green and black chips need different values."),
    ("Value of black", "0.5", "Give the black chips a whole value from 1 to 1,000,000."),
    ("Home by", "09:10", "Choose a time to go home that's from 30 minutes to 12 hours away."),
    ("Home by", "08:00", "Choose a time to go home that's from 30 minutes to 12 hours away."),
    ("Names, if you like", "a,b,c,d,e,f,g,h,i", "There are 9 names for 8 players."),
    (
      "Names, if you like",
      "Sam, Sam",
      "Two players are called Sam. Add an initial to tell them apart.",
    ),
  )

  tab = open_tab("/")
  tab.type(field, typed)
  expect tab.is_visible(advice) and stack(tab) == []
}

test "a case that's too small, or empty, isn't dealt" {
  tab = open_tab("/")
  tab.click("200 set")
  tab.type("Players", "30")
  expect tab.has_text(css(".blocked"), "There aren't enough small chips for 30 players.")
  for color in ["white", "red", "blue"] { tab.click("Remove {color}") }
  expect tab.is_visible("Enter the chips that are in your case.")
}

test "a stray click that loses a counted case can be undone" {
  tab = open_tab("/")
  tab.type("Count of green", "143")
  tab.click(each("200 set", "Remove green"))
  expect not tab.is_visible("Count of green")
  tab.click("Undo")
  expect tab.value("Count of green") == "143"
}

test "a double click removes one color" {
  tab = open_tab("/")
  tab.double_click("Remove yellow")
  expect tab.is_visible("Count of orange") and not tab.is_visible("Count of yellow")
}

test "undoing a removal keeps what has been typed since" {
  tab = open_tab("/")
  tab.click("Remove orange")
  tab.type("Count of green", "143")
  tab.click("Undo")
  expect tab.value("Count of green") == "143" and tab.value("Count of orange") == "25"
}

// The count and the value in each row of the form.
fn entered(tab: BrowserTab) -> List<Text> {
  Color.all
    .filter(color => tab.is_visible("Count of {color.name}"))
    .map(color => "{tab.value("Count of {color.name}")} of {tab.value("Value of {color.name}")}")
}

test "whatever came between, an Undo in the case loses nothing that another can't bring back" {
  set_time_limit(3m)
  tab = open_tab("/")
  tab.type("Count of green", "143")
  tab.click(each("Remove green", "Remove orange", "300 set"))
  if each(false, true) { tab.click("Add a color") }
  tab.type("Color 3", each("green", "orange"))
  tab.type(each("Count of black", "Value of black"), "75")
  typed = entered(tab)

  tab.click("Undo")
  if tab.is_visible("Undo") { tab.click("Undo") }
  kept = entered(tab)
  expect typed.filter(row => not kept.has(row)) == []
}

test "the host is told if her case can't pay for any exchange" {
  tab = open_tab("/")
  tab.click("200 set")
  expect tab.count(css(".bare")) == 0 and tab.has_text(css(".schedule"), "Retire")
  tab.type("Count of red", "8")
  tab.type("Count of blue", "8")
  expect tab.has_text(css(".bare"), "the white 1s will stay in play all evening.")
  expect not tab.has_text(css(".schedule"), "Retire")
}

test "allowing entries changes neither the stacks nor the plan, and is remembered" {
  tab = open_tab("/")
  plan = shown(tab, ".schedule tbody tr")
  expect tab.value("Rebuys and late arrivals") == "" and shown(tab, ".stacks-left") == []
  tab.type("Rebuys and late arrivals", each("Through level 1", "Through level 12"))
  tab.reload()
  expect stack(tab) == ["8 green", "8 black", "8 purple"]
  expect shown(tab, ".schedule tbody tr") == plan
  expect shown(tab, ".stacks-left") == ["Enough left for at least 30 more stacks"]
  tab.type("Rebuys and late arrivals", "None")
  expect shown(tab, ".stacks-left") == []
}

test "the host is told how many more stacks her case could pay" {
  tab = open_tab("/")
  tab.click("200 set")
  tab.type("Rebuys and late arrivals", "Through level 3")
  expect tab.is_visible("Give each player 150") and tab.is_visible("Enough left for 2 more stacks")
}

test "stacks are counted exactly until there are 30" {
  tab = open_tab("/")
  for color in ["black", "purple", "yellow", "orange"] { tab.click("Remove {color}") }
  tab.type("Players", "2")
  tab.type("Home by", "10:00")
  tab.type("Rebuys and late arrivals", "Through level 3")
  (greens, enough) = each(
    (179, "0 more stacks"),
    (180, "1 more stack"),
    (1919, "29 more stacks"),
    (1920, "at least 30 more stacks"),
  )

  tab.type("Count of green", "{greens}")
  expect stack(tab) == ["60 green"] and shown(tab, ".stacks-left") == ["Enough left for {enough}"]
}

test "a form that an earlier version saved allows no entries" {
  tab = open_tab("/")
  row = `{"color":"red","value":"5","count":"999"}`
  tab.store(:local, "setup", `{"rows":[` + row + `],"players":"5","break_minutes":15}`)
  tab.reload()
  expect tab.value("Players") == "5" and tab.value("Rebuys and late arrivals") == ""
}

const late_warning =
  "This game is likely to run late. Choose shorter levels or a later time to go home."

fn last_blinds(tab: BrowserTab) -> Text? { shown(tab, ".schedule tbody tr > *").last() }

test "the host is warned of a finish that's out of reach, and can still start" {
  tab = open_tab("/")
  tab.type("Home by", "11:00")
  tab.type("Levels", "20 min")
  expect last_blinds(tab) == "600 / 1,200" and not tab.is_visible(late_warning)
  tab.type("Levels", "30 min")
  expect tab.is_visible("Give each player 3,000") and last_blinds(tab) == "200 / 400"
  expect tab.is_visible(late_warning)

  tab.click(each("Start the clock", "Rehearse it first"))
  expect tab.is_visible("Level 1") and not tab.is_visible(late_warning)
  expect tab.is_visible("3,000") and last_blinds(tab) == "200 / 400"
}

test "a table of exactly 40 of the last big blinds gets no warning of running late" {
  tab = open_tab("/")
  tab.click("300 set")
  tab.type("Players", "4")
  tab.type("Home by", "10:00")
  tab.type("Levels", "20 min")
  expect tab.is_visible("Give each player 400") and last_blinds(tab) == "20 / 40"
  expect not tab.is_visible(late_warning)
  tab.type("Levels", "30 min")
  expect last_blinds(tab) == "10 / 20" and tab.is_visible(late_warning)
}

type TableSize = Int where 2 <= it <= 24
type HalfHours = Int where 2 <= it <= 12

// The figure that a text ends with, such as the big blind of "600 / 1,200".
fn last_figure(text: Str?) -> Int {
  whole_number(text?.cut_last(' ').1 else "") else panic("the text ends with a figure")
}

test "any form is said to run late just when the stacks exceed 40 of the last big blinds" (
  preset: Preset,
  players: TableSize,
  length: HalfHours,
  levels: u8,
) {
  set_time_limit(3m)
  tab = open_tab("/")
  tab.click(preset.label)
  tab.type("Players", "{players}")
  tab.type("Home by", "{(9 + length / 2).zero_pad(2)}:{(length % 2 * 30).zero_pad(2)}")
  choices = timetable.level_choices.map(minutes => "{minutes} min") + ["Auto"]
  tab.type("Levels", choices[Int(levels) % choices.size])

  stack_worth = last_figure(tab.texts(css("h2")).first_where(text => text.starts_with("Give each")))
  last_big_blind = last_figure(last_blinds(tab))
  expect tab.is_visible(late_warning) == (players * stack_worth > 40 * last_big_blind)
}
