// Steps that several page tests share. A test begins at 9:00 AM, so unless it changes the form, it
// has eight players of 5,000 each until 1:00 PM, with levels of 20 minutes.
import test_tabs { BrowserTab, css, open_tab, wait }
import ../state/speaker { Chime, Speaker }

pub data SilentSpeaker {}

pub SilentSpeaker is Speaker {
  fn wake(self) {}
  fn play(self, _chime: Chime) {}
}

pub const eight_names = "Ada, Bo, Cy, Di, Ed, Flo, Gus, Hal"

// The break after level 6 begins at 11:10 AM, and retires the green 25s. There are then 64 greens
// on the table, and 86 blacks in the case.
pub const until_exchange = 130m

// Starts the clock from the opening form, with only the changes that are given.
pub fn start_game(
  preset: Str? = none,
  players: Int? = none,
  home_by: Str? = none,
  names: Str? = none,
  entries_through: Int? = none,
) -> BrowserTab {
  tab = open_tab("/")
  if preset is some(label) { tab.click(label) }
  if players is some(count) { tab.type("Players", "{count}") }
  if home_by is some(time) { tab.type("Home by", time) }
  if names is some(typed) { tab.type("Names, if you like", typed) }
  if entries_through is some(level) {
    tab.type("Rebuys and late arrivals", "Through level {level}")
  }

  tab.click("Start the clock")
  tab
}

// Starts the usual game, and comes back to it this much later.
pub fn game_after(time: Duration, names: Str? = none, entries_through: Int? = none) -> BrowserTab {
  come_back_after(start_game(names: names, entries_through: entries_through), time)
}

// Closes the page, and opens it again later.
pub fn come_back_after(tab: BrowserTab, time: Duration) -> BrowserTab {
  tab.close()
  wait(time)
  open_tab("/")
}

// Does something to the game in another tab, which this one doesn't hear of.
pub fn unheard_by(tab: BrowserTab, steps: fn(BrowserTab)) {
  elsewhere = open_tab("/", browser: "elsewhere")
  elsewhere.store(:local, "tonight", tab.stored(:local, "tonight"))
  steps(elsewhere)
  tab.store(:local, "tonight", elsewhere.stored(:local, "tonight"), is_heard: false)
}

pub fn knock_out(tab: BrowserTab, names: [Str]) {
  for name in names { tab.click("Knock out {name}") }
}

// Knocks out Seats 1 to 7 in order, which leaves Seat 8 the winner.
pub fn knock_out_all_but_seat_8(tab: BrowserTab) {
  for seat in 1..=7 { tab.click("Knock out Seat {seat}") }
}

// The players whose turn it is in an exchange hand in these counts, one after another.
pub fn hand_in(tab: BrowserTab, counts: [Int], color: Str = "green") {
  for count in counts {
    tab.type("How many {color}", "{count}")
    tab.press("enter")
  }
}

// Everyone who's still to trade hands in the 8 greens that they were dealt.
pub fn finish_exchange(tab: BrowserTab) {
  while tab.is_visible("How many green") { hand_in(tab, [8]) }
  tab.click("Finish the exchange")
}

// Browsers differ in the kind of space that they put before AM.
pub fn shown(tab: BrowserTab, selector: Str) -> List<Text> {
  tab.texts(css(selector)).map(text => text.replace("\u{202f}", " "))
}

// The level, the time that's left, the blinds and what's next.
pub fn clock_face(tab: BrowserTab) -> Text {
  shown(tab, "h1, [role=timer], .blinds, .next").join(" | ")
}

pub fn schedule(tab: BrowserTab) -> List<Text> {
  var lines = List<Text>()
  for cells in shown(tab, ".schedule tbody tr > *").chunks(3) { lines.push(cells.join(", ")) }
  lines
}

// The players who are left, and their average stack.
pub fn figures(tab: BrowserTab) -> List<Text> { shown(tab, ".figures dd")[..2] }

// All that's said of a stack that's waiting to be handed over.
pub fn offered(tab: BrowserTab) -> Text {
  shown(tab, ".entry h2, .entry .pile-count, .entry p").join(" | ")
}

pub fn type_blind(tab: BrowserTab, amount: Str) { tab.type(css(".set-blinds input"), amount) }

pub fn set_blind(tab: BrowserTab, amount: Str) {
  tab.click("Change")
  type_blind(tab, amount)
  tab.click("Set")
}

// The line that announces the next blinds, and their mark.
pub fn announced(tab: BrowserTab) -> Text { shown(tab, ".next, .next-blinds .badge").join(", ") }

// The refusal or the question that the blinds form shows.
pub fn advice(tab: BrowserTab) -> Text { shown(tab, ".set-blinds [role=alert]").join(" ") }
