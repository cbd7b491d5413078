// Steps that several page tests share. A test begins at 9:00 AM, so unless it changes the form, it
// has eight players of 5,000 each until 1:00 PM, with levels of 20 minutes.
import test_tabs { BrowserTab, css, open_tab, wait }
import ../state/speaker { Chime, Speaker }

pub data SilentSpeaker {}

pub SilentSpeaker is Speaker {
  fn wake(self) {}
  fn play(self, _chime: Chime) {}
}

pub fn start_game() -> BrowserTab {
  tab = open_tab("/")
  tab.type("Names, if you like", "Ada, Bo, Cy, Di, Ed, Flo, Gus, Hal")
  tab.click("Start the clock")
  tab
}

// Closes the page, and opens it again later.
pub fn come_back_after(tab: BrowserTab, time: Duration) -> BrowserTab {
  tab.close()
  wait(time)
  open_tab("/")
}

// Does something to the game in another tab, which this one doesn't hear of.
pub fn unheard_by(tab: BrowserTab, steps: fn(BrowserTab)) {
  elsewhere = open_tab("/", browser: "elsewhere")
  elsewhere.store(:local, "tonight", tab.stored(:local, "tonight"))
  steps(elsewhere)
  tab.store(:local, "tonight", elsewhere.stored(:local, "tonight"), is_heard: false)
}

// Browsers differ in the kind of space that they put before AM.
pub fn shown(tab: BrowserTab, selector: Str) -> List<Text> {
  tab.texts(css(selector)).map(text => text.replace("\u{202f}", " "))
}

// The level, the time that's left, the blinds and what's next.
pub fn clock_face(tab: BrowserTab) -> Text {
  shown(tab, "h1, [role=timer], .blinds, .next").join(" | ")
}

pub fn schedule(tab: BrowserTab) -> List<Text> {
  var lines = List<Text>()
  for cells in shown(tab, ".schedule tbody tr > *").chunks(3) { lines.push(cells.join(", ")) }
  lines
}

pub fn start_with_entries(
  preset: Str = "500 set",
  players: Int = 8,
  home_by: Str = "13:00",
  through: Str = "Through level 3",
) -> BrowserTab {
  tab = open_tab("/")
  tab.click(preset)
  tab.type("Players", "{players}")
  tab.type("Home by", home_by)
  tab.type("Rebuys and late arrivals", through)
  tab.click("Start the clock")
  tab
}

// The players who are left, and their average stack.
pub fn figures(tab: BrowserTab) -> List<Text> { shown(tab, ".figures dd")[..2] }

// All that's said of a stack that's waiting to be handed over.
pub fn offered(tab: BrowserTab) -> Text {
  shown(tab, ".entry h2, .entry .pile-count, .entry p").join(" | ")
}
