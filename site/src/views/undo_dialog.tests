import test_tabs { BrowserTab, wait }
import ../state/speaker { Speaker }
import ./host { SilentSpeaker, come_back_after, figures, shown, start_with_entries }

with test_tabs, Speaker = SilentSpeaker {}

// What the open question says below its title.
fn question(tab: BrowserTab) -> Text { shown(tab, "dialog p").join(" ") }

// Seat 3 has rebought, and it's five seconds before the exchange at 11:10 AM.
fn ask_to_undo_rebuy() -> BrowserTab {
  first = come_back_after(start_with_entries(through: "Through level 6"), 129m)
  for button in ["Knock out Seat 3", "Rebuy Seat 3", "Hand over"] { first.click(button) }
  tab = come_back_after(first, 55s)
  tab.click("Undo Seat 3's rebuy")
  expect question(tab) == "Seat 3 got 5 yellow. Put those back in the case."
  tab
}

test "a question that's open as an exchange begins says that it's too late to undo" {
  tab = ask_to_undo_rebuy()
  wait(6s)
  expect question(tab) == "It's too late to undo this. Seat 3 keeps the 5 yellow."
  expect tab.is_disabled("Undo it")
  tab.click("Cancel")
  tab.click("Keep them for now")
  expect figures(tab) == ["8 of 8", "5,625"]
}

test "an undo that's confirmed just before an exchange counts" {
  tab = ask_to_undo_rebuy()
  wait(4s)
  tab.click("Undo it")
  expect question(tab) == "" and figures(tab) == ["7 of 8", "5,714"]
}
