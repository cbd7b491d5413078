// An exchange takes up the break after the last level for entries.
import test_tabs { BrowserTab, wait }
import ../state/speaker { Speaker }
import ./host { SilentSpeaker, clock_face, come_back_after, offered, start_with_entries }

with test_tabs, Speaker = SilentSpeaker {}

const notice = "Paused for last entries"

// Seat 3 went out at 11:09 AM, and this is how long the exchange has gone on since 11:10.
fn exchange_after(time: Duration, through: Str = "Through level 6") -> BrowserTab {
  tab = come_back_after(start_with_entries(through: through), 129m)
  tab.click("Knock out Seat 3")
  come_back_after(tab, 1m + time)
}

fn finish_exchange(tab: BrowserTab) {
  while tab.is_visible("How many green") {
    tab.type("How many green", "8")
    tab.press("enter")
  }

  tab.click("Finish the exchange")
}

test "an exchange that outlasts the last break for entries pauses it, so there's time to rebuy" {
  set_time_limit(2m)
  first = exchange_after(11m)
  if each(false, true) { first.click("Keep them for now") } else { finish_exchange(first) }
  expect clock_face(first).starts_with("Break | 0:00 |") and first.is_visible(notice)

  tab = come_back_after(first, 5m)
  tab.click("Rebuy Seat 3")
  expect offered(tab) == "Give 5,000 to Seat 3 | 5 yellow"
  tab.click("Hand over")
  wait(5s)
  expect tab.is_visible("8 of 8") and tab.is_visible(notice)
  tab.click(each("Resume", "End the break"))
  expect clock_face(tab).starts_with("Level 7 | 20:00 |") and tab.is_visible("Entries closed")
  expect not tab.is_visible(notice)
}
