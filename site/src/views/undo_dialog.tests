import test_tabs { BrowserTab, css, open_tab, wait }
import ../state/speaker { Speaker }
import ./host {
  SilentSpeaker, come_back_after, figures, game_after, hand_in, shown, unheard_by, until_exchange,
}

with test_tabs, Speaker = SilentSpeaker {}

// What the open question says below its title.
fn question(tab: BrowserTab) -> Text { shown(tab, "dialog p").join(" ") }

// Seat 3 has rebought, and it's five seconds before the exchange at 11:10 AM.
fn ask_to_undo_rebuy() -> BrowserTab {
  first = game_after(until_exchange - 1m, entries_through: 6)
  for button in ["Knock out Seat 3", "Rebuy Seat 3", "Hand over"] { first.click(button) }
  tab = come_back_after(first, 55s)
  tab.click("Undo Seat 3's rebuy")
  expect question(tab) == "Seat 3 got 5 yellow. Put those back in the case."
  tab
}

test "if an exchange begins while she's asked about undoing an entry, she's told it's too late" {
  tab = ask_to_undo_rebuy()
  wait(6s)
  expect question(tab) == "It's too late to undo this. Seat 3 keeps the 5 yellow."
  expect tab.is_disabled("Undo it")
  tab.click("Cancel")
  tab.click("Keep them for now")
  expect figures(tab) == ["8 of 8", "5,625"]
}

test "an entry is undone if that's confirmed just before an exchange" {
  tab = ask_to_undo_rebuy()
  wait(4s)
  tab.click("Undo it")
  expect question(tab) == "" and figures(tab) == ["7 of 8", "5,714"]
}

// All that can become of the game while the question is open.
type Meanwhile =
  | nothing
  | pause
  | exchange
  | exchange_put_off
  | knockout
  | bring_back
  | win
  | later_entry
  | undone
  | undone_and_more
  | game_ended
  | new_game

// Makes it happen in another tab, from five seconds before the exchange.
fn bring_about(meanwhile: Meanwhile, tab: BrowserTab, undo: Str) {
  if meanwhile is :exchange | :exchange_put_off { wait(5s) }
  buttons: List<Text> = match meanwhile {
    :nothing | :exchange => []
    :pause => ["Pause"]
    :exchange_put_off => ["Keep them for now"]
    :knockout => ["Knock out Seat 1"]
    :bring_back => ["Bring back Seat 2"]
    :win => tab.texts(css("li:not(.out) .name"))[1..].map(name => "Knock out {name}")
    :later_entry => ["Rebuy Seat 2", "Hand over"]
    :undone => [undo, "Undo it"]
    :undone_and_more => [undo, "Undo it", "Rebuy Seat 2", "Hand over"]
    :game_ended => ["End game", "End it"]
    :new_game => ["End game", "End it", "Start the clock"]
  }

  for button in buttons { tab.click(button) }
}

// What the host has to be told if the entry can't be undone, so that the real chips end up where
// the page counts them.
fn bad_news(meanwhile: Meanwhile, name: Str) -> Text? {
  match meanwhile {
    :nothing | :pause => none
    :exchange | :exchange_put_off | :knockout | :bring_back | :win =>
      "It's too late to undo this. {name} keeps the 5 yellow."
    :later_entry => "A later entry has to be undone first. {name} keeps the 5 yellow."
    :undone | :undone_and_more => "This has already been undone."
    :game_ended | :new_game => "This can't be undone, since that game is over."
  }
}

test "whatever happens meanwhile, an entry's Undo it either undoes it or says that it didn't" {
  set_time_limit(3m)
  (name, entry, button) =
    each(("Seat 3", "rebuy", "Rebuy Seat 3"), ("Seat 9", "arrival", "Add a player"))
  (meanwhile, is_heard, undo) = (each(Meanwhile.all), each(false, true), "Undo {name}'s {entry}")
  tab = game_after(until_exchange - 5s, entries_through: 6)
  for step in ["Knock out Seat 2", "Knock out Seat 3", button, "Hand over", undo] {
    tab.click(step)
  }

  if is_heard {
    bring_about(meanwhile, open_tab("/"), undo)
  } else {
    unheard_by(tab, elsewhere => bring_about(meanwhile, elsewhere, undo))
  }

  saved = tab.stored(:local, "tonight")
  if tab.is_enabled("Undo it") { tab.click("Undo it") }
  if bad_news(meanwhile, name) is some(news) {
    expect question(tab) == news and tab.is_disabled("Undo it")
    expect tab.stored(:local, "tonight") == saved
    tab.click("Cancel")
  } else {
    expect figures(tab) == ["6 of 8", "6,666"]
  }

  expect question(tab) == ""
}

test "whatever another tab does, a swap's Undo it either undoes it or says that it didn't" {
  tab = game_after(until_exchange, entries_through: 3)
  hand_in(tab, [9])
  tab.click("Recount Seat 1")
  (buttons, counts, is_too_late): (List<Text>, List<Int>, Bool) = each(
    ([], [], false),
    ([], [8], false),
    (["Recount Seat 1", "Undo it"], [], true),
    (["Recount Seat 1", "Undo it"], [5], true),
    ([], [8, 8, 8, 8, 8, 8, 7], true),
    (["End game", "End it"], [], true),
  )

  unheard_by(tab, elsewhere => {
    for button in buttons { elsewhere.click(button) }
    hand_in(elsewhere, counts)
    if elsewhere.is_visible("Finish the exchange") { elsewhere.click("Finish the exchange") }
  })

  saved = tab.stored(:local, "tonight")
  tab.click("Undo it")
  news = "Nothing was undone, since Seat 1's swap has changed or the exchange is over."
  expect tab.is_visible(news) == is_too_late
  expect (tab.stored(:local, "tonight") == saved) == is_too_late
}
