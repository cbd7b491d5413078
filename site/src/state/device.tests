import test_tabs { open_tab }
import ../views/host { SilentSpeaker }

shared type FakeDisplay { is_awake: Bool = false }

FakeDisplay is Display {
  fn keep_awake(edit self) -> Display.keep_awake {
    @is_awake = true
    :ok
  }

  fn let_sleep(edit self) -> Display.let_sleep {
    @is_awake = false
    :ok
  }
}

with test_tabs, Speaker = SilentSpeaker {}, Display = FakeDisplay {}

test "the screen is kept awake just while a game is on, and again after the page was hidden" {
  tab = open_tab("/")
  expect not Display.is_awake
  tab.click("Start the clock")
  expect Display.is_awake

  _ = Display.let_sleep()  // A browser does this itself as it hides a page.
  tab.hide()
  expect not Display.is_awake
  tab.show()
  expect Display.is_awake

  for seat in 1..=7 { tab.click("Knock out Seat {seat}") }
  expect not Display.is_awake
  tab.click("Undo the last knockout")
  expect Display.is_awake
  tab.click("End game")
  tab.click("End it")
  expect not Display.is_awake
}
