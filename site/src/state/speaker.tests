import test_tabs { open_tab, wait }

test "the real speaker plays each chime without stopping the page" with test_tabs {
  set_time_limit(2m)
  tab = open_tab("/")
  tab.type("Levels", "5 min")
  tab.click("Rehearse it first")
  wait(4m)
  for _ in 0..5 { tab.click("Skip ahead") }
  expect tab.is_visible("End the break")
}
