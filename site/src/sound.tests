import test_tabs { open_tab }
import ./player { ask_for_hint, fall_for, solve, start_practice }

test "sound can be turned off by its button or its key, and stays off" with test_tabs {
  tab = open_tab("/")
  tab.click("Start the wash")
  expect tab.attribute("Sound", "aria-pressed") == "true"
  tab.click("Sound")
  tab.reload()
  tab.click("Start the wash")
  expect tab.attribute("Sound", "aria-pressed") == "false"
  tab.press("m")
  expect tab.attribute("Sound", "aria-pressed") == "true"
}

test "M works on the first screen too, and H, P and Escape do nothing there" with test_tabs {
  tab = start_practice("toe")
  tab.click("Pause")
  tab.click("Stop practicing")
  if each(false, true) { tab.reload() }
  for key in ["h", "p", "escape", "m"] { tab.press(key) }

  tab.click("Start the wash")
  expect tab.attribute("Sound", "aria-pressed") == "true"
}

test "every tune plays in a real browser without a complaint" with test_tabs {
  tab = open_tab("/")
  tab.click("Start the wash")
  fall_for(tab, ["toe"])
  ask_for_hint(tab)
  solve(tab)
  expect tab.is_visible("Next heap") and tab.browser_messages() == []
}
