import test_tabs { css, wait }
import ./player { clock, fall_for, read_heap, sock, solve, start_wash, tap }

with test_tabs

test "a pause stops the clock and hides the heap, and leaves it as it was" {
  tab = start_wash()
  heap = read_heap(tab)
  tap(tab, 5)
  wait(2s)
  tab.click("Pause")
  wait(1m)
  expect tab.count(css(".sock")) == 0 and clock(tab) == "2.0 s"
  tab.click("Keep looking")
  wait(1s)
  expect read_heap(tab) == heap and clock(tab) == "3.0 s"
  expect tab.attribute(sock(5), "aria-pressed") == "true"
}

test "leaving the tab pauses a search, but not the rest between heaps" {
  tab = start_wash()
  tab.hide()
  wait(1m)
  tab.show()
  expect tab.is_visible("Paused") and clock(tab) == "0.0 s"
  tab.press("escape")
  solve(tab)
  tab.hide()
  tab.show()
  expect not tab.is_visible("Paused") and tab.is_visible("Next heap")
}

test "starting over goes back to a first heap, with nothing left of the old one" {
  tab = start_wash()
  solve(tab)
  tab.click("Next heap")
  fall_for(tab, ["toe"])
  tab.press("p")
  tab.click("Start over")
  expect tab.is_visible("Heap 1 of 5 · 12 socks") and clock(tab) == "0.0 s"
  expect tab.count(css(".ring")) == 0 and tab.count(css(".pair")) == 0
}

test "a pause lists every key, in a window of any size" {
  (width, height) = each((320, 568), (640, 400), (683, 700), (1280, 800))
  tab = start_wash()
  tab.resize(width, height)
  tab.press("p")
  expect tab.has_text(css("dialog"), "The arrow keys")
  expect commands.all.all(command => tab.has_text(css("dialog"), command.label))
}

test "a phone is spared the list of keys" {
  tab = start_wash(window: (390, 720), has_touch_screen: true)
  tab.click("Pause")
  expect not tab.has_text(css("dialog"), "The arrow keys")
}
