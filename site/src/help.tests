import test_tabs { BrowserTab, css, role, wait }
import ./player { is_inside, open_game, thrown }

with test_tabs

fn is_in_sight(tab: BrowserTab, part: Str) -> Bool {
  is_inside(tab.bounding_box(part), tab.bounding_box(css(".help")))
}

fn is_at_its_title(tab: BrowserTab) -> Bool {
  is_in_sight(tab, css("#help-title")) and is_in_sight(tab, css(".help ol li:first-child b"))
}

fn open_help(tab: BrowserTab) {
  tab.click("How to play")
  wait(600ms)
}

test "in a small window, How to play opens at its title each time, and Got it can be reached" {
  tab = open_game()
  (width, height) = each((844, 390), (667, 375), (320, 568))
  tab.resize(width, height)
  open_help(tab)
  expect is_at_its_title(tab)
  tab.scroll_by(css(".help"), 0.0, 1000.0)
  wait(1s)
  expect is_in_sight(tab, "Got it")
  tab.press("escape")
  expect tab.count(role(:dialog)) == 0

  open_help(tab)
  expect is_at_its_title(tab)
  tab.press("tab")
  wait(1s)
  expect tab.is_focused("Got it") and is_in_sight(tab, "Got it")
}
