import test_tabs { BrowserTab, css, role, wait }
import ./player { click_and_settle, let_click_settle, open_game }
import ./screen { is_inside, thrown }

with test_tabs

fn is_in_sight(tab: BrowserTab, part: Str) -> Bool {
  is_inside(tab.bounding_box(part), tab.bounding_box(css(".help")))
}

fn is_at_its_title(tab: BrowserTab) -> Bool {
  is_in_sight(tab, css("#help-title")) and is_in_sight(tab, css(".help ol li:first-child b"))
}

test "in a small window, How to play opens at its title each time, and Got it can be reached" {
  tab = open_game()
  (width, height) = each((844, 390), (667, 375), (320, 568))
  tab.resize(width, height)
  click_and_settle(tab, "How to play")
  expect is_at_its_title(tab)
  tab.scroll_by(css(".help"), 0.0, 1000.0)
  wait(1s)
  expect is_in_sight(tab, "Got it")
  tab.press("escape")
  expect tab.count(role(:dialog)) == 0

  click_and_settle(tab, "How to play")
  expect is_at_its_title(tab)
  tab.press("tab")
  wait(1s)
  expect tab.is_focused("Got it") and is_in_sight(tab, "Got it")
}

test "it opens at its title in any window, however it's opened, and Space or Enter then closes it" {
  set_time_limit(120s)
  tab = open_game()
  key = each("space", "enter")
  for width in [320, 568, 721, 1280] {
    for height in [240, 320, 400, 480, 568, 800] {
      tab.resize(width, height)
      if key == "space" { tab.click("How to play") } else { tab.press_in("How to play", key) }
      let_click_settle()
      expect is_at_its_title(tab) and is_in_sight(tab, css(".help :focus"))
      tab.press(key)
      expect tab.count(role(:dialog)) == 0 and tab.is_focused("Hold to throw") and thrown(tab) == ""
    }
  }
}
