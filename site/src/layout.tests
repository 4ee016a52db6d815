// What a round needs is on screen when it starts.
import test_tabs { BoundingBox, BrowserTab, css, open_blank_tab, wait }
import ./player { choose_market, in_hand, is_inside }

with test_tabs

// This has the longest name and the most heights, and begins with the fish whose name is longest.
fn open_salmon_run_backwards(pace: Str, has_touch_screen: Bool) -> BrowserTab {
  tab = open_blank_tab()
  if has_touch_screen { tab.add_touch_screen() }
  tab.visit("/")
  tab.set_frame_rate(10)
  tab.click(pace)
  choose_market(tab, "The Salmon Run")
  wait(600ms)
  tab.click("Backwards")
  wait(600ms)
  expect in_hand(tab) == ["Sockeye"]
  tab
}

// Says what's wrong in a window of this size.
fn misfits(tab: BrowserTab, width: Int, height: Int) -> List<Text> {
  tab.resize(width, height)
  window = BoundingBox { x: 0.0, y: 0.0, width: F64(width), height: F64(height) }
  var wrong = List<Text>()
  for part in [".scene", ".commentary", ".tickets", ".throw"] {
    if not is_inside(tab.bounding_box(css(part)), window) { wrong.push("{part} is off screen") }
  }

  if tab.overflows_horizontally(css("html")) { wrong.push("the page scrolls sideways") }
  box = tab.bounding_box(css(".held"))
  if not tab.bounding_boxes(css(".held small, .held b")).all(words => is_inside(words, box)) {
    wrong.push("the fish's name spills")
  }

  wrong.map(fault => "{width} by {height}: {fault}")
}

test "a round starts with the scene, the advice, the tickets and the big button on screen" {
  set_time_limit(120s)
  tab = open_salmon_run_backwards(each("Take your time", "Rush hour"), each(false, true))
  for (width, height) in [
    (960, 600), (683, 650), (640, 620), (960, 720), (1280, 520), (320, 568), (390, 800),
  ] {
    expect misfits(tab, width, height) == []
  }
}
