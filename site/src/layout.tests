// What a round needs is on screen when it starts.
import test_tabs { BrowserTab, css }
import ./player { click_and_settle, open_quiet_game }
import ./screen { in_hand, is_inside, window_box }

with test_tabs

// This has the longest name and the most heights, and begins with the fish whose name is longest.
fn open_salmon_run_backwards(pace: Str, has_touch_screen: Bool) -> BrowserTab {
  tab = open_quiet_game(market: "The Salmon Run", pace: pace, has_touch_screen: has_touch_screen)
  click_and_settle(tab, "Backwards")
  expect in_hand(tab) == ["Sockeye"]
  tab
}

// Says what's wrong in a window of this size.
fn misfits(tab: BrowserTab, width: Int, height: Int) -> List<Text> {
  tab.resize(width, height)
  window = window_box(width, height)
  var wrong = List<Text>()
  for part in [".scene", ".commentary", ".tickets", ".throw"] {
    if not is_inside(tab.bounding_box(css(part)), window) { wrong.push("{part} is off screen") }
  }

  // A scene of any other shape would lose its highest throws, or the people at its sides.
  scene = tab.bounding_box(css(".scene"))
  if scene.height < 150.0 or not 1.49 <= scene.width / scene.height <= 3.01 {
    wrong.push("the scene is cropped or tiny")
  }

  if tab.overflows_horizontally(css("html")) { wrong.push("the page scrolls sideways") }
  box = tab.bounding_box(css(".held"))
  if not tab.bounding_boxes(css(".held small, .held b")).all(words => is_inside(words, box)) {
    wrong.push("the fish's name spills")
  }

  wrong.map(fault => "{width} by {height}: {fault}")
}

test "a round starts with the scene, the advice, the tickets and the big button on screen" {
  set_time_limit(120s)
  tab = open_salmon_run_backwards(each("Take your time", "Rush hour"), each(false, true))
  for (width, height) in [
    (960, 600), (683, 650), (640, 620), (960, 720), (1280, 520), (320, 568), (390, 800),
  ] {
    expect misfits(tab, width, height) == []
  }
}

// These have the least that's promised, both sides of each change of layout, and sizes in between.
const widths = [
  320, 359, 360, 440, 520, 599, 600, 666, 667, 720, 721, 840, 960, 961, 1000, 1001, 1280, 2560,
]

const heights = [375, 430, 500, 501, 567, 568, 620, 680, 740, 741, 820, 1440]

test "that holds in any window that's at least 320 by 568, or at least 667 by 375" {
  set_time_limit(240s)
  tab = open_salmon_run_backwards("Rush hour", each(false, true))
  var wrong = List<Text>()
  for width in widths {
    for height in heights.filter(it => it >= 568 or width >= 667) {
      wrong.append(misfits(tab, width, height))
    }
  }

  expect wrong == []
}
