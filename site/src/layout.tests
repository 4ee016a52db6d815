// What fits on screen, in windows of many sizes.
import test_tabs { BrowserTab, css, wait }
import ./player {
  choose_market, click_and_settle, open_game, open_quiet_game, press_refused, throw_all,
  throw_button,
}
import ./screen { in_hand, is_inside, window_box }

with test_tabs

// This has the longest name and the most heights, and begins with the fish whose name is longest.
fn open_salmon_run_backwards(pace: Str, has_touch_screen: Bool) -> BrowserTab {
  tab = open_quiet_game(market: "The Salmon Run", pace: pace, has_touch_screen: has_touch_screen)
  click_and_settle(tab, "Backwards")
  expect in_hand(tab) == ["Sockeye"]
  tab
}

// Says what's wrong in a window of this size.
fn misfits(tab: BrowserTab, width: Int, height: Int) -> List<Text> {
  tab.resize(width, height)
  window = window_box(width, height)
  var wrong = List<Text>()
  for part in [".scene", ".commentary", ".tickets", ".throw"] {
    if not is_inside(tab.bounding_box(css(part)), window) { wrong.push("{part} is off screen") }
  }

  // A scene of any other shape would lose its highest throws, or the people at its sides.
  scene = tab.bounding_box(css(".scene"))
  if scene.height < 150.0 or not 1.49 <= scene.width / scene.height <= 3.01 {
    wrong.push("the scene is cropped or tiny")
  }

  if tab.overflows_horizontally(css("html")) { wrong.push("the page scrolls sideways") }
  box = tab.bounding_box(css(".held"))
  if not tab.bounding_boxes(css(".held small, .held b")).all(words => is_inside(words, box)) {
    wrong.push("the fish's name spills")
  }

  wrong.map(fault => "{width} by {height}: {fault}")
}

test "a round starts with the scene, the advice, the tickets and the big button on screen" {
  set_time_limit(120s)
  tab = open_salmon_run_backwards(each("Take your time", "Rush hour"), each(false, true))
  for (width, height) in [
    (960, 600), (683, 650), (640, 620), (960, 720), (1280, 520), (320, 568), (390, 800),
  ] {
    expect misfits(tab, width, height) == []
  }
}

// These have the least that's promised, both sides of each size in layouts.css, and some in
// between.
const widths = [
  320, 359, 360, 374, 375, 440, 520, 599, 600, 666, 667, 720, 721, 840, 960, 961, 1000, 1001, 1120,
  1121, 1280, 2560,
]

const heights = [375, 400, 401, 430, 500, 501, 567, 568, 620, 621, 680, 740, 741, 820, 1440]

test "that holds in any window that's at least 320 by 568, or at least 667 by 375" {
  set_time_limit(240s)
  tab = open_salmon_run_backwards("Rush hour", each(false, true))
  var wrong = List<Text>()
  for width in widths {
    for height in heights.filter(it => it >= 568 or width >= 667) {
      wrong.append(misfits(tab, width, height))
    }
  }

  expect wrong == []
}

test "on any screen, nothing spills out and the scene and the button show together" {
  set_time_limit(120s)
  for (width, height) in [(360, 680), (844, 390), (768, 1024), (1024, 768), (1366, 650)] {
    tab = open_game()
    tab.resize(width, height)
    tab.click("Rush hour")
    choose_market(tab, "The Salmon Run")
    button = tab.bounding_box(throw_button)
    expect tab.bounding_box(css(".scene")).y >= 0.0 and button.y + button.height <= F64(height)
    expect not tab.overflows_horizontally(css("html, header, .ticket .slip, #markets button"))
    tab.close()
  }
}

test "on a phone, upright or sideways, all four buttons and the whole bubble are on screen" {
  set_time_limit(120s)
  tab = open_quiet_game()
  throw_all(tab, [2, 4])
  for (width, height) in [(390, 800), (844, 390), (360, 680), (667, 375), (1024, 768)] {
    tab.resize(width, height)
    window = window_box(width, height)
    big_button = tab.bounding_box("Hold to throw")
    tab.click("Hint")
    wait(500ms)
    expect tab.bounding_box("Hold to throw") == big_button and is_inside(big_button, window)
    for button in ["Take back", "Hint", "Go back there"] {
      expect is_inside(tab.bounding_box(button), window)
    }

    expect tab.texts(css(".shout")) == ["Wrong fish!"]
    expect is_inside(tab.bounding_box(css(".shout")), tab.bounding_box(css(".scene")))
    expect not tab.overflows_horizontally(css("html, header, .controls button, .talk"))
    tab.click("Take back")
    throw_all(tab, [4])
  }
}

test "on any screen, Backwards, the big button and the longer name all fit" {
  set_time_limit(120s)
  tab = open_salmon_run_backwards("Rush hour", false)
  for (width, height) in [
    (390, 800), (844, 390), (360, 680), (600, 360), (667, 375), (721, 900), (1001, 768),
  ] {
    tab.resize(width, height)
    window = window_box(width, height)
    for button in tab.bounding_boxes(css("header button, #throw")) {
      expect is_inside(button, window)
    }

    name = tab.bounding_box(css(".scoreboard h2", text: "The Salmon Run, backwards"))
    expect is_inside(name, tab.bounding_box(css(".stage")))
    expect not name.overlaps(tab.bounding_box(css(".scoreboard dl")))
    expect not tab.overflows_horizontally(css("html, header, .segmented, .scoreboard h2"))
  }
}

test "a touch screen's larger buttons fit too, and so does the longer name on Your turn" {
  set_time_limit(120s)
  tab = open_quiet_game(market: "The Salmon Run", pace: "Rush hour", has_touch_screen: true)
  tab.tap("Backwards")
  tab.tap("Show me")
  for (width, height) in [
    (390, 800), (844, 390), (320, 640), (360, 680), (600, 375), (721, 900), (1001, 768),
    (1366, 650),
  ] {
    tab.resize(width, height)
    window = window_box(width, height)
    expect is_inside(tab.bounding_box("Backwards"), window)
    expect is_inside(tab.bounding_box(css("#your-turn small")), tab.bounding_box("Your turn"))
    expect not tab.overflows_horizontally(css("html, header, .segmented"))
  }
}

test "the reason why Backwards is refused is clear of the controls" {
  tab = open_quiet_game()
  press_refused(tab, "Backwards")
  for (width, height) in [(360, 680), (844, 390)] {
    tab.resize(width, height)
    expect not tab.bounding_box(css(".toast")).overlaps(tab.bounding_box(css(".controls")))
  }
}

test "all of How to play fits a small phone" {
  tab = open_game()
  tab.resize(360, 680)
  tab.click("How to play")
  wait(1s)
  for part in [css("#help-title"), "Got it"] {
    expect is_inside(tab.bounding_box(part), tab.bounding_box(css(".help")))
  }
}
