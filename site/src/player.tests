// What page tests do as a player would.
import test_tabs { BrowserTab, becomes_true, css, open_blank_tab, wait }
import ./screen { card_of }

pub const throw_button = "Hold to throw"

// Opens the page at the fishmonger's opening show. `stored` has keys and texts for it to find in
// the browser's storage. Without a `size`, the window is 1280 by 800.
pub fn open_page(
  frame_rate: Int = 10,
  is_quiet: Bool = false,
  stored: [(Str, Str)] = [],
  size: (Int, Int)? = none,
  has_touch_screen: Bool = false,
) -> BrowserTab {
  tab = open_blank_tab()
  if has_touch_screen { tab.add_touch_screen() }
  if size is some((width, height)) { tab.resize(width, height) }
  if is_quiet { tab.store(:local, "is_sound_on", "false") }
  for (key, text) in stored { tab.store(:local, key, text) }
  tab.visit("/")
  tab.set_frame_rate(frame_rate)
  tab
}

// Opens the page, ready for the first throw. In a fresh browser, and unless others are named,
// that's at First Light and Take your time.
pub fn open_game(market: Str? = none, pace: Str? = none, frame_rate: Int = 30) -> BrowserTab {
  tab = open_page(frame_rate: frame_rate)
  take_over(tab, market, pace)
  tab
}

// The same with few frames and no sound, so that a test can afford many throws.
pub fn open_quiet_game(
  market: Str? = none,
  pace: Str? = none,
  size: (Int, Int)? = none,
  has_touch_screen: Bool = false,
) -> BrowserTab {
  tab = open_page(is_quiet: true, size: size, has_touch_screen: has_touch_screen)
  take_over(tab, market, pace)
  tab
}

fn take_over(tab: BrowserTab, market: Str?, pace: Str?) {
  click_and_settle(tab, "Your turn")
  if pace is some(label) { tab.click(label) }
  if market is some(name) { click_and_settle(tab, card_of(name)) }
}

// For half a second after a click, the page may take another for the rest of a double click. This
// waits until that's over, and whatever the click opened has come to rest.
pub fn let_click_settle() { wait(600ms) }

pub fn click_and_settle(tab: BrowserTab, target: Str) {
  tab.click(target)
  let_click_settle()
}

// Holds Space until the meter shows this height, and lets go.
pub fn aim_and_release(tab: BrowserTab, height: Int) {
  tab.key_down("space")
  expect becomes_true(3s, () => tab.texts(css(".notch.aimed")) == ["{height}"])
  tab.key_up("space")
}

// Makes each throw at the patient pace, and waits for the beat after it.
pub fn throw_all(tab: BrowserTab, heights: [Int]) {
  for height in heights {
    aim_and_release(tab, height)
    wait(750ms)
  }
}

pub fn choose_market(tab: BrowserTab, name: Str) { tab.click(card_of(name)) }

// A test's own click won't press a button that's marked as off, though a player's can.
pub fn press_refused(tab: BrowserTab, button: Str) {
  tab.hover(button)
  tab.pointer_down()
  tab.pointer_up()
  wait(1s)
}
