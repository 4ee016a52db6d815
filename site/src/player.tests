// What page tests do as a player would.
import test_tabs { BrowserTab, becomes_true, css, open_tab, wait }

pub const throw_button = "Hold to throw"

// Opens the page, ready for the first throw at First Light.
pub fn open_game() -> BrowserTab {
  tab = open_tab("/")
  tab.set_frame_rate(30)
  tab.click("Your turn")

  // Any sooner, and a tap would be taken for the rest of a double click.
  wait(600ms)
  tab
}

// Holds Space until the meter shows this height, and lets go.
pub fn aim_and_release(tab: BrowserTab, height: Int) {
  tab.key_down("space")
  expect becomes_true(3s, () => tab.texts(css(".notch.aimed")) == ["{height}"])
  tab.key_up("space")
}

// Makes each throw at the patient pace, and waits for the beat after it.
pub fn throw_all(tab: BrowserTab, heights: [Int]) {
  for height in heights {
    aim_and_release(tab, height)
    wait(750ms)
  }
}

pub fn choose_market(tab: BrowserTab, name: Str) {
  tab.click(css("#markets button", showing: name))
}
