// What page tests do as a player would.
import test_tabs { BoundingBox, BrowserTab, becomes_true, css, open_tab, wait }

pub const throw_button = "Hold to throw"

// Opens the page, ready for the first throw at First Light.
pub fn open_game() -> BrowserTab {
  tab = open_tab("/")
  tab.set_frame_rate(30)
  tab.click("Your turn")

  // Any sooner, and a tap would be taken for the rest of a double click.
  wait(600ms)
  tab
}

// Holds Space until the meter shows this height, and lets go.
pub fn aim_and_release(tab: BrowserTab, height: Int) {
  tab.key_down("space")
  expect becomes_true(3s, () => tab.texts(css(".notch.aimed")) == ["{height}"])
  tab.key_up("space")
}

// Makes each throw at the patient pace, and waits for the beat after it.
pub fn throw_all(tab: BrowserTab, heights: [Int]) {
  for height in heights {
    aim_and_release(tab, height)
    wait(750ms)
  }
}

pub fn in_hand(tab: BrowserTab) -> List<Text> { tab.texts(css(".held b")) }

// The height of each throw so far, as the chart has them.
pub fn thrown(tab: BrowserTab) -> Text { tab.texts(css("#this-round .ice-row small")).join(" ") }

// The figures over the scene, from left to right.
pub fn scores(tab: BrowserTab) -> List<Text> { tab.texts(css(".scoreboard dd")) }

pub fn choose_market(tab: BrowserTab, name: Str) {
  tab.click(css("#markets button", showing: name))
}

pub fn is_practice(tab: BrowserTab) -> Bool { tab.has_text(css(".scoreboard"), "Practice") }

// The advice, or the hint that's in its place.
pub fn advice(tab: BrowserTab) -> Text { tab.texts(css(".commentary span")).join("") }

// Whether all of the inner box is within the outer, to half a pixel.
pub fn is_inside(inner: BoundingBox, outer: BoundingBox) -> Bool {
  inner.x >= outer.x - 0.5
    and inner.x + inner.width <= outer.x + outer.width + 0.5
    and inner.y >= outer.y - 0.5
    and inner.y + inner.height <= outer.y + outer.height + 0.5
}
