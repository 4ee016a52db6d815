// What page tests read back from the page.
import test_tabs { BoundingBox, BrowserTab, css }

// The market's name, over the scene.
pub fn title(tab: BrowserTab) -> Text { tab.texts(css(".scoreboard h2")).join(" ") }

pub fn pace_on(tab: BrowserTab) -> Text {
  tab.texts(css(`.segmented [aria-pressed="true"]`)).join(" ")
}

pub fn in_hand(tab: BrowserTab) -> List<Text> { tab.texts(css(".held b")) }

// The rail's tickets, soonest first, each with its stamp.
pub fn rail(tab: BrowserTab) -> List<Text> { tab.texts(css(".ticket")) }

// The height of each throw so far, as the chart has them.
pub fn thrown(tab: BrowserTab) -> Text { tab.texts(css("#this-round .ice-row small")).join(" ") }

// Whether just these throws have been made, and no fish is being aimed.
pub fn is_left_with(tab: BrowserTab, throws: Str) -> Bool {
  thrown(tab) == throws and tab.count(css(".aimed")) == 0
}

// The figures over the scene, from left to right.
pub fn scores(tab: BrowserTab) -> List<Text> { tab.texts(css(".scoreboard dd")) }

pub fn is_practice(tab: BrowserTab) -> Bool { tab.has_text(css(".scoreboard"), "Practice") }

// What the wrapper calls out, and then the report of the latest beat.
pub fn said(tab: BrowserTab) -> List<Text> { tab.texts(css(".shout, .commentary b")) }

// The advice, or the hint that's in its place.
pub fn advice(tab: BrowserTab) -> Text { tab.texts(css(".commentary span")).join("") }

// What a screen reader is told of the Best streak panel's chart.
pub fn best_chart(tab: BrowserTab) -> Text { tab.name_of(css("#best .arcs")) }

// The receipt's heading and its figures, if it's showing.
pub fn receipt(tab: BrowserTab) -> List<Text> { tab.texts(css("#receipt h2, #receipt dl div")) }

// The Best streak panel's summary, if it has one.
pub fn headline(tab: BrowserTab) -> List<Text> { tab.texts(css("#best strong")) }

pub fn says_unreadable(tab: BrowserTab) -> Bool {
  tab.has_text(css("#best"), "Your saved streaks couldn't be read, so they start afresh.")
}

pub fn card_of(market: Str) -> Text { css("#markets button", showing: market) }

// What a market's card says of its record.
pub fn card_record(tab: BrowserTab, market: Str) -> Text {
  card = tab.texts(css("#markets b")).find(market) else panic("{market} has no card")
  tab.texts(css("#markets .record"))[card]
}

pub fn card_records(tab: BrowserTab) -> List<Text> {
  ["First Light", "Harbor Steps", "Odd Lots"].map(market => card_record(tab, market))
}

pub fn window_box(width: Int, height: Int) -> BoundingBox {
  BoundingBox { x: 0.0, y: 0.0, width: F64(width), height: F64(height) }
}

// Whether all of the inner box is within the outer, to half a pixel.
pub fn is_inside(inner: BoundingBox, outer: BoundingBox) -> Bool {
  inner.x >= outer.x - 0.5
    and inner.x + inner.width <= outer.x + outer.width + 0.5
    and inner.y >= outer.y - 0.5
    and inner.y + inner.height <= outer.y + outer.height + 0.5
}
