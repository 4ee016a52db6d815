import test_tabs { BoundingBox, BrowserTab, becomes_true, css, wait }
import ./player { open_quiet_game, throw_all }
import ./samples { market_named }
import ./screen { is_inside, thrown, window_box }

with test_tabs

const solution = market_named("The Salmon Run").solution
const phone = (390, 800)
const chart_window = "#chart-window"

fn letter_of(tab: BrowserTab, fish: Int) -> BoundingBox {
  tab.bounding_box(css("#this-round .ice-row li:nth-child({fish + 1}) abbr"))
}

fn is_in_view(tab: BrowserTab, fish: Int) -> Bool {
  is_inside(letter_of(tab, fish), tab.bounding_box(css(chart_window)))
}

test "on a phone, the letters have room, and the fish in hand is in view before every throw" {
  set_time_limit(120s)
  tab = open_quiet_game(market: "The Salmon Run", size: phone)
  expect letter_of(tab, 0).width >= 24.0 and not is_in_view(tab, 23)
  for fish, height in solution {
    expect is_in_view(tab, fish) and not tab.overflows_horizontally(css("html"))
    throw_all(tab, [height])
  }

  // The page hasn't moved, and the chart that's only kept as a record still fits.
  screen = window_box(phone.0, phone.1)
  expect is_inside(tab.bounding_box(css("h1")), screen) and is_inside(letter_of(tab, 23), screen)
  expect not tab.overflows_horizontally(css("#best .chart"))
  for fish in reverse 0..24 {
    tab.press("z")
    expect is_in_view(tab, fish)
  }
}

test "margins_px agrees with the styles, on both sides of the narrow layout's width" {
  tab = open_quiet_game(market: "The Salmon Run")
  for width in [320, narrow_width_px, narrow_width_px + 1, 1000] {
    tab.resize(width, 800)
    visible = tab.bounding_box(css(chart_window))
    columns_px = visible.x + visible.width - tab.bounding_box(css("#this-round .ice-row")).x
    spare_px = F64(margins_px(width)) - (F64(width) - columns_px)
    expect 0.0 <= spare_px < 2.0
  }
}

test "the chart can be scrolled ahead, and comes back for a throw, a hint or a new round" {
  tab = open_quiet_game(market: "The Salmon Run", size: phone)
  for (key, fish) in [("space", 1), ("h", 1), ("", 0)] {
    tab.scroll_by(css(chart_window), 600.0, 0.0)
    wait(2s)
    expect is_in_view(tab, 23) and not is_in_view(tab, 1)
    if key == "" { tab.click("Start over") } else { tab.press(key) }
    expect is_in_view(tab, fish)
  }
}

test "Space still throws after the chart has been clicked" {
  tab = open_quiet_game(market: "The Salmon Run", size: phone)
  tab.click(css(chart_window))
  tab.press("space")
  expect thrown(tab) == "1"
}

test "the losing throw is shown if that leaves the fish in hand in view, and on the receipt" {
  set_time_limit(120s)
  tab = open_quiet_game(market: "The Salmon Run", size: phone)
  throw_all(tab, List.filled(12, 1))
  expect not is_in_view(tab, 0)
  tab.press("h")
  expect is_in_view(tab, 0) and is_in_view(tab, 12)

  tab.resize(1280, 800)
  throw_all(tab, List.filled(4, 1))
  tab.press("h")
  tab.resize(phone.0, phone.1)
  expect becomes_true(1s, () => is_in_view(tab, 16))

  throw_all(tab, List.filled(8, 1))
  expect becomes_true(5s, () => tab.is_visible("Closing time")) and is_in_view(tab, 0)
}
