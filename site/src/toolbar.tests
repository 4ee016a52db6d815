import test_tabs { BrowserTab, becomes_true, css, role, wait }
import ./player { aim_and_release, open_game, open_quiet_game, throw_all }
import ./samples { market_named }
import ./screen { card_of, in_hand, receipt, scores, thrown }

with test_tabs

// What the big button says once a fish has left.
fn words_after_throw(is_last: Bool) -> Str {
  if is_last { "All thrown" } else { "Longer is higher" }
}

test "starting over clears the air and the hold, and keeps the record" {
  tab = open_game()
  throw_all(tab, [4, 1])
  tab.key_down("space")
  tab.click("Start over")
  tab.key_up("space")
  wait(2s)
  expect thrown(tab) == "" and in_hand(tab) == ["Sockeye"] and scores(tab) == ["0/6", "0", "1"]
}

test "only a different pace starts the round over" {
  tab = open_game()
  throw_all(tab, [4])
  tab.click("Take your time")
  throw_all(tab, [1])
  expect thrown(tab) == "4 1"
  tab.click("Rush hour")
  expect thrown(tab) == ""
}

test "a rush can be played perfectly, a throw to a beat" {
  set_time_limit(120s)
  tab = open_game(pace: "Rush hour", frame_rate: 20)
  aim_and_release(tab, 4)
  for index, height in [1, 1, 3, 1, 2] {
    aim_and_release(tab, height)
    expect tab.is_visible("Leaves on the beat")
    expect becomes_true(2s, () => tab.is_visible(words_after_throw(index == 4)))
  }

  wait(2s)
  expect scores(tab) == ["6/6", "6", "6"]
}

test "a market with heights missing can be sold out in a rush, which is that pace's record alone" {
  set_time_limit(120s)
  tab = open_quiet_game(market: "Odd Lots", pace: "Rush hour")
  for index, height in market_named("Odd Lots").solution {
    aim_and_release(tab, height)
    expect becomes_true(3s, () => tab.is_visible(words_after_throw(index == 11)))
  }

  wait(3s)
  expect scores(tab) == ["12/12", "12", "12"] and tab.is_visible("Sold out!")
  tab.click("Take your time")
  expect scores(tab) == ["0/12", "0", "0"]
}

test "a rush waits for the first throw, and for none after that" {
  tab = open_game(pace: "Rush hour", frame_rate: 20)
  wait(5s)
  expect thrown(tab) == "" and tab.count(css(".fuse")) == 0
  aim_and_release(tab, 3)
  wait(4s)
  expect thrown(tab) == "3 1 1" and tab.count(css(".fuse")) == 1
}

test "the fuse burns down to the beat" {
  tab = open_game(pace: "Rush hour", frame_rate: 20)
  aim_and_release(tab, 1)

  // This is two thirds of a 1950 ms beat.
  wait(1300ms)
  expect tab.attribute(css(".fuse span"), "style") == "width: 33%;"
}

test "Pause stops a rush on the next beat, and Space goes on with it" {
  tab = open_game(pace: "Rush hour", frame_rate: 20)
  aim_and_release(tab, 4)
  tab.click("Pause")
  wait(10s)
  expect thrown(tab) == "4" and tab.has_text(css(".commentary"), "The beat waits")
  aim_and_release(tab, 2)
  wait(2s)
  expect thrown(tab) == "4 2 1" and not tab.has_text(css(".commentary"), "The beat waits")
}

test "Pause is on from a rush's first throw to its last, and Escape then stops nothing" {
  tab = open_quiet_game()
  expect not tab.is_visible("Pause")
  tab.click("Rush hour")
  expect tab.is_visible("Pause") and tab.is_disabled("Pause")
  tab.press("space")
  expect tab.is_enabled("Pause")
  expect becomes_true(15s, () => tab.is_visible("All thrown")) and tab.is_disabled("Pause")

  tab.press("escape")
  expect not tab.has_text(css(".commentary"), "The beat waits")
  expect becomes_true(5s, () => tab.is_visible("Closing time"))
  expect receipt(tab)[1..]
    == ["Customers served 3 of 6", "Longest streak New best 2", "Fish for the cat 3"]
}

test "Escape pauses a rush, but a fish that was let go still leaves on its beat" {
  tab = open_game(pace: "Rush hour", frame_rate: 20)
  aim_and_release(tab, 4)
  aim_and_release(tab, 2)
  tab.press("escape")
  wait(7s)
  expect thrown(tab) == "4 2" and tab.has_text(css(".commentary"), "The beat waits")
}

test "leaving the tab pauses a rush, and gives up the hold" {
  tab = open_game(pace: "Rush hour", frame_rate: 20)
  aim_and_release(tab, 4)
  tab.key_down("space")
  tab.hide()
  wait(10s)
  tab.show()
  wait(10s)
  expect thrown(tab) == "4" and tab.count(css(".aimed")) == 0
}

test "opening the help pauses a rush, and closing it gives Space back to the game" {
  tab = open_game(pace: "Rush hour", frame_rate: 20)
  aim_and_release(tab, 4)
  tab.click("How to play")
  wait(10s)
  expect tab.texts(css(".kinds li")) == ["King", "Sockeye", "Coho", "Pink", "Masu"]
  tab.press("space")
  expect tab.count(css(".kinds li")) == 0 and thrown(tab) == "4"
  aim_and_release(tab, 1)
  expect thrown(tab) == "4 1"
}

test "going to the markets pauses a rush, and Space goes on with it" {
  tab = open_game(pace: "Rush hour", frame_rate: 20)
  aim_and_release(tab, 4)
  tab.click(role(:button, "Markets"))
  wait(5s)
  expect thrown(tab) == "4"
  aim_and_release(tab, 2)
  expect thrown(tab) == "4 2"
}

test "no button in the toolbar leaves a rush running out of sight, or takes Space from the game" {
  set_time_limit(120s)
  tab = open_game(pace: "Rush hour", frame_rate: 10)
  for button in [".segmented", ".actions", ".extras"].flat_map(group => buttons_in(tab, group)) {
    tab.click("Rush hour")
    tab.click("Start over")
    tab.press("space")
    tab.click(button)
    is_hidden = tab.count(role(:dialog)) > 0 or tab.bounding_box(css(".scene")).y < 0.0
    wait(2500ms)
    expect not is_hidden or thrown(tab) == "1"

    if tab.count(role(:dialog)) > 0 { tab.click("Got it") }
    expect tab.is_focused(css("#throw, #your-turn"))
  }
}

fn buttons_in(tab: BrowserTab, group: Str) -> List<Text> {
  List.filled_by(tab.count(css("{group} button")), n => css("{group} button:nth-child({n + 1})"))
}

test "Markets brings the markets into view, and Tab then goes to the first" {
  tab = open_game()
  tab.press_in(role(:button, "Markets"), "enter")
  wait(1s)
  markets = tab.bounding_box(css("#markets"))
  expect markets.y >= 0.0 and markets.y + markets.height <= 800.0
  tab.press("tab")
  expect tab.is_focused(card_of("First Light"))
}
