import test_tabs { BrowserTab, becomes_true, css, wait }
import ./player { open_game, open_quiet_game, throw_all }
import ./samples { first_light_sold_out, market_named, saved_text }
import ./screen { headline, in_hand, is_practice, receipt, said, scores, thrown, title }

with test_tabs

test "a perfect round sells out, and leads to the next market" {
  tab = open_game()
  throw_all(tab, [4, 1, 1, 3, 1, 2])
  expect receipt(tab) == []
  wait(1s)
  expect receipt(tab)
    == ["Sold out!", "Customers served 6 of 6", "Longest streak New best 6", "Fish for the cat 0"]
  expect tab.is_focused("Next market")
  tab.press("space")
  expect title(tab) == "Harbor Steps" and in_hand(tab) == ["King"]
  expect receipt(tab) == []

  tab.reload()
  expect tab.is_visible("Play Harbor Steps")
}

test "a round with a drop is totted up, and matching its streak isn't a new best" {
  set_time_limit(120s)
  tab = open_game()
  throw_all(tab, [4, 1, 1, 3, 2, 2])
  wait(1s)
  expect receipt(tab) == [
    "Closing time",
    "Customers served 4 of 6",
    "Longest streak New best 3",
    "Fish for the cat 2",
  ]
  tab.click("Play again")
  expect scores(tab) == ["0/6", "0", "3"]
  throw_all(tab, [4, 1, 1, 3, 2, 2])
  wait(1s)
  expect receipt(tab)[2] == "Longest streak 3"
  tab.click("See it done")
  expect receipt(tab) == [] and tab.is_focused("Your turn")
}

test "three fish that come down at once all go to the cat, and a streak can still follow" {
  tab = open_quiet_game()
  throw_all(tab, [3, 2, 1])
  expect said(tab) == ["Dropped!", "3 fish came down at once."] and tab.count(css(".fallen")) == 3
  throw_all(tab, [3, 1, 2])
  wait(1s)
  expect receipt(tab) == [
    "Closing time",
    "Customers served 3 of 6",
    "Longest streak New best 3",
    "Fish for the cat 3",
  ]
  expect tab.texts(css("#receipt p")) == ["Throw 1, the Sockeye, lost the market."]
  expect headline(tab) == ["3 in a row, Nos. 4 to 6"]
}

test "Space that's still down from a rush's last throw doesn't dismiss the receipt" {
  tab = open_game(frame_rate: 10)
  tab.click("Rush hour")
  tab.press("space")
  expect becomes_true(10s, () => in_hand(tab) == ["Coho"])
  wait(1700ms)
  tab.key_down("space")
  expect becomes_true(3s, () => tab.is_focused("Play again"))
  tab.key_repeat("space")
  tab.key_up("space")
  expect tab.is_visible("Closing time")
}

test "a receipt's button answers only to a key that went down after it appeared" {
  set_time_limit(120s)
  key = each("space", "enter")
  (last_throw, button) = each((2, "Next market"), (3, "Play again"))
  tab = open_game(frame_rate: 10)
  throw_all(tab, [4, 1, 1, 3, 1, last_throw])
  tab.key_down(key)
  expect becomes_true(3s, () => tab.is_focused(button))
  tab.key_repeat(key)
  tab.key_up(key)
  expect receipt(tab) != []

  tab.key_down(key)
  tab.key_repeat(key)
  tab.key_up(key)
  expect receipt(tab) == [] and thrown(tab) == "" and tab.count(css(".aimed")) == 0
}

test "a streak that another tab has since beaten isn't called a new best" {
  tab = open_game(frame_rate: 10)
  throw_all(tab, [4, 1])
  tab.store(:local, "records", saved_text([first_light_sold_out]))
  throw_all(tab, [1, 1, 1, 1])
  wait(2s)
  expect scores(tab)[2] == "6" and receipt(tab)[2] == "Longest streak 2"
}

fn buttons(tab: BrowserTab) -> List<Text> { tab.texts(css("#receipt button")) }

test "practice is never a new best, though the record that came before it stays" {
  tab = open_game(frame_rate: 10)
  throw_all(tab, [4, 1, 1, 3, 1, 2])
  wait(1s)
  expect buttons(tab) == ["Next market", "Play again"]
  tab.click("Take back")
  throw_all(tab, [2])
  wait(1s)
  expect receipt(tab)[..3]
    == ["Sold out in practice", "Customers served 6 of 6", "Longest streak 6"]
  expect scores(tab) == ["6/6", "6", "6"]
  expect buttons(tab) == ["Play again", "Next market"] and tab.is_focused("Play again")
  tab.click("Next market")
  expect title(tab) == "Harbor Steps"
}

test "Closing time names and marks the losing throw, and only going back there is practice" {
  set_time_limit(120s)
  tab = open_game(frame_rate: 10)
  throw_all(tab, [4, 1, 1, 3, 1, 1])
  wait(1s)
  expect receipt(tab)[..3]
    == ["Closing time", "Customers served 4 of 6", "Longest streak New best 4"]
  expect tab.texts(css("#receipt p")) == ["Throw 6, the Coho, lost the market."]
  expect tab.attribute(css(".losing"), "d") == "M55 100q5 -48 10 0" and not is_practice(tab)
  expect buttons(tab) == ["Play again", "See it done", "Go back there"]

  tab.click("Go back there")
  expect in_hand(tab) == ["Coho"] and scores(tab)[0] == "4/6" and is_practice(tab)
  expect receipt(tab) == [] and tab.count(css(".losing")) == 0 and tab.is_focused("Hold to throw")
  tab.click("Start over")
  expect not is_practice(tab)
  throw_all(tab, [4, 1, 1, 3, 1, 2])
  wait(1s)
  expect receipt(tab)[0] == "Sold out!" and scores(tab)[2] == "6"
  expect tab.count(css("#receipt p, .losing")) == 0
}

test "an early losing throw isn't given away until the receipt, which goes back all the way" {
  tab = open_game(frame_rate: 10)
  for height in [4, 2, 1, 3, 1, 4] {
    throw_all(tab, [height])
    expect tab.count(css(".losing")) == 0 and not tab.has_text(css("main"), "lost the market")
  }

  expect becomes_true(5s, () => tab.is_visible("Throw 2, the King, lost the market."))
  tab.press_in("Go back there", "space")
  throw_all(tab, [1])
  expect thrown(tab) == "4 1"
}

test "the day's market has no next one to offer, when it's sold out in practice" {
  set_time_limit(120s)
  tab = open_quiet_game(market: "Catch of the Day")
  tab.press("h")
  throw_all(tab, market_named("Catch of the Day").solution)
  expect becomes_true(5s, () => tab.is_visible("Sold out in practice"))
  expect buttons(tab) == ["Play again"]
}
