import test_tabs { BrowserTab, css, wait }
import ./player { aim_and_release, open_game, throw_all }

with test_tabs

fn flying_at(tab: BrowserTab) -> Text? { tab.attribute(css(".flying"), "transform") }

test "a fish peaks on its height's mark halfway through its flight" {
  tab = open_game()
  throw_all(tab, [4])
  expect flying_at(tab) == "translate(526.0 173.0)"
  throw_all(tab, [1])
  expect flying_at(tab) == "translate(590.0 138.0)"
  expect tab.attribute(css(".mark", text: "4"), "transform") == "translate(0 138)"
  expect tab.attribute(css(".trail"), "d") == "M462 278Q590 -2 718 278"
  expect tab.count(css(".flying .fish.sockeye")) == 1
}

test "each fish in the air counts down its beats, and is gone when they run out" {
  tab = open_game()
  throw_all(tab, [4, 2])
  expect tab.texts(css(".countdown")) == ["2", "1"]
  expect tab.name_of(css(".scene")) == "The market, with 2 salmon in the air"
  aim_and_release(tab, 4)
  expect tab.texts(css(".countdown")) == ["2", "1", "4"]
  wait(750ms)
  expect tab.texts(css(".countdown")) == ["1", "3"]
}

test "the aim has a dot for each beat, and the ice has the fish that are still to come" {
  tab = open_game()
  expect tab.count(css(".on-ice")) == 5 and tab.count(css(".aim")) == 0
  tab.key_down("space")
  wait(1s)
  expect tab.count(css(".aim circle")) == 3 and tab.texts(css(".mark.aimed")) == ["3"]
  tab.key_up("space")
  expect tab.count(css(".on-ice")) == 4 and tab.count(css(".on-ice .king")) == 1
}

test "a customer who's served gets a parcel of the fish that they asked for" {
  tab = open_game()
  expect tab.count(css(".picked-up .sockeye")) == 1
  throw_all(tab, [4])
  expect tab.count(css(".parcel")) == 0
  throw_all(tab, [1])
  expect tab.count(css(".parcel .king")) == 1 and tab.count(css(".customer")) == 6
  expect tab.count(css(".fallen")) == 0 and tab.count(css(".cat .asleep")) == 1
}

test "both fish of a clash fall to the floor, and wake the cat" {
  tab = open_game()
  throw_all(tab, [2, 1])
  expect tab.count(css(".fallen .sockeye")) == 1 and tab.count(css(".fallen .king")) == 1
  expect tab.count(css(".parcel")) == 0 and tab.count(css(".cat .awake")) == 1
}

test "each customer holds their own ticket" {
  tab = open_game()
  kinds = ["king", "masu", "sockeye", "pink", "coho"]
  expect kinds.map(kind => tab.count(css(".customer .{kind}"))) == [2, 1, 1, 1, 0]
}
