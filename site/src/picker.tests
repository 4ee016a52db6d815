import test_tabs { css, in_row, open_blank_tab, wait }
import ./player { choose_market, open_game, open_page, throw_all }
import ./screen { card_records, in_hand, scores, title }

with test_tabs

test "choosing a market starts it, and Space then throws" {
  tab = open_game()
  throw_all(tab, [4, 1])
  choose_market(tab, "Odd Lots")
  expect title(tab) == "Odd Lots" and scores(tab) == ["0/12", "0", "0"]
  expect tab.texts(css(`#markets [aria-current="true"] small`)) == ["12 orders · heights 1 3 5"]
  expect in_hand(tab) == ["Coho"]

  tab.key_down("space")
  wait(450ms)
  expect tab.texts(css(".notch.aimed")) == ["3"]
  tab.key_up("space")
  expect in_hand(tab) == ["Sockeye"]
}

test "the cards are in order of difficulty, and then comes the day's" {
  expect open_page().texts(css("#markets b")) == [
    "First Light", "Harbor Steps", "Odd Lots", "High Rafters", "Cannery Row", "Ferry Dock",
    "The Salmon Run", "Catch of the Day",
  ]
}

test "each card has its own market's record, at the current pace" {
  set_time_limit(120s)
  tab = open_game()
  throw_all(tab, [4, 1, 1, 3, 1, 2])
  wait(1s)
  choose_market(tab, "Harbor Steps")
  throw_all(tab, [4, 4, 1, 4])
  expect card_records(tab) == ["Sold out", "Best streak 2", "No streak yet"]
  expect tab.name_of(in_row("Harbor Steps", css(".arcs")))
    == "Throws of 4 4 1 4, with a streak of 2"
  tab.click("Rush hour")
  expect card_records(tab) == ["No streak yet", "No streak yet", "No streak yet"]
}

test "the catch of the day goes by the player's own date" {
  // When the test's clock starts, it's still the day before in Honolulu.
  tab = open_blank_tab(browser: "honolulu")
  tab.set_time_zone("Pacific/Honolulu")
  tab.visit("/")
  other = open_game()
  for player in [tab, other] { choose_market(player, "Catch of the Day") }
  expect other.texts(css("#this-round .ice-row abbr")).join("") == "CKCPCPKSSPSPSSKCKK"
  expect tab.texts(css("#this-round .ice-row abbr")).join("") != "CKCPCPKSSPSPSSKCKK"
}

test "the catch of the day stays the same past midnight, until the page is opened again" {
  tab = open_game()
  wait(24h)
  choose_market(tab, "Catch of the Day")
  expect tab.texts(css("#this-round .ice-row abbr")).join("") == "CKCPCPKSSPSPSSKCKK"
  tab.reload()
  choose_market(tab, "Catch of the Day")
  expect tab.texts(css("#this-round .ice-row abbr")).join("") != "CKCPCPKSSPSPSSKCKK"
}
