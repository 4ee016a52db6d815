import test_tabs { becomes_true, css, wait }
import ./player { aim_and_release, choose_market, open_game, open_quiet_game, throw_all }
import ./samples { market_named }
import ./screen { advice, said, scores, thrown }

with test_tabs

test "a sale is counted when its fish lands, and a miss ends the streak" {
  tab = open_game()
  throw_all(tab, [4])
  aim_and_release(tab, 1)
  expect scores(tab) == ["0/6", "0", "0"]
  wait(750ms)
  expect scores(tab) == ["1/6", "1", "1"] and said(tab) == ["Sold!", "Sold a King to No. 1."]
  throw_all(tab, [1, 2])
  expect scores(tab) == ["3/6", "3", "3"]
  expect said(tab) == ["3 in a row!", "Sold a Sockeye to No. 3."]
  throw_all(tab, [2])
  expect scores(tab) == ["3/6", "0", "3"]
  expect said(tab) == ["Wrong fish!", "No. 4 wanted a Pink, not a King."]
}

test "each other kind of miss is explained" {
  tab = open_game()
  throw_all(tab, [1])
  expect said(tab) == ["Whose is it?", "Nobody was there for that Sockeye."]
  throw_all(tab, [2])
  expect said(tab) == ["No fish!", "Nothing came down for No. 1."]
  throw_all(tab, [1])
  expect said(tab) == ["Dropped!", "2 fish came down at once."]
  expect scores(tab) == ["0/6", "0", "0"]
}

test "the advice follows the fish in hand, and leaves out a ticket that's taken" {
  tab = open_game()
  expect advice(tab) == "Hold until Sockeye No. 3 lights up, then let go."
  throw_all(tab, [2])
  expect advice(tab) == "No free King ticket is in reach, so avoid a clash."
  throw_all(tab, [4])
  expect advice(tab) == "A quick tap is enough for this Masu."

  choose_market(tab, "Harbor Steps")
  throw_all(tab, [4, 4, 1, 4])
  expect advice(tab) == "This King has a choice of tickets. See what's next."
}

test "the advice names the free ticket, when an earlier one of its kind has a fish coming" {
  tab = open_game()
  choose_market(tab, "Harbor Steps")
  throw_all(tab, [4, 4, 1])
  expect advice(tab) == "Hold until Sockeye No. 5 lights up, then let go."

  tab.key_down("space")
  expect becomes_true(3s, () => tab.texts(css(".ticket.aimed")) == ["No. 5 Sockeye"])
  tab.key_up("space")
  expect thrown(tab) == "4 4 1 4"
  expect tab.texts(css(".ticket", showing: "Sockeye"))[..2]
    == ["No. 3 Sockeye Coming", "No. 5 Sockeye Coming"]
  expect advice(tab) == "This King has a choice of tickets. See what's next."
}

test "all through the longest market, at either pace, the ticket that's named is the one to hit" {
  set_time_limit(120s)
  tab = open_quiet_game(market: "The Salmon Run", pace: each("Take your time", "Rush hour"))
  var named = 0
  for height in market_named("The Salmon Run").solution {
    expect becomes_true(3s, () => tab.is_visible("Longer is higher"))
    sentence = advice(tab)
    tab.key_down("space")
    expect becomes_true(3s, () => tab.texts(css(".notch.aimed")) == ["{height}"])
    if sentence.starts_with("Hold") {
      lit = tab.texts(css(".ticket.aimed b")) + tab.texts(css(".ticket.aimed small"))
      expect sentence == "Hold until {lit.join(" ")} lights up, then let go."
      named += 1
    }

    tab.key_up("space")
  }

  expect becomes_true(10s, () => tab.is_visible("Sold out!")) and named > 0
}
