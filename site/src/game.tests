// Who's playing: the fishmonger or the player.
import test_tabs { css, open_blank_tab, open_tab, wait }
import ./player { in_hand, open_game, scores, throw_all }

with test_tabs

test "the page opens with fish in the air, and Space starts the first market" {
  tab = open_tab("/")
  expect tab.count(css(".flying")) == 4 and scores(tab) == ["3/20", "3"]
  wait(3s)
  expect scores(tab)[0] != "3/20"
  tab.press("space")
  wait(1s)
  expect tab.count(css(".flying")) == 0 and scores(tab) == ["0/6", "0", "0"]
}

test "the opening holds still for someone who prefers less motion" {
  tab = open_blank_tab()
  tab.set_reduced_motion(true)
  tab.visit("/")
  wait(3s)
  expect scores(tab) == ["3/20", "3"]
}

test "the fishmonger shows a solution, and then again, but sets no record" {
  tab = open_game()
  tab.set_frame_rate(20)
  tab.click("Rush hour")
  tab.click("Show me")
  wait(1s)
  tab.press("escape")
  wait(6s)
  expect scores(tab) == ["6/6", "6"]
  wait(2s)
  expect scores(tab)[0] == "0/6"
  expect tab.stored(:local, "records") is none

  tab.click("Your turn")
  expect scores(tab) == ["0/6", "0", "0"] and tab.attribute("Rush hour", "aria-pressed") == "true"
}

test "taking over just as a showing ends isn't undone by the next showing" {
  tab = open_game()
  tab.set_frame_rate(20)
  tab.click("Show me")
  wait(7s)
  expect scores(tab) == ["6/6", "6"]
  tab.press("space")
  throw_all(tab, [4, 1])
  wait(3s)
  expect in_hand(tab) == ["Masu"] and scores(tab) == ["1/6", "1", "1"]
}
