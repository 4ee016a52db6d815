import test_tabs { css, wait }
import ./player { open_game, throw_all }
import ./screen { in_hand, rail }

with test_tabs

test "the rail shows the tickets by how many beats away they are" {
  tab = open_game()
  expect in_hand(tab) == ["Sockeye"]
  expect tab.texts(css(".waiting li")) == ["King", "Masu", "King", "Pink"]
  expect tab.texts(css(".notch span")) == ["1", "2", "3", "4"]
  expect tab.count(css(".ticket.out-of-reach")) == 3
  expect rail(tab) == [
    "Nobody", "No. 1 King", "No. 2 Masu", "No. 3 Sockeye", "No. 4 Pink", "No. 5 King", "No. 6 Coho",
  ]
}

test "a ticket hangs over the height that reaches it" {
  tab = open_game()
  ticket = tab.bounding_box(css(".slip", showing: "Sockeye"))
  expect (ticket.x - tab.bounding_box(css(".notch", text: "4")).x).abs() < 1.0
}

test "a longer hold aims at a later ticket, and stops at the highest throw" {
  tab = open_game()
  tab.key_down("space")
  wait(450ms)
  expect tab.texts(css(".ticket.aimed")) == ["No. 1 King"] and tab.is_visible("2 beats")
  expect tab.is_visible("Let go to throw")
  tab.key_repeat("space")
  wait(5s)
  expect tab.is_visible("Too far? Esc or slide off")
  expect tab.texts(css(".ticket.aimed")) == ["No. 3 Sockeye"] and tab.is_visible("4 beats")
  tab.key_up("space")
  expect in_hand(tab) == ["King"]
  expect rail(tab)[..3] == ["No. 1 King", "No. 2 Masu", "No. 3 Sockeye Coming"]
}

test "the rail warns of wrong fish, clashes and strays" {
  set_time_limit(120s)
  tab = open_game()
  throw_all(tab, [4, 4, 2])
  expect rail(tab)[..2] == ["No. 3 Sockeye Clash", "No. 4 Pink Wrong"]
  throw_all(tab, [1, 4])
  expect rail(tab)[..3] == ["No. 5 King", "No. 6 Coho", "Nobody Stray"]
}

test "the rail goes on moving after the last throw, until it's empty" {
  tab = open_game()
  throw_all(tab, [4, 1, 1, 3, 1, 2])
  expect rail(tab)[0] == "No. 6 Coho Coming"
  wait(1s)
  expect rail(tab) == List.filled(7, "Nobody")
}
