// The page as a whole.
import test_tabs { becomes_true, css, wait }
import ./player { open_game }
import ./screen { in_hand }

with test_tabs

test "the example in README.md sells out First Light" {
  tab = open_game()
  for (fish, words, ticket) in [
    ("Sockeye", "4 beats", "No. 3"),
    ("King", "1 beat", "No. 1"),
    ("Masu", "1 beat", "No. 2"),
    ("King", "3 beats", "No. 5"),
    ("Pink", "1 beat", "No. 4"),
    ("Coho", "2 beats", "No. 6"),
  ] {
    expect in_hand(tab) == [fish]
    tab.key_down("space")
    expect becomes_true(3s, () => tab.is_visible(words))
    expect tab.texts(css(".ticket.aimed small")) == [ticket]
    tab.key_up("space")
    wait(1s)
  }

  expect becomes_true(2s, () => tab.is_visible("Sold out!")) and tab.is_visible("Next market")
}

test "random clicks and keys don't break the page" {
  set_time_limit(120s)
  open_game().run_random_steps(40)
}
