// The button, the keys and the rail.
import test_tabs { BrowserTab, css, wait }
import ./player { open_game, throw_all, throw_button }
import ./screen { in_hand }

with test_tabs

fn rail(tab: BrowserTab) -> List<Text> { tab.texts(css(".ticket")) }

test "the rail shows the tickets by how many beats away they are" {
  tab = open_game()
  expect in_hand(tab) == ["Sockeye"]
  expect tab.texts(css(".waiting li")) == ["King", "Masu", "King", "Pink"]
  expect tab.texts(css(".notch span")) == ["1", "2", "3", "4"]
  expect tab.count(css(".ticket.out-of-reach")) == 3
  expect rail(tab) == [
    "Nobody", "No. 1 King", "No. 2 Masu", "No. 3 Sockeye", "No. 4 Pink", "No. 5 King", "No. 6 Coho",
  ]
}

test "a ticket hangs over the height that reaches it" {
  tab = open_game()
  ticket = tab.bounding_box(css(".slip", showing: "Sockeye"))
  expect (ticket.x - tab.bounding_box(css(".notch", text: "4")).x).abs() < 1.0
}

test "a longer hold aims at a later ticket, and stops at the highest throw" {
  tab = open_game()
  tab.key_down("space")
  wait(450ms)
  expect tab.texts(css(".ticket.aimed")) == ["No. 1 King"] and tab.is_visible("2 beats")
  expect tab.is_visible("Let go to throw")
  tab.key_repeat("space")
  wait(5s)
  expect tab.is_visible("Too far? Esc or slide off")
  expect tab.texts(css(".ticket.aimed")) == ["No. 3 Sockeye"] and tab.is_visible("4 beats")
  tab.key_up("space")
  expect in_hand(tab) == ["King"]
  expect rail(tab)[..3] == ["No. 1 King", "No. 2 Masu", "No. 3 Sockeye Coming"]
}

test "the rail warns of wrong fish, clashes and strays" {
  set_time_limit(120s)
  tab = open_game()
  throw_all(tab, [4, 4, 2])
  expect rail(tab)[..2] == ["No. 3 Sockeye Clash", "No. 4 Pink Wrong"]
  throw_all(tab, [1, 4])
  expect rail(tab)[..3] == ["No. 5 King", "No. 6 Coho", "Nobody Stray"]
}

test "the pointer holds and throws" {
  tab = open_game()
  tab.hover(throw_button)
  tab.pointer_down()
  wait(1500ms)
  tab.pointer_up()
  expect rail(tab)[2] == "No. 3 Sockeye Coming"
  wait(2s)
  expect in_hand(tab) == ["King"] and tab.count(css(".aimed")) == 0
}

test "Enter holds and throws on the button" {
  tab = open_game()
  tab.focus(throw_button)
  tab.key_down("enter")
  wait(1500ms)
  tab.key_up("enter")
  expect rail(tab)[2] == "No. 3 Sockeye Coming" and tab.count(css(".aimed")) == 0
}

test "two clicks from a switch start and end a hold" {
  tab = open_game()
  tab.fire_event(throw_button, "click")
  wait(1500ms)
  tab.fire_event(throw_button, "click")
  expect rail(tab)[2] == "No. 3 Sockeye Coming"
}

test "Escape gives up a hold" {
  tab = open_game()
  tab.key_down("space")
  wait(500ms)
  tab.press("escape")
  tab.key_repeat("space")
  tab.key_up("space")
  expect in_hand(tab) == ["Sockeye"] and tab.count(css(".aimed")) == 0
}

test "a finger that slides off the button, or is interrupted, throws nothing" {
  tab = open_game()
  tab.finger_down(throw_button, 40.0, 40.0)
  wait(500ms)
  expect tab.is_visible("2 beats")
  tab.finger_move(throw_button, -60.0, 40.0)
  tab.finger_up()
  tab.finger_down(throw_button, 40.0, 40.0)
  tab.cancel_touch()
  expect in_hand(tab) == ["Sockeye"] and tab.count(css(".aimed")) == 0

  tab.tap(throw_button)
  expect in_hand(tab) == ["King"] and tab.count(css(".aimed")) == 0
}

test "a right click throws nothing" {
  tab = open_game()
  tab.right_click(throw_button)
  expect in_hand(tab) == ["Sockeye"] and tab.count(css(".aimed")) == 0
}

test "the rail goes on moving after the last throw, until it's empty" {
  tab = open_game()
  throw_all(tab, [4, 1, 1, 3, 1, 2])
  expect rail(tab)[0] == "No. 6 Coho Coming"
  wait(1s)
  expect rail(tab) == List.filled(7, "Nobody")
}

test "once the ice is empty, the button does nothing" {
  tab = open_game()
  throw_all(tab, [4, 1, 1, 3, 1, 2])
  tab.key_down("space")
  expect tab.is_visible("The ice is empty") and tab.count(css(".aimed")) == 0
}

// What the big button shows, and then what a screen reader calls it.
fn button_words(tab: BrowserTab) -> List<Text> {
  tab.texts(css("#throw > *")) + [tab.name_of(css("#throw"))]
}

test "the button says that all are thrown, from the last throw until the next round" {
  tab = open_game()
  ready = button_words(tab)
  expect ready == ["Hold to throw", "Longer is higher", "Space", "Hold to throw"]
  throw_all(tab, [4, 1, 1, 3, 1])
  expect button_words(tab) == ready
  throw_all(tab, [2])
  expect tab.count(css(".flying")) == 1 and button_words(tab) == ["All thrown", "All thrown"]
  wait(1s)
  expect tab.is_visible("Sold out!") and button_words(tab) == ["All thrown", "All thrown"]
  tab.click("Play again")
  expect button_words(tab) == ready
}

test "random clicks and keys don't break the page" {
  set_time_limit(120s)
  open_game().run_random_steps(40)
}
