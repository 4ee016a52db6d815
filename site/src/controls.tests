// The ways to hold the button, and how they get along.
import test_tabs { wait }
import ./player { open_game, throw_button, thrown }

with test_tabs

test "a switch's first click starts a hold, even after a finger has slid off the button" {
  tab = open_game()
  tab.finger_down(throw_button, 40.0, 40.0)
  tab.finger_move(throw_button, -60.0, 40.0)
  tab.finger_up()
  wait(1s)
  tab.fire_event(throw_button, "click")
  wait(1500ms)
  tab.fire_event(throw_button, "click")
  expect thrown(tab) == "4"
}
