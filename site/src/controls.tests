// The big button: the ways to hold it, how they get along, and what it says.
import test_tabs { BrowserTab, css, wait }
import ./inputs { Input, assistive_click, begin_hold, end_hold }
import ./player { open_game, open_quiet_game, throw_all, throw_button }
import ./screen { in_hand, is_left_with, rail, thrown }

with test_tabs

test "the pointer holds and throws" {
  tab = open_game()
  tab.hover(throw_button)
  tab.pointer_down()
  wait(1500ms)
  tab.pointer_up()
  expect rail(tab)[2] == "No. 3 Sockeye Coming"
  wait(2s)
  expect in_hand(tab) == ["King"] and tab.count(css(".aimed")) == 0
}

test "Enter holds and throws on the button" {
  tab = open_game()
  tab.focus(throw_button)
  tab.key_down("enter")
  wait(1500ms)
  tab.key_up("enter")
  expect rail(tab)[2] == "No. 3 Sockeye Coming" and tab.count(css(".aimed")) == 0
}

test "two clicks from a switch start and end a hold" {
  tab = open_game()
  tab.fire_event(throw_button, "click")
  wait(1500ms)
  tab.fire_event(throw_button, "click")
  expect rail(tab)[2] == "No. 3 Sockeye Coming"
}

test "Escape gives up a hold" {
  tab = open_game()
  tab.key_down("space")
  wait(500ms)
  tab.press("escape")
  tab.key_repeat("space")
  tab.key_up("space")
  expect in_hand(tab) == ["Sockeye"] and tab.count(css(".aimed")) == 0
}

test "a finger that slides off the button, or is interrupted, throws nothing" {
  tab = open_game()
  tab.finger_down(throw_button, 40.0, 40.0)
  wait(500ms)
  expect tab.is_visible("2 beats")
  tab.finger_move(throw_button, -60.0, 40.0)
  tab.finger_up()
  tab.finger_down(throw_button, 40.0, 40.0)
  tab.cancel_touch()
  expect in_hand(tab) == ["Sockeye"] and tab.count(css(".aimed")) == 0

  tab.tap(throw_button)
  expect in_hand(tab) == ["King"] and tab.count(css(".aimed")) == 0
}

test "a right click throws nothing" {
  tab = open_game()
  tab.right_click(throw_button)
  expect in_hand(tab) == ["Sockeye"] and tab.count(css(".aimed")) == 0
}

test "a switch's first click starts a hold, even after a finger has slid off the button" {
  tab = open_game()
  tab.finger_down(throw_button, 40.0, 40.0)
  tab.finger_move(throw_button, -60.0, 40.0)
  tab.finger_up()
  wait(1s)
  tab.fire_event(throw_button, "click")
  wait(1500ms)
  tab.fire_event(throw_button, "click")
  expect thrown(tab) == "4"
}

test "a second finger that brushes the button doesn't throw the fish" {
  tab = open_game()
  tab.finger_down(throw_button, 40.0, 40.0)
  wait(500ms)
  tab.finger_down(throw_button, 140.0, 40.0, finger: 2)
  tab.finger_up(finger: 2)
  wait(1s)
  tab.finger_up()
  expect thrown(tab) == "4"
}

test "one voice command starts a hold, and another ends it" {
  tab = open_game()
  assistive_click(tab, throw_button)
  wait(1500ms)
  assistive_click(tab, throw_button)
  expect thrown(tab) == "4"
}

// The ways in which a hold can end with nothing thrown.
type FalseStart = finger_slides_off | mouse_slides_off | touch_is_interrupted | escape

fn make_false_start(tab: BrowserTab, false_start: FalseStart) {
  match false_start {
    :finger_slides_off => {
      begin_hold(tab, :finger)
      tab.finger_move(throw_button, -60.0, 40.0)
      tab.finger_up()
    }
    :mouse_slides_off => {
      begin_hold(tab, :mouse)
      tab.point_at(throw_button, -60.0, 40.0)
      tab.pointer_up()
    }
    :touch_is_interrupted => {
      begin_hold(tab, :finger)
      tab.cancel_touch()
    }
    :escape => {
      begin_hold(tab, :mouse)
      tab.press("escape")
      tab.pointer_up()
    }
  }
}

// In these tests, a hold of 700 ms is a throw of 2.
test "with any input, and after any false start, one hold makes one throw of its height" {
  set_time_limit(120s)
  tab = open_quiet_game()
  input = Input.all[each(0..Input.all.size)]
  for false_start in FalseStart.all {
    make_false_start(tab, false_start)
    wait(1s)
    begin_hold(tab, input)
    wait(700ms)
    end_hold(tab, input)
    expect is_left_with(tab, "2")
    tab.click("Start over")
  }
}

test "a hold goes on until its own input lets go, whatever else is pressed" {
  set_time_limit(120s)
  tab = open_quiet_game()
  holds = [Input.space, :enter, :mouse, :finger]
  input = holds[each(0..holds.size)]
  begin_hold(tab, input)
  wait(700ms)
  for other in holds.filter(it => it != input) {
    begin_hold(tab, other)
    end_hold(tab, other)
  }

  if input != :mouse {
    tab.right_click(throw_button)
    make_false_start(tab, :mouse_slides_off)
  }

  if input != :finger {
    make_false_start(tab, :finger_slides_off)
    make_false_start(tab, :touch_is_interrupted)
  }

  expect thrown(tab) == ""
  wait(400ms)
  end_hold(tab, input)
  expect is_left_with(tab, "3")
}

test "a hold that a click started can be ended with any input" {
  set_time_limit(120s)
  tab = open_quiet_game()
  click = each(Input.bare_click, :assistive_click)
  for input in Input.all {
    begin_hold(tab, click)
    wait(700ms)
    if input is not (:bare_click | :assistive_click) { begin_hold(tab, input) }
    end_hold(tab, input)
    expect is_left_with(tab, "2")
    tab.click("Start over")
    wait(1s)
  }
}

test "a quick tap of a key, a mouse or a finger throws at once" {
  tab = open_quiet_game()
  for input in [Input.space, :enter, :mouse, :finger] {
    begin_hold(tab, input)
    end_hold(tab, input)
    expect is_left_with(tab, "1")
    tab.click("Start over")
  }
}

test "a hold near the top of the button throws, though the button sinks from under it" {
  tab = open_game()
  tab.point_at(throw_button, 80.0, 3.0)
  tab.pointer_down()
  wait(1500ms)
  tab.pointer_up()
  expect thrown(tab) == "4"
}

test "at each edge of the button, a pointer that stays throws, and one that slides off doesn't" {
  set_time_limit(120s)
  tab = open_quiet_game()
  (width, height) = each((1280, 800), (360, 680))
  tab.resize(width, height)
  box = tab.bounding_box(throw_button)
  (middle_x, middle_y) = (box.width / 2.0, box.height / 2.0)
  for (x, y, outward_x, outward_y) in [
    (middle_x, 1.0, 0.0, -12.0),
    (middle_x, box.height - 1.0, 0.0, 12.0),
    (1.0, middle_y, -12.0, 0.0),
    (box.width - 1.0, middle_y, 12.0, 0.0),
  ] {
    for slides_off in [true, false] {
      tab.point_at(throw_button, x, y)
      tab.pointer_down()
      wait(700ms)
      if slides_off { tab.point_at(throw_button, x + outward_x, y + outward_y) }
      tab.pointer_up()
      expect is_left_with(tab, if slides_off { "" } else { "2" })
    }

    tab.click("Start over")
  }
}

test "once the ice is empty, the button does nothing" {
  tab = open_game()
  throw_all(tab, [4, 1, 1, 3, 1, 2])
  tab.key_down("space")
  expect tab.is_visible("The ice is empty") and tab.count(css(".aimed")) == 0
}

// What the big button shows, and then what a screen reader calls it.
fn button_words(tab: BrowserTab) -> List<Text> {
  tab.texts(css("#throw > *")) + [tab.name_of(css("#throw"))]
}

test "the button says that all are thrown, from the last throw until the next round" {
  tab = open_game()
  ready = button_words(tab)
  expect ready == ["Hold to throw", "Longer is higher", "Space", "Hold to throw"]
  throw_all(tab, [4, 1, 1, 3, 1])
  expect button_words(tab) == ready
  throw_all(tab, [2])
  expect tab.count(css(".flying")) == 1 and button_words(tab) == ["All thrown", "All thrown"]
  wait(1s)
  expect tab.is_visible("Sold out!") and button_words(tab) == ["All thrown", "All thrown"]
  tab.click("Play again")
  expect button_words(tab) == ready
}
