import test_tabs { open_tab, wait }
import ./player { open_game, throw_all }
import ./speaker { Voice }

type FakeSpeaker {}

FakeSpeaker is Speaker {
  fn play(self, _voice: Voice, _hertz: F64) {}
}

with test_tabs, Speaker = FakeSpeaker {}

fn heard() -> List<Text> {
  Speaker.play.calls.map(call => "{call.args.voice.name} {call.args.hertz.to_fixed(0)}")
}

test "a hold ticks up the scale, a sale chimes its height, and a drop thuds" {
  tab = open_game()
  throw_all(tab, [3])
  expect heard() == ["tick 262", "tick 294", "tick 330", "tick 131"]
  throw_all(tab, [1, 1])
  expect heard()[4..] == ["tick 262", "chime 262", "tick 262", "thud 170"]
}

test "the opening is silent" {
  tab = open_tab("/")
  wait(3s)
  expect heard() == []
  tab.click("Show me")
  wait(1s)
  expect heard() != []
}

test "sound stays off once it's been turned off" {
  tab = open_game()
  tab.click("Sound")
  tab.reload()
  expect tab.attribute("Sound", "aria-pressed") == "false"
  tab.click("Your turn")
  throw_all(tab, [4, 1])
  expect heard() == []

  // Space has to go on throwing after the button has been clicked.
  tab.click("Sound")
  throw_all(tab, [1])
  expect heard() == ["tick 262", "chime 262"]
}

test "a take back doesn't sound an earlier sale again, and the next beat is heard" {
  tab = open_game()
  throw_all(tab, [4, 1, 1])
  before = heard().size
  tab.press("z")
  wait(1s)
  expect heard().size == before
  throw_all(tab, [1])
  expect heard()[before..] == ["tick 262", "chime 262"]
}
