// Take back and Hint, and the practice that they begin.
import test_tabs { BrowserTab, becomes_true, css, wait }
import ./player { aim_and_release, open_page, open_quiet_game, throw_all }
import ./screen { advice, card_record, in_hand, is_practice, scores, thrown }

with test_tabs

// All that a take back has to put back.
fn picture(tab: BrowserTab) -> List<Text> {
  words = tab.texts(css(".scene text, .commentary, .hand, .ticket, #throw, #this-round li"))
  counts = [".flying", ".fallen", ".parcel", ".on-ice", ".cat .awake", "#this-round .arc"].map(
    part => "{tab.count(css(part))}"
  )
  words + counts + scores(tab)[..2] + [tab.attribute(css(".playhead"), "d") else "no playhead"]
}

test "Take back undoes a drop, and makes the round practice" {
  tab = open_quiet_game()
  throw_all(tab, [4, 1, 1, 1])
  expect tab.count(css(".fallen")) == 2 and not is_practice(tab)
  tab.click("Take back")
  expect in_hand(tab) == ["King"] and scores(tab) == ["2/6", "2", "2"] and is_practice(tab)
  expect tab.count(css(".fallen")) == 0 and tab.count(css(".cat .asleep")) == 1
  expect tab.texts(css(".ticket"))[0] == "No. 3 Sockeye Coming"

  throw_all(tab, [3, 1, 2])
  wait(1s)
  expect tab.is_visible("Sold out in practice") and tab.is_visible("6 of 6")
  expect not tab.is_visible("New best") and scores(tab) == ["6/6", "6", "2"]
  tab.reload()
  expect card_record(tab, "First Light") == "Best streak 2"
  expect tab.is_visible("Play First Light")
}

test "from the receipt, each press goes back one throw, to just what was shown before it" {
  set_time_limit(120s)
  tab = open_quiet_game()
  var pictures = List<List<Text>>()
  for height in [4, 1, 1, 1, 4, 2] {
    pictures.push(picture(tab))
    throw_all(tab, [height])
  }

  wait(2s)
  expect tab.is_visible("Closing time")
  for _, before in reverse pictures {
    tab.key_down("z")
    tab.key_repeat("z")
    tab.key_up("z")
    wait(1s)
    expect picture(tab) == before and tab.is_focused("Hold to throw")
  }

  expect tab.is_disabled("Take back") and is_practice(tab)
}

test "Take back gives up a hold, so letting go throws nothing" {
  tab = open_quiet_game()
  throw_all(tab, [4, 1])
  tab.key_down("space")
  wait(500ms)
  tab.press("z")
  tab.key_repeat("space")
  tab.key_up("space")
  wait(1s)
  expect thrown(tab) == "4" and tab.count(css(".aimed")) == 0
}

test "in a rush, Z keeps in hand a fish that was let go, and the next Z takes back a throw" {
  tab = open_quiet_game(pace: "Rush hour")
  aim_and_release(tab, 4)
  aim_and_release(tab, 1)
  wait(2s)
  aim_and_release(tab, 1)
  expect tab.is_visible("Leaves on the beat")
  tab.press("z")
  wait(5s)
  expect thrown(tab) == "4 1" and scores(tab) == ["1/6", "1", "0"] and in_hand(tab) == ["Masu"]
  tab.press("z")
  wait(5s)
  expect thrown(tab) == "4" and scores(tab) == ["0/6", "0", "0"] and in_hand(tab) == ["King"]
  expect tab.has_text(css(".commentary"), "The beat waits")

  aim_and_release(tab, 1)
  wait(2s)
  expect thrown(tab) == "4 1 1" and tab.stored(:local, "records") is none
}

test "Z does nothing before the first throw, and a round that's taken back to there is practice" {
  tab = open_quiet_game()
  tab.press("z")
  expect not is_practice(tab) and tab.is_disabled("Take back")
  aim_and_release(tab, 4)
  tab.press("z")
  expect is_practice(tab) and thrown(tab) == "" and tab.count(css(".flying")) == 0
  throw_all(tab, [4, 1, 1, 3, 1, 2])
  wait(1s)
  expect tab.is_visible("Sold out in practice")
  expect card_record(tab, "First Light") == "No streak yet"
}

test "practice lasts until a new round, and pausing and Show me don't begin it" {
  tab = open_quiet_game()
  for button in ["Start over", "Show me", "Rush hour"] {
    aim_and_release(tab, 4)
    tab.press("escape")
    expect not is_practice(tab)
    tab.press("z")
    expect is_practice(tab)
    tab.click(button)
    expect not is_practice(tab)
    if button == "Show me" { tab.click("Your turn") }
  }
}

test "the keys and buttons do nothing while the fishmonger plays" {
  tab = open_page()
  for _ in 0..2 {
    before = thrown(tab)
    tab.press("z")
    tab.press("h")
    expect before != "" and thrown(tab) == before and not is_practice(tab)
    expect tab.is_disabled("Take back") and tab.is_disabled("Hint")
    tab.click("Show me")
    wait(3s)
  }
}

test "the keys do nothing while the help is open, wherever the focus is" {
  tab = open_quiet_game()
  throw_all(tab, [4])
  tab.click("How to play")
  expect tab.has_text(css(".help"), "makes the round practice, which sets no record")
  for _ in 0..3 {
    tab.press("z")
    tab.press("h")
    tab.press("tab")
  }

  tab.point_at(css("#help-title"), 5.0, 5.0)
  tab.pointer_down()
  tab.pointer_up()
  tab.press("z")
  tab.click("Got it")
  expect thrown(tab) == "4" and not is_practice(tab)
}

test "Z works in either case, and the browser keeps its own shortcuts" {
  tab = open_quiet_game()
  throw_all(tab, [4, 1])
  for chord in ["ctrl+z", "meta+z", "alt+z"] { tab.press(chord) }
  expect thrown(tab) == "4 1"
  tab.press("shift+z")
  tab.press("Z")
  expect thrown(tab) == ""
}

test "H works with Shift, but not with Ctrl, Alt or Command" {
  tab = open_quiet_game()
  for chord in ["ctrl+h", "alt+h", "meta+h"] { tab.press(chord) }
  expect advice(tab) == "Hold until Sockeye No. 3 lights up, then let go." and not is_practice(tab)
  tab.press("shift+h")
  expect advice(tab) == "Throw this Sockeye to No. 3." and is_practice(tab)
}

test "Space throws after Take back is pressed with a key, or clicked once too often" {
  tab = open_quiet_game()
  throw_all(tab, [4, 1])
  tab.press_in("Take back", each("space", "enter"))
  throw_all(tab, [2])
  expect thrown(tab) == "4 2"

  tab.point_at("Take back", 20.0, 20.0)
  for _ in 0..3 {
    tab.pointer_down()
    tab.pointer_up()
  }

  throw_all(tab, [3])
  expect thrown(tab) == "3"
}

test "a screen reader is told of each take back" {
  tab = open_quiet_game()
  news = css(`#taken-back[role="status"]`)
  throw_all(tab, [4, 1])
  expect tab.texts(css("#taken-back span")) == [] and tab.count(news) == 1
  tab.press("z")
  expect tab.texts(news) == ["Taken back to before throw 2, with the King in hand."]
  tab.press("z")
  expect tab.texts(news) == ["Taken back to before throw 1, with the Sockeye in hand."]
  throw_all(tab, [4])
  expect tab.texts(css("#taken-back span")) == []
}

fn hinted(tab: BrowserTab) -> List<Text> { tab.texts(css(".ticket.hinted .slip")) }

test "a hint finds the throw that lost Ferry Dock, and from there the hints sell it out" {
  set_time_limit(120s)
  tab = open_quiet_game(market: "Ferry Dock")
  throw_all(tab, [7, 4, 2, 7, 7])
  expect advice(tab) == "Hold until King No. 9 lights up, then let go."
  expect tab.count(css(".losing")) == 0 and not tab.is_visible("Go back there")

  tab.click("Hint")
  expect advice(tab) == "Throw 3, the Coho, lost the market." and hinted(tab) == []
  expect tab.attribute(css(".losing"), "d") == "M25 100q10 -54 20 0" and is_practice(tab)
  tab.click("Go back there")
  expect thrown(tab) == "7 4" and scores(tab) == ["0/20", "0", "2"]
  expect tab.count(css(".losing")) == 0 and not tab.is_visible("Go back there")
  tab.click("Hint")
  expect advice(tab) == "Throw this Coho to No. 3." and hinted(tab) == ["No. 3 Coho"]

  for _ in 2..20 {
    tab.press("h")
    expect advice(tab).ends_with(" to {tab.texts(css(".hinted small")).join("")}.")
    tab.key_down("space")
    expect becomes_true(3s, () => tab.count(css(".hinted.aimed")) == 1)
    tab.key_up("space")
    wait(750ms)
  }

  expect thrown(tab) == "7 4 4 1 7 7 4 1 1 6 4 2 7 4 2 6 6 1 2 4"
  expect becomes_true(5s, () => tab.is_visible("Sold out in practice")) and scores(tab)[2] == "2"
}

test "at Cannery Row, the hint goes by the throws that were made" {
  set_time_limit(120s)
  tab = open_quiet_game(market: "Cannery Row")
  for (take_backs, throws, hint) in [
    (0, [6], "Throw this Sockeye to No. 1."),
    (0, [4], "Throw this Sockeye to No. 1."),
    (1, [3, 3, 6, 4], "Throw this Coho to No. 4."),
    (1, [6], "Throw 5, the Coho, lost the market."),
  ] {
    for _ in 0..take_backs { tab.press("z") }
    throw_all(tab, throws)
    tab.press("h")
    expect advice(tab) == hint
  }
}

test "a hint lasts until the next throw, take back or round, and is off with the ice empty" {
  tab = open_quiet_game()
  aim_and_release(tab, 4)
  tab.press("h")
  expect hinted(tab) == ["No. 1 King"]
    and tab.has_text(css(`.commentary[role="status"]`), "Throw this King to No. 1.")
  wait(2s)
  tab.key_down("space")
  tab.press("escape")
  tab.key_up("space")
  expect advice(tab) == "Throw this King to No. 1."
  aim_and_release(tab, 1)
  expect advice(tab) == "A quick tap is enough for this Masu." and hinted(tab) == []

  tab.press("h")
  tab.press("z")
  expect advice(tab) == "A quick tap is enough for this King." and hinted(tab) == []
  tab.press("h")
  tab.click("Start over")
  expect advice(tab) == "Hold until Sockeye No. 3 lights up, then let go." and hinted(tab) == []

  throw_all(tab, [4, 1, 1, 3, 1])
  aim_and_release(tab, 1)
  tab.press("h")
  expect tab.is_disabled("Hint") and not is_practice(tab) and tab.count(css(".losing")) == 0
}

test "a hint gives up a hold, keeps a fish that was let go, and pauses a rush until a throw" {
  tab = open_quiet_game(pace: "Rush hour")
  aim_and_release(tab, 4)
  tab.key_down("space")
  is_let_go_first = each(true, false)
  if is_let_go_first { tab.key_up("space") }
  tab.click("Hint")
  if not is_let_go_first { tab.key_up("space") }
  wait(5s)
  expect thrown(tab) == "4" and advice(tab) == "Throw this King to No. 1."
  aim_and_release(tab, 1)
  wait(2s)
  expect thrown(tab) == "4 1 1" and hinted(tab) == []
}

test "Go back there also keeps in hand a fish that was let go after the hint" {
  tab = open_quiet_game()
  throw_all(tab, [4, 1])
  aim_and_release(tab, 2)
  tab.press("h")
  tab.press("space")
  expect tab.is_visible("Leaves on the beat")
  tab.click("Go back there")
  wait(2s)
  expect thrown(tab) == "4 1" and in_hand(tab) == ["Masu"]
}
