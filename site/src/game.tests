// Who's playing, the fishmonger or the player, and at which pace.
import json
import test_tabs { BrowserTab, becomes_true, css, open_blank_tab, open_tab, role, wait }
import ./player { aim_and_release, open_game, open_page, throw_all }
import ./records { Record }
import ./samples { first_light_sold_out, played, saved_text, test_day }
import ./screen { card_record, in_hand, pace_on, scores, thrown }

with test_tabs

test "the page opens with fish in the air, and Space starts the first market" {
  tab = open_tab("/")
  expect tab.count(css(".flying")) == 4 and scores(tab) == ["3/20", "3"]
  wait(3s)
  expect scores(tab)[0] != "3/20"
  tab.press("space")
  wait(1s)
  expect tab.count(css(".flying")) == 0 and scores(tab) == ["0/6", "0", "0"]
}

test "the opening holds still for someone who prefers less motion" {
  tab = open_blank_tab()
  tab.set_reduced_motion(true)
  tab.visit("/")
  wait(3s)
  expect scores(tab) == ["3/20", "3"]
}

fn sold_out_record(stall: Stall) -> Text {
  won = played(stall.market, stall.market.solution)
  `"` + stall.id + `/patient":` + json.encode(Record { throws: won.throws, beat: won.beat })
}

test "with the fixed markets sold out, the day's is offered, and after that the first again" {
  (sold_out, offer) = each((7, "Play Catch of the Day"), (8, "Play First Light"))
  text = saved_text(stalls.all(test_day)[..sold_out].map(stall => sold_out_record(stall)))
  tab = open_page(stored: [("records", text)])
  expect tab.count(css("#markets .record", text: "Sold out")) == sold_out and tab.is_visible(offer)
}

test "the fishmonger shows a solution, and then again, but sets no record" {
  tab = open_game(frame_rate: 20)
  tab.click("Rush hour")
  tab.click("Show me")
  wait(1s)
  tab.press("escape")
  wait(6s)
  expect scores(tab) == ["6/6", "6"]
  wait(2s)
  expect scores(tab)[0] == "0/6"
  expect tab.stored(:local, "records") is none

  tab.click("Your turn")
  expect scores(tab) == ["0/6", "0", "0"] and tab.attribute("Rush hour", "aria-pressed") == "true"
}

test "taking over just as a showing ends isn't undone by the next showing" {
  tab = open_game(frame_rate: 20)
  tab.click("Show me")
  wait(7s)
  expect scores(tab) == ["6/6", "6"]
  tab.press("space")
  throw_all(tab, [4, 1])
  wait(3s)
  expect in_hand(tab) == ["Masu"] and scores(tab) == ["1/6", "1", "1"]
}

test "a reload keeps Rush hour and shows its records, and a damaged pace loses none of them" {
  set_time_limit(120s)
  tab = open_game()
  expect pace_on(tab) == "Take your time"
  tab.set_frame_rate(20)
  tab.click("Rush hour")
  for height in [4, 1, 1, 3, 1, 2] {
    expect becomes_true(3s, () => tab.is_visible("Longer is higher"))
    aim_and_release(tab, height)
  }

  expect becomes_true(5s, () => tab.is_visible("Sold out!"))
  tab.reload()
  expect pace_on(tab) == "Rush hour" and card_record(tab, "First Light") == "Sold out"
  expect tab.is_visible("Play Harbor Steps")

  for damaged in ["", `"rus`, `"sprint"`, "7"] {
    tab.store(:local, "pace", damaged)
    tab.reload()
    expect pace_on(tab) == "Take your time" and card_record(tab, "First Light") == "No streak yet"
    expect tab.is_visible("Play First Light")
    tab.click("Rush hour")
    expect card_record(tab, "First Light") == "Sold out"
      and tab.texts(css("#best strong")) == ["All 6 in a row"]
  }
}

// The scores after each second of the show.
fn watch_opening(tab: BrowserTab) -> List<Text> {
  tab.set_frame_rate(10)
  var seen = List<Text>()
  for _ in 0..4 {
    wait(1s)
    seen.push(scores(tab).join(" "))
  }

  seen
}

test "the opening show is the same at a remembered pace, and Your turn then starts a rush" {
  tab = open_tab("/")
  usual = watch_opening(tab)
  tab.click("Rush hour")
  tab.reload()
  expect watch_opening(tab) == usual

  tab.click("Your turn")
  tab.press("space")
  wait(2500ms)
  expect thrown(tab) == "1 1"
}

test "choosing a pace leaves another tab's round alone, and its streak is filed as it was played" {
  set_time_limit(120s)
  first = open_game()
  throw_all(first, [4, 1, 1])
  second = open_game()
  second.click("Rush hour")
  wait(3s)
  expect pace_on(first) == "Take your time" and thrown(first) == "4 1 1"

  throw_all(first, [3, 1, 2])
  wait(1s)
  expect first.is_visible("Sold out!") and scores(first) == ["6/6", "6", "6"]
  expect pace_on(second) == "Rush hour" and card_record(second, "First Light") == "No streak yet"
  expect first.stored(:local, "records") == saved_text([first_light_sold_out])

  first.click("Play again")
  expect pace_on(first) == "Take your time"
}

test "the last choice is remembered, even if its tab was already at that pace" {
  (first, second) = (open_game(), open_game())
  second.click("Rush hour")
  first.click("Take your time")
  expect pace_on(second) == "Rush hour"
  second.reload()
  expect pace_on(second) == "Take your time"
}

test "a pace that can't be saved holds for this visit" {
  tab = open_game()
  tab.set_storage_full(true)
  tab.click("Rush hour")
  tab.click("Start over")
  tab.press("space")
  wait(2s)
  expect pace_on(tab) == "Rush hour" and thrown(tab) == "1 1" and tab.count(role(:alert)) == 0
  tab.reload()
  expect pace_on(tab) == "Take your time"
}
