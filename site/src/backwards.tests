// Playing a market backwards, on the page.
import test_tabs { BrowserTab, becomes_true, css, open_tab, role, wait }
import ./player {
  aim_and_release, choose_market, open_game, open_page, open_quiet_game, press_refused, throw_all,
}
import ./samples { first_light_sold_out, saved_text }
import ./screen {
  advice, best_chart, card_record, headline, in_hand, is_practice, scores, thrown, title,
}

with test_tabs

const harbor_forwards = [4, 4, 1, 4, 2, 3, 5, 2, 4, 1]
const harbor_backwards = [5, 2, 4, 1, 3, 4, 2, 5, 2, 2]

fn open_backwards(name: Str) -> BrowserTab {
  tab = open_quiet_game(market: name)
  tab.click("Backwards")
  tab
}

fn is_on(tab: BrowserTab) -> Bool { tab.attribute("Backwards", "aria-pressed") == "true" }
fn best(tab: BrowserTab) -> Text { scores(tab)[2] }

fn ends_with(tab: BrowserTab, verdict: Str) -> Bool {
  becomes_true(10s, () => tab.is_visible(verdict))
}

test "a market that's sold out backwards leaves its card alone, and the next one is forwards" {
  set_time_limit(120s)
  tab = open_backwards("Harbor Steps")
  expect is_on(tab) and title(tab) == "Harbor Steps, backwards"
  expect tab.texts(css("#best header p")) == ["Harbor Steps, backwards · Take your time"]
  expect tab.texts(css("#this-round .ice-row abbr")).join(" ") == "C S K P C K S P S K"
  expect tab.texts(css("#this-round .ticket-row abbr")).join(" ") == "S P C K C S K S K P"
  expect advice(tab) == "Hold until Coho No. 3 lights up, then let go."

  throw_all(tab, harbor_backwards)
  expect ends_with(tab, "Sold out!") and tab.is_visible("10 of 10") and tab.is_visible("New best")
  expect card_record(tab, "Harbor Steps") == "No streak yet"
  expect tab.texts(css(`#markets [aria-current="true"] b`)) == ["Harbor Steps"]
  tab.click("Next market")
  expect title(tab) == "Odd Lots" and in_hand(tab) == ["Coho"]
  expect tab.attribute("Backwards", "aria-pressed") == "false"
}

test "each direction keeps its own best streak and chart, through a reload" {
  set_time_limit(120s)
  tab = open_quiet_game(market: "Harbor Steps")
  throw_all(tab, [4, 4, 1, 4, 2])
  expect best(tab) == "3"
  tab.click("Backwards")
  expect thrown(tab) == "" and best(tab) == "0" and tab.count(css("#best .arcs")) == 0
  throw_all(tab, [5, 2, 4, 1])
  expect best(tab) == "2"
  tab.click("Backwards")
  expect in_hand(tab) == ["King"] and thrown(tab) == "" and best(tab) == "3" and not is_on(tab)

  tab.reload()
  choose_market(tab, "Harbor Steps")
  expect best(tab) == "3" and best_chart(tab) == "Throws of 4 4 1 4 2, with a streak of 3"
  tab.click("Backwards")
  expect best(tab) == "2" and best_chart(tab) == "Throws of 5 2 4 1, with a streak of 2"
  expect card_record(tab, "Harbor Steps") == "Best streak 3"
}

test "the forward answer loses backwards, and the receipt's buttons stay backwards" {
  set_time_limit(120s)
  tab = open_backwards("Harbor Steps")
  throw_all(tab, harbor_forwards)
  expect ends_with(tab, "Closing time") and tab.is_visible("0 of 10")
  expect tab.is_visible("Throw 1, the Coho, lost the market.")
  expect tab.stored(:local, "records") is none

  // The receipt has to slide into view first.
  wait(1s)
  tab.click(each("Play again", "See it done"))
  expect title(tab) == "Harbor Steps, backwards" and in_hand(tab) == ["Coho"]
  choose_market(tab, "Harbor Steps")
  expect title(tab) == "Harbor Steps" and in_hand(tab) == ["King"]
}

test "hints sell out a backwards market in practice, and turning it round ends the practice" {
  set_time_limit(120s)
  tab = open_backwards("Odd Lots")
  throw_all(tab, [5, 3, 5])
  tab.click("Hint")
  expect advice(tab) == "Throw 3, the Coho, lost the market."
  tab.click("Go back there")
  tab.click("Hint")
  expect advice(tab) == "Throw this Coho to No. 1."
  for index, height in [1, 5, 5, 1, 1, 3, 5, 5, 1, 1] {
    tab.click("Hint")
    expect advice(tab).ends_with(" to No. {index + height}.")
    throw_all(tab, [height])
  }

  expect ends_with(tab, "Sold out in practice") and best(tab) == "0" and is_practice(tab)
  tab.click("Backwards")
  expect title(tab) == "Odd Lots" and thrown(tab) == "" and not is_practice(tab)
}

test "Show me, Your turn and a change of pace stay backwards, with a record for each pace" {
  set_time_limit(120s)
  answer = [4, 6, 7, 2, 2, 6, 4, 1, 6, 4, 2, 7, 7, 4, 1, 1, 7, 4, 4, 1]
  tab = open_backwards("Ferry Dock")
  tab.click("Show me")
  expect becomes_true(60s, () => scores(tab) == ["20/20", "20"])
  expect thrown(tab) == answer.map(height => "{height}").join(" ")
  tab.click("Your turn")
  tab.click("Rush hour")
  expect title(tab) == "Ferry Dock, backwards" and best(tab) == "0"
  for height in answer {
    expect becomes_true(3s, () => tab.is_visible("Longer is higher"))
    aim_and_release(tab, height)
  }

  expect ends_with(tab, "Sold out!") and best(tab) == "20"
  tab.click("Take your time")
  expect is_on(tab) and best(tab) == "0"
}

test "Backwards is off in the opening show, and otherwise takes over from the fishmonger" {
  tab = open_tab("/")
  expect tab.is_disabled("Backwards")
  choose_market(tab, "Harbor Steps")
  tab.click("Show me")
  tab.press_in("Backwards", each("space", "enter"))
  wait(2s)
  expect is_on(tab) and thrown(tab) == "" and tab.is_focused("Hold to throw")
  tab.press("space")
  expect is_on(tab) and thrown(tab) == "1"
  tab.click("Start over")
  expect is_on(tab) and thrown(tab) == "" and in_hand(tab) == ["Coho"]
}

test "at a market with no answer backwards, the button says so and leaves the round alone" {
  name = each("First Light", "Cannery Row", "Catch of the Day")
  reason = "{name} can't be sold out backwards."
  tab = open_quiet_game(market: name)
  throw_all(tab, [4])
  expect tab.attribute("Backwards", "aria-disabled") == "true"
  tab.hover("Backwards")
  wait(1s)
  expect tab.texts(role(:tooltip)) == [reason]
  tab.pointer_down()
  tab.pointer_up()
  expect tab.has_text(css(".toast"), reason) and title(tab) == name and not is_on(tab)
  aim_and_release(tab, 2)
  expect thrown(tab) == "4 2"
}

test "Space still throws once the reason is dismissed" {
  tab = open_quiet_game(size: (844, 390))
  press_refused(tab, "Backwards")
  tab.click("Dismiss")
  wait(1s)
  tab.press("space")
  expect thrown(tab) == "1" and tab.count(css(".toast")) == 0
}

test "another day's market goes backwards" {
  tab = open_game()
  wait(24h)
  tab.reload()
  choose_market(tab, "Catch of the Day")
  tab.click("Backwards")
  expect title(tab) == "Catch of the Day, backwards" and tab.count(css(".toast")) == 0
}

test "a reload offers a market forwards, even one that's sold out backwards" {
  set_time_limit(120s)
  tab = open_backwards("Harbor Steps")
  tab.store(:local, "records", saved_text([first_light_sold_out]))
  throw_all(tab, harbor_backwards)
  expect ends_with(tab, "Sold out!")
  tab.reload()
  expect tab.is_visible("Play Harbor Steps") and tab.is_disabled("Backwards") and not is_on(tab)
  tab.click("Your turn")
  expect title(tab) == "Harbor Steps" and best(tab) == "0" and tab.is_enabled("Backwards")
}

test "a backwards record is found at the saved pace, and the saved sound setting holds" {
  record = `"harbor-steps/rush/backwards":{"throws":[5,2,4,1,3],"beat":4}`
  tab = open_page(is_quiet: true, stored: [("pace", `"rush"`), ("records", saved_text([record]))])
  expect tab.attribute("Sound", "aria-pressed") == "false"
  choose_market(tab, "Harbor Steps")
  expect best(tab) == "0"
  tab.click("Backwards")
  expect best(tab) == "2" and headline(tab) == ["2 in a row, Nos. 1 to 2"]
  expect tab.texts(css("#best header p")) == ["Harbor Steps, backwards · Rush hour"]
}

test "two tabs that play opposite ways at once keep both records, and an older one" {
  set_time_limit(120s)
  (forwards, backwards) = (open_quiet_game(market: "Harbor Steps"), open_backwards("Harbor Steps"))
  forwards.store(:local, "records", saved_text([first_light_sold_out]))
  for fish in 0..4 {
    throw_all(forwards, [harbor_forwards[fish]])
    throw_all(backwards, [harbor_backwards[fish]])
  }

  expect forwards.stored(:local, "records") == saved_text([
    first_light_sold_out,
    `"harbor-steps/patient":{"throws":[4,4,1,4],"beat":4}`,
    `"harbor-steps/patient/backwards":{"throws":[5,2,4,1],"beat":4}`,
  ])
}

test "How to play explains Backwards" {
  tab = open_game()
  tab.click("How to play")
  expect tab.has_text(css(".help"), "Backwards reverses the ice and the tickets")
}
