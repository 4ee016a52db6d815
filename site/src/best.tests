import test_tabs { BrowserTab, css, role, wait }
import ./player { choose_market, open_game, open_page, throw_all }
import ./samples { first_light_one_sale, first_light_sold_out, harbor_one_sale, saved_text }
import ./screen { best_chart, card_record, card_records, scores }

with test_tabs

fn headline(tab: BrowserTab) -> List<Text> { tab.texts(css("#best strong")) }

test "there's no chart until there's a sale" {
  tab = open_game()
  throw_all(tab, [4])
  expect tab.count(css("#best .arcs")) == 0 and tab.has_text(css("#best"), "Make a sale")
  throw_all(tab, [1])
  expect headline(tab) == ["1 sale, No. 1"]
  expect best_chart(tab) == "Throws of 4 1, with a streak of 1"
}

test "a streak from an unfinished round outlasts a reload, and a worse round" {
  set_time_limit(120s)
  tab = open_game()
  throw_all(tab, [4, 4, 1, 3])
  tab.close()

  again = open_game()
  expect scores(again) == ["0/6", "0", "2"] and headline(again) == ["2 in a row, Nos. 2 to 3"]
  throw_all(again, [4, 1, 4])
  expect scores(again) == ["1/6", "0", "2"]
  expect best_chart(again) == "Throws of 4 4 1 3, with a streak of 2"
}

test "two tabs that play at once keep the better streak" {
  set_time_limit(120s)
  (first, second) = (open_game(), open_game())
  for (good, poor) in [(4, 4), (1, 4), (1, 1), (3, 3), (1, 3), (2, 3)] {
    throw_all(first, [good])
    throw_all(second, [poor])
  }

  wait(3s)
  expect headline(first) == ["All 6 in a row"] and headline(second) == ["All 6 in a row"]
}

test "a shorter streak doesn't replace a record that this tab hasn't heard of" {
  tab = open_game()
  tab.store(:local, "records", saved_text([first_light_sold_out]), is_heard: false)
  throw_all(tab, [4, 1])
  expect headline(tab) == ["All 6 in a row"]
}

test "a damaged record doesn't take the others with it" {
  tab = open_game()
  damaged = saved_text([harbor_one_sale, `"odd-lots/patient":{"throws":[9],"beat":1}`])
  tab.store(:local, "records", damaged)
  expect card_records(tab) == ["No streak yet", "Best streak 1", "No streak yet"]

  throw_all(tab, [4, 1])
  expect tab.stored(:local, "records") == saved_text([harbor_one_sale, first_light_one_sale])
  expect tab.stored(:local, "records.replaced") == damaged
  tab.reload()
  expect card_records(tab) == ["Best streak 1", "Best streak 1", "No streak yet"]
}

test "the game goes on if what's saved is damaged, and sets that text aside" {
  tab = open_game()
  tab.store(:local, "records", "not a record")
  throw_all(tab, [4, 1])
  expect scores(tab) == ["1/6", "1", "1"]
  expect tab.stored(:local, "records") == saved_text([first_light_one_sale])
  expect tab.stored(:local, "records.unread") == "not a record"
}

test "the game goes on if nothing can be saved, and says so, and keeps the older records" {
  tab = open_game()
  tab.store(:local, "records", saved_text([harbor_one_sale]))
  tab.set_storage_full(true)
  throw_all(tab, [4, 1, 1])
  expect scores(tab) == ["2/6", "2", "2"]
  expect tab.has_text(role(:alert), "couldn't be saved")
  expect tab.stored(:local, "records") == saved_text([harbor_one_sale])
}

test "a market that was sold out while storage was full is saved when it's sold out again" {
  set_time_limit(120s)
  tab = open_game(frame_rate: 10)
  tab.set_storage_full(true)
  throw_all(tab, [4, 1, 1, 3, 1, 2])
  wait(1s)
  tab.set_storage_full(false)
  tab.click("Play again")
  throw_all(tab, [4, 1, 1, 3, 1, 2])
  wait(1s)
  tab.reload()
  expect card_record(tab, "First Light") == "Sold out"
}

test "once storage works again, finishing any round saves every record that's on show" {
  set_time_limit(120s)
  tab = open_game(frame_rate: 10)
  tab.set_storage_full(true)
  choose_market(tab, "Harbor Steps")
  throw_all(tab, [4, 4, 1])
  choose_market(tab, "First Light")
  throw_all(tab, [4, 1, 1, 3, 2, 2])
  wait(1s)

  // The next round is better, as good, worse, or has no sales.
  (throws, record) = each(
    ([4, 1, 1, 3, 1, 2], "Sold out"),
    ([4, 1, 1, 3, 2, 2], "Best streak 3"),
    ([4, 1, 1, 1, 1, 1], "Best streak 3"),
    ([1, 2, 2, 2, 1, 1], "Best streak 3"),
  )
  tab.set_storage_full(false)
  tab.click("Play again")
  throw_all(tab, throws)
  wait(2s)
  expect tab.count(role(:alert)) == 0
  tab.reload()
  expect card_records(tab) == [record, "Best streak 1", "No streak yet"]
}

test "practice saves a streak that couldn't be saved before it, and none of its own" {
  tab = open_game(frame_rate: 10)
  tab.set_storage_full(true)
  throw_all(tab, [4, 1])
  tab.click("Hint")
  tab.set_storage_full(false)
  throw_all(tab, [1, 3, 1, 2])
  wait(1s)
  expect tab.is_visible("Sold out in practice") and tab.count(role(:alert)) == 0
  tab.reload()
  expect card_record(tab, "First Light") == "Best streak 1"
  expect tab.stored(:local, "records") == saved_text([first_light_one_sale])
}

fn says_unreadable(tab: BrowserTab) -> Bool {
  tab.has_text(css("#best"), "Your saved streaks couldn't be read, so they start afresh.")
}

const cut_short = `{"by_key":{"harbor-steps/patient":{"throws":[4,4,1],"beat":3},"odd-lo`

test "the panel says that the records couldn't be read, until a new streak is saved" {
  tab = open_page(stored: [("records", cut_short)])
  expect says_unreadable(tab) and card_records(tab) == List.filled(3, "No streak yet")
  tab.click("Rush hour")
  tab.click("Take your time")
  throw_all(tab, [1, 2, 2, 2, 1, 1])
  wait(2s)
  expect tab.is_visible("Closing time") and says_unreadable(tab)
  tab.reload()
  expect says_unreadable(tab)

  tab.click("Your turn")
  throw_all(tab, [4, 1])
  expect not says_unreadable(tab) and tab.stored(:local, "records.unread") == cut_short
  tab.reload()
  expect not says_unreadable(tab) and headline(tab) == ["1 sale, No. 1"]
}

test "it goes on saying so while the new streak can't be saved" {
  tab = open_page(stored: [("records", cut_short)])
  tab.set_storage_full(true)
  tab.click("Your turn")
  throw_all(tab, [4, 1])
  expect says_unreadable(tab) and headline(tab) == ["1 sale, No. 1"]
  tab.set_storage_full(false)
  throw_all(tab, [1])
  expect not says_unreadable(tab) and tab.stored(:local, "records.unread") == cut_short
}

test "it stops saying so when another tab saves a streak" {
  set_time_limit(120s)
  tab = open_page(stored: [("records", cut_short)])
  throw_all(open_game(), [4, 1])
  expect not says_unreadable(tab) and headline(tab) == ["1 sale, No. 1"]
}

test "it says so of any text that isn't a set of records" {
  text = each("", "not a record", "[]", `{"by_kez":{}}`)
  expect says_unreadable(open_page(stored: [("records", text)]))
}

test "it doesn't say so on a first visit, of an empty set, or of one damaged record" {
  damaged = `"odd-lots/patient":{"throws":[9],"beat":1}`
  expect not says_unreadable(open_page())
  for records in [saved_text([]), saved_text([damaged]), saved_text([harbor_one_sale, damaged])] {
    expect not says_unreadable(open_page(stored: [("records", records)]))
  }
}

// Throws 4 1 at First Light, whose save fails, and then makes room.
fn open_with_failed_save() -> BrowserTab {
  tab = open_game(frame_rate: 10)
  tab.set_storage_full(true)
  throw_all(tab, [4, 1])
  expect tab.has_text(role(:alert), "couldn't be saved")
  tab.set_storage_full(false)
  tab
}

test "after a failed save, a tab saves its record beside the one that another has saved since" {
  set_time_limit(120s)
  (second, first) = (open_game(), open_with_failed_save())
  choose_market(second, "Harbor Steps")
  throw_all(second, [4, 4, 1])
  throw_all(first, [1, 3, 1, 2])
  wait(2s)
  expect first.count(role(:alert)) == 0
  for tab in [first, second] {
    expect card_records(tab) == ["Sold out", "Best streak 1", "No streak yet"]
    tab.reload()
    expect card_records(tab) == ["Sold out", "Best streak 1", "No streak yet"]
  }
}

test "after a failed save, a tab doesn't shorten the record that another has saved since" {
  set_time_limit(120s)
  (second, first) = (open_game(), open_with_failed_save())
  throw_all(second, [4, 1, 1, 3, 1, 2])
  wait(1s)
  throw_all(first, [1, 1, 1, 1])
  wait(2s)
  expect first.is_visible("Closing time") and not first.is_visible("New best")
  for tab in [first, second] {
    expect card_record(tab, "First Light") == "Sold out"
    tab.reload()
    expect card_record(tab, "First Light") == "Sold out"
  }
}

test "after a failed save, clearing the site's storage lets the record be saved, and no older one" {
  set_time_limit(120s)
  tab = open_game(frame_rate: 10)
  choose_market(tab, "Harbor Steps")
  throw_all(tab, [4, 4, 1])
  tab.set_storage_full(true)
  choose_market(tab, "First Light")
  throw_all(tab, [4, 1])
  tab.store(:local, "records", none, is_heard: each(true, false))
  tab.set_storage_full(false)
  throw_all(tab, [1, 3, 1, 2])
  wait(1s)
  tab.reload()
  expect card_records(tab) == ["Sold out", "No streak yet", "No streak yet"]
}

test "damaged text that a tab hasn't heard of is set aside too, after a failed save or not" {
  tab = if each(true, false) { open_with_failed_save() } else { open_game() }
  tab.store(:local, "records", cut_short, is_heard: false)
  tab.click("Start over")
  throw_all(tab, [4, 1, 1])
  expect tab.stored(:local, "records.unread") == cut_short and not says_unreadable(tab)
  expect tab.stored(:local, "records")
    == saved_text([`"first-light/patient":{"throws":[4,1,1],"beat":3}`])
}

test "a dismissed notice doesn't return while saves keep failing" {
  tab = open_with_failed_save()
  tab.set_storage_full(true)
  tab.click("Dismiss")
  throw_all(tab, [1, 3, 1, 2])
  wait(1s)
  expect tab.is_visible("Sold out!") and tab.count(role(:alert)) == 0
}

test "after a failed save, a round that ends has only to beat the record that's still stored" {
  set_time_limit(120s)
  tab = open_with_failed_save()
  tab.store(:local, "records", saved_text([`"first-light/patient":{"throws":[4,1,1,3],"beat":4}`]))
  tab.set_storage_full(true)
  throw_all(tab, [1, 1, 1, 1])
  wait(2s)
  expect scores(tab)[2] == "3"

  tab.store(:local, "records", none)
  tab.set_storage_full(false)
  tab.click("Play again")
  throw_all(tab, [4, 1, 1, 3, 2, 2])
  wait(1s)
  expect tab.is_visible("New best")
  tab.reload()
  expect card_record(tab, "First Light") == "Best streak 3"
}
