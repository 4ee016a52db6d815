// What the Best streak panel says.
import test_tabs { css, wait }
import ./player { open_game, open_page, throw_all }
import ./samples { cut_short, harbor_one_sale, odd_lots_damaged, saved_text }
import ./screen { best_chart, card_record, card_records, headline, says_unreadable }

with test_tabs

test "there's no chart until there's a sale" {
  tab = open_game()
  throw_all(tab, [4])
  expect tab.count(css("#best .arcs")) == 0 and tab.has_text(css("#best"), "Make a sale")
  throw_all(tab, [1])
  expect headline(tab) == ["1 sale, No. 1"]
  expect best_chart(tab) == "Throws of 4 1, with a streak of 1"
}

test "a saved record with no sales says so, until a sale replaces it" {
  tab = open_page(stored: [
    ("records", saved_text([`"first-light/patient":{"throws":[1],"beat":1}`])),
  ])
  expect headline(tab) == ["No sales"] and card_record(tab, "First Light") == "No streak yet"
  tab.click("Your turn")
  throw_all(tab, [4, 1])
  expect headline(tab) == ["1 sale, No. 1"]
}

test "the panel says that the records couldn't be read, until a new streak is saved" {
  tab = open_page(stored: [("records", cut_short)])
  expect says_unreadable(tab) and card_records(tab) == List.filled(3, "No streak yet")
  tab.click("Rush hour")
  tab.click("Take your time")
  throw_all(tab, [1, 2, 2, 2, 1, 1])
  wait(2s)
  expect tab.is_visible("Closing time") and says_unreadable(tab)
  tab.reload()
  expect says_unreadable(tab)

  tab.click("Your turn")
  throw_all(tab, [4, 1])
  expect not says_unreadable(tab) and tab.stored(:local, "records.unread") == cut_short
  tab.reload()
  expect not says_unreadable(tab) and headline(tab) == ["1 sale, No. 1"]
}

test "it goes on saying so while the new streak can't be saved" {
  tab = open_page(stored: [("records", cut_short)])
  tab.set_storage_full(true)
  tab.click("Your turn")
  throw_all(tab, [4, 1])
  expect says_unreadable(tab) and headline(tab) == ["1 sale, No. 1"]
  tab.set_storage_full(false)
  throw_all(tab, [1])
  expect not says_unreadable(tab) and tab.stored(:local, "records.unread") == cut_short
}

test "it stops saying so when another tab saves a streak" {
  set_time_limit(120s)
  tab = open_page(stored: [("records", cut_short)])
  throw_all(open_game(), [4, 1])
  expect not says_unreadable(tab) and headline(tab) == ["1 sale, No. 1"]
}

test "it says so of any text that isn't a set of records" {
  text = each("", "not a record", "[]", `{"by_kez":{}}`)
  expect says_unreadable(open_page(stored: [("records", text)]))
}

test "it doesn't say so on a first visit, of an empty set, or of one damaged record" {
  expect not says_unreadable(open_page())
  for records in [
    saved_text([]),
    saved_text([odd_lots_damaged]),
    saved_text([harbor_one_sale, odd_lots_damaged]),
  ] {
    expect not says_unreadable(open_page(stored: [("records", records)]))
  }
}
