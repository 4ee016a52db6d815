import test_tabs { BrowserTab, css, wait }
import ./player { open_game, throw_all }

with test_tabs

fn within(selector: Str) -> Text { css("#this-round {selector}") }
fn letters(tab: BrowserTab, selector: Str) -> Text { tab.texts(within("{selector} abbr")).join("") }

test "before a throw, the chart has the tickets from the opening beat on, and the ice" {
  tab = open_game()
  expect letters(tab, ".ticket-row") == "KMSPKC" and letters(tab, ".ice-row") == "SKMKPC"
  expect tab.name_of(within(".arcs")) == "No throws yet"
  first_ticket = tab.bounding_box(within(".ticket-row li:first-child"))
  expect first_ticket.x == tab.bounding_box(within(".ice-row li:nth-child(3)")).x
}

test "each arc spans its throw, from the middle of one beat to the middle of another" {
  tab = open_game()
  throw_all(tab, [4, 1])
  expect tab.attribute(within(".arc.sockeye.aloft"), "d") == "M5 100q20 -192 40 0"
  expect tab.attribute(within(".arc.king.in_streak"), "d") == "M15 100q5 -48 10 0"
  expect tab.attribute(within(".playhead"), "d") == "M25.00 0V100"
  tab.key_down("space")
  wait(1s)
  expect tab.attribute(within(".arc.planned"), "d") == "M25 100q15 -144 30 0"
}

test "the chart marks the longest streak apart from other sales and from misses" {
  tab = open_game()
  throw_all(tab, [4, 1, 1, 3, 4, 2])
  wait(3s)
  expect letters(tab, ".served") == "KMSKC" and letters(tab, ".missed") == "P"
  expect tab.texts(within(".ice-row small")) == ["4", "1", "1", "3", "4", "2"]
  expect tab.attribute(within(".streak"), "x") == "20"
  expect tab.attribute(within(".streak"), "width") == "30"
  expect [".in_streak", ".sold", ".wasted"].map(fate => tab.count(within(fate))) == [3, 2, 1]
  expect tab.name_of(within(".arcs")) == "Throws of 4 1 1 3 4 2, with a streak of 3"
}

test "the streak's band starts where the streak does" {
  tab = open_game()
  throw_all(tab, [4, 4, 1, 3])
  expect tab.attribute(within(".streak"), "x") == "30"
  expect tab.attribute(within(".streak"), "width") == "20"
}
