// Saving the records, whatever happens to the browser's storage.
import json
import test_tabs { BrowserTab, becomes_true, role, wait }
import ./market { Height }
import ./player { choose_market, open_game, open_quiet_game, throw_all }
import ./records { Record, Records }
import ./samples {
  cut_short, first_light_one_sale, first_light_sold_out, harbor_one_sale, odd_lots_damaged,
  saved_text,
}
import ./screen { best_chart, card_record, card_records, headline, says_unreadable, scores }

with test_tabs

test "a streak from an unfinished round outlasts a reload, and a worse round" {
  set_time_limit(120s)
  tab = open_game()
  throw_all(tab, [4, 4, 1, 3])
  tab.close()

  again = open_game()
  expect scores(again) == ["0/6", "0", "2"] and headline(again) == ["2 in a row, Nos. 2 to 3"]
  throw_all(again, [4, 1, 4])
  expect scores(again) == ["1/6", "0", "2"]
  expect best_chart(again) == "Throws of 4 4 1 3, with a streak of 2"
}

test "two tabs that play at once keep the better streak" {
  set_time_limit(120s)
  (first, second) = (open_game(), open_game())
  for (good, poor) in [(4, 4), (1, 4), (1, 1), (3, 3), (1, 3), (2, 3)] {
    throw_all(first, [good])
    throw_all(second, [poor])
  }

  wait(3s)
  expect headline(first) == ["All 6 in a row"] and headline(second) == ["All 6 in a row"]
}

test "a shorter streak doesn't replace a record that this tab hasn't heard of" {
  tab = open_game()
  tab.store(:local, "records", saved_text([first_light_sold_out]), is_heard: false)
  throw_all(tab, [4, 1])
  expect headline(tab) == ["All 6 in a row"]
}

test "a damaged record doesn't take the others with it" {
  tab = open_game()
  damaged = saved_text([harbor_one_sale, odd_lots_damaged])
  tab.store(:local, "records", damaged)
  expect card_records(tab) == ["No streak yet", "Best streak 1", "No streak yet"]

  throw_all(tab, [4, 1])
  expect tab.stored(:local, "records") == saved_text([harbor_one_sale, first_light_one_sale])
  expect tab.stored(:local, "records.replaced") == damaged
  tab.reload()
  expect card_records(tab) == ["Best streak 1", "Best streak 1", "No streak yet"]
}

test "the game goes on if what's saved is damaged, and sets that text aside" {
  tab = open_game()
  tab.store(:local, "records", "not a record")
  throw_all(tab, [4, 1])
  expect scores(tab) == ["1/6", "1", "1"]
  expect tab.stored(:local, "records") == saved_text([first_light_one_sale])
  expect tab.stored(:local, "records.unread") == "not a record"
}

test "the game goes on if nothing can be saved, and says so, and keeps the older records" {
  tab = open_game()
  tab.store(:local, "records", saved_text([harbor_one_sale]))
  tab.set_storage_full(true)
  throw_all(tab, [4, 1, 1])
  expect scores(tab) == ["2/6", "2", "2"]
  expect tab.has_text(role(:alert), "couldn't be saved")
  expect tab.stored(:local, "records") == saved_text([harbor_one_sale])
}

test "a market that was sold out while storage was full is saved when it's sold out again" {
  set_time_limit(120s)
  tab = open_game(frame_rate: 10)
  tab.set_storage_full(true)
  throw_all(tab, [4, 1, 1, 3, 1, 2])
  wait(1s)
  tab.set_storage_full(false)
  tab.click("Play again")
  throw_all(tab, [4, 1, 1, 3, 1, 2])
  wait(1s)
  tab.reload()
  expect card_record(tab, "First Light") == "Sold out"
}

test "once storage works again, finishing any round saves every record that's on show" {
  set_time_limit(120s)
  tab = open_game(frame_rate: 10)
  tab.set_storage_full(true)
  choose_market(tab, "Harbor Steps")
  throw_all(tab, [4, 4, 1])
  choose_market(tab, "First Light")
  throw_all(tab, [4, 1, 1, 3, 2, 2])
  wait(1s)

  // The next round is better, as good, worse, or has no sales.
  (throws, record) = each(
    ([4, 1, 1, 3, 1, 2], "Sold out"),
    ([4, 1, 1, 3, 2, 2], "Best streak 3"),
    ([4, 1, 1, 1, 1, 1], "Best streak 3"),
    ([1, 2, 2, 2, 1, 1], "Best streak 3"),
  )
  tab.set_storage_full(false)
  tab.click("Play again")
  throw_all(tab, throws)
  wait(2s)
  expect tab.count(role(:alert)) == 0
  tab.reload()
  expect card_records(tab) == [record, "Best streak 1", "No streak yet"]
}

test "practice saves a streak that couldn't be saved before it, and none of its own" {
  tab = open_game(frame_rate: 10)
  tab.set_storage_full(true)
  throw_all(tab, [4, 1])
  tab.click("Hint")
  tab.set_storage_full(false)
  throw_all(tab, [1, 3, 1, 2])
  wait(1s)
  expect tab.is_visible("Sold out in practice") and tab.count(role(:alert)) == 0
  tab.reload()
  expect card_record(tab, "First Light") == "Best streak 1"
  expect tab.stored(:local, "records") == saved_text([first_light_one_sale])
}

// Throws 4 1 at First Light, whose save fails, and then makes room.
fn open_with_failed_save() -> BrowserTab {
  tab = open_game(frame_rate: 10)
  tab.set_storage_full(true)
  throw_all(tab, [4, 1])
  expect tab.has_text(role(:alert), "couldn't be saved")
  tab.set_storage_full(false)
  tab
}

test "after a failed save, a tab saves its record beside the one that another has saved since" {
  set_time_limit(120s)
  (second, first) = (open_game(), open_with_failed_save())
  choose_market(second, "Harbor Steps")
  throw_all(second, [4, 4, 1])
  throw_all(first, [1, 3, 1, 2])
  wait(2s)
  expect first.count(role(:alert)) == 0
  for tab in [first, second] {
    expect card_records(tab) == ["Sold out", "Best streak 1", "No streak yet"]
    tab.reload()
    expect card_records(tab) == ["Sold out", "Best streak 1", "No streak yet"]
  }
}

test "after a failed save, a tab doesn't shorten the record that another has saved since" {
  set_time_limit(120s)
  (second, first) = (open_game(), open_with_failed_save())
  throw_all(second, [4, 1, 1, 3, 1, 2])
  wait(1s)
  throw_all(first, [1, 1, 1, 1])
  wait(2s)
  expect first.is_visible("Closing time") and not first.is_visible("New best")
  for tab in [first, second] {
    expect card_record(tab, "First Light") == "Sold out"
    tab.reload()
    expect card_record(tab, "First Light") == "Sold out"
  }
}

test "after a failed save, clearing the site's storage lets the record be saved, and no older one" {
  set_time_limit(120s)
  tab = open_game(frame_rate: 10)
  choose_market(tab, "Harbor Steps")
  throw_all(tab, [4, 4, 1])
  tab.set_storage_full(true)
  choose_market(tab, "First Light")
  throw_all(tab, [4, 1])
  tab.store(:local, "records", none, is_heard: each(true, false))
  tab.set_storage_full(false)
  throw_all(tab, [1, 3, 1, 2])
  wait(1s)
  tab.reload()
  expect card_records(tab) == ["Sold out", "No streak yet", "No streak yet"]
}

test "damaged text that a tab hasn't heard of is set aside too, after a failed save or not" {
  tab = if each(true, false) { open_with_failed_save() } else { open_game() }
  tab.store(:local, "records", cut_short, is_heard: false)
  tab.click("Start over")
  throw_all(tab, [4, 1, 1])
  expect tab.stored(:local, "records.unread") == cut_short and not says_unreadable(tab)
  expect tab.stored(:local, "records")
    == saved_text([`"first-light/patient":{"throws":[4,1,1],"beat":3}`])
}

test "a dismissed notice doesn't return while saves keep failing" {
  tab = open_with_failed_save()
  tab.set_storage_full(true)
  tab.click("Dismiss")
  throw_all(tab, [1, 3, 1, 2])
  wait(1s)
  expect tab.is_visible("Sold out!") and tab.count(role(:alert)) == 0
}

test "after a failed save, a round that ends has only to beat the record that's still stored" {
  set_time_limit(120s)
  tab = open_with_failed_save()
  tab.store(:local, "records", saved_text([`"first-light/patient":{"throws":[4,1,1,3],"beat":4}`]))
  tab.set_storage_full(true)
  throw_all(tab, [1, 1, 1, 1])
  wait(2s)
  expect scores(tab)[2] == "3"

  tab.store(:local, "records", none)
  tab.set_storage_full(false)
  tab.click("Play again")
  throw_all(tab, [4, 1, 1, 3, 2, 2])
  wait(1s)
  expect tab.is_visible("New best")
  tab.reload()
  expect card_record(tab, "First Light") == "Best streak 3"
}

test "the pace and the records are saved apart, and a streak that wasn't saved still says so" {
  tab = open_game()
  before = saved_text([harbor_one_sale])
  tab.store(:local, "records", before)
  tab.set_storage_full(true)
  throw_all(tab, [4, 1])
  tab.set_storage_full(false)
  tab.click("Rush hour")
  expect tab.stored(:local, "pace") == `"rush"` and tab.stored(:local, "records") == before
  expect tab.has_text(role(:alert), "couldn't be saved")
}

// The rest of these tests compare the storage with a model of what should be in it.
table Place    | name_shown: Str | key: Str               | opening: Int {
  first_light  | "First Light"   | "first-light/patient"  | 2
  harbor_steps | "Harbor Steps"  | "harbor-steps/patient" | 3
}

type Length = Int where 1 <= it <= 3

type Event =
  | fill
  | make_room
  | clear
  | another_tab_saves(place: Place, length: Length)
  | play(place: Place, length: Length)

type Events = List<Event> where it.size <= 6

fn solution(place: Place) -> List<Height> {
  if place == :first_light { [4, 1, 1, 3, 1, 2] } else { [4, 4, 1, 4, 2, 3] }
}

// The other tab has one more fish in the air, so that a tie shows whose chart was kept.
fn record_of(place: Place, length: Int, is_other_tabs: Bool) -> Record {
  beat = place.opening + length - 1
  Record { throws: solution(place)[..beat + Int(is_other_tabs)], beat }
}

type Model { stored: Records = Records {}, unsaved: Map<Text, Record> = Map(), is_full: Bool }

// Every throw here is right, so the later a record's beat, the longer its streak.
fn keep_longer(edit by_key: Map<Text, Record>, key: Str, record: Record) {
  if record.beat > (by_key.get(key)?.beat else 0) { by_key[key] = record }
}

fn Model.save(edit self) {
  if @is_full { return }
  for key, record in @unsaved { keep_longer(edit @stored.by_key, key, record) }
  @unsaved.clear()
}

fn happen(tab: BrowserTab, edit model: Model, event: Event) {
  match event {
    :fill | :make_room => {
      model.is_full = event == :fill
      tab.set_storage_full(model.is_full)
    }
    :clear => {
      model.stored = Records {}
      tab.store(:local, "records", none)
    }
    :another_tab_saves(place, length) => {
      keep_longer(edit model.stored.by_key, place.key, record_of(place, length, true))
      tab.store(:local, "records", json.encode(model.stored))
    }
    :play(place, length) => {
      choose_market(tab, place.name_shown)
      for height in record_of(place, length, false).throws {
        best = score(tab, 2)
        throw_all(tab, [height])
        if score(tab, 1) > best {
          keep_longer(edit model.unsaved, place.key, record_of(place, score(tab, 1), false))
          model.save()
        }
      }
    }
  }
}

fn score(tab: BrowserTab, index: Int) -> Int {
  scores(tab)[index].to_int() else panic("a streak is a number")
}

fn stored(tab: BrowserTab) -> Records {
  json.decode<Records>(tab.stored(:local, "records") else `{}`)
}

fn check_saving(events: [Event]) {
  tab = open_quiet_game()
  var model = Model { is_full: false }
  for event in [Event.fill, :play(:first_light, 2)] + events + [Event.make_room] {
    happen(tab, edit model, event)
    expect stored(tab) == model.stored
  }

  // This round has no sales of its own.
  choose_market(tab, "First Light")
  throw_all(tab, [1, 2, 2, 2, 1, 1])
  expect becomes_true(3s, () => tab.is_visible("Closing time"))
  model.save()
  expect stored(tab) == model.stored and tab.count(role(:alert)) == 0
}

test "a round's end saves every unsaved record, and keeps a stored one that's as long" (
  events: Events,
) {
  set_time_limit(120s)
  check_saving(events)
}

test "that holds when the other tab's streak is shorter, as long or longer" {
  set_time_limit(120s)
  check_saving([:another_tab_saves(:first_light, each(1, 2, 3)), :play(:harbor_steps, 1)])
}

test "another tab's record doesn't come back once it has been cleared" {
  check_saving([:another_tab_saves(:first_light, 3), :play(:harbor_steps, 1), :clear])
}

test "a record that's unsaved at one market joins another tab's at the next" {
  check_saving([:another_tab_saves(:harbor_steps, 1)])
}
