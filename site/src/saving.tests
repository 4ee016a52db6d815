// Whatever happens to the browser's storage, against a model of what should be in it.
import json
import test_tabs { BrowserTab, becomes_true, role }
import ./market { Height }
import ./player { choose_market, open_quiet_game, throw_all }
import ./records { Record, Records }
import ./screen { scores }

with test_tabs

table Place    | name_shown: Str | key: Str               | opening: Int {
  first_light  | "First Light"   | "first-light/patient"  | 2
  harbor_steps | "Harbor Steps"  | "harbor-steps/patient" | 3
}

type Length = Int where 1 <= it <= 3

type Event =
  | fill
  | make_room
  | clear
  | another_tab_saves(place: Place, length: Length)
  | play(place: Place, length: Length)

type Events = List<Event> where it.size <= 6

fn solution(place: Place) -> List<Height> {
  if place == :first_light { [4, 1, 1, 3, 1, 2] } else { [4, 4, 1, 4, 2, 3] }
}

// The other tab has one more fish in the air, so that a tie shows whose chart was kept.
fn record_of(place: Place, length: Int, is_other_tabs: Bool) -> Record {
  beat = place.opening + length - 1
  Record { throws: solution(place)[..beat + Int(is_other_tabs)], beat }
}

type Model { stored: Records = Records {}, unsaved: Map<Text, Record> = Map(), is_full: Bool }

// Every throw here is right, so the later a record's beat, the longer its streak.
fn keep_longer(edit by_key: Map<Text, Record>, key: Str, record: Record) {
  if record.beat > (by_key.get(key)?.beat else 0) { by_key[key] = record }
}

fn Model.save(edit self) {
  if @is_full { return }
  for key, record in @unsaved { keep_longer(edit @stored.by_key, key, record) }
  @unsaved.clear()
}

fn happen(tab: BrowserTab, edit model: Model, event: Event) {
  match event {
    :fill | :make_room => {
      model.is_full = event == :fill
      tab.set_storage_full(model.is_full)
    }
    :clear => {
      model.stored = Records {}
      tab.store(:local, "records", none)
    }
    :another_tab_saves(place, length) => {
      keep_longer(edit model.stored.by_key, place.key, record_of(place, length, true))
      tab.store(:local, "records", json.encode(model.stored))
    }
    :play(place, length) => {
      choose_market(tab, place.name_shown)
      for height in record_of(place, length, false).throws {
        best = score(tab, 2)
        throw_all(tab, [height])
        if score(tab, 1) > best {
          keep_longer(edit model.unsaved, place.key, record_of(place, score(tab, 1), false))
          model.save()
        }
      }
    }
  }
}

fn score(tab: BrowserTab, index: Int) -> Int {
  scores(tab)[index].to_int() else panic("a streak is a number")
}

fn stored(tab: BrowserTab) -> Records {
  json.decode<Records>(tab.stored(:local, "records") else `{}`)
}

fn check_saving(events: [Event]) {
  tab = open_quiet_game()
  var model = Model { is_full: false }
  for event in [Event.fill, :play(:first_light, 2)] + events + [Event.make_room] {
    happen(tab, edit model, event)
    expect stored(tab) == model.stored
  }

  // This round has no sales of its own.
  choose_market(tab, "First Light")
  throw_all(tab, [1, 2, 2, 2, 1, 1])
  expect becomes_true(3s, () => tab.is_visible("Closing time"))
  model.save()
  expect stored(tab) == model.stored and tab.count(role(:alert)) == 0
}

test "a round's end saves every unsaved record, and keeps a stored one that's as long" (
  events: Events,
) {
  set_time_limit(120s)
  check_saving(events)
}

test "that holds when the other tab's streak is shorter, as long or longer" {
  set_time_limit(120s)
  check_saving([:another_tab_saves(:first_light, each(1, 2, 3)), :play(:harbor_steps, 1)])
}

test "another tab's record doesn't come back once it has been cleared" {
  check_saving([:another_tab_saves(:first_light, 3), :play(:harbor_steps, 1), :clear])
}

test "a record that's unsaved at one market joins another tab's at the next" {
  check_saving([:another_tab_saves(:harbor_steps, 1)])
}
