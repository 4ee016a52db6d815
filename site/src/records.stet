// The best streak at each market. A record is the throws that made it and not a number, so its
// length and its chart both come from the same rules as a live round's.
import json { Json }
import ./market { Height, Market }
import ./pace { Pace }
import ./round { Round }
import ./stalls { Stall }

pub data Record { throws: List<Height>, beat: Int }
Record is Json

pub data Records { by_key: Map<Text, Record> = Map() }
Records is Json { is_saved = true }

// If the text can't be read as a whole, its records are read one at a time, so that a damaged one
// doesn't take the others with it.
pub fn from_text(text: Str) -> Records? {
  if json.try_decode<Records>(text) is some(whole) {
    // An object with something else in it decodes as an empty set too, so that needs a closer look.
    is_plainly_empty = text == `{}` or text == json.encode(Records {})
    if is_plainly_empty or not whole.by_key.is_empty() { return whole }
  }

  undamaged_records(text) catch json.Error(_) { none }
}

fn undamaged_records(text: Str) -> Records {
  saved = json.parse_with(text, json.Options { allow_duplicates: true, keep_deeper_raw: true })
  var records = Records {}
  for member in saved.at("by_key").entries() {
    record = json.try_decode<Record>(member.value.json()) else continue
    records.by_key[member.name] = record
  }

  records
}

pub proof fn what_is_saved_reads_back(records: Records) {
  claim from_text(json.encode(records)) == records

  proof maps_go_by_entries()
}

pub fn key(stall: Stall, pace: Pace) -> Text {
  match stall.direction {
    :forwards => "{stall.id}/{pace.name}"
    :backwards => "{stall.id}/{pace.name}/backwards"
  }
}

pub proof fn each_stall_and_pace_has_its_own_key(a: Stall, a_pace: Pace, b: Stall, b_pace: Pace) {
  claim (key(a, a_pace) == key(b, b_pace))
    == (a.id == b.id and a.direction == b.direction and a_pace == b_pace)
}

// A record that doesn't fit the market is ignored.
pub fn Records.best(self, key: Str, market: Market) -> Round? {
  claim match @by_key.get(key) {
    some(record) => result == Round.restore(market, record.throws, record.beat)
    none => result is none
  }

  record = try @by_key.get(key)
  Round.restore(market, record.throws, record.beat)
}

pub fn Records.length(self, key: Str, market: Market) -> Int {
  claim if @best(key, market) is some(round) { round.has_longest_run(result) } else { result == 0 }

  @best(key, market)?.best_streak().length else 0
}

// Keeps the round if its streak beats the record.
fn Records.offer(edit self, key: Str, round: Round) {
  claim @length(key, round.market)
    == max(old @length(key, round.market), round.best_streak().length)
  claim every other: Text {
    other == key or @by_key.get(other) == (old @by_key).get(other)
  }

  // The chart that's kept is this round's. A tie leaves the earlier one, as a worse round does.
  claim if round.best_streak().length > old @length(key, round.market) {
    @best(key, round.market) == round
  } else {
    identical(self, old self)
  }

  if round.best_streak().length > @length(key, round.market) {
    @by_key[key] = Record { throws: round.throws, beat: round.beat }
  }
}

// What's stored, with each unsaved round offered under its key.
pub fn merged(stored: Records, unsaved: Map<Text, Round>) -> Records {
  claim every key, round in unsaved {
    if round.best_streak().length > stored.length(key, round.market) {
      result.best(key, round.market) == round
    } else {
      result.by_key.get(key) == stored.by_key.get(key)
    }
  }

  claim every key: Text {
    unsaved.has(key) or result.by_key.get(key) == stored.by_key.get(key)
  }

  // Nobody loses a streak, whether it was stored or not.
  claim every key, round in unsaved {
    result.length(key, round.market) >= stored.length(key, round.market)
      and result.length(key, round.market) >= round.best_streak().length
  }

  var records = stored
  for key, round in unsaved { records.offer(key, round) }
  records
}

// Saving backwards rounds never changes a forward record, nor the other way round.
pub proof fn the_other_direction_keeps_its_records(
  stored: Records,
  unsaved: Map<Text, Round>,
  other: (Stall, Pace),
) {
  require every filed_as, _ in unsaved {
    any played: (Stall, Pace) {
      filed_as == key(played.0, played.1) and played.0.direction != other.0.direction
    }
  }

  spec kept = key(other.0, other.1)
  claim merged(stored, unsaved).by_key.get(kept) == stored.by_key.get(kept)

  // A merge touches only the unsaved rounds' keys, and this isn't one of them.
  prove every played: (Stall, Pace) {
    played.0.direction == other.0.direction or key(played.0, played.1) != kept
  }
}
