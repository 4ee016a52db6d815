// The records that this browser keeps, and those that this tab hasn't yet been able to save.
import storage
import ./pace { Pace }
import ./play { Play }
import ./records { Records }
import ./round { Round }
import ./stalls { Stall }

const storage_key = "records"

live saved = storage.slot(storage_key, Records {}, from_text: records.from_text)
pub live is_unreadable = @saved.is_unreadable

// The rounds that set a record in this tab and aren't in storage yet, by their records' keys.
var unsaved = Map<Text, Round>()

// The round that holds the record.
pub fn best(stall: Stall, pace: Pace) -> Round? {
  @saved.value.best(records.key(stall, pace), stall.market)
}

pub fn is_sold_out(stall: Stall, pace: Pace) -> Bool { best(stall, pace)?.is_sold_out() else false }

// Gives the round back if it has beaten the record. It's then saved at once, so it counts even if
// it's never finished. If a save has failed, it's tried again at the end of each round, even one
// that's practice.
pub fn offer(stall: Stall, play: Play) -> Round? {
  // This comes first, since it brings up to date the record that the round has to beat.
  if play.round.is_over() and not @unsaved.is_empty() { save() }

  key = records.key(stall, play.pace)
  latest = play.for_the_record()
  if latest.best_streak().length <= @saved.value.length(key, stall.market) { return none }
  @unsaved[key] = latest
  save()
  latest
}

// After a failed save, the slot stops following storage, and its `change` refuses to write over
// what it hasn't seen. So this starts from what's really there.
fn save() {
  @saved.set(records.merged(stored_records(), @unsaved))
  if not @saved.has_failed { @unsaved.clear() }
}

fn stored_records() -> Records {
  text = Storage.get(:local, storage_key) else return Records {}
  records.from_text(text) else Records {}
}
