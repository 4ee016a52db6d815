// Markets, rounds and saved records, for other files' tests.
import time { Date }
import ./market { Height, Market, Recipe }
import ./round { Round }
import ./stalls { Stall }

// A page test's clock starts on this day, at 09:00 UTC.
pub const test_day = Date { year: 2027, month: 3, day: 1 }

pub fn after_test_day(days: Int) -> Date { test_day.plus_days(days) else panic("it's in range") }

pub fn stall_named(name: Str) -> Stall {
  stalls.all(test_day).first_where(stall => stall.name == name) else panic("there's no {name}")
}

pub fn market_named(name: Str) -> Market { stall_named(name).market }

// This one is small enough to work out by hand.
//
// Beat      0        1     2     3        4        5     6
// Thrown    Sockeye  King  Coho  Sockeye  King
// Ticket                   King  Coho     Sockeye  King  Sockeye
pub fn small_market() -> Market {
  Market(Recipe { heights: [1, 2, 3, 4], opening: 2, orders: 5, kinds: 3, seed: 4 })
}

// Makes these throws, and lets the beats go by until another is due or the round is over.
pub fn played(market: Market, throws: [Height]) -> Round {
  var round = Round(market)
  for height in throws {
    round.throw(height)
    round.strike_beat()
  }

  while not (round.awaits_throw() or round.is_over()) { round.strike_beat() }
  round
}

// Every way to throw this many fish, whether it makes sense or not.
pub fn every_way(market: Market, fish: Int) -> List<List<Height>> {
  if fish == 0 { return [[]] }
  every_way(market, fish - 1).flat_map(way => market.heights.map(height => way + [height]))
}

// The text that's stored as "records", with these members.
pub fn saved_text(records: [Text]) -> Text { `{"by_key":{` + records.join(",") + "}}" }

pub const first_light_one_sale = `"first-light/patient":{"throws":[4,1],"beat":2}`
pub const first_light_sold_out = `"first-light/patient":{"throws":[4,1,1,3,1,2],"beat":7}`
pub const harbor_one_sale = `"harbor-steps/patient":{"throws":[4,4,1],"beat":3}`
pub const odd_lots_damaged = `"odd-lots/patient":{"throws":[9],"beat":1}`

// A whole stored text that has lost its end.
pub const cut_short = `{"by_key":{"harbor-steps/patient":{"throws":[4,4,1],"beat":3},"odd-lo`
