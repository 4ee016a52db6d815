import ./market { Height }
import ./salmon { Salmon }
import ./samples { after_test_day, played, test_day }

fn initials(fish: [Salmon]) -> Text { fish.map(kind => "{kind.initial}").join("") }

// Counts the ways to serve everyone, given the beats that earlier fish are landing on. It doesn't
// look at the market's own solution.
fn ways_to_win(market: Market, landings: List<Int> = []) -> Int {
  fish = landings.size
  if fish == market.ice.size { return 1 }
  fitting_heights(market, landings)
    .sum(height => { ways_to_win(market, landings: landings + [fish + height]) })
}

fn fitting_heights(market: Market, landings: [Int]) -> List<Height> {
  fish = landings.size
  market.heights.filter(height => {
    market.ticket_on(fish + height) == market.ice[fish] and not landings.has(fish + height)
  })
}

fn is_won_by_nearest_ticket(market: Market) -> Bool {
  var landings = List<Int>()
  for fish in 0..market.ice.size {
    height = fitting_heights(market, landings).first() else return false
    landings.push(fish + height)
  }

  true
}

// Saved records are replayed on these, so they mustn't change.
test "each stall keeps its ice and its tickets" {
  expect all(test_day).map(it => "{initials(it.market.ice)} {initials(it.market.tickets)}") == [
    "SKMKPC KMSPKC",
    "KSPSKCPKSC PKSKSCKCPS",
    "CSKPSCSPKCKP KPCSSPKCSPKC",
    "CPMSKPCKMSKSMCKP MPSCPKMSKCSKPCMK",
    "KSSKCCSCKSKCKKCS SSKCCKCKSKCSKCKS",
    "SPCCPKCKPSCKCSKSPPKS CPCSKPCPKKCSKSPCKSPS",
    "PSCCKKMPMMKCPKKSSCPSCMPS CKCPSMKMPKCPMSKPKCSCSPMS",
    "CKCPCPKSSPSPSSKCKK CCCKPPKSSPSPCSKSKK",
  ]
}

fn terms(stall: Stall) -> Text {
  heights = stall.market.heights.map(height => "{height}").join("")
  "{stall.id}: heights {heights}, opening {stall.market.opening}"
}

// A record would be lost if its id changed, and misread if its heights or its opening did.
test "each stall keeps its id, its heights and its opening" {
  expect all(test_day).map(terms) == [
    "first-light: heights 1234, opening 2",
    "harbor-steps: heights 12345, opening 3",
    "odd-lots: heights 135, opening 3",
    "high-rafters: heights 1234567, opening 4",
    "cannery-row: heights 2346, opening 4",
    "ferry-dock: heights 12467, opening 4",
    "salmon-run: heights 13457, opening 4",
    "day-2027-03-01: heights 12456, opening 4",
  ]
  expect [1, 2, 3].map(days => terms(catch_of_the_day(after_test_day(days)))) == [
    "day-2027-03-02: heights 1234567, opening 4",
    "day-2027-03-03: heights 23456, opening 4",
    "day-2027-03-04: heights 13457, opening 4",
  ]
}

test "the blurbs tell the truth" {
  expect ways_to_win(first_light.market) == 1 and is_won_by_nearest_ticket(first_light.market)
  expect is_won_by_nearest_ticket(harbor_steps.market)
  expect not is_won_by_nearest_ticket(cannery_row.market)
  expect ways_to_win(ferry_dock.market) == 1
  expect ferry_dock.market.backwards().map(turned => ways_to_win(turned)) == 1
}

test "every day for three years is a new market, which takes juggling and can be won" {
  var seen = Set<Text>()
  for offset in 0..3 * 365 {
    market = catch_of_the_day(after_test_day(offset)).market
    expect market.ice != market.tickets
    expect played(market, market.solution).sold() == 18
    seen.add(initials(market.tickets))
  }

  expect seen.size == 3 * 365
}

test "any date has a market that a search can win" (date: Date) {
  expect ways_to_win(catch_of_the_day(date).market) >= 1
}

test "a stall that's backwards has its ice and tickets reversed, and its own terms and sky" {
  turned = harbor_steps.backwards() else panic("Harbor Steps goes backwards")
  expect initials(turned.market.ice) == "CSKPCKSPSK"
  expect initials(turned.market.tickets) == "SPCKCSKSKP"
  expect turned.market.solution == [5, 2, 4, 1, 3, 4, 2, 5, 2, 2]
  expect terms(turned) == "harbor-steps: heights 12345, opening 3" and turned.sky == :day
}

test "First Light, Cannery Row and some days can't be sold out backwards" {
  expect all(test_day).filter(stall => stall.backwards() is none).map(stall => stall.id)
    == ["first-light", "cannery-row", "day-2027-03-01"]
}

test "a day goes backwards even if its own solution can't be turned around" {
  market = catch_of_the_day(Date { year: 2027, month: 5, day: 16 }).market
  expect market.heights == [1, 2, 4, 5, 6] and market.solution.any(it => it == 1 or it == 5)
  turned = market.backwards() else panic("there's another way")
  expect played(turned, turned.solution).sold() == 18
}

test "any date can be sold out backwards, unless it has no threes or sevens" (date: Date) {
  market = catch_of_the_day(date).market
  expect match market.backwards() {
    some(turned) => played(turned, turned.solution).sold() == 18
    none => market.heights == [1, 2, 4, 5, 6]
  }
}
