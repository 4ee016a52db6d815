import time { Date }
import ./market { Height }
import ./samples { market_named, played }
import ./stalls

test "the advice gives a ticket's number only when there's one to hold for" {
  first_light = market_named("First Light")
  ferry_dock = market_named("Ferry Dock")
  expect advice(played(ferry_dock, [7, 4, 4, 1])) == "Hold until Pink No. 8 lights up, then let go."
  expect advice(played(first_light, [])) == "Hold until Sockeye No. 3 lights up, then let go."
  expect advice(played(first_light, [4])) == "A quick tap is enough for this King."
}

// The height at which someone who's told to hold lets go: the first whose ticket fits the words.
fn height_heard(round: Round, sentence: Str) -> Height? {
  round.market.heights.first_where(height => {
    beat = round.throws.size + height
    kind = round.market.ticket_on(beat) else return false
    number = beat - round.market.opening + 1
    sentence.contains(kind.label)
      and (sentence.contains("No. {number} ") or not sentence.contains("No."))
  })
}

test "whatever has been thrown, holding as the advice says sells the fish" (
  date: Date,
  slips: List<(u8, u8)>,
) {
  for stall in stalls.all(date) {
    market = stall.market
    var throws = copy market.solution
    for (fish, step) in slips {
      throws[fish % throws.size] = market.heights[step % market.heights.size]
    }

    for fish in 0..throws.size {
      round = played(market, throws[..fish])
      sentence = advice(round)
      if not sentence.starts_with("Hold") { continue }
      height = height_heard(round, sentence) else panic("no ticket fits: {sentence}")
      expect played(market, throws[..fish] + [height]).outcome(fish + height) == :sale(fish)
    }
  }
}
