import ./samples { played, small_market }

fn outcomes(round: Round) -> List<Outcome> {
  List.filled_by(round.beat + 1, beat => round.outcome(beat))
}

test "the small market is as its comment says" {
  expect small_market().ice == [:sockeye, :king, :coho, :sockeye, :king]
  expect small_market().tickets == [:king, :coho, :sockeye, :king, :sockeye]
}

test "later fish slip under a high throw, and come down first" {
  round = played(small_market(), [4, 1, 1, 3, 1])
  expect outcomes(round) == [:quiet, :quiet, :sale(1), :sale(2), :sale(0), :sale(4), :sale(3)]
  expect round.is_over() and round.sold() == 5
}

test "throwing everything to one height keeps the order of the ice, and sells nothing" {
  round = played(small_market(), [2, 2, 2, 2, 2])
  expect outcomes(round)[2..] == List.filled_by(5, fish => Outcome.wrong_fish(fish))
  expect round.sold() == 0
}

test "two fish on one beat are dropped, even if one of them is right" {
  round = played(small_market(), [2, 1, 1, 3, 1])
  expect round.outcome(2) == :drop and round.outcome(4) == :empty_handed
  expect round.sales() == [false, true, false, true, true]
}

test "fish are dropped when both are right, when there are three, and when nobody is waiting" {
  expect played(small_market(), [4, 1, 1, 1, 1]).outcome(4) == :drop
  expect played(small_market(), [3, 2, 1, 3, 1]).outcome(3) == :drop
  expect played(small_market(), [4, 1, 1, 4, 3]).outcome(7) == :drop
}

test "a fish that's too early or too late is unwanted, and the round waits for it" {
  round = played(small_market(), [1, 1, 1, 3, 4])
  expect round.outcome(1) == :unwanted(0) and round.outcome(8) == :unwanted(4)
  expect round.beat == 8 and round.sales().size == 5
}

test "the round waits for the last ticket, even with nothing in the air" {
  round = played(small_market(), [4, 1, 1, 1, 1])
  expect round.beat == 6 and round.outcome(6) == :empty_handed
}

test "a sale isn't counted until its fish has come down" {
  expect played(small_market(), [4]).sales() == []
  expect played(small_market(), [4, 1]).sales() == [true]
}

test "every fish is on the ice, in the air, sold or wasted" (choices: List<u8>) {
  market = small_market()
  throws = choices[..min(choices.size, 5)].map(choice => market.heights[choice % 4])
  round = played(market, throws)
  expect round.airborne().size + round.sold() + round.wasted().size == throws.size
}
