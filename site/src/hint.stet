// Whether a market can still be sold out, and so what to throw next or where it was lost.
import ./market { Height, Market }
import ./puzzle { begins_with }
import ./round { Round }

part proofs/hint

pub type Hint = throw(height: Height) | lost_by(fish: Int)

// Whether some round that begins with these throws sells every ticket.
pub spec fn is_winnable(market: Market, throws: [Height]) -> Bool {
  any ending: Round { sells_out_from(ending, market, throws) }
}

spec fn sells_out_from(ending: Round, market: Market, throws: [Height]) -> Bool {
  identical(ending.market, market)
    and begins_with(ending.throws, throws)
    and ending.is_run(0, market.tickets.size)
}

// It's none once the ice is empty.
pub fn hint_for(round: Round) -> Hint? {
  claim terminates
  claim never panics except ["deep recursion"]  // The search goes two calls deeper for each fish.
  claim match result {
    none => round.throws.size == round.market.ice.size
    some(:throw(height)) => is_soonest_win(round.market, round.throws, height)
    some(:lost_by(fish)) =>
      round.throws.size < round.market.ice.size and losing_throw(round) == fish
  }

  if round.is_ice_empty() { return none }
  if losing_throw(round) is some(fish) { return :lost_by(fish) }
  proof winnable_is_solvable(round.market, round.throws)
  prove every height: Height {
    is_winnable(round.market, round.throws + [height])
      == round.market.puzzle().is_solvable(round.throws + [height])
  } by {
    winnable_is_solvable(round.market, round.throws + [height])
  }

  :throw(
    round.market.puzzle().next_height(round.throws) else panic("it's winnable, with fish left")
  )
}

spec fn is_soonest_win(market: Market, throws: [Height], height: Height) -> Bool {
  is_winnable(market, throws + [height])
    and every other: Height { other >= height or not is_winnable(market, throws + [other]) }
}

// The number of the first fish after whose throw the market wasn't winnable.
pub fn losing_throw(round: Round) -> Int? {
  claim (result is none) == is_winnable(round.market, round.throws)
  claim if result is some(fish) {
    0 <= fish < round.throws.size
      and is_winnable(round.market, round.throws[..fish])
      and not is_winnable(round.market, round.throws[..fish + 1])
  }

  proof every_market_starts_winnable(round.market)
  for fish, height in round.throws {
    // Every earlier throw has kept it winnable.
    invariant is_winnable(round.market, round.throws[..fish])

    proof winnable_is_solvable(round.market, round.throws[..fish + 1])
    if not round.market.puzzle().stays_solvable(round.throws[..fish], height) { return fish }
  }

  none
}

// Each hint keeps the market winnable, so following them all ends in a round that's sold out. Any
// other ending has a losing throw for the receipt to name.
pub proof fn a_round_ends_sold_out_or_with_a_losing_throw(round: Round) {
  require round.is_over()
  claim is_winnable(round.market, round.throws) == round.is_run(0, round.market.tickets.size)
}

// No round that goes on to sell out is ever called lost on the way.
pub proof fn a_win_is_never_called_lost(round: Round, ending: Round) {
  require sells_out_from(ending, round.market, round.throws)
  claim losing_throw(round) is none
}
