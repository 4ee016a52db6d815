// Why a market can be sold out exactly when its puzzle can be solved.
part of hint

// These two count the fish: each is in the air, sold or wasted, and there's one for each ticket.
proof fn a_sold_out_round_is_tidy(ending: Round) {
  require ending.is_run(0, ending.market.tickets.size)
  claim ending.market.puzzle().is_solved_by(ending.throws)

  round.every_fish_is_accounted_for(ending)

  // With every ticket sold, no fish is left over to be in the air or wasted.
  prove every fish, height in ending.throws {
    ending.is_served(fish + height - ending.market.opening)
  }
}

proof fn a_tidy_round_sells_out(ending: Round) {
  require ending.market.puzzle().is_solved_by(ending.throws)
  require ending.beat >= ending.market.opening + ending.market.tickets.size - 1
  claim ending.is_run(0, ending.market.tickets.size)

  round.every_fish_is_accounted_for(ending)
  prove every fish, height in ending.throws {
    ending.is_served(fish + height - ending.market.opening)
  }

  prove ending.airborne().size == 0
  prove ending.wasted().size == 0
  prove ending.is_sold_out()
}

proof fn winnable_is_solvable(market: Market, throws: [Height]) {
  claim is_winnable(market, throws) == market.puzzle().is_solvable(throws)
  claim if is_winnable(market, throws) { market.puzzle().is_tidy(throws) }

  prove every ending: Round {
    if sells_out_from(ending, market, throws) { market.puzzle().is_solvable(throws) }
  } by {
    a_sold_out_round_is_tidy(ending)
  }

  prove every all: List<Height> {
    if begins_with(all, throws) and market.puzzle().is_solved_by(all) {
      is_winnable(market, throws)
    }
  } by {
    if Round.restore(market, all, market.closing()) is some(ending) {
      a_tidy_round_sells_out(ending)
    }
  }
}

proof fn this_ending_wins(ending: Round, market: Market, throws: [Height]) {
  require sells_out_from(ending, market, throws)
  claim is_winnable(market, throws)
}

proof fn every_market_starts_winnable(market: Market) {
  claim is_winnable(market, [])

  if Round.restore(market, market.solution, market.closing()) is some(ending) {
    this_ending_wins(ending, market, [])
  }
}
