// Why the search in hint.stet finds a way to sell out exactly when there is one.
part of hint

// Whether each of these throws takes its fish to a ticket of its kind, with no other fish.
spec fn is_tidy(market: Market, throws: [Height]) -> Bool {
  throws.size <= market.ice.size
    and (every fish, height in throws { is_fitting(market, fish, height) })
    and every later in 0..throws.size {
      every earlier in 0..later { earlier + throws[earlier] != later + throws[later] }
    }
}

spec fn is_fitting(market: Market, fish: Int, height: Height) -> Bool {
  ticket = fish + height - market.opening
  market.heights.has(height)
    and 0 <= fish < market.ice.size
    and 0 <= ticket < market.tickets.size
    and market.ice[fish] == market.tickets[ticket]
}

// These two count the fish: each is in the air, sold or wasted, and there's one for each ticket.
proof fn a_sold_out_round_is_tidy(ending: Round) {
  require ending.is_run(0, ending.market.tickets.size)
  claim ending.throws.size == ending.market.ice.size and is_tidy(ending.market, ending.throws)

  round.every_fish_is_accounted_for(ending)
  prove ending.is_sold_out()
  prove every fish, height in ending.throws {
    ending.is_served(fish + height - ending.market.opening)
  }
}

proof fn a_tidy_round_sells_out(ending: Round) {
  require ending.throws.size == ending.market.ice.size and is_tidy(ending.market, ending.throws)
  require ending.beat >= ending.market.opening + ending.market.tickets.size - 1
  claim ending.is_run(0, ending.market.tickets.size)

  round.every_fish_is_accounted_for(ending)
  prove every fish, height in ending.throws {
    ending.is_served(fish + height - ending.market.opening)
  }

  prove ending.airborne().size == 0
  prove ending.wasted().size == 0
  prove ending.is_sold_out()
}

proof fn a_winnable_start_is_tidy(market: Market, throws: [Height]) {
  claim if is_winnable(market, throws) { is_tidy(market, throws) }

  prove every ending: Round {
    if sells_out_from(ending, market, throws) { is_tidy(market, throws) }
  } by {
    a_sold_out_round_is_tidy(ending)
  }
}

proof fn this_ending_wins(ending: Round, market: Market, throws: [Height]) {
  require sells_out_from(ending, market, throws)
  claim is_winnable(market, throws)
}

proof fn every_market_starts_winnable(market: Market) {
  claim is_winnable(market, [])

  if Round.restore(market, market.solution, market.closing()) is some(ending) {
    this_ending_wins(ending, market, [])
  }
}

proof fn one_more_throw(market: Market, throws: [Height], height: Height) {
  require throws.size < market.ice.size and is_tidy(market, throws)

  spec longer = throws + [height]
  claim is_tidy(market, longer)
    == (is_fitting(market, throws.size, height)
      and every earlier, other in throws { earlier + other != throws.size + height })
  claim if is_winnable(market, longer) { is_tidy(market, longer) }
  claim if longer.size == market.ice.size and is_tidy(market, longer) {
    is_winnable(market, longer)
  }

  a_winnable_start_is_tidy(market, longer)
  if longer.size == market.ice.size
      and is_tidy(market, longer)
      and Round.restore(market, longer, market.closing()) is some(ending) {
    a_tidy_round_sells_out(ending)
  }
}

proof fn a_win_has_a_next_throw(market: Market, throws: [Height]) {
  require throws.size < market.ice.size
  claim is_winnable(market, throws)
    == any height in market.heights { is_winnable(market, throws + [height]) }
  claim every height: Height {
    market.heights.has(height) or not is_winnable(market, throws + [height])
  }
}
