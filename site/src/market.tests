import ./samples { every_way, played }

fn recipe(seed: Int) -> Recipe {
  Recipe { heights: [1, 3, 5], opening: 3, orders: 12, kinds: 4, seed }
}

test "a trade raises one throw and lowers the other" {
  var market = Market.in_order([:king, :coho, :pink], [1, 3, 5], 3)
  market.trade(0, 2)
  expect market.ice == [:pink, :coho, :king]
  expect market.solution == [5, 3, 1]
  expect market.tickets == [:king, :coho, :pink]
}

test "a trade that needs a missing height isn't made" {
  var market = Market.in_order([:king, :coho, :pink], [1, 3, 5], 3)
  market.trade(0, 1)
  expect market.ice == [:king, :coho, :pink] and market.solution == [3, 3, 3]
}

test "tickets are called one to a beat, from the opening" {
  market = Market.in_order([:king, :coho], [2, 3], 2)
  expect [1, 2, 3, 4].map(beat => market.ticket_on(beat)) == [none, :king, :coho, none]
  expect market.closing() == 3
}

test "a recipe makes the same market each time, with its kinds in even shares" (seed: Int) {
  market = Market(recipe(seed))
  expect market == Market(recipe(seed))
  expect Salmon.all.map(kind => market.ice.count(fish => fish == kind)) == [3, 3, 3, 3, 0]
}

test "sorting the fish by when the solution lands them gives the tickets" (seed: Int) {
  market = Market(recipe(seed))
  landings = List.filled_by(12, fish => (fish + market.solution[fish], market.ice[fish]))
  expect landings.sorted_by(it => it.0) == List.filled_by(12, n => (3 + n, market.tickets[n]))
}

test "a small market goes backwards just when some way of throwing would meet its orders" {
  heights: Heights = [1, 2, 4]
  market = Market(Recipe { heights, opening: 2, orders: 6, kinds: each(1..=3), seed: each(0..12) })
  orders = List.filled_by(6, ticket => (2 + ticket, market.tickets[5 - ticket]))
  can_be_met = every_way(market, 6).any(way => {
    landings = List.filled_by(6, fish => (fish + way[fish], market.ice[5 - fish]))
    landings.sorted_by(it => it.0) == orders
  })

  expect (market.backwards() is not none) == can_be_met
  if market.backwards() is some(turned) {
    expect played(turned, turned.solution).is_sold_out()
    expect turned.backwards()?.puzzle() == market.puzzle()
  }
}
