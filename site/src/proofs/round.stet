// The counting that round.stet's claims need. Both lemmas go by induction on the tickets.
part of round

proof fn sales_count_the_served(round: Round, sales: [Bool], tickets: Int) {
  require tickets >= 0
  require every ticket in 0..tickets { round.is_served(ticket) == (sales.get(ticket) == true) }
  claim sales[..min(tickets, sales.size)].count(is_sale => is_sale)
    == range_list(0, tickets).count(ticket => round.is_served(ticket))

  if tickets > 0 { sales_count_the_served(round, sales, tickets - 1) }
}

spec fn Round.ticket_of(self, fish: Int) -> Int {
  fish + (@throws.get(fish) else 0) - @market.opening
}

spec fn Round.serves_one_of(self, fish: Int, tickets: Int) -> Bool {
  @ticket_of(fish) < tickets and @is_served(@ticket_of(fish))
}

// Among the first so many tickets, as many were served as there are fish that served them.
proof fn each_sale_has_its_own_fish(round: Round, tickets: Int) {
  require tickets >= 0
  claim range_list(0, tickets).count(ticket => round.is_served(ticket))
    == range_list(0, round.throws.size).count(fish => round.serves_one_of(fish, tickets))

  if tickets == 0 { return }
  last = tickets - 1
  each_sale_has_its_own_fish(round, last)
  thrown = range_list(0, round.throws.size)
  if round.is_served(last)
      and thrown.find_where(fish => round.ticket_of(fish) == last) is some(at) {
    count_differs_at(
      thrown,
      at,
      fish => round.serves_one_of(fish, tickets),
      fish => round.serves_one_of(fish, last),
    )
  } else {
    count_same(
      thrown,
      fish => round.serves_one_of(fish, tickets),
      fish => round.serves_one_of(fish, last),
    )
  }
}
