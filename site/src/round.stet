// A round is one try at a market. It keeps only the throws and the beat, and what happened on each
// beat is worked out from those.
import ./market { Height, Market }
import ./salmon { Salmon }
import ./streak { Streak }

part proofs/round

pub type Round {
  pub readonly market: Market,
  // The height of each throw so far. Fish number n was thrown on beat n.
  pub readonly throws: List<Height>,
  // The latest beat that has struck.
  pub readonly beat: Int,
}
  claim every height in @throws { @market.heights.has(height) }
  // One fish is thrown on each beat, for as long as there are any.
  claim @beat >= 0 and @throws.size <= @market.ice.size
  claim min(@beat, @market.ice.size) <= @throws.size <= @beat + 1

// What the wrapper makes of one beat. A case that holds a number holds the fish's.
pub type Outcome =
  | sale(fish: Int)
  | wrong_fish(fish: Int)
  | unwanted(fish: Int)  // It came down with nobody at the counter.
  | drop
  | empty_handed  // A customer was there, but nothing came down.
  | quiet

pub fn Round.new(market: Market) -> Round {
  claim identical(result.market, market) and result.throws.is_empty() and result.beat == 0

  Round { market, throws: [], beat: 0 }
}

// Picks up a round from its throws. It's none if they couldn't have been made at this market.
pub fn Round.restore(market: Market, throws: [Height], beat: Int) -> Round? {
  claim if result is some(round) {
    identical(round.market, market) and round.throws == throws and round.beat == beat
  }

  if beat < 0 or throws.size > market.ice.size { return none }
  if throws.size < min(beat, market.ice.size) or throws.size - 1 > beat { return none }
  if not throws.all(height => market.heights.has(height)) { return none }
  Round { market, throws, beat }
}

// Whether every fish has been thrown.
pub fn Round.is_ice_empty(self) -> Bool {
  claim result == (@throws.size == @market.ice.size)

  @throws.size >= @market.ice.size
}

// The kind of the fish that will be thrown next.
pub fn Round.in_hand(self) -> Salmon? { @market.ice.get(@throws.size) }

// Whether this beat's fish has yet to be thrown.
pub fn Round.awaits_throw(self) -> Bool {
  claim result == (@beat < @market.ice.size and @throws.size <= @beat)

  not @is_ice_empty() and @throws.size == @beat
}

pub fn Round.throw(edit self, height: Height) {
  require @awaits_throw()
  proved require @market.heights.has(height)
  claim @throws == old @throws + [height] and @beat == old @beat
  claim identical(@market, old @market)

  @throws.push(height)
}

pub fn Round.strike_beat(edit self) {
  require not @awaits_throw()
  claim identical(self, Round { ..old self, beat: old @beat + 1 })

  @beat += 1
}

// Takes back this fish's throw and all later ones, and returns to the beat that it left on.
pub fn Round.go_back_to(edit self, fish: Int) {
  require 0 <= fish < @throws.size
  claim @throws == (old @throws)[..fish] and @beat == fish and identical(@market, old @market)

  @throws.truncate(fish)
  @beat = fish
}

// The fish thrown so far that come down on this beat.
pub fn Round.arrivals(self, beat: Int) -> List<Int> {
  claim every fish in result { 0 <= fish < @throws.size and fish + @throws[fish] == beat }
  claim every fish, height in @throws { fish + height != beat or result.has(fish) }
  claim every i in 1..result.size { result[i - 1] < result[i] }

  var arrivals = List<Int>()
  for fish, height in @throws {
    if fish + height == beat { arrivals.push(fish) }
  }

  arrivals
}

// The fish that have been thrown and haven't come down.
pub fn Round.airborne(self) -> List<Int> {
  claim @lists_thrown_fish(result)
  claim every fish, height in @throws { result.has(fish) == (fish + height > @beat) }

  @thrown().filter(fish => fish + @throws[fish] > @beat)
}

// The fish that have come down without being sold.
pub fn Round.wasted(self) -> List<Int> {
  claim @lists_thrown_fish(result)
  claim every fish, height in @throws {
    result.has(fish) == (fish + height <= @beat and not @is_served(fish + height - @market.opening))
  }

  @thrown().filter(fish => {
    landing = fish + @throws[fish]
    landing <= @beat and @outcome(landing) is not :sale(_)
  })
}

fn Round.thrown(self) -> List<Int> { List.filled_by(@throws.size, fish => fish) }

// Whether these are all fish that have been thrown, in order, and with none there twice.
spec fn Round.lists_thrown_fish(self, list: [Int]) -> Bool {
  (every fish in list { 0 <= fish < @throws.size })
    and every i in 1..list.size { list[i - 1] < list[i] }
}

// For a beat that's still to come, this is what will happen unless another fish is thrown to it.
pub fn Round.outcome(self, beat: Int) -> Outcome {
  claim (result is :drop) == @has_clash(beat)
  claim (result is :sale(_)) == (@has_match(beat) and not @has_clash(beat))

  // No customer is ever sold a fish that they didn't ask for, or one that's still in the air.
  claim if result is :sale(fish) {
    0 <= fish < @throws.size
      and fish + @throws[fish] == beat
      and 0 <= beat - @market.opening < @market.tickets.size
      and @market.ice[fish] == @market.tickets[beat - @market.opening]
  }

  // A miss is put down to the right cause.
  spec has_customer = 0 <= beat - @market.opening < @market.tickets.size
  claim match result {
    :wrong_fish(fish) => has_customer and @lands(fish, beat)
    :unwanted(fish) => not has_customer and @lands(fish, beat)
    :empty_handed => has_customer and @is_free(beat)
    :quiet => not has_customer and @is_free(beat)
    :sale(_) | :drop => true
  }

  ticket = @market.ticket_on(beat)
  match @arrivals(beat) {
    [] => if ticket is none { :quiet } else { :empty_handed }
    [fish] if ticket is none => :unwanted(fish)
    [fish] => if ticket == @market.ice[fish] { :sale(fish) } else { :wrong_fish(fish) }
    else => :drop
  }
}

spec fn Round.lands(self, fish: Int, beat: Int) -> Bool {
  0 <= fish < @throws.size and fish + @throws[fish] == beat
}

// Whether no fish comes down on this beat.
spec fn Round.is_free(self, beat: Int) -> Bool {
  every fish, height in @throws { fish + height != beat }
}

// Whether two different fish come down on this beat.
spec fn Round.has_clash(self, beat: Int) -> Bool {
  any a in 0..@throws.size {
    any b in 0..@throws.size { a != b and a + @throws[a] == beat and b + @throws[b] == beat }
  }
}

// Whether a fish of the kind on this beat's ticket comes down on it.
spec fn Round.has_match(self, beat: Int) -> Bool {
  ticket = beat - @market.opening
  0 <= ticket < @market.tickets.size and any fish in 0..@throws.size {
    fish + @throws[fish] == beat and @market.ice[fish] == @market.tickets[ticket]
  }
}

// Whether this ticket's beat has struck, and brought it the right fish and no other. The scores'
// claims all go by this.
pub spec fn Round.is_served(self, ticket: Int) -> Bool {
  beat = @market.opening + ticket
  beat <= @beat and @has_match(beat) and not @has_clash(beat)
}

// Whether these tickets, up to but not including `to`, were served one after another.
pub spec fn Round.is_run(self, from: Int, to: Int) -> Bool {
  0 <= from <= to <= @market.tickets.size and every ticket in from..to { @is_served(ticket) }
}

// Whether some run is this long, and none is longer.
pub spec fn Round.has_longest_run(self, length: Int) -> Bool {
  orders = @market.tickets.size
  (any from in 0..=orders { @is_run(from, from + length) }) and every from in 0..=orders {
    every to in from..=orders { not @is_run(from, to) or to - from <= length }
  }
}

// The round ends when every fish has come down and every ticket has been called.
pub fn Round.is_over(self) -> Bool {
  spec have_all_landed = every fish, height in @throws { fish + height <= @beat }
  spec are_all_called = @beat >= @market.opening + @market.tickets.size - 1
  claim result == (@throws.size == @market.ice.size and have_all_landed and are_all_called)

  @is_ice_empty() and @beat >= @last_beat()
}

// The last beat on which anything happens, going by the throws so far.
fn Round.last_beat(self) -> Int {
  var last = @market.closing()
  for fish, height in @throws { last = max(last, fish + height) }
  last
}

// Whether each ticket that has been called so far was a sale.
pub fn Round.sales(self) -> List<Bool> {
  claim result.size <= @market.tickets.size
  claim every ticket in 0..@market.tickets.size {
    beat = @market.opening + ticket
    if beat > @beat {
      ticket >= result.size
    } else {
      result.get(ticket) == (@outcome(beat) is :sale(_))
    }
  }

  called = (@beat - @market.opening + 1).clamp(0, @market.tickets.size)
  List.filled_by(called, ticket => @outcome(@market.opening + ticket) is :sale(_))
}

pub fn Round.sold(self) -> Int {
  claim result == range_list(0, @market.tickets.size).count(ticket => @is_served(ticket))

  sales = @sales()
  proof sales_count_the_served(self, sales, @market.tickets.size)
  sales.count(is_sale => is_sale)
}

pub fn Round.is_sold_out(self) -> Bool {
  claim result == @is_run(0, @market.tickets.size)

  @sold() == @market.tickets.size
}

// Of two streaks that tie, this gives the earlier.
pub fn Round.best_streak(self) -> Streak {
  claim @is_run(result.first, result.first + result.length)
  claim every from in 0..=@market.tickets.size {
    every to in from..=@market.tickets.size {
      if @is_run(from, to) {
        to - from < result.length or (to - from == result.length and from >= result.first)
      }
    }
  }

  streak.longest(@sales())
}

// The run of sales that ends with the latest ticket to be called.
pub fn Round.current_streak(self) -> Int {
  spec called = min(max(@beat + 1 - @market.opening, 0), @market.tickets.size)
  claim @is_run(called - result, called) and not @is_served(called - result - 1)

  streak.current(@sales())
}

// The heights that would bring the fish in hand to a ticket of its kind, with no other fish.
pub fn Round.fitting_heights(self) -> List<Height> {
  claim every height: Height {
    (fish, ticket) = (@throws.size, @throws.size + height - @market.opening)
    result.has(height)
      == (@market.heights.has(height)
        and fish < @market.ice.size
        and 0 <= ticket < @market.tickets.size
        and @market.ice[fish] == @market.tickets[ticket]
        and @is_free(fish + height))
  }

  kind = @in_hand() else return []
  @market.heights.filter(height => {
    beat = @throws.size + height
    @market.ticket_on(beat) == kind and @arrivals(beat).is_empty()
  })
}

// Whether the fish in hand is this ticket's kind, and can reach it, and no other is coming to it.
pub spec fn Round.can_serve(self, ticket: Int) -> Bool {
  (fish, beat) = (@throws.size, @market.opening + ticket)
  fish < @market.ice.size
    and 0 <= ticket < @market.tickets.size
    and @market.ice[fish] == @market.tickets[ticket]
    and (any height in @market.heights { fish + height == beat })
    and @is_free(beat)
}

// A fish that's thrown to such a ticket is sold, unless a later one is thrown onto its beat.
pub proof fn a_free_ticket_is_a_sale(before: Round, ticket: Int, after: Round) {
  spec fish = before.throws.size
  spec beat = before.market.opening + ticket

  require before.can_serve(ticket) and identical(before.market, after.market)
  require after.lands(fish, beat) and after.throws[..fish] == before.throws
  require every later in fish + 1..after.throws.size { not after.lands(later, beat) }

  claim after.outcome(beat) == :sale(fish)
}

// Every market can be won: a round that follows its solution sells every ticket.
pub proof fn solution_sells_every_ticket(round: Round, ticket: Int) {
  require round.throws == round.market.solution
  require 0 <= ticket < round.market.tickets.size
  claim round.outcome(round.market.opening + ticket) is :sale(_)
}

// No throw can undo a sale that has been made, or change anything else about a beat that's gone.
pub proof fn the_past_is_settled(before: Round, after: Round, height: Height, beat: Int) {
  require identical(before.market, after.market) and after.throws == before.throws + [height]
  require before.awaits_throw() and beat <= before.beat
  claim after.outcome(beat) == before.outcome(beat)
}

// Any round that was really played can be picked up again.
pub proof fn a_round_can_be_restored(round: Round) {
  claim Round.restore(round.market, round.throws, round.beat) == round
}

// No fish is lost or counted twice: each that's been thrown is in the air, sold or on the floor.
pub proof fn every_fish_is_accounted_for(round: Round) {
  claim round.airborne().size + round.sold() + round.wasted().size == round.throws.size

  each_sale_has_its_own_fish(round, round.market.tickets.size)
}
