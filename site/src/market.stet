// A market is one puzzle: the fish on the ice, the customers' tickets, and the heights to throw.
//
// Fish and tickets are numbered from 0. Fish number n is thrown on beat n, and ticket number n is
// called on beat `opening + n`.
import random
import ./puzzle { Puzzle }
import ./salmon { Salmon }

pub const top_height = 7

// How high a fish is thrown, which is also how many beats it stays in the air.
pub type Height = Int where 1 <= it <= top_height

// The heights that a market allows, from lowest to highest.
pub type Heights = List<Height> where it.size > 0 and is_rising(it)

fn is_rising(heights: [Height]) -> Bool {
  every later in 0..heights.size {
    every earlier in 0..later { heights[earlier] < heights[later] }
  }
}

pub type Market {
  pub readonly heights: Heights,
  pub readonly opening: Height,
  pub readonly ice: List<Salmon>,
  pub readonly tickets: List<Salmon>,
  // A height for each fish that meets every order. There may be other ways.
  pub readonly solution: List<Height>,
}
  claim @tickets.size == @ice.size and @solution.size == @ice.size
  // The solution uses only the heights that are available.
  claim every height in @solution { @heights.has(height) }
  // It brings each ticket a fish of the right kind, on the right beat.
  claim every ticket in 0..@tickets.size {
    any fish in 0..@ice.size {
      fish + @solution[fish] == @opening + ticket and @ice[fish] == @tickets[ticket]
    }
  }
  // It never brings two fish down together.
  claim every a in 0..@ice.size {
    every b in 0..@ice.size { a == b or a + @solution[a] != b + @solution[b] }
  }

// The same recipe always makes the same market.
pub data Recipe { heights: Heights, opening: Height, orders: Int, kinds: Int, seed: Int }
  where heights.has(opening) and 1 <= kinds <= Salmon.all.size and orders >= 1

// This many trades for each fish leave no trace of the order that they began in.
const trades_per_fish = 40

// The ice starts in the tickets' order, where one height serves everybody. It's then shuffled by
// trades, each of which keeps the solution good.
pub fn Market.new(recipe: Recipe) -> Market {
  claim result.heights == recipe.heights and result.opening == recipe.opening
  claim result.tickets.size == recipe.orders
  claim every ticket in result.tickets { Int(ticket) < recipe.kinds }
  claim is_permutation(result.ice, result.tickets)

  var rng = random.new(recipe.seed)
  var tickets = List.filled_by(recipe.orders, order => Salmon.all[order % recipe.kinds])
  rng.shuffle(edit tickets)

  var market = Market.in_order(tickets, recipe.heights, recipe.opening)
  for _ in 0..recipe.orders * trades_per_fish {
    first = rng.below(recipe.orders)
    second = first + rng.between(1, top_height - 1)
    if second < market.ice.size { market.trade(first, second) }
  }

  market
}

fn Market.in_order(tickets: [Salmon], heights: Heights, opening: Height) -> Market {
  require heights.has(opening)

  Market { heights, opening, ice: tickets, tickets, solution: List.filled(tickets.size, opening) }
}

// Has two fish change places on the ice, if each can still reach its ticket from the other's place.
// Jugglers call this a site swap.
fn Market.trade(edit self, first: Int, second: Int) {
  require 0 <= first < second < @ice.size

  gap = second - first
  higher = Height.of(@solution[second] + gap) else return
  lower = Height.of(@solution[first] - gap) else return
  if not (@heights.has(higher) and @heights.has(lower)) { return }

  @ice.swap(first, second)
  @solution[first] = higher
  @solution[second] = lower
}

pub fn Market.puzzle(self) -> Puzzle {
  Puzzle { heights: @heights, opening: @opening, ice: @ice, tickets: @tickets }
}

// This market with its ice and its tickets both in reverse order, if that can be solved. A throw of
// h turns into one of 2 * opening - h, which may not be among the heights.
pub fn Market.backwards(self) -> Market? {
  claim terminates
  claim never panics except ["deep recursion"]
  claim if result is some(turned) {
    turned.ice == @ice.reversed()
      and turned.tickets == @tickets.reversed()
      and turned.heights == @heights
      and turned.opening == @opening
  }

  // No market is refused that could have been sold out.
  spec reversed = Puzzle {
    heights: @heights,
    opening: @opening,
    ice: @ice.reversed(),
    tickets: @tickets.reversed(),
  }

  claim (result is not none) == reversed.is_solvable([])

  (ice, tickets) = (@ice.reversed(), @tickets.reversed())
  orders = Puzzle { ..@puzzle(), ice, tickets }
  solution = try orders.solve()
  proof puzzle.a_solution_serves_everyone(orders, solution)
  Market { ..self, ice, tickets, solution }
}

// What the customer who's at the counter on this beat wants, if there is one.
pub fn Market.ticket_on(self, beat: Int) -> Salmon? {
  claim (result is none) == (beat < @opening or beat >= @opening + @tickets.size)
  claim every number, ticket in @tickets { beat != @opening + number or result == ticket }

  if beat < @opening { none } else { @tickets.get(beat - @opening) }
}

// The beat on which the last ticket is called.
pub fn Market.closing(self) -> Int { @opening + @tickets.size - 1 }

pub fn Market.highest(self) -> Height {
  claim @heights.has(result) and every height in @heights { height <= result }

  @heights[@heights.size - 1]
}
