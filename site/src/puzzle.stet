// The search for a way to meet a list of orders.
import ./market { Height, Heights }
import ./salmon { Salmon }

part proofs/puzzle

// What a market asks of the player. Unlike a market, it may have no solution.
pub data Puzzle { heights: Heights, opening: Height, ice: List<Salmon>, tickets: List<Salmon> }

// Whether the fish that are left after these throws can be thrown so that every order is met.
pub spec fn Puzzle.is_solvable(self, throws: [Height]) -> Bool {
  any all: List<Height> { begins_with(all, throws) and @is_solved_by(all) }
}

pub spec fn begins_with(all: [Height], first: [Height]) -> Bool {
  first.size <= all.size and every fish, height in first { all[fish] == height }
}

pub spec fn Puzzle.is_solved_by(self, throws: [Height]) -> Bool {
  throws.size == @ice.size and @is_tidy(throws)
}

// Whether each of these throws takes its fish to a ticket of its kind, with no other fish.
pub spec fn Puzzle.is_tidy(self, throws: [Height]) -> Bool {
  throws.size <= @ice.size
    and (every fish, height in throws { @is_fitting(fish, height) })
    and every later in 0..throws.size {
      every earlier in 0..later { earlier + throws[earlier] != later + throws[later] }
    }
}

spec fn Puzzle.is_fitting(self, fish: Int, height: Height) -> Bool {
  ticket = fish + height - @opening
  @heights.has(height)
    and 0 <= fish < @ice.size
    and 0 <= ticket < @tickets.size
    and @ice[fish] == @tickets[ticket]
}

pub fn Puzzle.solve(self) -> List<Height>? {
  claim (result is not none) == @is_solvable([])
  claim if result is some(throws) { @is_solved_by(throws) }

  var throws = List<Height>()
  while throws.size < @ice.size { throws.push(try @next_height(throws)) }
  throws
}

// The lowest throw for the next fish that leaves a solution.
pub fn Puzzle.next_height(self, throws: [Height]) -> Height? {
  proved require throws.size < @ice.size and @is_tidy(throws)
  claim (result is not none) == @is_solvable(throws)
  claim if result is some(height) {
    @is_solvable(throws + [height])
      and every other: Height { other >= height or not @is_solvable(throws + [other]) }
  }

  decreases (@ice.size - throws.size, 1)

  @heights.first_where(height => @stays_solvable(throws, height))
}

// There are as many fish as tickets, so each has to go to a free ticket of its kind. That leaves
// few enough ways to try them all.
pub fn Puzzle.stays_solvable(self, throws: [Height], height: Height) -> Bool {
  proved require throws.size < @ice.size and @is_tidy(throws)
  proved require @heights.has(height)
  claim result == @is_solvable(throws + [height])
  decreases (@ice.size - throws.size, 0)

  (fish, beat) = (throws.size, throws.size + height)
  if @tickets.get(beat - @opening) != @ice[fish] { return false }
  if any earlier, other in throws { earlier + other == beat } { return false }
  fish + 1 == @ice.size or @next_height(throws + [height]) is not none
}
