// Why a puzzle's solution will do as a market's.
part of puzzle

// No two fish share a ticket, and there are as many of each, so no ticket goes without.
pub proof fn a_solution_serves_everyone(puzzle: Puzzle, throws: [Height]) {
  require puzzle.is_solved_by(throws) and puzzle.tickets.size == puzzle.ice.size
  claim every ticket in 0..puzzle.tickets.size {
    any fish in 0..puzzle.ice.size {
      fish + throws[fish] == puzzle.opening + ticket and puzzle.ice[fish] == puzzle.tickets[ticket]
    }
  }

  all_fish = range_list(0, throws.size)
  pigeonhole_in_range(
    all_fish,
    fish => fish + (throws.get(fish) else 0) - puzzle.opening,
    0,
    throws.size,
  )
}
