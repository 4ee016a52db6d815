// Why the search in puzzle.stet finds a solution exactly when there is one.
part of puzzle

pub proof fn a_solvable_start_is_tidy(puzzle: Puzzle, throws: [Height]) {
  claim if puzzle.is_solvable(throws) { puzzle.is_tidy(throws) }
}

proof fn one_more_throw(puzzle: Puzzle, throws: [Height], height: Height) {
  require throws.size < puzzle.ice.size and puzzle.is_tidy(throws)

  spec longer = throws + [height]
  claim puzzle.is_tidy(longer)
    == (puzzle.is_fitting(throws.size, height)
      and every earlier, other in throws { earlier + other != throws.size + height })
  claim if puzzle.is_solvable(longer) { puzzle.is_tidy(longer) }
  claim if puzzle.is_solved_by(longer) { puzzle.is_solvable(longer) }

  a_solvable_start_is_tidy(puzzle, longer)
}

proof fn a_solution_has_a_next_throw(puzzle: Puzzle, throws: [Height]) {
  require throws.size < puzzle.ice.size
  claim puzzle.is_solvable(throws)
    == any height in puzzle.heights { puzzle.is_solvable(throws + [height]) }
  claim every height: Height {
    puzzle.heights.has(height) or not puzzle.is_solvable(throws + [height])
  }
}

// No two fish share a ticket, and there are as many of each, so no ticket goes without.
pub proof fn a_solution_serves_everyone(puzzle: Puzzle, throws: [Height]) {
  require puzzle.is_solved_by(throws) and puzzle.tickets.size == puzzle.ice.size
  claim every ticket in 0..puzzle.tickets.size {
    any fish in 0..puzzle.ice.size {
      fish + throws[fish] == puzzle.opening + ticket and puzzle.ice[fish] == puzzle.tickets[ticket]
    }
  }

  all_fish = range_list(0, throws.size)
  pigeonhole_in_range(
    all_fish,
    fish => fish + (throws.get(fish) else 0) - puzzle.opening,
    0,
    throws.size,
  )
}
