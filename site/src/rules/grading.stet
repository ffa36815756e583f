// Grades a puzzle by the hints that solve it.
//
// Take care: a ticket means the first invented puzzle that passes this. So a change here, or to the
// hints that are found (hint/search.stet), gives links and saved grids other puzzles.
import ./board { Board }
import ./hint { hint_from_true_bars }
import ./puzzle { Puzzle }

// Whether there's always another bar to be had within this many steps of reasoning.
pub fn yields_within(puzzle: Puzzle, max_steps: Int) -> Bool {
  var board = Board(puzzle.train)
  while hint_from_true_bars(puzzle, board) is some(hint) {
    if hint.findings.size > max_steps { return false }
    hint.follow(edit board)
  }

  true
}
