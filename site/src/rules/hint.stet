// A hint is a short line of reasoning, from the bars that are right to one that's missing or wrong.
// This file says what one promises. Its parts find it, trim the bars that it names, and follow it.
import ./board { Board }
import ./deduction { Step, never_clash }
import ./finding { Finding, are_true, each_follows, findings_chain, retrace }
import ./goal { Goal, objection_holds }
import ./options { Working, admits }
import ./puzzle { Puzzle }
import ./remark { Remark }
import ./stay { Stay, clash }

part hint/search, hint/trimming, hint/following

// `given` has those of the player's bars that the reasoning starts from. For a wrong bar,
// `objection` is the last step, which turns that bar down.
pub data Hint { goal: Goal, given: Board, findings: List<Finding>, objection: Step? }

spec fn Hint.uses_remark(self, index: Size) -> Bool {
  (@objection is some(last) and last.remark == index)
    or any finding in @findings { finding.step.remark == index }
}

// The remarks that the hint rests on, in the order that it uses them.
pub fn Hint.remarks(self) -> List<Size> {
  claim every index: Size { result.has(index) == @uses_remark(index) }

  var used = List<Size>()
  for finding in @findings {
    if finding.step.remark is some(index) and not used.has(index) { used.push(index) }
  }

  if @objection?.remark is some(index) and not used.has(index) { used.push(index) }
  used
}

pub fn Hint.needs_free_bunk(self) -> Bool {
  @findings.any(finding => finding.needs_free_bunk)
    or (@objection is some(last) and last.remark is none)
}

// Whether everything in the hint's first list is true of these stays.
spec fn Hint.quotes_hold(self, remarks: [Remark], stays: [Stay]) -> Bool {
  (never_clash(stays) or not @needs_free_bunk()) and every index: Size {
    if @uses_remark(index) and index < remarks.size { remarks[index].is_true_of(stays) }
  }
}

spec fn is_good_advice(goal: Goal, puzzle: Puzzle, board: Board) -> Bool {
  truth = puzzle.journey.get(goal.passenger)
  goal.passenger < board.bars.size and match goal.advice {
    :draw(stay) => board.bars[goal.passenger] is none and truth == stay
    :erase(stay) => board.bars[goal.passenger] == stay and truth != stay
  }
}

spec fn are_drawn_truly(given: Board, puzzle: Puzzle, board: Board) -> Bool {
  given.train == puzzle.train and every passenger, bar in given.bars {
    bar is none or (bar == puzzle.journey[passenger] and board.bars.get(passenger) == some(bar))
  }
}

// All that a hint takes for granted: everyone is somewhere on the train, and those who have a given
// bar are where it's drawn. People may clash, and any remark may be false.
spec fn is_conceivable(stays: [Stay], given: Board) -> Bool {
  given.leads_to(stays) and every stay in stays { given.train.fits(stay) }
}

// Whether "Talk me through it" has no gap, from its first step to its advice.
spec fn Hint.is_sound(self, remarks: [Remark], stays: [Stay]) -> Bool {
  each_follows(@findings, remarks, stays)
    and if are_true(@findings, stays) and objection_holds(@objection, remarks, stays) {
      @goal.is_true_of(stays)
    }
}

pub fn next_hint(puzzle: Puzzle, board: Board) -> Hint? {
  require board.train == puzzle.train

  // There's a hint until the puzzle is solved.
  claim (result is none) == board.shows(puzzle.journey)

  // A hint never leads anyone astray, in its advice or in any step on the way there.
  claim if result is some(hint) { is_good_advice(hint.goal, puzzle, board) }
  claim if result is some(hint) { are_true(hint.findings, puzzle.journey) }

  // It names only bars that the player has drawn, and that are true.
  claim if result is some(hint) { are_drawn_truly(hint.given, puzzle, board) }

  // It names none that it could do without.
  claim if result is some(hint) { hint.fewer_bars(puzzle.remarks) is none }

  // No step relies on more than the named bars and what it quotes.
  claim every stays: List<Stay> {
    if result is some(hint) and is_conceivable(stays, hint.given) {
      hint.is_sound(puzzle.remarks, stays)
    }
  }

  // The named bars and the first list are enough for all the findings, and for the advice.
  claim every stays: List<Stay> {
    if result is some(hint)
        and is_conceivable(stays, hint.given)
        and hint.quotes_hold(puzzle.remarks, stays) {
      are_true(hint.findings, stays) and hint.goal.is_true_of(stays)
    }
  }

  // Both stay true as the player draws on, since a hint applies only to boards that give it all
  // that it takes for granted.
  claim if result is some(hint) { hint.applies_to(board) }
  claim every later: Board {
    if result is some(hint) and later.train == board.train and hint.applies_to(later) {
      are_drawn_truly(hint.given, puzzle, later)
    }
  }

  var found = try hint_from_true_bars(puzzle, board)
  while found.fewer_bars(puzzle.remarks) is some(fewer) { found.given = fewer }

  prove every stays: List<Stay> {
    if each_follows(found.findings, puzzle.remarks, stays)
        and found.quotes_hold(puzzle.remarks, stays) {
      are_true(found.findings, stays)
    }
  } by {
    findings_chain(found.findings, puzzle.remarks, stays)
  }

  found
}

// The next hint, with every true bar still given. Puzzles are graded by its number of steps, so a
// change to that changes what links mean (grading.stet).
pub fn hint_from_true_bars(puzzle: Puzzle, board: Board) -> Hint? {
  require board.train == puzzle.train
  claim (result is none) == board.shows(puzzle.journey)
  claim if result is some(hint) {
    is_good_advice(hint.goal, puzzle, board) and are_true(hint.findings, puzzle.journey)
  }

  claim if result is some(hint) { are_drawn_truly(hint.given, puzzle, board) }
  claim every stays: List<Stay> {
    if result is some(hint) and is_conceivable(stays, hint.given) {
      hint.is_sound(puzzle.remarks, stays)
    }
  }

  if board.shows(puzzle.journey) { return none }
  given = true_bars(puzzle, board)
  var working = given.working()

  // The same steps settled the puzzle from a blank grid, and true bars can only help them.
  (goal, steps) =
    find_steps(puzzle, board, working) else panic("the remarks give no hint for an unsolved board")
  findings = retrace(puzzle, edit working, steps)

  // The search for steps needn't be trusted, since this checks where they lead.
  if not goal.is_met(puzzle.remarks, working) { panic("a hint's steps fall short of its advice") }
  Hint { goal, given, findings, objection: goal.objection(puzzle.remarks, working) }
}

fn true_bars(puzzle: Puzzle, board: Board) -> Board {
  require board.train == puzzle.train
  claim are_drawn_truly(result, puzzle, board)

  var kept = copy board
  for passenger, stay in puzzle.journey {
    if board.bars[passenger] != stay { kept.erase(passenger) }
  }

  kept
}
