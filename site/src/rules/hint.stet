// A hint is a short line of reasoning, from the bars that are right to one that's missing or wrong.
import ./board { Board }
import ./deduction { Step, never_clash }
import ./finding { Finding, are_true, each_follows, findings_chain, retrace }
import ./goal { Goal, objection_holds }
import ./options { Working, admits }
import ./puzzle { Puzzle }
import ./remark { Remark }
import ./stay { Stay, clash }

// `given` has those of the player's bars that the reasoning starts from. For a wrong bar,
// `objection` is the last step, which turns that bar down.
pub data Hint { goal: Goal, given: Board, findings: List<Finding>, objection: Step? }

spec fn Hint.uses_remark(self, index: Size) -> Bool {
  (@objection is some(last) and last.remark == index)
    or any finding in @findings { finding.step.remark == index }
}

// The remarks that the hint rests on, in the order that it uses them.
pub fn Hint.remarks(self) -> List<Size> {
  claim every index: Size { result.has(index) == @uses_remark(index) }

  var used = List<Size>()
  for finding in @findings {
    if finding.step.remark is some(index) and not used.has(index) { used.push(index) }
  }

  if @objection?.remark is some(index) and not used.has(index) { used.push(index) }
  used
}

pub fn Hint.needs_free_bunk(self) -> Bool {
  @findings.any(finding => finding.needs_free_bunk)
    or (@objection is some(last) and last.remark is none)
}

// Whether everything in the hint's first list is true of these stays.
spec fn Hint.quotes_hold(self, remarks: [Remark], stays: [Stay]) -> Bool {
  (never_clash(stays) or not @needs_free_bunk()) and every index: Size {
    if @uses_remark(index) and index < remarks.size { remarks[index].is_true_of(stays) }
  }
}

spec fn is_good_advice(goal: Goal, puzzle: Puzzle, board: Board) -> Bool {
  truth = puzzle.journey.get(goal.passenger)
  goal.passenger < board.bars.size and match goal.advice {
    :draw(stay) => board.bars[goal.passenger] is none and truth == stay
    :erase(stay) => board.bars[goal.passenger] == stay and truth != stay
  }
}

spec fn are_drawn_truly(given: Board, puzzle: Puzzle, board: Board) -> Bool {
  given.train == puzzle.train and every passenger, bar in given.bars {
    bar is none or (bar == puzzle.journey[passenger] and board.bars.get(passenger) == some(bar))
  }
}

// All that a hint takes for granted: everyone is somewhere on the train, and those who have a given
// bar are where it's drawn. People may clash, and any remark may be false.
spec fn is_conceivable(stays: [Stay], given: Board) -> Bool {
  given.leads_to(stays) and every stay in stays { given.train.fits(stay) }
}

// Whether "Talk me through it" has no gap, from its first step to its advice.
spec fn Hint.is_sound(self, remarks: [Remark], stays: [Stay]) -> Bool {
  each_follows(@findings, remarks, stays)
    and if are_true(@findings, stays) and objection_holds(@objection, remarks, stays) {
      @goal.is_true_of(stays)
    }
}

pub fn next_hint(puzzle: Puzzle, board: Board) -> Hint? {
  require board.train == puzzle.train

  // There's a hint until the puzzle is solved.
  claim (result is none) == board.shows(puzzle.journey)

  // A hint never leads anyone astray, in its advice or in any step on the way there.
  claim if result is some(hint) { is_good_advice(hint.goal, puzzle, board) }
  claim if result is some(hint) { are_true(hint.findings, puzzle.journey) }

  // It names only bars that the player has drawn, and that are true.
  claim if result is some(hint) { are_drawn_truly(hint.given, puzzle, board) }

  // It names none that it could do without.
  claim if result is some(hint) { hint.fewer_bars(puzzle.remarks) is none }

  // No step relies on more than the named bars and what it quotes.
  claim every stays: List<Stay> {
    if result is some(hint) and is_conceivable(stays, hint.given) {
      hint.is_sound(puzzle.remarks, stays)
    }
  }

  // The named bars and the first list are enough for all the findings, and for the advice.
  claim every stays: List<Stay> {
    if result is some(hint)
        and is_conceivable(stays, hint.given)
        and hint.quotes_hold(puzzle.remarks, stays) {
      are_true(hint.findings, stays) and hint.goal.is_true_of(stays)
    }
  }

  // Both stay true as the player draws on, since a hint applies only to boards that give it all
  // that it takes for granted.
  claim if result is some(hint) { hint.applies_to(board) }
  claim every later: Board {
    if result is some(hint) and later.train == board.train and hint.applies_to(later) {
      are_drawn_truly(hint.given, puzzle, later)
    }
  }

  var found = try hint_from_true_bars(puzzle, board)
  while found.fewer_bars(puzzle.remarks) is some(fewer) { found.given = fewer }

  prove every stays: List<Stay> {
    if each_follows(found.findings, puzzle.remarks, stays)
        and found.quotes_hold(puzzle.remarks, stays) {
      are_true(found.findings, stays)
    }
  } by {
    findings_chain(found.findings, puzzle.remarks, stays)
  }

  found
}

// The next hint, with every true bar still given.
fn hint_from_true_bars(puzzle: Puzzle, board: Board) -> Hint? {
  require board.train == puzzle.train
  claim (result is none) == board.shows(puzzle.journey)
  claim if result is some(hint) {
    is_good_advice(hint.goal, puzzle, board) and are_true(hint.findings, puzzle.journey)
  }

  claim if result is some(hint) { are_drawn_truly(hint.given, puzzle, board) }
  claim every stays: List<Stay> {
    if result is some(hint) and is_conceivable(stays, hint.given) {
      hint.is_sound(puzzle.remarks, stays)
    }
  }

  if board.shows(puzzle.journey) { return none }
  given = true_bars(puzzle, board)
  var working = given.working()

  // The same steps settled the puzzle from a blank grid, and true bars can only help them.
  (goal, steps) = argue(puzzle.remarks, working, goals(puzzle, board))
    else panic("the remarks give no hint for an unsolved board")
  needed = without_detours(puzzle.remarks, working, goal, steps)
  plainest = without_idle_remarks(puzzle.remarks, working, needed)
  findings = retrace(puzzle, edit working, plainest)

  // The search for steps needn't be trusted, since this checks where they lead.
  if not goal.is_met(puzzle.remarks, working) { panic("a hint's steps fall short of its advice") }
  Hint { goal, given, findings, objection: goal.objection(puzzle.remarks, working) }
}

// The given bars, less the first that the hint can do without. It's none if they're all needed.
fn Hint.fewer_bars(self, remarks: [Remark]) -> Board? {
  claim every stays: List<Stay> {
    if result is some(fewer) and is_conceivable(stays, fewer) { @is_sound(remarks, stays) }
  }

  for passenger, bar in @given.bars {
    var fewer = copy @given
    fewer.erase(passenger)
    if bar is not none and @follows_from(remarks, fewer.working()) { return fewer }
  }

  none
}

// Whether the same steps lead from this working to the same findings and advice, on the same
// grounds.
fn Hint.follows_from(self, remarks: [Remark], take working: Working) -> Bool {
  claim every stays: List<Stay> {
    if result and admits(old working, stays) { @is_sound(remarks, stays) }
  }

  for at, finding in @findings {
    invariant every stays: List<Stay> {
      if admits(old working, stays) { each_follows(@findings[..at], remarks, stays) }
    }

    invariant every stays: List<Stay> {
      if admits(old working, stays) and are_true(@findings[..at], stays) { admits(working, stays) }
    }

    if not finding.follows_from(remarks, working) { return false }
    working[finding.step.passenger] = finding.after
  }

  @goal.is_met(remarks, working) and @goal.objection(remarks, working) == @objection
}

// Wrong bars come first, since they may be in the way of the right ones.
fn goals(puzzle: Puzzle, board: Board) -> List<Goal> {
  require board.train == puzzle.train
  claim every goal in result { is_good_advice(goal, puzzle, board) }

  var missing = List<Goal>(), wrong = List<Goal>()
  for passenger, stay in puzzle.journey {
    match board.bars[passenger] {
      none => missing.push(Goal { passenger, advice: :draw(stay) })
      some(bar) => if bar != stay { wrong.push(Goal { passenger, advice: :erase(bar) }) }
    }
  }

  if wrong.is_empty() { missing } else { wrong }
}

fn true_bars(puzzle: Puzzle, board: Board) -> Board {
  require board.train == puzzle.train
  claim are_drawn_truly(result, puzzle, board)

  var kept = copy board
  for passenger, stay in puzzle.journey {
    if board.bars[passenger] != stay { kept.erase(passenger) }
  }

  kept
}

// Keeps taking the plainest step that makes progress, until one of the goals is met.
fn argue(remarks: [Remark], take working: Working, wanted: [Goal]) -> (Goal, List<Step>)? {
  claim if result is some((goal, _)) { wanted.has(goal) }

  steps = deduction.all_steps(remarks, working.size)
  var taken = List<Step>()
  loop {
    if wanted.first_where(goal => goal.is_met(remarks, working)) is some(met) {
      return (met, taken)
    }

    taken.push(try take_first_step(remarks, steps, edit working))
  }
}

fn take_first_step(remarks: [Remark], steps: [Step], edit working: Working) -> Step? {
  for step in steps {
    if step.is_worth_trying(remarks, working) and step.apply(remarks, edit working) { return step }
  }

  none
}

fn without_detours(
  remarks: [Remark],
  working: Working,
  goal: Goal,
  take steps: List<Step>,
) -> List<Step> {
  for skipped in reverse 0..steps.size {
    shorter = steps[..skipped] + steps[skipped + 1..]
    if goal.is_met(remarks, after_steps(remarks, copy working, shorter)) { steps = shorter }
  }

  steps
}

// Every step applies the rule of the bunks too. If that does all its work, its remark is dropped.
fn without_idle_remarks(
  remarks: [Remark],
  take working: Working,
  take steps: List<Step>,
) -> List<Step> {
  for edit step in steps {
    bunk_rule = Step { passenger: step.passenger, remark: none }
    _ = bunk_rule.apply(remarks, edit working)
    if not step.apply(remarks, edit working) { step = bunk_rule }
  }

  steps
}

fn after_steps(remarks: [Remark], take working: Working, steps: [Step]) -> Working {
  for step in steps { _ = step.apply(remarks, edit working) }
  working
}

// The player may have drawn more since the hint was given. Any bar that's now in the way of the
// right one has to be wrong, so it goes. A wrong bar that they've since moved is left alone.
pub fn Hint.follow(self, edit board: Board) {
  // The advised bar is drawn, whatever was in its way, or it's erased.
  claim match @goal.advice {
    :draw(stay) => if (old board).train.fits(stay) { board.bars[@goal.passenger] == stay }
    :erase(stay) => if (old board).bars[@goal.passenger] == stay {
      board.bars[@goal.passenger] is none
    }
  }

  // Good advice never costs the player a true bar, however the board has changed since.
  claim every stays: List<Stay> {
    if board.train.is_journey(stays) and @goal.is_true_of(stays) {
      every passenger, stay in stays {
        if (old board).bars[passenger] == stay { board.bars[passenger] == stay }
      }
    }
  }

  // Nobody else's bar is lost unless it's in the way.
  claim every other, bar in old board.bars {
    if other != @goal.passenger and board.bars[other] != bar {
      bar is some(theirs) and @goal.advice is :draw(stay) and clash(theirs, stay)
    }
  }

  if @is_followed(board) { return }
  board.erase(@goal.passenger)
  if @goal.advice is :draw(stay) { board.draw_over(@goal.passenger, stay) }
}

// Whether the hint can stay on show beside this board.
pub fn Hint.applies_to(self, board: Board) -> Bool {
  not @is_followed(board) and every passenger, bar in @given.bars {
    bar is none or board.bars.get(passenger) == some(bar)
  }
}

fn Hint.is_followed(self, board: Board) -> Bool {
  match @goal.advice {
    :draw(stay) => board.bars[@goal.passenger] == stay
    :erase(stay) => board.bars[@goal.passenger] != stay
  }
}

// Whether there's always another bar to be had within this many steps of reasoning.
pub fn yields_within(puzzle: Puzzle, max_steps: Int) -> Bool {
  var board = Board(puzzle.train)
  while hint_from_true_bars(puzzle, board) is some(hint) {
    if hint.findings.size > max_steps { return false }
    hint.follow(edit board)
  }

  true
}
