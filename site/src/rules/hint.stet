// A hint is a short line of reasoning, from the bars that are right to one that's missing or wrong.
import ./board { Board }
import ./deduction { Step }
import ./options { Notes, Options, admit }
import ./puzzle { Puzzle }
import ./remark { Remark }
import ./stay { Passenger, Stay }

pub type Advice = draw(Stay) | erase(Stay)

pub data Goal { passenger: Passenger, advice: Advice }

// What one step left open for one passenger. `needs_free_bunk` is true if the remark would have
// left more, were it not for the people who are in the way.
pub data Finding { step: Step, before: Options, after: Options, needs_free_bunk: Bool }

pub data Hint { goal: Goal, findings: List<Finding> }

// The remarks that the hint rests on, in the order that it uses them.
pub fn Hint.remarks(self) -> List<Size> {
  var used = List<Size>()
  for finding in @findings {
    if finding.step.remark is some(index) and not used.has(index) { used.push(index) }
  }

  used
}

spec fn is_good_advice(goal: Goal, puzzle: Puzzle, board: Board) -> Bool {
  truth = puzzle.journey.get(goal.passenger)
  goal.passenger < board.bars.size and match goal.advice {
    :draw(stay) => board.bars[goal.passenger] is none and truth == stay
    :erase(stay) => board.bars[goal.passenger] == stay and truth != stay
  }
}

// Returns none once the puzzle is solved.
pub fn next_hint(puzzle: Puzzle, board: Board) -> Hint? {
  require board.train == puzzle.train

  // A hint never leads anyone astray, in its advice or in any step on the way there.
  claim if result is some(hint) { is_good_advice(hint.goal, puzzle, board) }
  claim if result is some(hint) { are_true(hint.findings, puzzle.journey) }

  known = trusted_notes(puzzle, board)
  (goal, steps) = try argue(puzzle.remarks, known, goals(puzzle, board))
  Hint {
    goal,
    findings: retrace(puzzle, known, without_detours(puzzle.remarks, known, goal, steps)),
  }
}

// Wrong bars come first, since they may be in the way of the right ones.
fn goals(puzzle: Puzzle, board: Board) -> List<Goal> {
  require board.train == puzzle.train
  claim every goal in result { is_good_advice(goal, puzzle, board) }

  var missing = List<Goal>(), wrong = List<Goal>()
  for passenger, stay in puzzle.journey {
    match board.bars[passenger] {
      none => missing.push(Goal { passenger, advice: :draw(stay) })
      some(bar) => if bar != stay { wrong.push(Goal { passenger, advice: :erase(bar) }) }
    }
  }

  if wrong.is_empty() { missing } else { wrong }
}

fn trusted_notes(puzzle: Puzzle, board: Board) -> Notes {
  require board.train == puzzle.train
  claim admit(result, puzzle.journey)

  var notes = deduction.blank_notes(puzzle.train)
  for passenger, stay in puzzle.journey {
    if board.bars[passenger] == stay { notes[passenger] = Options.only(stay) }
  }

  notes
}

fn Goal.is_met(self, notes: [Options]) -> Bool {
  match @advice {
    :draw(stay) => notes[@passenger].settled() == stay
    :erase(stay) => not notes[@passenger].allows(stay)
  }
}

// Keeps taking the plainest step that makes progress, until one of the goals is met.
fn argue(remarks: [Remark], take notes: Notes, wanted: [Goal]) -> (Goal, List<Step>)? {
  claim if result is some((goal, _)) { wanted.has(goal) }

  steps = deduction.all_steps(remarks, notes.size)
  var taken = List<Step>()
  loop {
    if wanted.first_where(goal => goal.is_met(notes)) is some(met) { return (met, taken) }
    taken.push(try take_first_step(remarks, steps, edit notes))
  }
}

fn take_first_step(remarks: [Remark], steps: [Step], edit notes: Notes) -> Step? {
  for step in steps {
    if step.is_worth_trying(remarks, notes) and step.apply(remarks, edit notes) { return step }
  }

  none
}

fn without_detours(
  remarks: [Remark],
  known: Notes,
  goal: Goal,
  take steps: List<Step>,
) -> List<Step> {
  for skipped in reverse 0..steps.size {
    var notes = copy known
    for index, step in steps {
      if index != skipped { _ = step.apply(remarks, edit notes) }
    }

    if goal.is_met(notes) { _ = steps.remove(skipped) }
  }

  steps
}

spec fn are_true(findings: [Finding], journey: [Stay]) -> Bool {
  every finding in findings {
    journey.get(finding.step.passenger) is some(stay) and finding.after.allows(stay)
  }
}

fn retrace(puzzle: Puzzle, take notes: Notes, steps: [Step]) -> List<Finding> {
  proved require admit(notes, puzzle.journey)
  claim are_true(result, puzzle.journey)

  var findings = List<Finding>()
  for step in steps {
    before = notes[step.passenger]
    by_remark_alone = step.survivors(puzzle.remarks, before.stays(), copy notes)
    _ = step.apply(puzzle.remarks, edit notes)
    after = notes[step.passenger]
    needs_free_bunk = after.count() < by_remark_alone.count()
    findings.push(Finding { step, before, after, needs_free_bunk })
  }

  findings
}

pub fn Hint.follow(self, edit board: Board) {
  match @goal.advice {
    :draw(stay) => board.draw(@goal.passenger, stay)
    :erase(_) => board.erase(@goal.passenger)
  }
}

// Whether there's always another bar to be had within this many steps of reasoning.
pub fn yields_within(puzzle: Puzzle, max_steps: Int) -> Bool {
  var board = Board(puzzle.train)
  while next_hint(puzzle, board) is some(hint) {
    if hint.findings.size > max_steps { return false }
    hint.follow(edit board)
  }

  board.solves(puzzle)
}
