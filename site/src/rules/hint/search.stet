// The search for a hint's steps. It isn't proved, and hint.stet checks where its steps lead.
//
// Take care: this decides which puzzle every link and saved grid means. grading.stet turns down a
// puzzle whose hints are too long, so finding other steps, or another bar first, changes which
// puzzle is kept. story/crossing.tests watches for that.
part of hint

// The first goal to be reached from this working, and the steps that it needs.
fn find_steps(puzzle: Puzzle, board: Board, working: Working) -> (Goal, List<Step>)? {
  require board.train == puzzle.train
  claim if result is some((goal, _)) { is_good_advice(goal, puzzle, board) }

  (goal, steps) = try argue(puzzle.remarks, working, goals(puzzle, board))
  needed = without_detours(puzzle.remarks, working, goal, steps)
  (goal, without_idle_remarks(puzzle.remarks, working, needed))
}

// Wrong bars come first, since they may be in the way of the right ones.
fn goals(puzzle: Puzzle, board: Board) -> List<Goal> {
  require board.train == puzzle.train
  claim every goal in result { is_good_advice(goal, puzzle, board) }

  var missing = List<Goal>(), wrong = List<Goal>()
  for passenger, stay in puzzle.journey {
    match board.bars[passenger] {
      none => missing.push(Goal { passenger, advice: :draw(stay) })
      some(bar) => if bar != stay { wrong.push(Goal { passenger, advice: :erase(bar) }) }
    }
  }

  if wrong.is_empty() { missing } else { wrong }
}

// Keeps taking the plainest step that makes progress, until one of the goals is met.
fn argue(remarks: [Remark], take working: Working, wanted: [Goal]) -> (Goal, List<Step>)? {
  claim if result is some((goal, _)) { wanted.has(goal) }

  steps = deduction.all_steps(remarks, working.size)
  var taken = List<Step>()
  loop {
    if wanted.first_where(goal => goal.is_met(remarks, working)) is some(met) {
      return (met, taken)
    }

    taken.push(try take_first_step(remarks, steps, edit working))
  }
}

fn take_first_step(remarks: [Remark], steps: [Step], edit working: Working) -> Step? {
  for step in steps {
    if step.is_worth_trying(remarks, working) and step.apply(remarks, edit working) { return step }
  }

  none
}

fn without_detours(
  remarks: [Remark],
  working: Working,
  goal: Goal,
  take steps: List<Step>,
) -> List<Step> {
  for skipped in reverse 0..steps.size {
    shorter = steps[..skipped] + steps[skipped + 1..]
    if goal.is_met(remarks, after_steps(remarks, copy working, shorter)) { steps = shorter }
  }

  steps
}

// Every step applies the rule of the bunks too. If that does all its work, its remark is dropped.
fn without_idle_remarks(
  remarks: [Remark],
  take working: Working,
  take steps: List<Step>,
) -> List<Step> {
  for edit step in steps {
    bunk_rule = Step { passenger: step.passenger, remark: none }
    _ = bunk_rule.apply(remarks, edit working)
    if not step.apply(remarks, edit working) { step = bunk_rule }
  }

  steps
}

fn after_steps(remarks: [Remark], take working: Working, steps: [Step]) -> Working {
  for step in steps { _ = step.apply(remarks, edit working) }
  working
}
