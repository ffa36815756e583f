// Which of the player's true bars a hint names: only those that its steps can't do without.
part of hint

// The given bars, less the first that the hint can do without. It's none if they're all needed.
fn Hint.fewer_bars(self, remarks: [Remark]) -> Board? {
  claim every stays: List<Stay> {
    if result is some(fewer) and is_conceivable(stays, fewer) { @is_sound(remarks, stays) }
  }

  for passenger, bar in @given.bars {
    var fewer = copy @given
    fewer.erase(passenger)
    if bar is not none and @follows_from(remarks, fewer.working()) { return fewer }
  }

  none
}

// Whether the same steps lead from this working to the same findings and advice, on the same
// grounds.
fn Hint.follows_from(self, remarks: [Remark], take working: Working) -> Bool {
  claim every stays: List<Stay> {
    if result and admits(old working, stays) { @is_sound(remarks, stays) }
  }

  for at, finding in @findings {
    invariant every stays: List<Stay> {
      if admits(old working, stays) { each_follows(@findings[..at], remarks, stays) }
    }

    invariant every stays: List<Stay> {
      if admits(old working, stays) and are_true(@findings[..at], stays) { admits(working, stays) }
    }

    if not finding.follows_from(remarks, working) { return false }
    working[finding.step.passenger] = finding.after
  }

  @goal.is_met(remarks, working) and @goal.objection(remarks, working) == @objection
}
