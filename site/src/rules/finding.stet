// A finding is what one step of reasoning showed. A hint is a chain of them, and a nudge gives one.
import ./deduction { Step, never_clash }
import ./options { Options, Working, admits }
import ./puzzle { Puzzle }
import ./remark { Remark }
import ./stay { Stay }

// What one step left open for one passenger. `needs_free_bunk` is true if the remark would have
// left more, were it not for the people who are in the way.
pub data Finding { step: Step, before: Options, after: Options, needs_free_bunk: Bool }

pub spec fn Finding.grounds_hold(self, remarks: [Remark], stays: [Stay]) -> Bool {
  @step.remark_holds(remarks, stays) and (never_clash(stays) or not @needs_free_bunk)
}

spec fn Finding.is_true_of(self, stays: [Stay]) -> Bool {
  stays.get(@step.passenger) is some(stay) and @after.allows(stay)
}

pub spec fn are_true(findings: [Finding], journey: [Stay]) -> Bool {
  every finding in findings { finding.is_true_of(journey) }
}

// Whether each finding is true here, if what it quotes and the findings before it are.
pub spec fn each_follows(findings: [Finding], remarks: [Remark], stays: [Stay]) -> Bool {
  every at, finding in findings {
    if finding.grounds_hold(remarks, stays) and are_true(findings[..at], stays) {
      finding.is_true_of(stays)
    }
  }
}

pub proof fn findings_chain(findings: [Finding], remarks: [Remark], stays: [Stay]) {
  require each_follows(findings, remarks, stays)
  require every finding in findings { finding.grounds_hold(remarks, stays) }
  claim are_true(findings, stays)

  if findings.size > 0 {
    findings_chain(findings[..findings.size - 1], remarks, stays)
  }
}

// Takes the steps in turn, and records what each one finds.
pub fn retrace(puzzle: Puzzle, edit working: Working, steps: [Step]) -> List<Finding> {
  proved require admits(working, puzzle.journey)
  claim are_true(result, puzzle.journey)
  claim every stays: List<Stay> {
    if admits(old working, stays) { each_follows(result, puzzle.remarks, stays) }
  }

  // The findings leave out nothing that the working has gained.
  claim every stays: List<Stay> {
    if admits(old working, stays) and are_true(result, stays) { admits(working, stays) }
  }

  var findings = List<Finding>()
  for step in steps {
    invariant every stays: List<Stay> {
      if admits(old working, stays) and are_true(findings, stays) { admits(working, stays) }
    }

    before = working[step.passenger]
    by_remark_alone = step.survivors(puzzle.remarks, before.stays(), copy working)
    _ = step.apply(puzzle.remarks, edit working)
    after = working[step.passenger]
    needs_free_bunk = not after.includes(by_remark_alone)
    findings.push(Finding { step, before, after, needs_free_bunk })
  }

  findings
}

pub fn Finding.follows_from(self, remarks: [Remark], working: Working) -> Bool {
  claim every stays: List<Stay> {
    if result and admits(working, stays) and @grounds_hold(remarks, stays) { @is_true_of(stays) }
  }

  @after.includes(@retaken(remarks, working))
}

// What the step leaves open if it starts from this working. A finding that doesn't own up to the
// rule of the bunks has to do without it.
pub fn Finding.retaken(self, remarks: [Remark], working: Working) -> Options {
  claim every stays: List<Stay> {
    if admits(working, stays) and @grounds_hold(remarks, stays) {
      result.allows(stays[@step.passenger])
    }
  }

  who = @step.passenger
  candidates = if @needs_free_bunk {
    deduction.free_stays(who, working)
  } else {
    working[who].stays()
  }

  @step.survivors(remarks, candidates, working)
}
