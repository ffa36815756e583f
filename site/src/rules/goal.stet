// What a hint sets out to show: that a bar should be drawn, or that one should be erased.
import ./deduction { Step, never_clash }
import ./options { Options, Working, admits }
import ./remark { Remark }
import ./stay { Passenger, Stay }

pub type Advice = draw(Stay) | erase(Stay)

pub data Goal { passenger: Passenger, advice: Advice }

// Whether this journey has the bar that's to be drawn, or lacks the one that's to be erased.
pub spec fn Goal.is_true_of(self, stays: [Stay]) -> Bool {
  match @advice {
    :draw(stay) => stays.get(@passenger) == stay
    :erase(stay) => stays.get(@passenger) != stay
  }
}

// An objection quotes either a remark or the rule of the bunks, and never both.
pub spec fn objection_holds(objection: Step?, remarks: [Remark], stays: [Stay]) -> Bool {
  if objection is some(last) {
    last.remark_holds(remarks, stays) and (never_clash(stays) or last.remark is not none)
  }
}

pub fn Goal.is_met(self, remarks: [Remark], working: Working) -> Bool {
  match @advice {
    :draw(stay) => working[@passenger].stay_if_one_choice_each() == stay
    :erase(_) => @objection(remarks, working) is not none
  }
}

// The plainest step that would cross out the bar that's to be erased, if there's one yet.
pub fn Goal.objection(self, remarks: [Remark], take working: Working) -> Step? {
  claim every stays: List<Stay> {
    if result is not none
        and admits(old working, stays)
        and objection_holds(result, remarks, stays) {
      @is_true_of(stays)
    }
  }

  :erase(stay) = @advice else return none
  working[@passenger] = Options.only(stay)
  bunk_rule = Step { passenger: @passenger, remark: none }
  _ = bunk_rule.apply(remarks, edit working)
  if not working[@passenger].allows(stay) { return bunk_rule }
  for step in deduction.all_steps(remarks, working.size) {
    if step.passenger != @passenger { continue }
    if not step.survivors(remarks, [stay], copy working).allows(stay) { return step }
  }

  none
}
