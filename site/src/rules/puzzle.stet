// The page can only show a Puzzle, and a Puzzle can only exist if it keeps the game's rules.
import ./deduction
import ./remark { Remark }
import ./stay { Stay, Train }

pub fn is_answer(train: Train, remarks: [Remark], stays: [Stay]) -> Bool {
  train.is_journey(stays) and remarks.all(remark => remark.is_true_of(stays))
}

pub type Puzzle {
  pub readonly train: Train,
  pub readonly remarks: List<Remark>,
  pub readonly journey: List<Stay>,
}
  // The hidden journey keeps the rules of the bunks, and every remark is true of it.
  claim is_answer(@train, @remarks, @journey)
  // Together the remarks settle all the bars: no other journey fits them.
  claim every stays: List<Stay> {
    if is_answer(@train, @remarks, stays) { stays == @journey }
  }

// Returns none unless the remarks are true of the journey, and settle it without a guess.
pub fn Puzzle.checked(train: Train, remarks: [Remark], journey: [Stay]) -> Puzzle? {
  if not is_answer(train, remarks, journey) { return none }
  if not deduction.settles(train, remarks, journey) { return none }
  Puzzle { train, remarks, journey }
}
