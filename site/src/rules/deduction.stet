// Reasoning that a person could follow. Each step takes one remark, and crosses options out for one
// passenger. It never guesses, so whatever it settles is the only answer.
// Puzzles are invented and graded by these steps, so a change to them changes what links mean.
import ./options { Working, Options, admits, could_be_true }
import ./remark { Remark }
import ./stay { Passenger, Stay, Train, clash }

pub spec fn never_clash(stays: [Stay]) -> Bool {
  every i, a in stays {
    every j, b in stays { i == j or not clash(a, b) }
  }
}

pub spec fn agree(remarks: [Remark], stays: [Stay]) -> Bool {
  never_clash(stays) and every remark in remarks { remark.is_true_of(stays) }
}

// `remark` is a position in the puzzle's remarks. Without one, the step uses only the rule that a
// bunk holds one person at a time.
pub data Step { passenger: Passenger, remark: Size? }

pub spec fn Step.remark_holds(self, remarks: [Remark], stays: [Stay]) -> Bool {
  if @remark is some(index) and index < remarks.size { remarks[index].is_true_of(stays) }
}

pub fn blank_working(train: Train) -> Working {
  claim every stays: List<Stay> {
    if stays.size == train.passengers and every stay in stays { train.fits(stay) } {
      admits(result, stays)
    }
  }

  List.filled(train.passengers, Options.anywhere_on(train))
}

// The passenger's possible stays, without those that someone else is sure to be in the way of.
pub fn free_stays(passenger: Passenger, working: [Options]) -> List<Stay> {
  require passenger < working.size
  claim every stays: List<Stay> {
    if never_clash(stays) and admits(working, stays) { result.has(stays[passenger]) }
  }

  var free = working[passenger].stays()
  for other, theirs in working {
    if other != passenger and theirs.bunks.size == 1 {
      free.retain(stay => not theirs.blocks(stay))
    }
  }

  free
}

// Supposes each of these stays for the passenger in turn, and keeps those that the remark allows.
pub fn Step.survivors(
  self,
  remarks: [Remark],
  candidates: [Stay],
  take working: Working,
) -> Options {
  require @passenger < working.size
  claim every stays: List<Stay> {
    if @remark_holds(remarks, stays)
        and admits(old working, stays)
        and candidates.has(stays[@passenger]) {
      result.allows(stays[@passenger])
    }
  }

  var kept = Options { bunks: [], boardings: [], leavings: [] }
  for stay in candidates {
    if kept.allows(stay) { continue }
    working[@passenger] = Options.only(stay)
    if @remark is some(index) and not could_be_true(remarks[index], working) { continue }
    kept.add(stay)
  }

  kept
}

// Returns whether anything was crossed out.
pub fn Step.apply(self, remarks: [Remark], edit working: Working) -> Bool {
  // A step relies on no remark but its own.
  claim every stays: List<Stay> {
    if @remark_holds(remarks, stays) and never_clash(stays) and admits(old working, stays) {
      admits(working, stays)
    }
  }

  kept = @survivors(remarks, free_stays(@passenger, working), working)
  has_narrowed = kept.count() < working[@passenger].count()
  working[@passenger] = kept
  has_narrowed
}

// Every step that these remarks offer, with those that a person would notice first at the front.
pub fn all_steps(remarks: [Remark], passengers: Size) -> List<Step> {
  var steps = List.filled_by(passengers, passenger => Step { passenger, remark: none })
  for index, remark in remarks {
    for passenger in 0..passengers {
      if remark.mentions(passenger) or remark.memory is :counted(_, _) {
        steps.push(Step { passenger, remark: index })
      }
    }
  }

  steps.sorted_by(step => step.subtlety(remarks))
}

fn Step.subtlety(self, remarks: [Remark]) -> Int {
  remark = remarks[@remark else return 1]
  match remark.memory {
    :own(_) => 0
    :named(_, _) => 2
    :counted(_, _) => if remark.speaker == @passenger { 3 } else { 4 }
  }
}

// A count says something about everyone else too, but that's only fair to ask of a person once the
// speaker's bunk is known.
pub fn Step.is_worth_trying(self, remarks: [Remark], working: [Options]) -> Bool {
  if working[@passenger].stay_if_one_choice_each() is not none { return false }
  remark = remarks[@remark else return true]
  remark.mentions(@passenger) or working[remark.speaker].bunks.size == 1
}

// Takes steps until none of them crosses anything out. Returns whether any did.
pub fn deduce(remarks: [Remark], edit working: Working) -> ignorable Bool {
  claim every stays: List<Stay> {
    if agree(remarks, stays) and admits(old working, stays) { admits(working, stays) }
  }

  steps = all_steps(remarks, working.size)
  var has_narrowed = false
  loop {
    var is_stuck = true
    for step in steps {
      if step.is_worth_trying(remarks, working) and step.apply(remarks, edit working) {
        is_stuck = false
      }
    }

    if is_stuck { return has_narrowed }
    has_narrowed = true
  }
}

// Whether reasoning from the remarks alone leaves everyone with just their stay in `journey`.
pub fn settles(train: Train, remarks: [Remark], journey: [Stay]) -> Bool {
  claim every stays: List<Stay> {
    if result and train.is_journey(stays) and agree(remarks, stays) { stays == journey }
  }

  var working = blank_working(train)
  deduce(remarks, edit working)
  if working.size != journey.size { return false }
  for passenger, stay in journey {
    if working[passenger].stay_if_one_choice_each() != stay { return false }
  }

  true
}
