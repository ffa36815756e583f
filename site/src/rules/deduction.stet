// Reasoning that a person could follow. Each step takes one remark, and crosses options out for one
// passenger. It never guesses, so whatever it settles is the only answer.
import ./options { Notes, Options, admit, could_be_true }
import ./remark { Remark }
import ./stay { Passenger, Stay, Train, clash }

pub spec fn never_clash(stays: [Stay]) -> Bool {
  every i, a in stays {
    every j, b in stays { i == j or not clash(a, b) }
  }
}

pub spec fn agree(remarks: [Remark], stays: [Stay]) -> Bool {
  never_clash(stays) and every remark in remarks { remark.is_true_of(stays) }
}

// `remark` is a position in the puzzle's remarks. Without one, the step uses only the rule that a
// bunk holds one person at a time.
pub data Step { passenger: Passenger, remark: Size? }

pub spec fn Step.remark_holds(self, remarks: [Remark], stays: [Stay]) -> Bool {
  if @remark is some(index) and index < remarks.size { remarks[index].is_true_of(stays) }
}

pub fn blank_notes(train: Train) -> Notes {
  claim every stays: List<Stay> {
    if stays.size == train.passengers and every stay in stays { train.fits(stay) } {
      admit(result, stays)
    }
  }

  List.filled(train.passengers, Options.anywhere_on(train))
}

// The passenger's possible stays, without those that someone else is sure to be in the way of.
pub fn free_stays(passenger: Passenger, notes: [Options]) -> List<Stay> {
  require passenger < notes.size
  claim every stays: List<Stay> {
    if never_clash(stays) and admit(notes, stays) { result.has(stays[passenger]) }
  }

  var free = notes[passenger].stays()
  for other, theirs in notes {
    if other != passenger and theirs.bunks.size == 1 {
      free.retain(stay => not theirs.blocks(stay))
    }
  }

  free
}

// Supposes each of these stays for the passenger in turn, and keeps those that the remark allows.
pub fn Step.survivors(self, remarks: [Remark], candidates: [Stay], take notes: Notes) -> Options {
  require @passenger < notes.size
  claim every stays: List<Stay> {
    if @remark_holds(remarks, stays)
        and admit(old notes, stays)
        and candidates.has(stays[@passenger]) {
      result.allows(stays[@passenger])
    }
  }

  var kept = Options { bunks: [], boardings: [], leavings: [] }
  for stay in candidates {
    if kept.allows(stay) { continue }
    notes[@passenger] = Options.only(stay)
    if @remark is some(index) and not could_be_true(remarks[index], notes) { continue }
    kept.add(stay)
  }

  kept
}

// Returns whether anything was crossed out.
pub fn Step.apply(self, remarks: [Remark], edit notes: Notes) -> Bool {
  // A step relies on no remark but its own.
  claim every stays: List<Stay> {
    if @remark_holds(remarks, stays) and never_clash(stays) and admit(old notes, stays) {
      admit(notes, stays)
    }
  }

  kept = @survivors(remarks, free_stays(@passenger, notes), notes)
  has_narrowed = kept.count() < notes[@passenger].count()
  notes[@passenger] = kept
  has_narrowed
}

// Every step that these remarks offer, with those that a person would notice first at the front.
pub fn all_steps(remarks: [Remark], passengers: Size) -> List<Step> {
  var steps = List.filled_by(passengers, passenger => Step { passenger, remark: none })
  for index, remark in remarks {
    for passenger in 0..passengers {
      if remark.mentions(passenger) or remark.memory is :counted(_, _) {
        steps.push(Step { passenger, remark: index })
      }
    }
  }

  steps.sorted_by(step => step.subtlety(remarks))
}

fn Step.subtlety(self, remarks: [Remark]) -> Int {
  remark = remarks[@remark else return 1]
  match remark.memory {
    :own(_) => 0
    :named(_, _) => 2
    :counted(_, _) => if remark.speaker == @passenger { 3 } else { 4 }
  }
}

// A count says something about everyone else too, but that's only fair to ask of a person once the
// speaker's bunk is known.
pub fn Step.is_worth_trying(self, remarks: [Remark], notes: [Options]) -> Bool {
  if notes[@passenger].settled() is not none { return false }
  remark = remarks[@remark else return true]
  remark.mentions(@passenger) or notes[remark.speaker].bunks.size == 1
}

// Takes steps until none of them crosses anything out. Returns whether any did.
pub fn deduce(remarks: [Remark], edit notes: Notes) -> ignorable Bool {
  claim every stays: List<Stay> {
    if agree(remarks, stays) and admit(old notes, stays) { admit(notes, stays) }
  }

  steps = all_steps(remarks, notes.size)
  var has_narrowed = false
  loop {
    var is_stuck = true
    for step in steps {
      if step.is_worth_trying(remarks, notes) and step.apply(remarks, edit notes) {
        is_stuck = false
      }
    }

    if is_stuck { return has_narrowed }
    has_narrowed = true
  }
}

// Whether reasoning from the remarks alone leaves everyone with just their stay in `journey`.
pub fn settles(train: Train, remarks: [Remark], journey: [Stay]) -> Bool {
  claim every stays: List<Stay> {
    if result and train.is_journey(stays) and agree(remarks, stays) { stays == journey }
  }

  var notes = blank_notes(train)
  deduce(remarks, edit notes)
  if notes.size != journey.size { return false }
  for passenger, stay in journey {
    if notes[passenger].settled() != stay { return false }
  }

  true
}
