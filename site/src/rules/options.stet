// What is still possible for a passenger, as three lists: bunks, stations to board at and stations
// to leave at. The solver keeps them for everyone, and the player's own lists take the same form.
import ./remark { Link, Remark }
import ./stay { Bunk, Passenger, Station, Stay, Train, clash }

pub data Options { bunks: List<Bunk>, boardings: List<Station>, leavings: List<Station> }

// The solver's working is everyone's options, by passenger. It's never what the player has written.
pub type Working = List<Options>

const every_station: List<Station> = [0, 1, 2, 3, 4, 5, 6, 7]

pub fn Options.allows(self, stay: Stay) -> Bool {
  @bunks.has(stay.bunk) and @boardings.has(stay.from) and @leavings.has(stay.to)
}

pub fn Options.count(self) -> Int { @bunks.size + @boardings.size + @leavings.size }

pub fn Options.includes(self, other: Options) -> Bool {
  claim every stay: Stay {
    if result and other.allows(stay) { @allows(stay) }
  }

  other.bunks.all(bunk => @bunks.has(bunk))
    and other.boardings.all(station => @boardings.has(station))
    and other.leavings.all(station => @leavings.has(station))
}

// Whether the working leaves this whole journey possible.
pub spec fn admits(working: [Options], stays: [Stay]) -> Bool {
  working.size == stays.size and every i, stay in stays { working[i].allows(stay) }
}

pub fn Options.anywhere_on(train: Train) -> Options {
  claim every stay: Stay { result.allows(stay) == train.fits(stay) }

  Options {
    bunks: train.bunks(),
    boardings: every_station.filter(station => station < train.legs),
    leavings: every_station.filter(station => 0 < station <= train.legs),
  }
}

pub fn Options.only(stay: Stay) -> Options {
  claim every other: Stay { result.allows(other) == (other == stay) }

  Options { bunks: [stay.bunk], boardings: [stay.from], leavings: [stay.to] }
}

// The stay that's spelled out, once each of the three lists is down to one choice.
pub fn Options.stay_if_one_choice_each(self) -> Stay? {
  claim if result is some(stay) {
    every other: Stay { @allows(other) == (other == stay) }
  }

  [bunk] = @bunks else return none
  [from] = @boardings else return none
  [to] = @leavings else return none
  if from < to { Stay { bunk, from, to } } else { none }
}

pub fn Options.stays(self) -> List<Stay> {
  claim every stay: Stay { result.has(stay) == @allows(stay) }

  var stays = List<Stay>()
  for bunk in @bunks {
    for from in @boardings {
      for to in @leavings {
        if from < to { stays.push(Stay { bunk, from, to }) }
      }
    }
  }

  stays
}

// The one stay that's allowed, if there's just one. The lists may still have choices that are part
// of no stay, such as leaving before one has boarded.
pub fn Options.stay_if_one_allowed(self) -> Stay? {
  claim every stay: Stay {
    (result == stay) == every other: Stay { @allows(other) == (other == stay) }
  }

  stays = @stays()
  first = try stays.first()
  if stays.all(stay => stay == first) { first } else { none }
}

pub fn Options.add(edit self, stay: Stay) {
  claim @allows(stay)
  claim every other: Stay {
    if (old self).allows(other) { @allows(other) }
  }

  if not @bunks.has(stay.bunk) { @bunks.push(stay.bunk) }
  if not @boardings.has(stay.from) { @boardings.push(stay.from) }
  if not @leavings.has(stay.to) { @leavings.push(stay.to) }
}

// Leaves out each choice that's part of no stay, such as leaving where one has to board.
pub fn Options.usable(self) -> Options {
  claim every stay: Stay { result.allows(stay) == @allows(stay) }
  claim @includes(result)

  stays = @stays()
  Options {
    bunks: @bunks.filter(bunk => stays.any(stay => stay.bunk == bunk)),
    boardings: @boardings.filter(station => stays.any(stay => stay.from == station)),
    leavings: @leavings.filter(station => stays.any(stay => stay.to == station)),
  }
}

// Whether some choice of bunks gives the link's place this answer.
fn place_can_be(answer: Bool, link: Link, mine: Options, theirs: Options) -> Bool {
  mine.bunks.any(my_bunk => theirs.bunks.any(bunk => link.place.holds(my_bunk, bunk) == answer))
}

// Whether some choice of stations gives the link's timing this answer.
fn timing_can_be(answer: Bool, link: Link, mine: Options, theirs: Options) -> Bool {
  mine.has_run((my_from, my_to) => {
    theirs.has_run((from, to) => link.timing.holds(my_from, my_to, from, to) == answer)
  })
}

fn Options.has_run(self, is_wanted: fn(Station, Station) -> Bool) -> Bool {
  @boardings.any(from => @leavings.any(to => from < to and is_wanted(from, to)))
}

fn may_link(link: Link, mine: Options, theirs: Options) -> Bool {
  claim every a: Stay, b: Stay {
    if mine.allows(a) and theirs.allows(b) and link.holds(a, b) { result }
  }

  place_can_be(true, link, mine, theirs) and timing_can_be(true, link, mine, theirs)
}

fn must_link(link: Link, mine: Options, theirs: Options) -> Bool {
  claim every a: Stay, b: Stay {
    if mine.allows(a) and theirs.allows(b) and result { link.holds(a, b) }
  }

  not place_can_be(false, link, mine, theirs) and not timing_can_be(false, link, mine, theirs)
}

// Whether the count lies between the people who must have the link and the people who may.
fn may_count(link: Link, people: Size, speaker: Passenger, working: [Options]) -> Bool {
  require speaker < working.size
  claim every stays: List<Stay> {
    if admits(working, stays) and link.count(stays[speaker], stays) == people { result }
  }

  var fewest = 0, most = 0
  for other, theirs in working {
    // In any journey that the working allows, the true count so far lies between the two bounds.
    invariant every stays: List<Stay> {
      if admits(working, stays) {
        mine = stays[speaker]
        own = Int(speaker < other and link.holds(mine, mine))
        fewest <= stays[..other].count(stay => link.holds(mine, stay)) - own <= most
      }
    }

    if other != speaker and may_link(link, working[speaker], theirs) {
      most += 1
      if must_link(link, working[speaker], theirs) { fewest += 1 }
    }
  }

  fewest <= people <= most
}

// This is false only if the remark is false of every journey that the working leaves possible.
pub fn could_be_true(remark: Remark, working: [Options]) -> Bool {
  claim every stays: List<Stay> {
    if admits(working, stays) and remark.is_true_of(stays) { result }
  }

  mine = working.get(remark.speaker) else return false
  match remark.memory {
    :own(detail) => mine.stays().any(stay => detail.holds(stay))
    :named(link, other) => other < working.size and may_link(link, mine, working[other])
    :counted(link, people) => may_count(link, people, remark.speaker, working)
  }
}

// Whether every one of these options needs the stay's bunk on one of the stay's legs.
pub fn Options.blocks(self, stay: Stay) -> Bool {
  claim every other: Stay {
    if result and @allows(other) { clash(stay, other) }
  }

  @bunks.all(bunk => bunk == stay.bunk)
    and @boardings.all(from => from < stay.to)
    and @leavings.all(to => stay.from < to)
}
