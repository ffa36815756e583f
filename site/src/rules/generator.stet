// Invents a journey, and remarks about it. Nothing here needs to be trusted, since Puzzle.checked
// has the last word.
import random { Rng }
import ./deduction
import ./puzzle { Puzzle }
import ./remark { Detail, Link, Memory, Remark }
import ./stay { Passenger, Stay, Train, clash }

pub fn invent(train: Train, edit rng: Rng) -> Puzzle {
  journey = invent_journey(train, edit rng)
  offered = shuffled_by_charm(true_remarks(train, journey), edit rng)
  remarks = without_spares(train, enough_to_settle(train, offered), journey)

  // The offer has everyone's own bunk and stations in it, so it always settles the journey.
  Puzzle.checked(train, remarks.sorted_by(remark => remark.speaker), journey)
    else panic("the invented remarks don't settle their journey")
}

// The most sociable of many journeys gives people the most to remember.
fn invent_journey(train: Train, edit rng: Rng) -> List<Stay> {
  var journeys = List<List<Stay>>()
  while journeys.size < 40 {
    if scatter(train, edit rng) is some(journey) and is_never_empty(train, journey) {
      journeys.push(journey)
    }
  }

  journeys.sorted_by(journey => -encounters(journey))[0]
}

// Returns none if the first passengers leave too little room for the rest.
fn scatter(train: Train, edit rng: Rng) -> List<Stay>? {
  // Long stays fill the bunks, and leave no room for the comings and goings that make a puzzle.
  longest = train.legs / 2 + 1
  bunks = train.bunks()
  var stays = List<Stay>()
  for _ in 0..100 {
    length = rng.between(1, longest)
    from = rng.between(0, train.legs - length)
    stay = Stay { bunk: bunks[rng.below(bunks.size)], from, to: from + length }
    if not stays.any(other => clash(stay, other)) { stays.push(stay) }
    if stays.size == train.passengers { return stays }
  }

  none
}

fn is_never_empty(train: Train, journey: [Stay]) -> Bool {
  every leg in 0..train.legs { journey.any(stay => stay.covers(leg)) }
}

// A change of neighbor overhead is worth the most, since it makes the best remark.
fn encounters(journey: [Stay]) -> Int {
  journey.sum(
    stay => Link.overhead.count(stay, journey).pow(2) + Link.warmed_bunk.count(stay, journey)
  )
}

fn true_remarks(train: Train, journey: [Stay]) -> List<Remark> {
  var remarks = List<Remark>()
  for speaker in 0..journey.size {
    for memory in memories(train, speaker, journey) { remarks.push(Remark { speaker, memory }) }
  }

  remarks
}

fn memories(train: Train, speaker: Passenger, journey: [Stay]) -> List<Memory> {
  mine = journey[speaker]
  var found = details(train, mine).map(detail => Memory.own(detail))
  for link in Link.all {
    for other, theirs in journey {
      if other != speaker and link.holds(mine, theirs) { found.push(:named(link, other)) }
    }
  }

  // It would be a trick for someone in a top bunk to say that nobody was overhead.
  for link in [Link.overhead, :underneath, :roommate, :had_bunk_earlier] {
    if train.bunks().any(bunk => link.place.holds(mine.bunk, bunk)) {
      found.push(:counted(link, link.count(mine, journey)))
    }
  }

  found
}

fn details(train: Train, stay: Stay) -> List<Detail> {
  var found: List<Detail> = [
    :boarded_at(stay.from),
    :left_at(stay.to),
    :rode(stay.length()),
    :on_tier(stay.bunk.tier),
    :in_compartment(stay.bunk.compartment),
  ]
  for leg in 0..train.legs {
    found.push(if stay.covers(leg) { :saw(leg) } else { :missed(leg) })
  }

  found
}

// How readily a memory is offered. Those about other people make the better puzzle.
table charm(memory: Memory) -> Int {
  :counted(:overhead | :underneath, 2..=9)  => 120
  :counted(_, _)                            => 8
  :named(:overhead | :underneath | :warmed_bunk, _) => 30
  :named(:left_as_i_boarded | :neighbor, _) => 16
  :named(:boarded_with | :left_with | :outlasted, _) => 10
  :named(_, _)                              => 3
  :own(:rode(_))                            => 10
  :own(:saw(_) | :missed(_))                => 2
  :own(_)                                   => 7
}

// This uses whole numbers, so that every browser invents the same puzzle from the same seed.
fn shuffled_by_charm(remarks: [Remark], edit rng: Rng) -> List<Remark> {
  var drawn = List<(Int, Remark)>()
  for remark in remarks {
    drawn.push((rng.below(1_000_000) / charm(remark.memory), remark))
  }

  drawn.sorted_by(pair => pair.0).map(pair => pair.1)
}

// Takes each remark that tells the reader something new. Everyone gets a turn to speak before
// anyone speaks again.
fn enough_to_settle(train: Train, offered: [Remark]) -> List<Remark> {
  var chosen = List<Remark>()
  var working = deduction.blank_working(train)
  for turn in 1..=offered.size {
    for remark in offered {
      if chosen.count(other => other.speaker == remark.speaker) >= turn { continue }
      if deduction.deduce([remark], edit working) or turn == 1 {
        chosen.push(remark)
        deduction.deduce(chosen, edit working)
      }
    }

    if working.all(options => options.stay_if_one_choice_each() is not none) { break }
  }

  chosen
}

// Drops the remarks that the rest can do without, dullest first. It always keeps the best one, and
// leaves nobody silent.
fn without_spares(train: Train, remarks: [Remark], journey: [Stay]) -> List<Remark> {
  var kept: List<Remark> = remarks
  by_charm = remarks.sorted_by(remark => charm(remark.memory))
  for spare in by_charm[..by_charm.size - 1] {
    rest = kept.filter(remark => remark != spare)
    still_speaks = rest.any(remark => remark.speaker == spare.speaker)
    if still_speaks and deduction.settles(train, rest, journey) { kept = rest }
  }

  kept
}
