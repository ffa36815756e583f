// What a passenger can remember, and what makes each memory true.
import ./stay { Bunk, Compartment, Leg, Passenger, Station, Stay, Tier }

// Something about the speaker's own stay.
pub type Detail =
  | boarded_at(Station)
  | left_at(Station)
  | rode(legs: Int)
  | on_tier(Tier)
  | in_compartment(Compartment)
  | saw(Leg)
  | missed(Leg)

pub fn Detail.holds(self, stay: Stay) -> Bool {
  match self {
    :boarded_at(station) => stay.from == station
    :left_at(station) => stay.to == station
    :rode(legs) => stay.length() == legs
    :on_tier(tier) => stay.bunk.tier == tier
    :in_compartment(compartment) => stay.bunk.compartment == compartment
    :saw(leg) => stay.covers(leg)
    :missed(leg) => not stay.covers(leg)
  }
}

// Where someone else's bunk was, seen from the speaker's.
pub type Place = anywhere | same_bunk | above | below | same_compartment | through_wall

pub fn Place.holds(self, mine: Bunk, theirs: Bunk) -> Bool {
  along = theirs.compartment - mine.compartment
  up = theirs.tier - mine.tier
  match self {
    :anywhere => true
    :same_bunk => along == 0 and up == 0
    :above => along == 0 and up == 1
    :below => along == 0 and up == -1
    :same_compartment => along == 0
    :through_wall => (along == 1 or along == -1) and up == 0
  }
}

// When someone else was aboard, compared with the speaker.
pub type Timing = together | apart | just_before | earlier | same_start | same_end | throughout

pub fn Timing.holds(self, my_from: Int, my_to: Int, their_from: Int, their_to: Int) -> Bool {
  match self {
    :together => my_from < their_to and their_from < my_to
    :apart => their_to <= my_from or my_to <= their_from
    :just_before => their_to == my_from
    :earlier => their_to <= my_from
    :same_start => their_from == my_from
    :same_end => their_to == my_to
    :throughout => their_from < my_from and my_to < their_to
  }
}

// What someone else can have been to the speaker.
pub table Link      | place: Place      | timing: Timing {
  overhead          | :above            | :together
  underneath        | :below            | :together
  roommate          | :same_compartment | :together
  neighbor          | :through_wall     | :together
  warmed_bunk       | :same_bunk        | :just_before
  had_bunk_earlier  | :same_bunk        | :earlier
  left_as_i_boarded | :anywhere         | :just_before
  boarded_with      | :anywhere         | :same_start
  left_with         | :anywhere         | :same_end
  never_met         | :anywhere         | :apart
  outlasted         | :anywhere         | :throughout
}

pub fn Link.holds(self, mine: Stay, theirs: Stay) -> Bool {
  @place.holds(mine.bunk, theirs.bunk) and @timing.holds(mine.from, mine.to, theirs.from, theirs.to)
}

pub type Memory =
  | own(Detail)
  | named(link: Link, other: Passenger)
  | counted(link: Link, people: Size)

pub data Remark { speaker: Passenger, memory: Memory }

// How many people have this link to the one whose stay is `mine`, which is among `stays`. Nobody
// counts as their own roommate.
pub fn Link.count(self, mine: Stay, stays: [Stay]) -> Int {
  stays.count(theirs => @holds(mine, theirs)) - Int(@holds(mine, mine))
}

// A remark by or about someone who isn't on the journey is false.
pub fn Remark.is_true_of(self, stays: [Stay]) -> Bool {
  mine = stays.get(@speaker) else return false
  match @memory {
    :own(detail) => detail.holds(mine)
    :named(link, other) => other < stays.size and link.holds(mine, stays[other])
    :counted(link, people) => link.count(mine, stays) == people
  }
}

// Whether the remark is by this passenger, or names them.
pub fn Remark.mentions(self, passenger: Passenger) -> Bool {
  @speaker == passenger or (@memory is :named(_, other) and other == passenger)
}
