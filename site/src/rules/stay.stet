// Bunks, stays and whole journeys. Everything here is counted from zero.

pub const max_legs = 7

pub type Compartment = Int where 0 <= it < 3

// Tier 0 is the bunk nearest the floor.
pub type Tier = Int where 0 <= it < 3

pub type Station = Int where 0 <= it <= max_legs

// Leg n runs from station n to station n + 1.
pub type Leg = Int where 0 <= it < max_legs

// A passenger is a position in a journey's list of stays.
pub type Passenger = Size

pub data Bunk { compartment: Compartment, tier: Tier }

// A stay is one bunk for one unbroken run of legs. There is no way to write any other kind.
pub data Stay { bunk: Bunk, from: Station, to: Station } where from < to

pub fn Stay.length(self) -> Int { @to - @from }

pub fn Stay.covers(self, leg: Int) -> Bool { @from <= leg < @to }

// One passenger may take a bunk at the very station where another gives it up.
pub fn clash(a: Stay, b: Stay) -> Bool {
  claim result == (a.bunk == b.bunk and any leg in 0..max_legs { a.covers(leg) and b.covers(leg) })

  a.bunk == b.bunk and a.from < b.to and b.from < a.to
}

// The size of a puzzle.
pub data Train { compartments: Int, tiers: Int, legs: Int, passengers: Size }
  where 1 <= compartments <= 3 and 2 <= tiers <= 3 and 1 <= legs <= max_legs

pub fn Train.has_bunk(self, bunk: Bunk) -> Bool {
  bunk.compartment < @compartments and bunk.tier < @tiers
}

pub fn Train.fits(self, stay: Stay) -> Bool { @has_bunk(stay.bunk) and stay.to <= @legs }

const every_bunk = [
  Bunk { compartment: 0, tier: 2 },
  Bunk { compartment: 0, tier: 1 },
  Bunk { compartment: 0, tier: 0 },
  Bunk { compartment: 1, tier: 2 },
  Bunk { compartment: 1, tier: 1 },
  Bunk { compartment: 1, tier: 0 },
  Bunk { compartment: 2, tier: 2 },
  Bunk { compartment: 2, tier: 1 },
  Bunk { compartment: 2, tier: 0 },
]

// The bunks in the order of the grid's rows, where each compartment is listed from the top down.
pub fn Train.bunks(self) -> List<Bunk> {
  claim every bunk: Bunk { result.has(bunk) == @has_bunk(bunk) }

  every_bunk.filter(bunk => @has_bunk(bunk))
}

// Whether each passenger has one stay on this train, and no bunk holds two people at once.
pub fn Train.is_journey(self, stays: [Stay]) -> Bool {
  claim result
    == (stays.size == @passengers and every stay in stays { @fits(stay) } and every i, a in stays {
      every j, b in stays { i == j or not clash(a, b) }
    })

  if stays.size != @passengers or not stays.all(stay => @fits(stay)) { return false }
  for i, a in stays {
    for j, b in stays {
      if i != j and clash(a, b) { return false }
    }
  }

  true
}
