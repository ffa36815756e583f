// The choices in a passenger's notes, which the player strikes out one by one.
import ./options { Options }
import ./stay { Bunk, Station, Stay, Train }

// What each of the three lists is about, in their order.
pub type Topic = bunk | boarding | leaving

pub type Choice = bunk(Bunk) | boarding(Station) | leaving(Station)

pub fn Choice.topic(self) -> Topic {
  match self {
    :bunk(_) => :bunk
    :boarding(_) => :boarding
    :leaving(_) => :leaving
  }
}

// The three choices that make up a stay, in the order of the lists.
pub fn parts_of(stay: Stay) -> List<Choice> {
  [:bunk(stay.bunk), :boarding(stay.from), :leaving(stay.to)]
}

pub fn Choice.is_among(self, open: Options) -> Bool {
  match self {
    :bunk(bunk) => open.bunks.has(bunk)
    :boarding(station) => open.boardings.has(station)
    :leaving(station) => open.leavings.has(station)
  }
}

// The whole of this list, on this train.
pub fn Topic.choices(self, train: Train) -> List<Choice> {
  open = Options.anywhere_on(train)
  match self {
    :bunk => open.bunks.map(bunk => Choice.bunk(bunk))
    :boarding => open.boardings.map(station => Choice.boarding(station))
    :leaving => open.leavings.map(station => Choice.leaving(station))
  }
}
