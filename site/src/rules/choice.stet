// The choices in a passenger's notes, which the player strikes out one by one.
import ./options { Options }
import ./stay { Bunk, Station, Stay, Train }

// What each of the three lists is about, in their order.
pub type Topic = bunk | boarding | leaving

pub type Choice = bunk(Bunk) | boarding(Station) | leaving(Station)

pub fn Choice.topic(self) -> Topic {
  match self {
    :bunk(_) => :bunk
    :boarding(_) => :boarding
    :leaving(_) => :leaving
  }
}

// The three choices that make up a stay, in the order of the lists.
pub fn parts_of(stay: Stay) -> List<Choice> {
  [:bunk(stay.bunk), :boarding(stay.from), :leaving(stay.to)]
}

pub fn Choice.is_among(self, open: Options) -> Bool {
  match self {
    :bunk(bunk) => open.bunks.has(bunk)
    :boarding(station) => open.boardings.has(station)
    :leaving(station) => open.leavings.has(station)
  }
}

// The whole of this list, on this train.
pub fn Topic.choices(self, train: Train) -> List<Choice> {
  open = Options.anywhere_on(train)
  match self {
    :bunk => open.bunks.map(bunk => Choice.bunk(bunk))
    :boarding => open.boardings.map(station => Choice.boarding(station))
    :leaving => open.leavings.map(station => Choice.leaving(station))
  }
}

// The lists that have grown shorter, in their order. A conclusion's words (story/reasons.stet) and
// what a nudge strikes out for them (nudge.stet) have to agree, so both go by this.
pub fn shortened_lists(before: Options, after: Options) -> List<Topic> {
  Topic.all.filter(topic => topic.size_in(after) < topic.size_in(before))
}

fn Topic.size_in(self, open: Options) -> Size {
  match self {
    :bunk => open.bunks.size
    :boarding => open.boardings.size
    :leaving => open.leavings.size
  }
}
