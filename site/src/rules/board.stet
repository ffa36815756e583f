// What the player has drawn.
import ./options { Working, Options, admits, could_be_true }
import ./puzzle { Puzzle, is_answer }
import ./remark { Remark }
import ./stay { Passenger, Stay, Train, clash }

// A passenger who hasn't been drawn has none for a bar.
pub type Board { pub readonly train: Train, pub readonly bars: List<Stay?> }
  claim @bars.size == @train.passengers
  claim every bar in @bars {
    if bar is some(stay) { @train.fits(stay) }
  }
  // No bunk holds two people at once.
  claim every i, first in @bars {
    every j, second in @bars {
      if i != j and first is some(a) and second is some(b) { not clash(a, b) }
    }
  }

pub fn Board.new(train: Train) -> Board {
  Board { train, bars: List<Stay?>.filled(train.passengers, none) }
}

// A passenger's own bar is never in their way, since the new one replaces it.
pub fn Board.has_room(self, passenger: Passenger, stay: Stay) -> Bool {
  claim result
    == (@train.fits(stay) and every other, bar in @bars {
      if other != passenger and bar is some(theirs) { not clash(stay, theirs) }
    })

  for other, bar in @bars {
    if other != passenger and bar is some(theirs) and clash(stay, theirs) { return false }
  }

  @train.fits(stay)
}

// Does nothing if there's no room.
pub fn Board.draw(edit self, passenger: Passenger, stay: Stay) {
  require passenger < @bars.size
  claim @bars
    == if (old self).has_room(passenger, stay) {
      (old @bars).with_item_at(passenger, some(stay))
    } else {
      old @bars
    }

  if @has_room(passenger, stay) { @bars[passenger] = stay }
}

// Erases any bar that's in the way first.
pub fn Board.draw_over(edit self, passenger: Passenger, stay: Stay) {
  for other in 0..@bars.size {
    if @bars[other] is some(bar) and clash(bar, stay) { @erase(other) }
  }

  @draw(passenger, stay)
}

pub fn Board.erase(edit self, passenger: Passenger) {
  require passenger < @bars.size
  claim @bars == (old @bars).with_item_at(passenger, none)

  @bars[passenger] = none
}

pub fn Board.has_bar(self, passenger: Passenger) -> Bool { @bars.get(passenger) is some(some(_)) }

pub fn Board.drawn_count(self) -> Int { @bars.count(bar => bar is not none) }

// Whether every bar that has been drawn is part of this journey.
pub spec fn Board.leads_to(self, stays: [Stay]) -> Bool {
  @bars.size == stays.size and every i, bar in @bars { bar is none or bar == stays[i] }
}

pub fn Board.shows(self, stays: [Stay]) -> Bool {
  @bars.size == stays.size and every i in 0..stays.size { @bars[i] == stays[i] }
}

pub fn Board.solves(self, puzzle: Puzzle) -> Bool {
  // Nobody is turned away with a drawing that fits all the remarks, or wins with one that doesn't.
  claim every stays: List<Stay> {
    if @shows(stays) { result == is_answer(puzzle.train, puzzle.remarks, stays) }
  }

  claim if result {
    every bar in @bars { bar is not none }
  }

  @shows(puzzle.journey)
}

// What the bars alone say about everyone.
pub fn Board.working(self) -> Working {
  claim every stays: List<Stay> {
    if @leads_to(stays) and every stay in stays { @train.fits(stay) } { admits(result, stays) }
  }

  @bars.map(bar => if bar is some(stay) { Options.only(stay) } else { Options.anywhere_on(@train) })
}

pub type Verdict = open | kept | broken

// A count stays open until everyone is drawn, since anyone could still add to it.
pub fn Board.verdict(self, remark: Remark) -> Verdict {
  // A tick or a cross is right however the other bars are drawn.
  claim every stays: List<Stay> {
    if @train.is_journey(stays) and @leads_to(stays) and result != :open {
      remark.is_true_of(stays) == (result == :kept)
    }
  }

  // Any remark but a count gets one or the other once those whom it mentions are drawn.
  claim if @has_bar(remark.speaker) {
    match remark.memory {
      :own(_) => result != :open
      :named(_, other) => result != :open or not @has_bar(other)
      :counted(_, _) => true
    }
  }

  if not could_be_true(remark, @working()) { return :broken }
  if @confirms(remark) { :kept } else { :open }
}

fn Board.confirms(self, remark: Remark) -> Bool {
  claim every stays: List<Stay> {
    if result and @leads_to(stays) { remark.is_true_of(stays) }
  }

  some(some(mine)) = @bars.get(remark.speaker) else return false
  match remark.memory {
    :own(detail) => detail.holds(mine)
    :named(link, other) => @bars.get(other) is some(some(theirs)) and link.holds(mine, theirs)
    :counted(_, _) => @journey() is some(stays) and remark.is_true_of(stays)
  }
}

// The bars, once all of them have been drawn.
fn Board.journey(self) -> List<Stay>? {
  claim if result is some(stays) { @shows(stays) }

  var stays = List<Stay>()
  for bar in @bars { stays.push(try bar) }
  stays
}
