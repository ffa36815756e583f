// All that the player has written down: bars in ink, guesses in pencil, and notes on each
// passenger.
import ./board { Board }
import ./choice { Choice, parts_of }
import ./gesture { Cell }
import ./options { Options }
import ./stay { Passenger, Stay, Train, clash }

// A mark means "this passenger might have been here". No rule reads it.
pub data Mark { passenger: Passenger, cell: Cell }

// A choice that's struck out in a passenger's notes.
pub data Strike { passenger: Passenger, choice: Choice }

pub data Sheet { board: Board, marks: List<Mark>, strikes: List<Strike> = [] }

pub fn Sheet.new(train: Train) -> Sheet { Sheet { board: Board(train), marks: [] } }

// Whether the only marks that have come or gone are this passenger's, and weren't put away.
spec fn Sheet.keeps_other_marks(self, before: Sheet, passenger: Passenger) -> Bool {
  every mark: Mark {
    @marks.has(mark) == before.marks.has(mark)
      or (mark.passenger == passenger and not before.board.has_bar(passenger))
  }
}

// Rubs out a passenger's bar, or if they have none, their marks and notes.
pub fn Sheet.erase(edit self, passenger: Passenger) {
  claim @keeps_other_marks(old self, passenger)
  claim every strike: Strike {
    is_spared = strike.passenger != passenger or (old @board).has_bar(passenger)
    @strikes.has(strike) == ((old @strikes).has(strike) and is_spared)
  }

  if @board.bars[passenger] is none {
    @marks.retain(mark => mark.passenger != passenger)
    @strikes.retain(strike => strike.passenger != passenger)
  }

  @board.erase(passenger)
}

// Marks every cell in the rectangle between two corners, or unmarks them if `from` was marked.
// Does nothing while the passenger's marks are put away.
pub fn Sheet.pencil(edit self, passenger: Passenger, from: Cell, to: Cell) {
  claim @keeps_other_marks(old self, passenger) and @board == old @board

  if @board.has_bar(passenger) { return }
  cells = rectangle(@board.train, from, to)
  was_marked = @marks.has(Mark { passenger, cell: from })
  @marks.retain(mark => mark.passenger != passenger or not cells.has(mark.cell))
  if not was_marked { @marks.append(cells.map(cell => Mark { passenger, cell })) }
}

fn rectangle(train: Train, a: Cell, b: Cell) -> List<Cell> {
  bunks = train.bunks()
  top = bunks.find_where(bunk => bunk == a.bunk or bunk == b.bunk) else return []
  bottom = bunks.find_last_where(bunk => bunk == a.bunk or bunk == b.bunk) else return []
  var cells = List<Cell>()
  for bunk in bunks[top..bottom + 1] {
    for leg in min(a.leg, b.leg)..=max(a.leg, b.leg) { cells.push(Cell { bunk, leg }) }
  }

  cells
}

// A passenger's marks are put away while they have a bar, and come back if it's erased.
pub fn Sheet.marked_in(self, cell: Cell) -> List<Passenger> {
  @marks
    .filter(mark => mark.cell == cell and @board.bars.get(mark.passenger) is some(none))
    .map(mark => mark.passenger)
    .sorted()
}

// Strikes are put away just as marks are, and then don't count.
pub fn Sheet.is_struck(self, passenger: Passenger, choice: Choice) -> Bool {
  not @board.has_bar(passenger) and @strikes.has(Strike { passenger, choice })
}

// The choices that remain in a passenger's notes.
pub fn Sheet.notes_on(self, passenger: Passenger) -> Options {
  claim every stay: Stay {
    result.allows(stay)
      == (@board.train.fits(stay)
        and every part in parts_of(stay) { not @is_struck(passenger, part) })
  }

  all = Options.anywhere_on(@board.train)
  Options {
    bunks: all.bunks.filter(bunk => not @is_struck(passenger, :bunk(bunk))),
    boardings: all.boardings.filter(station => not @is_struck(passenger, :boarding(station))),
    leavings: all.leavings.filter(station => not @is_struck(passenger, :leaving(station))),
  }
}

// Whether nothing has changed but this passenger's notes, and not those if they were put away.
pub spec fn Sheet.differs_only_in_notes(self, before: Sheet, passenger: Passenger) -> Bool {
  @board == before.board and @marks == before.marks and every strike: Strike {
    @strikes.has(strike) == before.strikes.has(strike)
      or (strike.passenger == passenger and not before.board.has_bar(passenger))
  }
}

pub fn Sheet.strike_out(edit self, passenger: Passenger, choices: [Choice]) {
  claim @differs_only_in_notes(old self, passenger)
  claim @board.has_bar(passenger) or every choice: Choice {
    @is_struck(passenger, choice)
      == ((old self).is_struck(passenger, choice) or choices.has(choice))
  }

  if @board.has_bar(passenger) { return }
  fresh = choices.filter(choice => not @is_struck(passenger, choice))
  @strikes.append(fresh.map(choice => Strike { passenger, choice }))
}

pub fn Sheet.restore(edit self, passenger: Passenger, choices: [Choice]) {
  claim @differs_only_in_notes(old self, passenger)
  claim every choice: Choice {
    @is_struck(passenger, choice)
      == ((old self).is_struck(passenger, choice) and not choices.has(choice))
  }

  if @board.has_bar(passenger) { return }
  @strikes.retain(strike => strike.passenger != passenger or not choices.has(strike.choice))
}

// Leaves this choice alone in its list, even if it was struck out.
pub fn Sheet.keep_only(edit self, passenger: Passenger, kept: Choice) {
  claim @differs_only_in_notes(old self, passenger)
  claim @board.has_bar(passenger) or every choice: Choice {
    is_rival = choice.topic() == kept.topic() and choice.is_among(Options.anywhere_on(@board.train))
    @is_struck(passenger, choice)
      == (choice != kept and (is_rival or (old self).is_struck(passenger, choice)))
  }

  @restore(passenger, [kept])
  @strike_out(passenger, kept.topic().choices(@board.train).filter(choice => choice != kept))
}

// The bar that a passenger's notes call for, if they have none yet and the notes allow just one.
fn Sheet.noted_stay(self, passenger: Passenger) -> Stay? {
  claim every stay: Stay {
    (result == stay) == (not @board.has_bar(passenger) and @allows_only(passenger, stay))
  }

  if @board.has_bar(passenger) { none } else { @notes_on(passenger).stay_if_one_allowed() }
}

// Whether this is the one stay on the train that has no choice struck out in a passenger's notes.
spec fn Sheet.allows_only(self, passenger: Passenger, stay: Stay) -> Bool {
  every other: Stay {
    (other == stay)
      == (@board.train.fits(other)
        and every part in parts_of(other) { not @strikes.has(Strike { passenger, choice: part }) })
  }
}

// Whether a passenger's notes allow just one stay, and someone else's bar is in its way.
pub fn Sheet.is_crowded_out(self, passenger: Passenger) -> Bool {
  @noted_stay(passenger) is some(stay) and not @board.has_room(passenger, stay)
}

// Draws everyone whose notes allow just one stay, if there's room, and returns who they were. A
// sheet doesn't know the hidden journey, so this can give nothing away.
pub fn Sheet.draw_from_notes(edit self) -> List<Passenger> {
  spec before = old self
  claim @marks == before.marks and @strikes == before.strikes
  claim @board.train == before.board.train

  // No bar is moved or erased, and each new one is the one stay that its passenger's notes allow.
  claim every who, bar in @board.bars {
    bar == before.board.bars[who]
      or (not before.board.has_bar(who) and bar is some(stay) and before.allows_only(who, stay))
  }

  // Someone with one stay is left undrawn only for an old bar, or an earlier passenger's new one.
  claim every who, bar in @board.bars {
    every stay: Stay {
      if bar is none and before.allows_only(who, stay) {
        any other, theirs in @board.bars {
          theirs is some(rival)
            and clash(stay, rival)
            and (other < who or before.board.has_bar(other))
        }
      }
    }
  }

  // It names just those whom it drew, in order.
  claim every who: Passenger {
    result.has(who) == (@board.has_bar(who) and not before.board.has_bar(who))
  }

  claim every at in 1..result.size { result[at - 1] < result[at] }

  // A player who has made no mistake is never given a false bar.
  claim every stays: List<Stay> {
    if before.board.leads_to(stays)
        and every who, stay in stays { before.notes_on(who).allows(stay) } {
      @board.leads_to(stays)
    }
  }

  var drawn = List<Passenger>()
  for passenger in 0..@board.bars.size {
    if @noted_stay(passenger) is some(stay) and @board.has_room(passenger, stay) {
      @board.draw(passenger, stay)
      drawn.push(passenger)
    }
  }

  drawn
}
