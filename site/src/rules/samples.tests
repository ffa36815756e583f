// Values that the tests of several modules share.
import random { Rng }
import ./board { Board }
import ./choice { Topic, parts_of }
import ./puzzle { Puzzle }
import ./remark { Remark }
import ./sheet { Sheet }
import ./stay { Bunk, Stay, Train }

pub const small_train = Train { compartments: 2, tiers: 2, legs: 4, passengers: 4 }

pub fn lower(compartment: Int, from: Int, to: Int) -> Stay {
  Stay { bunk: Bunk { compartment, tier: 0 }, from, to }
}

pub fn upper(compartment: Int, from: Int, to: Int) -> Stay {
  Stay { bunk: Bunk { compartment, tier: 1 }, from, to }
}

//   leg        0 1 2 3
//   0 upper    1 1 2 2
//   0 lower    . 0 0 .
//   1 upper    . . . .
//   1 lower    3 3 3 3
pub fn small_journey() -> List<Stay> {
  [lower(0, 1, 3), upper(0, 0, 2), upper(0, 2, 4), lower(1, 0, 4)]
}

// These settle the small journey.
pub fn small_remarks() -> List<Remark> {
  [
    Remark { speaker: 0, memory: :counted(:overhead, 2) },
    Remark { speaker: 0, memory: :named(:outlasted, 3) },
    Remark { speaker: 1, memory: :named(:boarded_with, 3) },
    Remark { speaker: 1, memory: :own(:rode(2)) },
    Remark { speaker: 2, memory: :named(:warmed_bunk, 1) },
    Remark { speaker: 2, memory: :own(:left_at(4)) },
    Remark { speaker: 3, memory: :own(:rode(4)) },
    Remark { speaker: 3, memory: :own(:in_compartment(1)) },
    Remark { speaker: 3, memory: :named(:neighbor, 0) },
  ]
}

pub fn small_puzzle() -> Puzzle {
  Puzzle.checked(small_train, small_remarks(), small_journey()) else panic("it isn't a puzzle")
}

// A board on the small train, with these stays drawn for its first passengers.
pub fn board_with(stays: [Stay]) -> Board {
  var board = Board(small_train)
  for passenger, stay in stays { board.draw(passenger, stay) }
  board
}

// Every bar that could be drawn on this train.
pub fn all_stays(train: Train) -> List<Stay> {
  var stays = List<Stay>()
  for bunk in train.bunks() {
    for to in 1..=train.legs {
      for from in 0..to { stays.push(Stay { bunk, from, to }) }
    }
  }

  stays
}

pub fn random_journey(train: Train, edit rng: Rng) -> List<Stay> {
  choices = all_stays(train)
  var board = Board(train)
  while board.drawn_count() < train.passengers {
    board.draw(rng.below(train.passengers), choices[rng.below(choices.size)])
  }

  board.bars.filter_map(bar => bar)
}

// A game in progress, with some bars right, some in the wrong bunk, some anywhere and some missing.
pub fn scribbled_board(puzzle: Puzzle, edit rng: Rng) -> Board {
  var board = Board(puzzle.train)
  for passenger, guess in random_journey(puzzle.train, edit rng) {
    truth = puzzle.journey[passenger]
    bars = [truth, Stay { ..truth, bunk: guess.bunk }, guess]
    if bars.get(rng.below(5)) is some(bar) { board.draw(passenger, bar) }
  }

  board
}

// Notes that are anything from blank to nearly full, with a few true choices struck out.
pub fn scribbled_notes(puzzle: Puzzle, edit rng: Rng) -> Sheet {
  var paper = Sheet(puzzle.train)
  for passenger, truth in puzzle.journey {
    for topic in Topic.all {
      zeal = rng.below(10)
      for choice in topic.choices(puzzle.train) {
        odds = if parts_of(truth).has(choice) { 50 } else { 10 }
        if rng.below(odds) < zeal { paper.strike_out(passenger, [choice]) }
      }
    }
  }

  paper
}
