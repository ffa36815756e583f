// A crossing is a puzzle with names for its people and places. Its ticket decides all of it, so a
// link gives a friend the very same puzzle.
import json { Json }
import random { Rng }
import ../rules/generator
import ../rules/grading
import ../rules/puzzle { Puzzle }
import ../rules/stay { Train }
import ./cast { Character, Sight }

// `patience` is the most steps of reasoning that the next bar may take.
pub table Service | title: Str          | grade: Str  | patience: Int | train: Train {
  local           | "Milk Train"        | "Gentle"    | 4             | Train { compartments: 2, tiers: 2, legs: 4, passengers: 4 }
  mail            | "Night Mail"        | "Steady"    | 6             | Train { compartments: 2, tiers: 2, legs: 5, passengers: 6 }
  express         | "Moonlight Express" | "Tricky"    | 8             | Train { compartments: 3, tiers: 2, legs: 6, passengers: 8 }
  grand           | "Grand Continental" | "Sleepless" | 16            | Train { compartments: 3, tiers: 3, legs: 7, passengers: 10 }
}

pub type Number = Int where 1 <= it <= 9999

pub data Ticket is Json { service: Service, number: Number }

pub fn Ticket.title(self) -> Text { "{@service.title} No. {@number}" }

// `cast` is by passenger, and `sights` is by leg.
pub data Crossing {
  ticket: Ticket,
  puzzle: Puzzle,
  cast: List<Character>,
  stations: List<Text>,
  sights: List<Sight>,
}

// Stations come in alphabetical order, so that a name says where on the line it is.
const station_names = [
  ["Arden", "Alba", "Ansk"],
  ["Brume", "Belva", "Borsk"],
  ["Corvo", "Calix", "Cray"],
  ["Dorn", "Dovra", "Dunlo"],
  ["Elsk", "Ember", "Esker"],
  ["Falk", "Ferro", "Frey"],
  ["Grava", "Gorse", "Galt"],
  ["Halm", "Haven", "Holt"],
]

// This was picked so that the very first crossing makes a good introduction.
const seed_offset = 11

pub fn Crossing.new(ticket: Ticket) -> Crossing {
  train = ticket.service.train
  var rng = random.stream(ticket.number + seed_offset, Int(ticket.service))
  puzzle = fair_puzzle(ticket.service, edit rng)
  cast = rng.sample(Character.all, train.passengers).sorted_by(character => Int(character))
  sights = rng.sample(Sight.all, train.legs)
  var stations = List<Text>()
  for names in station_names[..train.legs + 1] { stations.push(names[rng.below(names.size)]) }
  Crossing { ticket, puzzle, cast, stations, sights }
}

fn fair_puzzle(service: Service, edit rng: Rng) -> Puzzle {
  loop {
    puzzle = generator.invent(service.train, edit rng)
    if grading.yields_within(puzzle, service.patience) { return puzzle }
  }
}

pub fn Crossing.train(self) -> Train { @puzzle.train }
