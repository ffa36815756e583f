// The crossing that's open, and what the player has done with it.
import ./rules/stay { Passenger }
import ./story/crossing { Crossing, Ticket }

pub live current = Crossing(Ticket { service: :local, number: 1 })

pub var selected: Passenger = 0

pub fn select(passenger: Passenger) { @selected = passenger }
