import ../rules/samples { small_puzzle }
import ./crossing { Crossing, Ticket }

pub fn small_crossing() -> Crossing {
  Crossing {
    ticket: Ticket { service: :local, number: 1 },
    puzzle: small_puzzle(),
    cast: [:chef, :judge, :nurse, :violinist],
    stations: ["Arden", "Brume", "Corvo", "Dorn", "Elsk"],
    sights: [:castle, :forest, :volcano, :windmill],
  }
}
