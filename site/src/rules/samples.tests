// Values that the tests of several modules share.
import ./stay { Bunk, Stay, Train }

pub const small_train = Train { compartments: 2, tiers: 2, legs: 4, passengers: 4 }

pub fn lower(compartment: Int, from: Int, to: Int) -> Stay {
  Stay { bunk: Bunk { compartment, tier: 0 }, from, to }
}

pub fn upper(compartment: Int, from: Int, to: Int) -> Stay {
  Stay { bunk: Bunk { compartment, tier: 1 }, from, to }
}

//   leg        0 1 2 3
//   0 upper    1 1 2 2
//   0 lower    . 0 0 .
//   1 upper    . . . .
//   1 lower    3 3 3 3
pub fn small_journey() -> List<Stay> {
  [lower(0, 1, 3), upper(0, 0, 2), upper(0, 2, 4), lower(1, 0, 4)]
}
