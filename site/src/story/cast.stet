// The people who ride these trains, and the sights that they pass. No two people share an initial,
// since a pencil mark is just that letter.

pub table Character | title: Str   | color: Literal | habit: Str {
  astronomer        | "Astronomer" | "#9fb0f5"      | "counting comets"
  beekeeper         | "Beekeeper"  | "#f2c94c"      | "buzzing faintly"
  chef              | "Chef"       | "#f59a7c"      | "muttering recipes"
  detective         | "Detective"  | "#cbb28c"      | "taking notes"
  florist           | "Florist"    | "#f5a8c8"      | "sneezing"
  judge             | "Judge"      | "#b9bfca"      | "snoring for order"
  librarian         | "Librarian"  | "#b8d276"      | "turning pages"
  magician          | "Magician"   | "#c9a2ee"      | "shushing a rabbit"
  nurse             | "Nurse"      | "#8fdcc0"      | "rolling bandages"
  pilot             | "Pilot"      | "#f5b565"      | "grumbling about our speed"
  sailor            | "Sailor"     | "#7cc8ea"      | "singing shanties"
  violinist         | "Violinist"  | "#ee858f"      | "humming scales"
}

pub fn Character.initial(self) -> Str { @title.first_bytes(1) }

pub type Sight = aqueduct | castle | forest | funfair | lighthouse | volcano | windmill
