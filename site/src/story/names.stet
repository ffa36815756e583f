// What a crossing's people, bunks and stays are called.
import ../rules/stay { Bunk, Passenger, Stay, Tier }
import ./crossing { Crossing }

pub fn person(crossing: Crossing, passenger: Passenger) -> Text {
  "the {crossing.cast[passenger].name}"
}

pub fn tier(crossing: Crossing, height: Tier) -> Text {
  if height == 0 {
    "lower"
  } else if height == crossing.train().tiers - 1 {
    "upper"
  } else {
    "middle"
  }
}

// A bunk is named by its tier and its compartment, as in "upper 2".
pub fn bunk(crossing: Crossing, place: Bunk) -> Text {
  "{tier(crossing, place.tier)} {place.compartment + 1}"
}

pub fn stay(crossing: Crossing, bar: Stay) -> Text {
  "{bunk(crossing, bar.bunk)}, {crossing.stations[bar.from]} to {crossing.stations[bar.to]}"
}

const small_numbers = ["no", "one", "two", "three", "four", "five", "six", "seven", "eight", "nine"]

pub fn amount(count: Int, singular: Str, plural: Str) -> Text {
  noun = if count == 1 { singular } else { plural }
  if small_numbers.get(count) is some(word) { "{word} {noun}" } else { "{count} {noun}" }
}

// Gives "a", "a or b" or "a, b or c".
pub fn listed(items: [Text], conjunction: Str) -> Text {
  if items.size < 2 { return items.join("") }
  "{items[..items.size - 1].join(", ")} {conjunction} {items[items.size - 1]}"
}

pub fn capitalized(words: Str) -> Text {
  first = words.first_bytes(1)
  first.upper_ascii() + words[first.size..]
}
