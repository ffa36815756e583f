// A hint's reasoning, and the player's notes, in words.
import ../rules/choice { shortened_lists }
import ../rules/finding { Finding }
import ../rules/options { Options }
import ../rules/stay { Bunk, Station }
import ./crossing { Crossing }
import ./names { listed }

// Says only what this step added to what was known.
pub fn conclusion(crossing: Crossing, finding: Finding) -> Text {
  opening = if finding.needs_free_bunk { "So, given who’s in the way," } else { "So" }
  news = narrowing(crossing, finding.before, finding.after)
  "{opening} {names.person(crossing, finding.step.passenger)} {news}."
}

// Sums up the lists that have strikes, or returns none if there aren't any.
pub fn summary(crossing: Crossing, remaining: Options) -> Text? {
  blank = Options.anywhere_on(crossing.train())
  if remaining == blank { return none }
  if remaining.stays().is_empty() {
    "no stay is left"
  } else {
    narrowing(crossing, blank, remaining)
  }
}

// Says what's left of each list that has grown shorter.
fn narrowing(crossing: Crossing, before: Options, after: Options) -> Text {
  news = shortened_lists(before, after).map(topic => match topic {
    :bunk => which_bunks(crossing, after.bunks)
    :boarding => "boarded {which_stations(crossing, after.boardings)}"
    :leaving => "left {which_stations(crossing, after.leavings)}"
  })

  listed(news, "and")
}

fn which_stations(crossing: Crossing, stations: [Station]) -> Text {
  in_order = stations.sorted()
  (first, last) = (in_order[0], in_order[in_order.size - 1])
  if stations.size > 3 and last - first + 1 == stations.size {
    return "somewhere from {crossing.stations[first]} to {crossing.stations[last]}"
  }

  "at {listed(in_order.map(station => crossing.stations[station]), "or")}"
}

fn which_bunks(crossing: Crossing, bunks: [Bunk]) -> Text {
  kept = crossing.train().bunks().filter(bunk => bunks.has(bunk))
  dropped = crossing.train().bunks().filter(bunk => not bunks.has(bunk))
  if dropped.all(gone => kept.all(bunk => bunk.tier != gone.tier)) {
    "had one of the {any_of(kept.map(bunk => names.tier(crossing, bunk.tier)))} bunks"
  } else if dropped.all(gone => kept.all(bunk => bunk.compartment != gone.compartment)) {
    "was in compartment {any_of(kept.map(bunk => "{bunk.compartment + 1}"))}"
  } else if dropped.size < kept.size {
    "wasn’t in {any_of(dropped.map(bunk => names.bunk(crossing, bunk)))}"
  } else {
    "was in {any_of(kept.map(bunk => names.bunk(crossing, bunk)))}"
  }
}

fn any_of(words: [Text]) -> Text {
  var distinct = List<Text>()
  for word in Set.of(words) { distinct.push(word) }
  listed(distinct, "or")
}
