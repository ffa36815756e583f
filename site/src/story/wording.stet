// Remarks in words: once as the passenger says them, and once as exactly what they mean.
import ../rules/remark { Detail, Link, Remark }
import ./crossing { Crossing }
import ./names { amount, capitalized }

pub fn quote(crossing: Crossing, remark: Remark) -> Text {
  words = match remark.memory {
    :own(detail) => quote_detail(crossing, detail)
    :named(link, other) =>
      quote_link(link, names.person(crossing, other), crossing.cast[other].habit)
    :counted(link, people) => quote_count(link, people)
  }

  "“{capitalized(words)}”"
}

fn quote_detail(crossing: Crossing, detail: Detail) -> Text {
  match detail {
    :boarded_at(station) => "I only just caught the train at {crossing.stations[station]}."
    :left_at(station) => "I stepped off at {crossing.stations[station]}, still half asleep."
    :rode(legs) => "I rode {amount(legs, "leg", "legs")}, and felt every mile."
    :on_tier(0) => "I had a lower bunk. I don’t trust ladders."
    :on_tier(tier) => "I climbed into one of the {names.tier(crossing, tier)} bunks."
    :in_compartment(compartment) => "there was a brass {compartment + 1} on my door."
    :saw(leg) => "I watched the {crossing.sights[leg].name} go by from my pillow."
    :missed(leg) => "a pity I wasn’t aboard for the {crossing.sights[leg].name}."
  }
}

fn quote_link(link: Link, other: Str, habit: Str) -> Text {
  match link {
    :overhead => "at one point {other} was right above me, {habit}."
    :underneath => "I looked down, and there was {other} just below, {habit}."
    :roommate => "I met {other} in my compartment, {habit}."
    :neighbor => "I could hear {other} through the wall, level with my ear, {habit}."
    :warmed_bunk => "my bunk was still warm from {other}."
    :had_bunk_earlier => "{other} had my bunk at some time before I did."
    :left_as_i_boarded => "I boarded just as {other} left."
    :boarded_with => "{other} and I squeezed aboard together."
    :left_with => "{other} got off with me, and we shared a cab."
    :never_met => "{other}? We were never on the train together."
    :outlasted => "{other} was aboard before my station, and rode on after I left."
  }
}

fn quote_count(link: Link, people: Size) -> Text {
  crowd = amount(people, "person", "different people")
  match (link, people) {
    (:overhead, 0) => "the bunk right above mine was empty for my whole ride."
    (:overhead, 1) => "all told, I had just one person directly overhead."
    (:overhead, _) => "all told, I had {crowd} directly overhead."
    (:underneath, 0) => "the bunk right below mine was empty for my whole ride."
    (:underneath, 1) => "all told, I had just one person directly underneath."
    (:underneath, _) => "all told, I had {crowd} directly underneath."
    (:roommate, 0) => "I had the compartment to myself the whole way."
    (:roommate, _) => "in all, I shared my compartment with {crowd}."
    (:had_bunk_earlier, 0) => "crisp sheets! Nobody had used my bunk before me."
    (:had_bunk_earlier, _) => "{crowd} had used my bunk before me. I could tell."
    else => "{crowd} {link_meaning(link)}."
  }
}

pub fn meaning(crossing: Crossing, remark: Remark) -> Text {
  words = match remark.memory {
    :own(detail) => detail_meaning(crossing, detail)
    :named(link, other) => "{names.person(crossing, other)} {link_meaning(link)}"
    :counted(link, 0) => "nobody {link_meaning(link)}"
    :counted(link, people) => "exactly {amount(people, "person", "people")} {link_meaning(link)}"
  }

  "{capitalized(words)}."
}

fn detail_meaning(crossing: Crossing, detail: Detail) -> Text {
  stations = crossing.stations
  match detail {
    :boarded_at(station) => "my bar starts at {stations[station]}"
    :left_at(station) => "my bar ends at {stations[station]}"
    :rode(legs) => "my bar is exactly {amount(legs, "leg", "legs")} long"
    :on_tier(tier) => "my bar is in a row marked {names.tier(crossing, tier)}"
    :in_compartment(compartment) => "my bar is in compartment {compartment + 1}"
    :saw(leg) => "my bar includes the leg from {stations[leg]} to {stations[leg + 1]}"
    :missed(leg) => "my bar leaves out the leg from {stations[leg]} to {stations[leg + 1]}"
  }
}

table link_meaning(link: Link) -> Str {
  :overhead          => "had the bunk directly above mine on at least one of my legs"
  :underneath        => "had the bunk directly below mine on at least one of my legs"
  :roommate          => "had another bunk in my compartment on at least one of my legs"
  :neighbor          => "had the bunk at my height, in a compartment next to mine, on at least one of my legs"
  :warmed_bunk       => "had my bunk, and left at the station where I boarded"
  :had_bunk_earlier  => "had my bunk earlier in the crossing"
  :left_as_i_boarded => "left at the station where I boarded, from any bunk"
  :boarded_with      => "boarded at the same station as I did"
  :left_with         => "left at the same station as I did"
  :never_met         => "rode none of the legs that I rode"
  :outlasted         => "boarded at an earlier station than I did, and left at a later one"
}
