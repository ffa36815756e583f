// A reader who knows English, and has only the printed grid to look at. It's a model to check the
// game against, so it mustn't use rules/remark.stet, names.stet or wording.stet.
import ../rules/stay { Stay }
import ./cast { Character }
import ./crossing { Crossing }

// A bar as the grid labels it. `row` counts down from the top of its compartment. Stations are in
// alphabetical order, and each leg is known by its sight.
pub data Berth { door: Int, row: Int, tier: Text, boarded: Text, left: Text, sights: List<Text> }

pub fn tiers_from_the_top(crossing: Crossing) -> List<Text> {
  if crossing.train().tiers == 2 { ["upper", "lower"] } else { ["upper", "middle", "lower"] }
}

pub fn Berth.new(crossing: Crossing, stay: Stay) -> Berth {
  row = crossing.train().tiers - 1 - stay.bunk.tier
  Berth {
    door: stay.bunk.compartment + 1,
    row,
    tier: tiers_from_the_top(crossing)[row],
    boarded: crossing.stations[stay.from],
    left: crossing.stations[stay.to],
    sights: crossing.sights[stay.from..stay.to].map(sight => Text(sight.name)),
  }
}

fn Berth.met(self, other: Berth) -> Bool { @sights.any(sight => other.sights.has(sight)) }

fn Berth.roomed_with(self, other: Berth) -> Bool { @met(other) and @door == other.door }

fn Berth.lay_over(self, other: Berth) -> Bool { @roomed_with(other) and @row + 1 == other.row }

fn Berth.had_bunk_before(self, other: Berth) -> Bool {
  @door == other.door and @row == other.row and @boarded < other.boarded
}

// What a quote says, in the words of "Exact meanings", and whether that's so.
pub data Reading { meaning: Text, is_true: Bool }

type Readings = Map<Text, Reading>

fn learn(edit known: Readings, quote: Str, meaning: Str, is_true: Bool) {
  known["“{quote}”"] = Reading { meaning, is_true }
}

// Every quote that the reader understands, as said by this passenger on this journey.
pub fn readings(crossing: Crossing, stays: [Stay], speaker: Int) -> Map<Text, Reading> {
  me = Berth(crossing, stays[speaker])
  var known = Map<Text, Reading>(), others = List<Berth>()
  for passenger, stay in stays {
    if passenger == speaker { continue }
    others.push(Berth(crossing, stay))
    learn_about(edit known, crossing.cast[passenger], me, Berth(crossing, stay))
  }

  learn_route(edit known, crossing, me)
  learn_bunk(edit known, me)
  learn_counts(edit known, me, others)
  known
}

const numbers = ["zero", "one", "two", "three", "four", "five", "six", "seven", "eight", "nine"]

fn learn_route(edit known: Readings, crossing: Crossing, me: Berth) {
  for at in crossing.stations {
    learn(
      edit known,
      "I only just caught the train at {at}.",
      "My bar starts at {at}.",
      me.boarded == at,
    )
    learn(
      edit known,
      "I stepped off at {at}, still half asleep.",
      "My bar ends at {at}.",
      me.left == at,
    )
  }

  for column, sight in crossing.sights {
    leg = "the leg from {crossing.stations[column]} to {crossing.stations[column + 1]}"
    saw = me.sights.has(sight.name)
    learn(
      edit known,
      "I watched the {sight.name} go by from my pillow.",
      "My bar includes {leg}.",
      saw,
    )
    learn(
      edit known,
      "A pity I wasn’t aboard for the {sight.name}.",
      "My bar leaves out {leg}.",
      not saw,
    )
  }

  for count in 1..=7 {
    legs = if count == 1 { "one leg" } else { "{numbers[count]} legs" }
    learn(
      edit known,
      "I rode {legs}, and felt every mile.",
      "My bar is exactly {legs} long.",
      me.sights.size == count,
    )
  }
}

fn learn_bunk(edit known: Readings, me: Berth) {
  learn(
    edit known,
    "I had a lower bunk. I don’t trust ladders.",
    "My bar is in a row marked lower.",
    me.tier == "lower",
  )
  for tier in ["middle", "upper"] {
    learn(
      edit known,
      "I climbed into one of the {tier} bunks.",
      "My bar is in a row marked {tier}.",
      me.tier == tier,
    )
  }

  for door in 1..=3 {
    learn(
      edit known,
      "There was a brass {door} on my door.",
      "My bar is in compartment {door}.",
      me.door == door,
    )
  }
}

const above = "had the bunk directly above mine on at least one of my legs."
const below = "had the bunk directly below mine on at least one of my legs."
const beside = "had another bunk in my compartment on at least one of my legs."
const earlier = "had my bunk earlier in the crossing."

fn learn_about(edit known: Readings, character: Character, me: Berth, them: Berth) {
  (who, habit) = (character.name, character.habit)
  learn(
    edit known,
    "At one point the {who} was right above me, {habit}.",
    "The {who} {above}",
    them.lay_over(me),
  )
  learn(
    edit known,
    "I looked down, and there was the {who} just below, {habit}.",
    "The {who} {below}",
    me.lay_over(them),
  )
  learn(
    edit known,
    "I met the {who} in my compartment, {habit}.",
    "The {who} {beside}",
    me.roomed_with(them),
  )
  learn(
    edit known,
    "I could hear the {who} through the wall, level with my ear, {habit}.",
    "The {who} had the bunk at my height, in a compartment next to mine, on at least one of my legs.",
    me.met(them) and me.tier == them.tier and (me.door - them.door).abs() == 1,
  )
  learn(
    edit known,
    "My bunk was still warm from the {who}.",
    "The {who} had my bunk, and left at the station where I boarded.",
    them.had_bunk_before(me) and them.left == me.boarded,
  )
  learn(
    edit known,
    "The {who} had my bunk at some time before I did.",
    "The {who} {earlier}",
    them.had_bunk_before(me),
  )
  learn(
    edit known,
    "I boarded just as the {who} left.",
    "The {who} left at the station where I boarded, from any bunk.",
    me.boarded == them.left,
  )
  learn(
    edit known,
    "The {who} and I squeezed aboard together.",
    "The {who} boarded at the same station as I did.",
    me.boarded == them.boarded,
  )
  learn(
    edit known,
    "The {who} got off with me, and we shared a cab.",
    "The {who} left at the same station as I did.",
    me.left == them.left,
  )
  learn(
    edit known,
    "The {who}? We were never on the train together.",
    "The {who} rode none of the legs that I rode.",
    not me.met(them),
  )
  learn(
    edit known,
    "The {who} was aboard before my station, and rode on after I left.",
    "The {who} boarded at an earlier station than I did, and left at a later one.",
    them.boarded < me.boarded and them.left > me.left,
  )
}

fn learn_counts(edit known: Readings, me: Berth, others: [Berth]) {
  over = others.count(them => them.lay_over(me))
  under = others.count(them => me.lay_over(them))
  mates = others.count(them => me.roomed_with(them))
  before = others.count(them => them.had_bunk_before(me))
  learn(
    edit known,
    "The bunk right above mine was empty for my whole ride.",
    "Nobody {above}",
    over == 0,
  )
  learn(
    edit known,
    "The bunk right below mine was empty for my whole ride.",
    "Nobody {below}",
    under == 0,
  )
  learn(edit known, "I had the compartment to myself the whole way.", "Nobody {beside}", mates == 0)
  learn(
    edit known,
    "Crisp sheets! Nobody had used my bunk before me.",
    "Nobody {earlier}",
    before == 0,
  )
  for count in 1..=9 {
    crowd = if count == 1 { "one person" } else { "{numbers[count]} different people" }
    just = if count == 1 { "just one person" } else { crowd }
    opening = crowd[..1].upper_ascii() + crowd[1..]
    exactly = if count == 1 { "Exactly one person" } else { "Exactly {numbers[count]} people" }
    learn(
      edit known,
      "All told, I had {just} directly overhead.",
      "{exactly} {above}",
      over == count,
    )
    learn(
      edit known,
      "All told, I had {just} directly underneath.",
      "{exactly} {below}",
      under == count,
    )
    learn(
      edit known,
      "In all, I shared my compartment with {crowd}.",
      "{exactly} {beside}",
      mates == count,
    )
    learn(
      edit known,
      "{opening} had used my bunk before me. I could tell.",
      "{exactly} {earlier}",
      before == count,
    )
  }
}

// Whether a hint's conclusion about this person leaves them this berth. It panics at any words that
// the reader doesn't know.
pub fn conclusion_allows(sentence: Str, character: Character, berth: Berth) -> Bool {
  plain = sentence.replace("So, given who’s in the way,", "So")
  news = plain.strip_prefix("So the {character.name} ")?.strip_suffix(".")
    else panic("this isn't about the {character.name}: {sentence}")
  clauses = news.replace(", boarded ", " and boarded ").split_text(" and ").list()
  clauses.all(clause => clause_allows(clause, berth))
}

pub fn clause_allows(clause: Str, berth: Berth) -> Bool {
  bunk = "{berth.tier} {berth.door}"
  if clause.strip_prefix("had one of the ")?.strip_suffix(" bunks") is some(tiers) {
    return lists(tiers, berth.tier)
  }

  if clause.strip_prefix("was in compartment ") is some(doors) {
    return lists(doors, "{berth.door}")
  }

  if clause.strip_prefix("was in ") is some(bunks) { return lists(bunks, bunk) }
  if clause.strip_prefix("wasn’t in ") is some(bunks) { return not lists(bunks, bunk) }
  if clause.strip_prefix("boarded ") is some(place) { return takes_in(place, berth.boarded) }
  if clause.strip_prefix("left ") is some(place) { return takes_in(place, berth.left) }
  panic("unknown words: {clause}")
}

fn takes_in(place: Str, station: Str) -> Bool {
  if place.strip_prefix("at ") is some(stations) { return lists(stations, station) }
  ["somewhere", "from", first, "to", last] =
    place.split(' ').list() else panic("unknown words: {place}")
  first <= station <= last
}

fn lists(choices: Str, wanted: Str) -> Bool {
  choices.replace(" or ", ", ").split_text(", ").list().has(wanted)
}
