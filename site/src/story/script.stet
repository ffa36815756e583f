// The solution as a film: where the train and its people are at each moment, and what's said.
import ../rules/puzzle { Puzzle }
import ../rules/remark { Remark }
import ../rules/stay { Stay, Train }
import ./crossing { Crossing }
import ./names

const stop_ms = 3500
const leg_ms = 4500

pub fn length_ms(train: Train) -> Int { train.legs * (stop_ms + leg_ms) + stop_ms }

// `station` is the last one reached. `stop` runs from 0 to 1 while the train stands there, and then
// `run` does while it travels to the next.
pub data Frame { station: Int, stop: F64, run: F64 }

pub fn Frame.at(ms: Int) -> Frame {
  since_arrival = ms % (stop_ms + leg_ms)
  Frame {
    station: ms / (stop_ms + leg_ms),
    stop: F64(min(since_arrival, stop_ms)) / F64(stop_ms),
    run: F64(max(since_arrival - stop_ms, 0)) / F64(leg_ms),
  }
}

pub fn Frame.is_moving(self) -> Bool { @run > 0.0 }

// How many legs the train has come.
pub fn Frame.distance(self) -> F64 { F64(@station) + eased(@run, 0.0, 1.0) }

// This is 0 for someone on a platform, 1 for someone in their bunk, and in between as they climb.
// People get off in the first half of a stop and on in the second, so a bunk is never shared.
pub fn Frame.how_far_aboard(self, stay: Stay) -> F64 {
  if @station == stay.from { return eased(@stop, 0.55, 0.85) }
  if @station == stay.to { return 1.0 - eased(@stop, 0.15, 0.45) }
  if stay.covers(@station) { 1.0 } else { 0.0 }
}

// Rises smoothly from 0 to 1 as the time goes from `start` to `end`.
fn eased(time: F64, start: F64, end: F64) -> F64 {
  share = ((time - start) / (end - start)).clamp(0.0, 1.0)
  share * share * (3.0 - 2.0 * share)
}

pub fn announcement(crossing: Crossing, station: Int) -> Text {
  var leaving = List<Text>(), boarding = List<Text>()
  for passenger, stay in crossing.puzzle.journey {
    if stay.to == station { leaving.push(names.person(crossing, passenger)) }
    if stay.from == station { boarding.push(names.person(crossing, passenger)) }
  }

  news = sentence(leaving, "gets off", "get off") + sentence(boarding, "boards", "board")
  "{crossing.stations[station]}!{if news.is_empty() { " Nobody stirs." } else { news }}"
}

fn sentence(people: [Text], singular: Str, plural: Str) -> Text {
  if people.is_empty() { return "" }
  verb = if people.size == 1 { singular } else { plural }
  " {names.capitalized(names.listed(people, "and"))} {verb}."
}

// For each leg, the aptest remark by someone aboard that hasn't been heard yet.
pub fn narration(puzzle: Puzzle) -> List<Remark?> {
  var heard = List<Remark?>()
  for leg in 0..puzzle.train.legs {
    unheard = puzzle.remarks.filter(
      remark => puzzle.journey[remark.speaker].covers(leg) and not heard.has(remark)
    )
    heard.push(unheard.max_by(remark => aptness(remark, puzzle.journey, leg)))
  }

  heard
}

fn aptness(remark: Remark, journey: [Stay], leg: Int) -> Int {
  match remark.memory {
    :own(:saw(seen)) if seen == leg => 4
    :named(:warmed_bunk | :left_as_i_boarded, other) if journey[other].to == leg => 3
    :named(_, other) if journey[other].covers(leg) => 2
    :counted(_, _) => 1
    else => 0
  }
}
