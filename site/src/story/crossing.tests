import codec
import sha256
import ../rules/remark { Memory }

test "a crossing has a name for everything in its puzzle" {
  service = Service.all[each(0..4)]
  crossing = Crossing(Ticket { service, number: each(1, 2, 9999) })
  expect crossing.train() == service.train
  expect Set.of(crossing.cast.map(character => Text(character.initial()))).size
    == service.train.passengers
  expect Set.of(crossing.sights).size == service.train.legs
  expect crossing.stations.size == service.train.legs + 1
  expect crossing.stations == crossing.stations.sorted()
}

// All that a ticket decides: the route, and then each passenger's compartment, tier, stations and
// memories. It has none of the remarks' English, so that they can be reworded.
fn outline(ticket: Ticket) -> List<Text> {
  crossing = Crossing(ticket)
  var lines = List<Text>()
  lines.push(crossing.stations.join(" "))
  lines.push(crossing.sights.map(sight => sight.name).join(" "))
  for passenger, stay in crossing.puzzle.journey {
    place = "{stay.bunk.compartment}/{stay.bunk.tier} {stay.from}-{stay.to}"
    said = crossing.puzzle.remarks.filter(remark => remark.speaker == passenger)
    memories = said.map(remark => shorthand(remark.memory)).join(" ")
    lines.push("{crossing.cast[passenger].name} {place} {memories}")
  }

  lines
}

fn shorthand(memory: Memory) -> Text {
  match memory {
    :own(detail) => "{detail}"
    :named(link, other) => "{link.name}({other})"
    :counted(link, people) => "{link.name}={people}"
  }
}

// Links and saved grids name a crossing only by its ticket. If this test or the next fails, then a
// change has given them different puzzles. Don't just paste in the new answers.
test "a ticket still means the same puzzle" {
  expect outline(Ticket { service: :local, number: 1 }) == [
    "Ansk Brume Cray Dunlo Ember",
    "funfair aqueduct forest volcano",
    "detective 1/1 2-4 left_as_i_boarded(3) rode(2)",
    "magician 1/0 1-4 boarded_at(1) overhead=2 in_compartment(1) rode(3)",
    "nurse 1/1 0-2 boarded_with(3)",
    "violinist 0/0 0-2 rode(2) neighbor(1)",
  ]
  expect outline(Ticket { service: :mail, number: 1 }) == [
    "Ansk Belva Cray Dorn Esker Frey",
    "castle lighthouse windmill aqueduct funfair",
    "astronomer 1/1 2-3 boarded_with(3) boarded_with(2)",
    "detective 0/1 3-4 underneath(3) outlasted(2)",
    "judge 1/0 2-5 left_with(5)",
    "nurse 0/0 2-4 rode(2) in_compartment(0)",
    "pilot 0/1 0-3 left_at(3) underneath(3) boarded_at(0)",
    "violinist 1/1 3-5 neighbor(1)",
  ]
  expect outline(Ticket { service: :express, number: 1 }) == [
    "Arden Belva Cray Dunlo Ember Falk Gorse",
    "forest funfair windmill castle aqueduct lighthouse",
    "astronomer 1/0 1-3 left_at(3) boarded_with(7) left_with(2)",
    "beekeeper 1/0 3-6 warmed_bunk(0) left_with(3)",
    "florist 0/0 0-3 boarded_at(0) overhead(7) in_compartment(0)",
    "librarian 0/1 5-6 left_as_i_boarded(5)",
    "nurse 2/1 0-2 left_at(2) boarded_with(2) roommate=0 on_tier(1)",
    "pilot 1/1 4-5 underneath(1) neighbor(7) rode(1)",
    "sailor 0/0 3-6 left_as_i_boarded(0) overhead=2",
    "violinist 0/1 1-5 boarded_at(1) rode(4)",
  ]
  expect outline(Ticket { service: :grand, number: 1 }) == [
    "Ansk Belva Corvo Dunlo Ember Falk Galt Holt",
    "aqueduct lighthouse volcano windmill forest funfair castle",
    "astronomer 0/1 5-7 boarded_with(5) left_with(4)",
    "beekeeper 1/1 3-7 neighbor(0) neighbor(7) never_met(2) left_with(4)",
    "chef 2/2 0-3 left_with(3) left_at(3)",
    "detective 2/0 1-3 warmed_bunk(8) overhead=1",
    "florist 2/0 5-7 left_as_i_boarded(9) left_at(7) boarded_with(0)",
    "judge 2/1 5-7 underneath(4) rode(2) left_with(4)",
    "magician 2/2 3-6 underneath=2 underneath(5) in_compartment(2) rode(3)",
    "nurse 2/1 2-4 overhead(2) rode(2) boarded_with(9)",
    "pilot 2/0 0-1 boarded_at(0) rode(1) boarded_with(2)",
    "violinist 1/0 2-5 overhead(1)",
  ]
}

// Covers the first 40 crossings, and ten more from there to the last.
fn fingerprint(service: Service) -> Text {
  var lines = List<Text>()
  for number in 1..=40 { lines.append(outline(Ticket { service, number })) }
  for number in 999..=9999 by 1000 { lines.append(outline(Ticket { service, number })) }
  codec.hex(sha256.sha256(lines.join("\n"))[..8])
}

test "later tickets still mean the same puzzles too" {
  set_time_limit(180s)
  expect fingerprint(:local) == "5dd61570c8aed6d6"
  expect fingerprint(:mail) == "072f37d09393d43e"
  expect fingerprint(:express) == "59ef9b11c7e41f04"
  expect fingerprint(:grand) == "7b2bddd94c9e8a27"
}
