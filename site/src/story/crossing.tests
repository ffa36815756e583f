test "a crossing has a name for everything in its puzzle" {
  service = Service.all[each(0..4)]
  crossing = Crossing(Ticket { service, number: each(1, 2, 9999) })
  expect crossing.train() == service.train
  expect Set.of(crossing.cast.map(character => Text(character.initial()))).size
    == service.train.passengers
  expect Set.of(crossing.sights).size == service.train.legs
  expect crossing.stations.size == service.train.legs + 1
  expect crossing.stations == crossing.stations.sorted()
}

fn outline(ticket: Ticket) -> Text {
  puzzle = Crossing(ticket).puzzle
  runs = puzzle.journey.map(stay => "{stay.from}-{stay.to}")
  "{puzzle.remarks.size}: {runs.join(" ")}"
}

// Links and saved grids name a crossing only by its ticket. If this fails, then a change to the
// generator has given them all different puzzles.
test "a ticket still means the same puzzle" {
  expect Service.all.map(service => outline(Ticket { service, number: 1 })) == [
    "9: 2-4 1-4 0-2 0-2",
    "11: 2-3 3-4 2-5 2-4 0-3 3-5",
    "20: 1-3 3-6 0-3 5-6 0-2 4-5 3-6 1-5",
    "27: 5-7 3-7 0-3 1-3 5-7 5-7 3-6 2-4 0-1 2-5",
  ]
}
