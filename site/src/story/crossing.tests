test "a crossing has a name for everything in its puzzle" {
  service = Service.all[each(0..4)]
  crossing = Crossing(Ticket { service, number: each(1, 2, 9999) })
  expect crossing.train() == service.train
  expect Set.of(crossing.cast.map(character => Text(character.initial()))).size
    == service.train.passengers
  expect Set.of(crossing.sights).size == service.train.legs
  expect crossing.stations.size == service.train.legs + 1
  expect crossing.stations == crossing.stations.sorted()
}
