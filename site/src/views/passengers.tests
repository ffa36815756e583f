import test_tabs { css, open_tab }
import ../playing { draw, open_game }
import ../rules/board { Board }
import ../story/crossing { Crossing, Service, Ticket }
import ../story/reader { Reading, readings, tiers_from_the_top }
import ../story/wording

with test_tabs

// The page runs as JavaScript, so this also shows that it invents the puzzles that are pinned.
test "a link's page prints all of its remarks, and each reads as true of its card's passenger" {
  set_time_limit(120s)
  played = Crossing(Ticket { service: Service.all[each(0..4)], number: each(1, 9999) })
  tab = open_game(played, Board(played.train()))
  tab.click("Exact meanings")
  expect tab.texts(css(".passenger strong")) == played.cast.map(character => Text(character.title))
  for passenger in 0..played.cast.size {
    card = ".passenger:nth-of-type({passenger + 1})"
    (quotes, meanings) = (tab.texts(css("{card} .quote")), tab.texts(css("{card} li small")))
    said = played.puzzle.remarks.filter(remark => remark.speaker == passenger)
    expect quotes == said.map(remark => wording.quote(played, remark))
    known = readings(played, played.puzzle.journey, passenger)
    for line, quote in quotes {
      expect known.get(quote) == Reading { meaning: meanings[line], is_true: true }
    }
  }

  // They're only true if the grid is labeled as the reader takes it to be.
  doors = ["1", "2", "3"][..played.train().compartments].map(door => Text(door))
  expect tab.texts(css(".stations li")) == played.stations
  expect tab.texts(css(".sights li")) == played.sights.map(sight => Text(sight.name))
  expect tab.texts(css(".compartment b")) == doors
  expect tab.texts(css(".compartment span")) == doors.flat_map(_ => tiers_from_the_top(played))
}

test "a screen reader hears each remark's tick or cross" {
  tab = open_tab("/")
  draw(tab, "Magician", 1, 1, 3)
  expect [1, 2, 3].map(line => tab.name_of(css(".selected .remark:nth-of-type({line}) .verdict")))
    == ["Fits your bars", "Still open", "Contradicts your bars"]
}
