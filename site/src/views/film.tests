// These use the largest train, since it alone has middle bunks, and its grid isn't square.
import test_tabs { BoundingBox, BrowserTab, css, open_tab }
import ../story/crossing { Crossing, Ticket }
import ../story/reader { Berth }

with test_tabs

fn open_film() -> (BrowserTab, Crossing) {
  tab = open_tab("/?train=grand&no=1")
  tab.set_reduced_motion(true)
  tab.click("Solution")
  tab.click("Show me")
  (tab, Crossing(Ticket { service: :grand, number: 1 }))
}

// The number over the room that a sleeper is drawn in, and how many beds are above theirs.
fn pictured_bunk(tab: BrowserTab, who: Str) -> (Text, Int) {
  label = tab.bounding_box(css(".film .sleeper[data-passenger={who}] text"))
  rooms = tab.bounding_boxes(css(".film .room"))
  room = rooms.find_where(box => box.overlaps(label)) else panic("the {who} isn't in a room")
  beds = tab.bounding_boxes(css(".film .bed")).filter(box => box.x < label.x < box.x + box.width)
  bed = beds.first_where(box => box.overlaps(label)) else panic("the {who} isn't in a bed")
  (tab.texts(css(".film .room"))[room], beds.count(box => box.y < bed.y))
}

test "on every leg, the film has just those who were aboard, each in their own bunk" {
  set_time_limit(120s)
  (tab, played) = open_film()
  for leg, sight in played.sights {
    tab.type("Time", "{leg * 8000 + 6000}")
    var aboard = List<Text>()
    for passenger, character in played.cast {
      berth = Berth(played, played.puzzle.journey[passenger])
      if not berth.sights.has(sight.name) { continue }
      aboard.push(character.title)
      expect pictured_bunk(tab, character.name) == ("{berth.door}", berth.row)
    }

    expect tab.texts(css(".film .sleeper")) == aboard
  }
}

test "each bar of the solution lies over just its own cells" {
  set_time_limit(120s)
  (tab, played) = open_film()
  cells = tab.bounding_boxes(css(".film .cell"))
  for passenger, character in played.cast {
    stay = played.puzzle.journey[passenger]
    berth = Berth(played, stay)
    bar = tab.bounding_box(css(".film .bar[data-passenger={character.name}]"))
    for index, cell in cells {
      is_own = index / 7 == (berth.door - 1) * 3 + berth.row and stay.from <= index % 7 < stay.to
      expect bar.overlaps(cell) == is_own
    }
  }
}
