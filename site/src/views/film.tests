// Most of these use the largest train, since it alone has middle bunks, and its grid isn't square.
import test_tabs { BrowserTab, css, open_blank_tab, open_tab, wait }
import ../measuring { lies_within, window_box }
import ../playing { draw_stay, settle_everyone, solve }
import ../story/crossing { Crossing, Ticket }
import ../story/reader { Berth }

with test_tabs

fn open_film() -> (BrowserTab, Crossing) {
  tab = open_tab("/?train=grand&no=1")
  tab.set_reduced_motion(true)
  tab.click("Solution")
  tab.click("Show me")
  (tab, Crossing(Ticket { service: :grand, number: 1 }))
}

// The number over the room that a sleeper is drawn in, and how many beds are above theirs.
fn pictured_bunk(tab: BrowserTab, who: Str) -> (Text, Int) {
  label = tab.bounding_box(css(".film .sleeper[data-passenger={who}] text"))
  rooms = tab.bounding_boxes(css(".film .room"))
  room = rooms.find_where(box => box.overlaps(label)) else panic("the {who} isn't in a room")
  beds = tab.bounding_boxes(css(".film .bed")).filter(box => box.x < label.x < box.x + box.width)
  bed = beds.first_where(box => box.overlaps(label)) else panic("the {who} isn't in a bed")
  (tab.texts(css(".film .room"))[room], beds.count(box => box.y < bed.y))
}

test "on every leg, the film has just those who were aboard, each in their own bunk" {
  set_time_limit(120s)
  (tab, played) = open_film()
  for leg, sight in played.sights {
    tab.type("Time", "{leg * 8000 + 6000}")
    var aboard = List<Text>()
    for passenger, character in played.cast {
      berth = Berth(played, played.puzzle.journey[passenger])
      if not berth.sights.has(sight.name) { continue }
      aboard.push(character.title)
      expect pictured_bunk(tab, character.name) == ("{berth.door}", berth.row)
    }

    expect tab.texts(css(".film .sleeper")) == aboard
  }
}

test "each bar of the solution lies over just its own cells" {
  set_time_limit(120s)
  (tab, played) = open_film()
  cells = tab.bounding_boxes(css(".film .cell"))
  for passenger, character in played.cast {
    stay = played.puzzle.journey[passenger]
    berth = Berth(played, stay)
    bar = tab.bounding_box(css(".film .bar[data-passenger={character.name}]"))
    for index, cell in cells {
      is_own = index / 7 == (berth.door - 1) * 3 + berth.row and stay.from <= index % 7 < stay.to
      expect bar.overlaps(cell) == is_own
    }
  }
}

// Those of these parts that the dialog cuts off, or that another of them covers.
fn out_of_view(tab: BrowserTab, parts: [Str], width: Int, height: Int) -> List<Text> {
  frame = tab.bounding_box(css(".cinema"))
  expect lies_within(frame, window_box(width, height))
  boxes = parts.map(part => tab.bounding_box(css(".cinema {part}")))
  var hidden = List<Text>()
  for index, box in boxes {
    if not lies_within(box, frame) or boxes.count(other => other.overlaps(box)) > 1 {
      hidden.push(parts[index])
    }
  }

  hidden
}

const essentials = ["[aria-label='Close']", ".picture", ".caption", ".controls"]

test "on a phone, the film opens with its picture, caption, Pause and Close in view" {
  set_time_limit(180s)
  (width, height, is_solved) =
    each((844, 390, false), (667, 375, false), (360, 640, false), (844, 390, true))
  tab = open_blank_tab()
  tab.add_touch_screen()
  tab.resize(width, height)
  tab.visit(if is_solved { "/" } else { "/?train=grand&no=37" })
  tab.set_frame_rate(5)
  if is_solved {
    solve(tab)
    wait(1s)
  } else {
    tab.click("Solution")
    tab.click("Show me")
  }

  expect out_of_view(tab, essentials, width, height) == [] and tab.is_focused("Pause")
  wait(2s)
  expect out_of_view(tab, essentials, width, height) == []
  tab.scroll_by(css(".cinema"), 0.0, 1000.0)
  expect out_of_view(tab, [".grid", ".controls"], width, height) == []
}

// A solve gives the film its longest title.
test "the film opens in view in any window from 360 px each way, and its grid can be reached" {
  set_time_limit(180s)
  tab = open_blank_tab()
  if each(true, false) { tab.add_touch_screen() }
  tab.set_reduced_motion(true)
  tab.visit("/?train=grand&no=37")
  tab.set_frame_rate(5)
  played = Crossing(Ticket { service: :grand, number: 37 })
  for passenger, stay in played.puzzle.journey { draw_stay(tab, played, passenger, stay) }
  wait(1s)
  for (width, height) in [
    (360, 360), (420, 360), (500, 360), (1920, 360), (700, 450), (1280, 560), (600, 640),
    (1366, 680), (360, 1000), (1920, 1080),
  ] {
    tab.click("Close")
    tab.resize(width, height)
    tab.click("Solution")
    expect out_of_view(tab, essentials, width, height) == []
    picture = tab.bounding_box(css(".picture"))
    expect picture.width >= 300.0 and (picture.width / picture.height - 900.0 / 350.0).abs() < 0.01
    tab.scroll_by(css(".cinema"), 0.0, 1000.0)
    expect out_of_view(tab, [".timetable", ".controls"], width, height) == []
  }
}

test "a film that's started from down by its grid brings its carriage back into view" {
  set_time_limit(120s)
  (tab, _) = open_film()
  tab.resize(844, 390)
  if each(true, false) {
    tab.type("Time", tab.attribute("Time", "max") else panic("it has no end"))
  }

  tab.scroll_by(css(".cinema"), 0.0, 1000.0)
  tab.click(css(".controls button"))
  expect tab.is_visible("Pause") and out_of_view(tab, essentials, 844, 390) == []
}

test "the longest message from Draw from notes is clear of the film that follows it" {
  set_time_limit(180s)
  played = Crossing(Ticket { service: :grand, number: 37 })
  tab = open_tab("/?train=grand&no=37")
  tab.set_reduced_motion(true)
  settle_everyone(tab, played)
  tab.press("d")
  wait(1s)
  for (width, height) in [(360, 360), (360, 640), (513, 577), (844, 390), (1280, 800)] {
    tab.resize(width, height)
    if not tab.is_visible(css(".toast")) { continue }
    message = tab.bounding_box(css(".toast"))
    for part in ["header", ".picture", ".caption", ".controls button"] {
      expect not message.overlaps(tab.bounding_box(css(".cinema {part}")))
    }
  }

  expect tab.is_visible(css(".toast"))
  tab.resize(360, 360)
  tab.press("escape")
  expect tab.is_visible(css(".toast"))
}
