import test_tabs { BrowserTab, css, open_tab }
import ../measuring { lies_within }
import ../playing { cell, whereabouts }
import ../story/crossing { Service }

with test_tabs

test "the arrow keys and Enter draw a bar" {
  tab = open_tab("/")
  tab.focus(cell(0, 0))
  for key in ["up", "down", "right", "enter", "right", "right", "right", "enter"] { tab.press(key) }
  expect whereabouts(tab) == ["Detective: lower 1, Brume to Ember"]
  expect tab.name_of(cell(1, 1)) == "lower 1, Brume to Cray: the detective"
}

// How many of a cell's pencil marks lie wholly inside it.
fn marks_in_sight(tab: BrowserTab, row: Int, leg: Int) -> Int {
  room = tab.bounding_box(cell(row, leg))
  tab.bounding_boxes(css("#cell-{row}-{leg} .mark")).count(mark => lies_within(mark, room))
}

test "a cell shows ten pencil marks" {
  set_time_limit(120s)
  tab = open_tab("/?train=grand&no=1")
  tab.press_in(cell(0, 0), "p")
  for _ in 0..10 {
    for key in ["enter", "n"] { tab.press(key) }
  }

  expect marks_in_sight(tab, 0, 0) == 10
}

test "any number of marks fits in a cell, on every train, from a phone to a wide screen" {
  set_time_limit(180s)
  service = Service.all[each(0..4)]
  tab = open_tab("/?train={service.name}&no=1")
  tab.press("p")

  // The first cell gets everyone's mark, and each one after it gets one fewer.
  everyone = service.train.passengers
  for passenger in 0..everyone {
    for place in 0..everyone - passenger { tab.press_in(cell(place / 4, place % 4), "enter") }
    tab.press("n")
  }

  for (width, height) in [
    (320, 568), (390, 844), (740, 360), (900, 700), (1280, 600), (1920, 1080),
  ] {
    tab.resize(width, height)
    for place in 0..everyone {
      expect marks_in_sight(tab, place / 4, place % 4) == everyone - place
    }

    expect tab.bounding_boxes(css(".mark")).all(mark => min(mark.width, mark.height) >= 6.0)
  }
}
