import test_tabs { BrowserTab, css, open_tab }
import ../playing { cell }

with test_tabs

// How many of a cell's pencil marks lie wholly inside it.
fn marks_in_sight(tab: BrowserTab, row: Int, leg: Int) -> Int {
  room = tab.bounding_box(cell(row, leg))
  tab.bounding_boxes(css("#cell-{row}-{leg} .mark")).count(mark => {
    fits_across = room.x <= mark.x and mark.x + mark.width <= room.x + room.width
    fits_across and room.y <= mark.y and mark.y + mark.height <= room.y + room.height
  })
}

test "a cell shows ten pencil marks" {
  set_time_limit(120s)
  tab = open_tab("/?train=grand&no=1")
  tab.press_in(cell(0, 0), "p")
  for _ in 0..10 {
    for key in ["enter", "n"] { tab.press(key) }
  }

  expect marks_in_sight(tab, 0, 0) == 10
}
