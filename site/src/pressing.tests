// What a mouse or a finger does between going down on the grid and coming up.
import test_tabs { BoundingBox, BrowserTab, css, open_tab, wait }
import ./playing { cell, draw, open_game, picked, whereabouts }
import ./rules/board { Board }
import ./story/crossing { Crossing, Service, Ticket }

with test_tabs

type Device = mouse | finger

// A place in the window, which stays put even if the grid doesn't.
data Spot { x: F64, y: F64 }

fn Spot.plus(self, right: F64, down: F64) -> Spot { Spot { x: @x + right, y: @y + down } }

fn middle(box: BoundingBox) -> Spot {
  Spot { x: (box.x + box.width / 2.0).round(), y: (box.y + box.height / 2.0).round() }
}

fn grid_box(tab: BrowserTab) -> BoundingBox { tab.bounding_box(css(".grid")) }

fn Device.go_down(self, tab: BrowserTab, at: Spot) {
  grid = grid_box(tab)
  match self {
    :mouse => {
      tab.point_at(css(".grid"), at.x - grid.x, at.y - grid.y)
      tab.pointer_down()
    }
    :finger => tab.finger_down(css(".grid"), at.x - grid.x, at.y - grid.y)
  }
}

fn Device.move(self, tab: BrowserTab, to: Spot) {
  grid = grid_box(tab)
  match self {
    :mouse => tab.point_at(css(".grid"), to.x - grid.x, to.y - grid.y)
    :finger => tab.finger_move(css(".grid"), to.x - grid.x, to.y - grid.y)
  }
}

fn Device.come_up(self, tab: BrowserTab) {
  match self {
    :mouse => tab.pointer_up()
    :finger => tab.finger_up()
  }
}

// Goes down, makes each move, which is measured from where it went down, and comes up.
fn Device.stroke(self, tab: BrowserTab, start: Spot, moves: [(F64, F64)]) {
  @go_down(tab, start)
  for (right, down) in moves { @move(tab, start.plus(right, down)) }
  @come_up(tab)
}

// The nearest whole pixel to the top left corner of a cell.
fn corner(tab: BrowserTab, row: Int, leg: Int) -> Spot {
  box = tab.bounding_box(cell(row, leg))
  Spot { x: box.x.round(), y: box.y.round() }
}

// The magician's notes are longer than the detective's, so picking the detective shortens the page.
fn open_at_the_bottom(width: Int, height: Int) -> BrowserTab {
  tab = open_tab("/")
  tab.resize(width, height)
  draw(tab, "Detective", 2, 2, 3)
  for control in ["Exact meanings", "Magician"] { tab.click(control) }
  tab.scroll_by(css(".berth-list"), 0.0, 5000.0)
  tab
}

test "a click on a bar only picks its passenger, at the bottom of the page" {
  set_time_limit(120s)
  (width, height) = each((1440, 900), (1280, 800), (1920, 950))
  tab = open_at_the_bottom(width, height)
  (grid, portrait) = (grid_box(tab), middle(tab.bounding_box(css(".bar .portrait"))))
  Device.mouse.go_down(tab, portrait)
  Device.mouse.move(tab, portrait.plus(1.0, 0.0))
  held = grid_box(tab)
  Device.mouse.come_up(tab)
  expect whereabouts(tab) == ["Detective: upper 2, Cray to Ember"] and picked(tab) == ["Detective"]
  expect held == grid
  tab.reload()
  expect whereabouts(tab) == ["Detective: upper 2, Cray to Ember"]
}

test "a drag ends where it was aimed, at the bottom of the page" {
  set_time_limit(120s)
  tab = open_at_the_bottom(1440, 900)
  (grid, portrait) = (grid_box(tab), middle(tab.bounding_box(css(".bar .portrait"))))
  Device.mouse.go_down(tab, portrait)
  Device.mouse.move(tab, portrait.plus(0.0, grid.height / 4.0))
  Device.mouse.come_up(tab)
  expect whereabouts(tab) == ["Detective: lower 2, Cray to Ember"]
  tab.click("Undo")
  expect whereabouts(tab) == ["Detective: upper 2, Cray to Ember"]
}

fn open_with_three_bars(service: Service) -> BrowserTab {
  played = Crossing(Ticket { service, number: 1 })
  var drawn = Board(played.train())
  for passenger in 0..3 { drawn.draw(passenger, played.puzzle.journey[passenger]) }

  open_game(played, drawn)
}

// The grid has to stay afterward too, or the second half of a double click would miss its bar.
test "the grid stays still through a click on any bar, in any layout and at any scroll" {
  set_time_limit(180s)
  (service, device) = each((Service.local, Device.mouse), (Service.grand, Device.finger))
  tab = open_with_three_bars(service)
  tab.click("Exact meanings")
  before = whereabouts(tab)
  (width, height) = each((1440, 900), (1000, 500), (800, 1400), (360, 800))
  tab.resize(width, height)
  for scroll in [150.0, 9000.0] {
    for index in 0..before.size {
      tab.scroll_by(css(".berth-list"), 0.0, scroll)

      // In a low window the grid scrolls away with the rest.
      tab.scroll_by(css("main"), 0.0, min(grid_box(tab).y - 20.0, 0.0))
      (grid, bar) = (grid_box(tab), middle(tab.bounding_boxes(css(".bar"))[index]))
      device.go_down(tab, bar)
      expect grid_box(tab) == grid
      device.come_up(tab)
      expect grid_box(tab) == grid
      expect whereabouts(tab) == before and before[index].starts_with(picked(tab)[0])
    }
  }
}

test "the wheel moves the grid only once the button is up" {
  set_time_limit(120s)
  tab = open_tab("/")
  grid = grid_box(tab)
  Device.mouse.go_down(tab, middle(grid).plus(-20.0, -20.0))
  tab.scroll_by(css(".grid"), 0.0, 100.0)
  expect grid_box(tab) == grid
  Device.mouse.come_up(tab)
  tab.scroll_by(css(".grid"), 0.0, 100.0)
  expect grid_box(tab).y == grid.y - 100.0
}

test "the room that kept the grid still is given back" {
  set_time_limit(120s)
  tab = open_at_the_bottom(1440, 900)
  tab.click(css(".bar"))
  kept = tab.bounding_box(css("html")).height
  if each(true, false) {
    tab.scroll_by(css(".berth-list"), 0.0, -5000.0)
  } else {
    tab.resize(1440, 901)
  }

  wait(100ms)
  (sidebar, cards) = (tab.bounding_box(css(".sidebar")), tab.bounding_box(css(".cards")))
  expect sidebar.y + sidebar.height == cards.y + cards.height
  expect tab.bounding_box(css("html")).height < kept
}

test "a slip of 7 px across a line only picks a bar, and a drag of 12 px moves it" {
  set_time_limit(120s)
  (device, width) = each((Device.mouse, 1280), (Device.finger, 360))
  tab = open_tab("/")
  tab.resize(width, 800)
  draw(tab, "Detective", 2, 2, 3)

  // This empties Undo.
  tab.reload()
  tab.click("Draw the magician")
  start = corner(tab, 2, 3).plus(1.0, 20.0)
  device.stroke(tab, start, [(-7.0, 0.0)])
  expect whereabouts(tab) == ["Detective: upper 2, Cray to Ember"] and picked(tab) == ["Detective"]
  expect tab.is_disabled("Undo")
  wait(1s)
  device.stroke(tab, start, [(-12.0, 0.0)])
  expect whereabouts(tab) == ["Detective: upper 2, Brume to Dunlo"]
}

test "a slip out of an empty cell fills just that cell, in ink or pencil" {
  set_time_limit(120s)
  tab = open_tab("/")
  tab.click("Draw the nurse")
  start = corner(tab, 0, 1).plus(-2.0, 20.0)
  Device.mouse.stroke(tab, start, [(5.0, 0.0)])
  expect whereabouts(tab) == ["Nurse: upper 1, Ansk to Brume"]
  for tool in ["Undo", "Pencil"] { tab.click(tool) }
  Device.mouse.stroke(tab, start, [(5.0, 0.0)])
  expect tab.texts(css("#cell-0-0 .mark")) == ["N"] and tab.count(css(".mark")) == 1
}

fn open_with_one_bar(browser: Str, is_pencil: Bool) -> BrowserTab {
  tab = open_tab("/", browser: browser)
  draw(tab, "Detective", 1, 1, 2)
  tab.click("Draw the nurse")
  if is_pencil { tab.click("Pencil") }
  tab
}

test "a press that stays under 8 px from where it went down does just what a still one does" {
  set_time_limit(180s)
  (device, is_pencil) = (Device.all[each(0..2)], each(false, true))
  (still, shaky) = (open_with_one_bar("still", is_pencil), open_with_one_bar("shaky", is_pencil))

  // These are by the corners of the bar's two ends, of its middle, and of two empty cells. Each
  // slip ends over the corner, and one goes there the long way round.
  for (row, leg, right, down) in [
    (1, 1, -1.0, -1.0), (2, 3, 1.0, 1.0), (1, 2, 1.0, -1.0), (3, 1, -1.0, 1.0), (3, 3, 1.0, -1.0),
  ] {
    start = corner(still, row, leg).plus(-4.0 * right, -4.0 * down)
    detour = [(7.0, 0.0), (-7.0, 0.0), (0.0, 7.0), (0.0, -7.0)][..if row == 2 { 4 } else { 0 }]
    device.stroke(still, start, [])
    device.stroke(shaky, start, detour + [(5.0 * right, 6.0 * down)])
    expect whereabouts(shaky) == whereabouts(still) and picked(shaky) == picked(still)
    expect still.stored(:local, "logbook") is some(saved)
      and shaky.stored(:local, "logbook") == saved
    for tab in [still, shaky] { tab.click("Draw the nurse") }
  }

  expect whereabouts(shaky)[0] == "Detective: lower 1, Brume to Dunlo"
}

test "a press that has gone 8 px in any direction is a drag, even if it comes back" {
  set_time_limit(180s)
  device = Device.all[each(0..2)]
  tab = open_with_one_bar("tab", false)
  start = corner(tab, 1, 2).plus(1.0, 20.0)
  for farthest in [(-8.0, 0.0), (8.0, 0.0), (0.0, 8.0), (6.0, -6.0)] {
    device.stroke(tab, start, [farthest, (-3.0, 0.0)])
    expect whereabouts(tab) == ["Detective: lower 1, Ansk to Cray"]
    tab.click("Undo")
  }
}

test "on a phone, a tap on a bar leaves the cards where they were too" {
  set_time_limit(120s)
  tab = open_with_three_bars(:grand)
  tab.resize(360, 800)
  tab.scroll_by(css(".berth-list"), 0.0, 1500.0)
  cards = tab.bounding_box(css(".cards"))
  for bar in tab.bounding_boxes(css(".bar")) {
    Device.finger.go_down(tab, middle(bar))
    wait(100ms)
    Device.finger.come_up(tab)
    expect (tab.bounding_box(css(".cards")).y - cards.y).abs() < 2.0
  }
}
