// How the page's tests drive a mouse or a finger over the grid.
import test_tabs { BoundingBox, BrowserTab, css }
import ./playing { cell }

// A place in the window, which stays put even if the grid doesn't.
pub data Spot { x: F64, y: F64 }

pub fn Spot.plus(self, right: F64, down: F64) -> Spot { Spot { x: @x + right, y: @y + down } }

// Halfway down a row of the grid, and this many legs along it.
pub fn along(tab: BrowserTab, row: Int, legs: F64) -> Spot {
  first = tab.bounding_box(cell(row, 0))
  Spot { x: first.x + first.width * legs, y: first.y + first.height / 2.0 }
}

// The nearest whole pixel to the top left corner of a cell.
pub fn corner(tab: BrowserTab, row: Int, leg: Int) -> Spot {
  box = tab.bounding_box(cell(row, leg))
  Spot { x: box.x.round(), y: box.y.round() }
}

pub fn middle(box: BoundingBox) -> Spot {
  Spot { x: (box.x + box.width / 2.0).round(), y: (box.y + box.height / 2.0).round() }
}

pub fn grid_box(tab: BrowserTab) -> BoundingBox { tab.bounding_box(css(".grid")) }

pub type Device = mouse | finger | second_finger

fn Device.finger_number(self) -> Int {
  if self == :second_finger { 2 } else { 1 }
}

pub fn Device.go_down(self, tab: BrowserTab, at: Spot) {
  if self == :mouse {
    @move(tab, at)
    tab.pointer_down()
  } else {
    grid = grid_box(tab)
    tab.finger_down(css(".grid"), at.x - grid.x, at.y - grid.y, finger: @finger_number())
  }
}

pub fn Device.move(self, tab: BrowserTab, to: Spot) {
  grid = grid_box(tab)
  if self == :mouse {
    tab.point_at(css(".grid"), to.x - grid.x, to.y - grid.y)
  } else {
    tab.finger_move(css(".grid"), to.x - grid.x, to.y - grid.y, finger: @finger_number())
  }
}

pub fn Device.come_up(self, tab: BrowserTab) {
  if self == :mouse { tab.pointer_up() } else { tab.finger_up(finger: @finger_number()) }
}

// Goes down, makes each move, which is measured from where it went down, and comes up.
pub fn Device.stroke(self, tab: BrowserTab, start: Spot, moves: [(F64, F64)]) {
  @go_down(tab, start)
  for (right, down) in moves { @move(tab, start.plus(right, down)) }
  @come_up(tab)
}

// Each end is a row, and a number of legs along it.
pub fn Device.drag(self, tab: BrowserTab, from: (Int, F64), to: (Int, F64)) {
  @go_down(tab, along(tab, from.0, from.1))
  @move(tab, along(tab, to.0, to.1))
  @come_up(tab)
}
