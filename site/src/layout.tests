// That the grid stays still while it's pressed, and doesn't cover a hint. focus.tests has what Tab
// reaches, and views/notes.tests has Show notes.
import test_tabs { BrowserTab, css, open_tab, wait }
import ./measuring { berth_list_box, lies_below }
import ./playing { draw, open_game, picked, whereabouts }
import ./pointing { Device, grid_box, middle }
import ./rules/board { Board }
import ./story/crossing { Crossing, Service, Ticket }

with test_tabs

// The magician's notes are longer than the detective's, so picking the detective shortens the page.
fn open_at_the_bottom(width: Int, height: Int) -> BrowserTab {
  tab = open_tab("/")
  tab.resize(width, height)
  draw(tab, "Detective", 2, 2, 3)
  for control in ["Exact meanings", "Magician"] { tab.click(control) }
  tab.scroll_by(css(".berth-list"), 0.0, 5000.0)
  tab
}

test "a click on a bar only picks its passenger, at the bottom of the page" {
  set_time_limit(120s)
  (width, height) = each((1440, 900), (1280, 800), (1920, 950))
  tab = open_at_the_bottom(width, height)
  (grid, portrait) = (grid_box(tab), middle(tab.bounding_box(css(".bar .portrait"))))
  Device.mouse.go_down(tab, portrait)
  Device.mouse.move(tab, portrait.plus(1.0, 0.0))
  held = grid_box(tab)
  Device.mouse.come_up(tab)
  expect whereabouts(tab) == ["Detective: upper 2, Cray to Ember"] and picked(tab) == ["Detective"]
  expect held == grid
  tab.reload()
  expect whereabouts(tab) == ["Detective: upper 2, Cray to Ember"]
}

test "a drag ends where it was aimed, at the bottom of the page" {
  set_time_limit(120s)
  tab = open_at_the_bottom(1440, 900)
  (grid, portrait) = (grid_box(tab), middle(tab.bounding_box(css(".bar .portrait"))))
  Device.mouse.go_down(tab, portrait)
  Device.mouse.move(tab, portrait.plus(0.0, grid.height / 4.0))
  Device.mouse.come_up(tab)
  expect whereabouts(tab) == ["Detective: lower 2, Cray to Ember"]
  tab.click("Undo")
  expect whereabouts(tab) == ["Detective: upper 2, Cray to Ember"]
}

fn open_with_three_bars(service: Service) -> BrowserTab {
  played = Crossing(Ticket { service, number: 1 })
  var drawn = Board(played.train())
  for passenger in 0..3 { drawn.draw(passenger, played.puzzle.journey[passenger]) }

  open_game(played, drawn)
}

// The grid has to stay afterward too, or the second half of a double click would miss its bar.
test "the grid stays still through a click on any bar, in any layout and at any scroll" {
  set_time_limit(180s)
  (service, device) = each((Service.local, Device.mouse), (Service.grand, Device.finger))
  tab = open_with_three_bars(service)
  tab.click("Exact meanings")
  before = whereabouts(tab)
  (width, height) = each((1440, 900), (1000, 500), (800, 1400), (360, 800))
  tab.resize(width, height)
  for scroll in [150.0, 9000.0] {
    for index in 0..before.size {
      tab.scroll_by(css(".berth-list"), 0.0, scroll)

      // In a low window the grid scrolls away with the rest.
      tab.scroll_by(css("main"), 0.0, min(grid_box(tab).y - 20.0, 0.0))
      (grid, bar) = (grid_box(tab), middle(tab.bounding_boxes(css(".bar"))[index]))
      device.go_down(tab, bar)
      expect grid_box(tab) == grid
      device.come_up(tab)
      expect grid_box(tab) == grid
      expect whereabouts(tab) == before and before[index].starts_with(picked(tab)[0])
    }
  }
}

test "the wheel moves the grid only once the button is up" {
  set_time_limit(120s)
  tab = open_tab("/")
  grid = grid_box(tab)
  Device.mouse.go_down(tab, middle(grid).plus(-20.0, -20.0))
  tab.scroll_by(css(".grid"), 0.0, 100.0)
  expect grid_box(tab) == grid
  Device.mouse.come_up(tab)
  tab.scroll_by(css(".grid"), 0.0, 100.0)
  expect grid_box(tab).y == grid.y - 100.0
}

test "the room that kept the grid still is given back" {
  set_time_limit(120s)
  tab = open_at_the_bottom(1440, 900)
  tab.click(css(".bar"))
  kept = tab.bounding_box(css("html")).height
  if each(true, false) {
    tab.scroll_by(css(".berth-list"), 0.0, -5000.0)
  } else {
    tab.resize(1440, 901)
  }

  wait(100ms)
  (sidebar, cards) = (tab.bounding_box(css(".sidebar")), tab.bounding_box(css(".cards")))
  expect sidebar.y + sidebar.height == cards.y + cards.height
  expect tab.bounding_box(css("html")).height < kept
}

test "on a phone, a tap on a bar leaves the cards where they were too" {
  set_time_limit(120s)
  tab = open_with_three_bars(:grand)
  tab.resize(360, 800)
  tab.scroll_by(css(".berth-list"), 0.0, 1500.0)
  cards = tab.bounding_box(css(".cards"))
  for bar in tab.bounding_boxes(css(".bar")) {
    Device.finger.go_down(tab, middle(bar))
    wait(100ms)
    Device.finger.come_up(tab)
    expect (tab.bounding_box(css(".cards")).y - cards.y).abs() < 2.0
  }
}

test "the largest train fits a phone, and a hint stops below the grid" {
  set_time_limit(120s)
  tab = open_tab("/?train=grand&no=1")
  tab.resize(360, 780)
  expect not tab.overflows_horizontally(css("html"))
  tab.scroll_by(css(".berth-list"), 0.0, 1500.0)

  // The second press makes the hint much taller.
  for _ in 0..2 {
    tab.click("Hint")
    hint = tab.bounding_box(css(".guidance"))
    expect lies_below(hint, berth_list_box(tab)) and hint.y < 500.0
  }
}
