import test_tabs { css, open_tab }
import ./playing { cell, drag, draw, solve, star, whereabouts }

with test_tabs

test "the first crossing has its stations, its bunks and its passengers" {
  tab = open_tab("/")
  expect tab.texts(css(".stations li")) == ["Ansk", "Brume", "Cray", "Dunlo", "Ember"]
  expect tab.texts(css(".compartment span")) == ["upper", "lower", "upper", "lower"]
  expect tab.texts(css(".compartment b")) == ["1", "2"]
  expect tab.texts(css(".sights li")) == ["funfair", "aqueduct", "forest", "volcano"]
  expect tab.count(css(".cell")) == 16
  expect tab.texts(css(".passenger strong")) == ["Detective", "Magician", "Nurse", "Violinist"]
}

test "each card has its own passenger's remarks" {
  tab = open_tab("/")
  tab.click("Violinist")
  expect tab.texts(css(".selected .quote")) == [
    "“I rode two legs, and felt every mile.”",
    "“I could hear the magician through the wall, level with my ear, shushing a rabbit.”",
  ]
  expect not tab.is_visible("My bar starts at Brume.")
  tab.click("Exact meanings")
  expect tab.is_visible("My bar starts at Brume.")
}

test "a drag draws a bar over just the cells that it crossed" {
  tab = open_tab("/")
  tab.click("Magician")
  drag(tab, (2, 1.5), (3, 2.5))
  expect whereabouts(tab) == ["Magician: upper 2, Brume to Dunlo"]
  (bar, first) = (tab.bounding_box(css(".bar")), tab.bounding_box(cell(2, 1)))
  expect 0.0 < bar.x - first.x < 4.0 and 0.0 < bar.y - first.y < 4.0
  expect 0.0 < 2.0 * first.width - bar.width < 8.0
}

test "a drag finds its cells on a grid that has more rows than legs" {
  set_time_limit(120s)
  tab = open_tab("/?train=grand&no=1")
  tab.point_at(cell(7, 2), 10.0, 10.0)
  tab.pointer_down()
  tab.point_at(cell(7, 5), 10.0, 10.0)
  tab.pointer_up()
  expect whereabouts(tab) == ["Astronomer: middle 3, Corvo to Galt"]
}

test "a bar can be resized and carried, whoever was selected" {
  tab = open_tab("/")
  drag(tab, (0, 0.5), (0, 1.5))
  tab.click("Nurse")
  drag(tab, (0, 1.9), (0, 2.5))
  expect whereabouts(tab) == ["Detective: upper 1, Ansk to Dunlo"]
  drag(tab, (0, 1.5), (3, 2.5))
  expect whereabouts(tab) == ["Detective: lower 2, Brume to Ember"]
}

test "two taps draw a bar, and an interrupted touch leaves it alone" {
  tab = open_tab("/")
  tab.tap(cell(1, 0))
  tab.tap(cell(1, 2))
  tab.finger_down(cell(3, 0), 10.0, 10.0)
  expect whereabouts(tab) == ["Detective: lower 2, Ansk to Brume"]
  tab.cancel_touch()
  expect whereabouts(tab) == ["Detective: lower 1, Ansk to Dunlo"]
}

test "with two fingers down, only the later one draws" {
  tab = open_tab("/")
  tab.finger_down(cell(0, 0), 10.0, 10.0)
  tab.finger_down(cell(2, 1), 10.0, 10.0, finger: 2)
  tab.finger_move(cell(0, 3), 10.0, 10.0)
  tab.finger_up()
  expect whereabouts(tab) == ["Detective: upper 2, Brume to Cray"]
  tab.finger_move(cell(2, 2), 10.0, 10.0, finger: 2)
  tab.finger_up(finger: 2)
  expect whereabouts(tab) == ["Detective: upper 2, Brume to Dunlo"]
}

test "the arrow keys and Enter draw a bar" {
  tab = open_tab("/")
  tab.focus(cell(0, 0))
  for key in ["up", "down", "right", "enter", "right", "right", "right", "enter"] { tab.press(key) }
  expect whereabouts(tab) == ["Detective: lower 1, Brume to Ember"]
  expect tab.name_of(cell(1, 1)) == "lower 1, Brume to Cray: the detective"
}

test "remarks are ticked or crossed as the bars decide them" {
  tab = open_tab("/")
  draw(tab, "Magician", 1, 1, 3)
  expect tab.texts(css(".kept .quote"))
    == ["“I only just caught the train at Brume.”", "“I rode three legs, and felt every mile.”"]
  expect tab.texts(css(".broken .quote")) == ["“There was a brass 2 on my door.”"]
}

test "the status line follows the game from the first bar to the last" {
  tab = open_tab("/")
  status = css(".standing p")
  expect tab.has_text(status, "Pick a passenger, then drag")
  draw(tab, "Violinist", 1, 0, 1)
  expect tab.texts(status) == ["1 of 4 drawn. Pick another passenger."]

  // This has the wrong door, nobody overhead, and no wall between the two of them.
  draw(tab, "Magician", 0, 1, 3)
  expect tab.texts(status) == ["2 of 4 drawn, but your bars contradict three remarks."]
  solve(tab)
  expect tab.texts(status) == [star]
}

test "the rules can be read, and keys don't reach the grid behind them" {
  tab = open_tab("/")
  draw(tab, "Nurse", 2, 0, 1)
  tab.click("How to play")
  expect tab.is_visible("Each passenger kept one bunk for one unbroken run of legs.")
  expect tab.has_text(css("dialog"), "Press a choice to strike it out")
  expect tab.has_text(css("dialog"), "“Draw from notes” draws everyone")
  expect tab.has_text(css("dialog"), "“Show notes”, on the picked passenger’s card")
  expect tab.has_text(css("dialog"), "Nudge reads your bars and notes")
  tab.press("e")
  tab.press("escape")
  expect whereabouts(tab) == ["Nurse: upper 2, Ansk to Cray"]
}

test "the largest train fits a phone, and a hint stops below the grid" {
  set_time_limit(120s)
  tab = open_tab("/?train=grand&no=1")
  tab.resize(360, 780)
  expect not tab.overflows_horizontally(css("html"))
  tab.scroll_by(css(".berth-list"), 0.0, 1500.0)

  // The second press makes the hint much taller.
  for _ in 0..2 {
    tab.click("Hint")
    (grid, hint) = (tab.bounding_box(css(".berth-list")), tab.bounding_box(css(".guidance")))
    expect grid.y + grid.height <= hint.y < 500.0
  }
}

test "nothing that a restless player does breaks the page" {
  set_time_limit(120s)
  tab = open_tab("/")
  tab.set_frame_rate(2)
  tab.run_random_steps(80)
}
