import test_tabs { css, open_tab }
import ./playing { cell, drag, draw, whereabouts }

with test_tabs

test "the first crossing has its stations, its bunks and its passengers" {
  tab = open_tab("/")
  expect tab.texts(css(".stations li")) == ["Ansk", "Brume", "Cray", "Dunlo", "Ember"]
  expect tab.texts(css(".compartment span")) == ["upper", "lower", "upper", "lower"]
  expect tab.count(css(".cell")) == 16
  expect tab.texts(css(".passenger strong")) == ["Detective", "Magician", "Nurse", "Violinist"]
}

test "each card has its own passenger's remarks" {
  tab = open_tab("/")
  tab.click("Violinist")
  expect tab.texts(css(".selected .quote")) == [
    "“I rode two legs, and felt every mile.”",
    "“I could hear the magician through the wall, level with my ear, shushing a rabbit.”",
  ]
  expect not tab.is_visible("My bar starts at Brume.")
  tab.click("Exact meanings")
  expect tab.is_visible("My bar starts at Brume.")
}

test "a drag draws a bar over just the cells that it crossed" {
  tab = open_tab("/")
  tab.click("Magician")
  drag(tab, (2, 1.5), (3, 2.5))
  expect whereabouts(tab) == ["Magician: upper 2, Brume to Dunlo"]
  (bar, first) = (tab.bounding_box(css(".bar")), tab.bounding_box(cell(2, 1)))
  expect 0.0 < bar.x - first.x < 4.0 and 0.0 < bar.y - first.y < 4.0
  expect 0.0 < 2.0 * first.width - bar.width < 8.0
}

test "a bar can be resized and carried, whoever was selected" {
  tab = open_tab("/")
  drag(tab, (0, 0.5), (0, 1.5))
  tab.click("Nurse")
  drag(tab, (0, 1.9), (0, 2.5))
  expect whereabouts(tab) == ["Detective: upper 1, Ansk to Dunlo"]
  drag(tab, (0, 1.5), (3, 2.5))
  expect whereabouts(tab) == ["Detective: lower 2, Brume to Ember"]
}

test "two taps draw a bar, and an interrupted touch leaves it alone" {
  tab = open_tab("/")
  tab.tap(cell(1, 0))
  tab.tap(cell(1, 2))
  tab.finger_down(cell(3, 0), 10.0, 10.0)
  expect whereabouts(tab) == ["Detective: lower 2, Ansk to Brume"]
  tab.cancel_touch()
  expect whereabouts(tab) == ["Detective: lower 1, Ansk to Dunlo"]
}

test "the arrow keys and Enter draw a bar" {
  tab = open_tab("/")
  tab.focus(cell(0, 0))
  for key in ["up", "down", "right", "enter", "right", "right", "right", "enter"] { tab.press(key) }
  expect whereabouts(tab) == ["Detective: lower 1, Brume to Ember"]
  expect tab.name_of(cell(1, 1)) == "lower 1, Brume to Cray: the detective"
}

test "remarks are ticked or crossed as the bars decide them" {
  tab = open_tab("/")
  draw(tab, "Magician", 1, 1, 3)
  expect tab.texts(css(".kept .quote"))
    == ["“I only just caught the train at Brume.”", "“I rode three legs, and felt every mile.”"]
  expect tab.texts(css(".broken .quote")) == ["“There was a brass 2 on my door.”"]
}
